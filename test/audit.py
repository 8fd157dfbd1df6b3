#!/usr/bin/env python3
# Reads the built program's reports as a user would, and checks every number in them against the
# link, with arithmetic that shares nothing with the program's.
import collections
import math
import operator
import random
import re

import program


def make_link(rng, bits, count):
    pressures = sorted(rng.sample(range(1000), count))
    levels = [
        {
            "pressure": sent,
            "frequency": rng.randint(1, 99),
            "costs": [abs(felt - sent) * rng.randint(1, 3) for felt in pressures],
            "hold_cost": rng.randint(0, 200),
        }
        for sent in pressures
    ]
    rates = [rng.choice([0, 1e-7, 0.001, 0.01, 0.2]) for _ in range(bits)]
    return {"allowed_jump": rng.randint(0, 900), "bit_error_rates": rates, "levels": levels}


# Costs are fractions that often tie, some levels are never sent, and pressures reach the limit.
def make_odd_link(rng, bits, count):
    step = (2**32 - 1) // max(count - 1, 1)
    levels = [
        {
            "pressure": sent * step,
            "frequency": rng.choice([0, 0.3, 1e9]) if sent else 1,
            "costs": [rng.randint(0, 3) / 7 * (felt != sent) for felt in range(count)],
            "hold_cost": rng.randint(0, 3) / 7,
        }
        for sent in range(count)
    ]
    rates = [rng.choice([0, 0.01, 0.01, 0.5, 0.9, 1]) for _ in range(bits)]
    return {"allowed_jump": step * rng.randrange(count), "bit_error_rates": rates, "levels": levels}


def run(link, *options):
    return program.run(link, "--rounds", "4", "--swaps", "2000", *options, exit_codes=(0, 1))


# A link with a choice of codewords. A hold is None.
class Code:
    def __init__(self, link, encode):
        self.encode, self.levels, self.limit = encode, link["levels"], link["allowed_jump"]
        rates = link["bit_error_rates"]
        self.chances = [
            math.prod(rate if mask >> bit & 1 else 1 - rate for bit, rate in enumerate(rates))
            for mask in range(2 ** len(rates))
        ]
        total = sum(level["frequency"] for level in self.levels)
        self.shares = [level["frequency"] / total for level in self.levels]
        self.costs = {
            felt: [level["costs"][felt] for level in self.levels] for felt in range(len(encode))
        }
        self.costs[None] = [level["hold_cost"] for level in self.levels]
        self.flips = [
            (sent, bit, word ^ 1 << bit)
            for sent, word in enumerate(encode)
            for bit in range(len(rates))
        ]

    def jump(self, sent, felt):
        if felt is None:
            return 0
        return abs(self.levels[felt]["pressure"] - self.levels[sent]["pressure"])

    def least_risk(self, received, actions):
        arrivals = [
            share * self.chances[word ^ received] for share, word in zip(self.shares, self.encode)
        ]
        return min(sum(map(operator.mul, arrivals, self.costs[felt])) for felt in actions)

    def allowed(self, received):
        if received in self.encode:
            return [self.encode.index(received)]
        senders = [sent for sent, _, flipped in self.flips if flipped == received]
        return [
            felt
            for felt in self.costs
            if all(self.jump(sent, felt) <= self.limit for sent in senders)
        ]


def is_printed_as(text, number):
    return math.isclose(float(text), number, rel_tol=1e-5)  # Six digits are printed.


def audit_tables(link, report):
    bits = len(link["bit_error_rates"])
    encode, encode_rows = report.encode, report.rows["Encode"]
    decode, decode_rows = report.decode, report.rows["Decode"]
    assert encode_rows == [
        [str(sent), str(level["pressure"]), f"{encode[sent]:0{bits}b}"]
        for sent, level in enumerate(link["levels"])
    ]
    assert [row[0] for row in decode_rows] == [f"{pattern:0{bits}b}" for pattern in range(2**bits)]
    assert [decode[word] for word in encode] == list(range(len(encode)))

    # No spare pattern has a better action. On the largest link, only a sample of them is tried.
    code = Code(link, encode)
    spare = sorted(set(range(len(decode))) - set(encode))
    for received in random.Random(0).sample(spare, min(len(spare), 128)):
        least = code.least_risk(received, code.allowed(received))
        assert math.isclose(code.least_risk(received, [decode[received]]), least, rel_tol=1e-12)

    return code


def audit_harms(link, code, decode, lines):
    harm = sum(code.least_risk(received, [felt]) for received, felt in enumerate(decode))
    assert is_printed_as(lines[0].split()[-1], harm)

    plain = Code(link, list(range(len(code.encode))))
    plain_harm = sum(
        plain.least_risk(received, plain.allowed(received)) for received in range(len(decode))
    )
    assert is_printed_as(lines[1].split()[-1], plain_harm)

    is_acceptable = all(
        plain.jump(sent, received) <= plain.limit
        for sent, _, received in plain.flips
        if received < len(plain.encode)
    )
    assert ("jump too far" not in lines[1]) == is_acceptable
    assert not is_acceptable or harm <= plain_harm * (1 + 1e-12)
    seen["plain is acceptable" if is_acceptable else "plain jumps too far"] += 1


def audit_flips(code, decode, lines, flip_rows, worst):
    largest = max(code.jump(sent, decode[received]) for sent, _, received in code.flips)
    assert largest <= code.limit

    # A hold counts as no jump here, so the words have to say so as well.
    label, figures = lines[0].split(": ")
    assert label == "Largest jump from a single flip, holds left out", label
    assert figures == f"{largest} of the {code.limit} allowed"

    kinds = collections.Counter(
        {sent: "corrected", None: "held"}.get(decode[received], "felt")
        for sent, _, received in code.flips
    )
    shown = re.findall(r"(\d+) (\w+)", lines[1])
    assert shown == [(str(kinds[kind]), kind) for kind in ["corrected", "held", "felt"]]
    seen.update(kinds.keys())

    wrong = sorted(
        (-code.costs[felt][sent], -code.jump(sent, felt), sent, bit, received, felt)
        for sent, bit, received in code.flips
        if (felt := decode[received]) != sent
    )
    bits = len(decode).bit_length() - 1
    assert flip_rows == [
        [str(sent), str(bit), f"{received:0{bits}b}"]
        + (["hold", "-"] if felt is None else [str(felt), str(-jump)])
        + [f"{-cost:g}"]
        for cost, jump, sent, bit, received, felt in wrong[:worst]
    ]


def audit_header(link, header, encode, decode):
    assert header.defines["GENTLE_BITS"] == len(link["bit_error_rates"])
    hold = header.defines["GENTLE_HOLD"]
    assert hold == len(encode)

    actions = [hold if felt is None else felt for felt in decode]
    assert header.arrays == {"gentle_encode": encode, "gentle_decode": actions}


def audit(link, worst, *options):
    result = run(link, "--worst", str(worst), *options)
    if result.returncode == 1:
        assert result.stdout == "", result.stderr
        assert 2 * len(link["levels"]) > 2 ** len(link["bit_error_rates"]), result.stderr
        return False

    report = program.Report(result.stdout)
    assert report.titles == ["Encode", "Decode", "Worst single flips"]
    code = audit_tables(link, report)
    audit_harms(link, code, report.decode, report.summary[:2])
    audit_flips(code, report.decode, report.summary[2:], report.rows["Worst single flips"], worst)

    header = program.Header(run(link, "--c-header", *options).stdout)
    audit_header(link, header, report.encode, report.decode)
    return True


def audit_dead_line(link, pattern):
    usual, pinned = run(link), run(link, "--dead-line", pattern)
    assert (pinned.returncode, pinned.stderr) == (usual.returncode, usual.stderr)
    if not audit(link, 9999, "--dead-line", pattern):
        return False

    report = program.Report(pinned.stdout)
    assert report.rows["Encode"][0][2] == pattern and [pattern, "0"] in report.rows["Decode"]
    assert report.summary == program.Report(usual.stdout).summary
    return True


def any_size(rng):
    bits = rng.randint(1, 7)
    return bits, rng.randint(1, min(2**bits, 40))


def check_links(rng):
    assert sum(audit(make_link(rng, *any_size(rng)), 9999) for _ in range(150)) >= 100
    assert audit(make_link(rng, 12, 256), 9999)
    audited = sum(audit(make_odd_link(rng, *any_size(rng)), rng.randint(0, 30)) for _ in range(100))
    assert audited >= 60, audited

    # Each kind of flip, and each wording of the plain binary line, came up often.
    assert len(seen) == 5 and min(seen.values()) >= 20, seen


def check_dead_lines(rng):
    audited = 0
    for make in [make_link, make_odd_link] * 40:
        bits, count = any_size(rng)
        audited += audit_dead_line(make(rng, bits, count), f"{rng.getrandbits(bits):0{bits}b}")
    assert audited >= 50, audited
    assert audit_dead_line(make_link(rng, 12, 256), "111111111111")


seen = collections.Counter()
rng = random.Random(1)
check_links(rng)
check_dead_lines(rng)
