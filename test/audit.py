#!/usr/bin/env python3
# Reads the built program's reports as a user would, and checks each against its link with
# arithmetic that shares nothing with the program's.
import json
import math
import os
import random
import re
import subprocess


def make_link(rng, bits, count):
    pressures = sorted(rng.sample(range(1000), count))
    levels = [
        {
            "pressure": sent,
            "frequency": rng.randint(1, 99),
            "costs": [abs(felt - sent) * rng.randint(1, 3) for felt in pressures],
            "hold_cost": rng.randint(0, 200),
        }
        for sent in pressures
    ]
    rates = [rng.choice([0, 1e-7, 0.001, 0.01, 0.2]) for _ in range(bits)]
    return {"allowed_jump": rng.randint(0, 900), "bit_error_rates": rates, "levels": levels}


def run(link, *options):
    command = [os.environ["PROGRAM"], "--worst", "9999", *options]
    return subprocess.run(command, input=json.dumps(link), capture_output=True, text=True)


def audit(link, report):
    summary, *tables = [part.splitlines() for part in report.split("\n\n")]
    encode_rows, decode_rows, flip_rows = [[row.split() for row in rows[2:]] for rows in tables]
    levels, rates = link["levels"], link["bit_error_rates"]
    bits, ids = range(len(rates)), range(len(levels))
    encode = [int(row[2], 2) for row in encode_rows]
    decode = [None if row[1] == "hold" else int(row[1]) for row in decode_rows]
    assert [int(row[0], 2) for row in decode_rows] == list(range(2 ** len(rates)))

    def cost(sent, felt):
        return levels[sent]["hold_cost"] if felt is None else levels[sent]["costs"][felt]

    def jump(sent, felt):
        return 0 if felt is None else abs(levels[felt]["pressure"] - levels[sent]["pressure"])

    total = sum(level["frequency"] for level in levels)
    chances = [
        math.prod(rates[bit] if mask >> bit & 1 else 1 - rates[bit] for bit in bits)
        for mask in range(len(decode))
    ]

    def risk(received, felt):
        return sum(
            levels[sent]["frequency"] / total * chances[encode[sent] ^ received] * cost(sent, felt)
            for sent in ids
        )

    assert [decode[word] for word in encode] == list(ids)

    flips = [(sent, bit, encode[sent] ^ 1 << bit) for sent in ids for bit in bits]
    largest = max(jump(sent, decode[received]) for sent, _, received in flips)
    assert largest <= link["allowed_jump"]
    assert summary[2].split(": ")[1].split()[0] == str(largest)

    harm = sum(risk(received, felt) for received, felt in enumerate(decode))
    assert math.isclose(float(summary[0].split()[-1]), harm, rel_tol=1e-5)  # Six digits are printed.

    wrong = [
        (cost(sent, decode[received]), jump(sent, decode[received]), sent, bit, received)
        for sent, bit, received in flips
        if decode[received] != sent
    ]
    assert sorted(wrong, key=lambda flip: (-flip[0], -flip[1])) == [
        (float(shown_cost), int(shown_jump.replace("-", "0")), int(sent), int(bit), int(received, 2))
        for sent, bit, received, _, shown_jump, shown_cost in flip_rows
    ]

    # No spare pattern has a better action. On the largest link, only a sample of them is tried.
    spare = sorted(set(range(len(decode))) - set(encode))
    for received in random.Random(0).sample(spare, min(len(spare), 128)):
        senders = [sent for sent, _, flipped in flips if flipped == received]
        least = min(
            risk(received, felt)
            for felt in [None, *ids]
            if all(jump(sent, felt) <= link["allowed_jump"] for sent in senders)
        )
        assert math.isclose(risk(received, decode[received]), least, rel_tol=1e-12)

    return encode, decode


def read_header(header):
    hold = int(re.search(r"#define GENTLE_HOLD (\d+)", header)[1])
    arrays = re.findall(r"\{(.*?),\s*\}", header, re.DOTALL)
    encode, decode = [json.loads(f"[{entries}]") for entries in arrays]
    return encode, [None if entry == hold else entry for entry in decode]


rng = random.Random(1)
audited = 0
for _ in range(150):
    bits = rng.randint(1, 7)
    link = make_link(rng, bits, rng.randint(1, min(2**bits, 40)))
    result = run(link, "--rounds", "4", "--swaps", "2000")
    if result.returncode == 1:
        assert result.stdout == "" and 2 * len(link["levels"]) > 2**bits, result.stderr
    else:
        assert result.returncode == 0, result.stderr
        audit(link, result.stdout)
        audited += 1
assert audited >= 100

largest_link = make_link(rng, 12, 256)
result = run(largest_link, "--rounds", "4", "--swaps", "2000")
assert result.returncode == 0, result.stderr
header = run(largest_link, "--rounds", "4", "--swaps", "2000", "--c-header")
assert audit(largest_link, result.stdout) == read_header(header.stdout)
