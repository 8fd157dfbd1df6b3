#!/usr/bin/env python3
# Checks what the built program reports of recordings, against the tables that it prints, with
# arithmetic that shares nothing with the program's.
import collections
import math
import random
import re
import time
from fractions import Fraction

import program


def run(link, *options, **settings):
    quick = ["--rounds", "4", "--swaps", "500"]
    return program.run(link, *quick, *options, exit_codes=(0, 1), **settings)


def run_recorded(link, text, *options, **settings):
    with open("recording.txt", "w", newline="") as file:
        file.write(text)
    return run(link, "--recording", "recording.txt", *options, **settings)


# A sample is its line's number, its level and the level before it, which is None in a new take.
def read_samples(link, text):
    pressures = [level["pressure"] for level in link["levels"]]
    samples, before = [], None
    for number, line in enumerate(text.split("\n"), 1):
        sent = None
        if line.strip():
            value = Fraction(line)
            gaps = [abs(pressure * value.denominator - value.numerator) for pressure in pressures]
            sent = gaps.index(min(gaps))
            samples.append((number, sent, before))
        before = sent
    return samples


def write_in(link, samples):
    held = collections.defaultdict(list)
    for _, sent, before in samples:
        held[sent].append(link["levels"][sent]["costs"][before or 0])

    levels = []
    for sent, level in enumerate(link["levels"]):
        costs = held[sent] or [max(level["costs"])]
        levels.append({"frequency": len(held[sent]), "hold_cost": sum(costs) / len(costs), **level})
    return {**link, "levels": levels}, [len(held[sent]) for sent in range(len(levels))]


def exact_text(number):
    texts = (f"{number:.{digits}g}" for digits in range(6, 18))
    return next(text for text in texts if float(text) == number)


# A report that can work out its own replayed figures, from its tables.
class ReplayedReport(program.Report):
    def __init__(self, link, text):
        super().__init__(text)
        self.link = link

    def distance(self, sent, felt):
        return abs(self.link["levels"][sent]["pressure"] - self.link["levels"][felt]["pressure"])

    # Returns each sample's expected harm, and its chance of being beyond the jump.
    def replay(self, samples):
        damage = [1]
        for rate in self.link["bit_error_rates"]:
            damage = [chance * factor for factor in [1 - rate, rate] for chance in damage]
        actions = [collections.Counter() for _ in self.encode]
        for sent, word in enumerate(self.encode):
            for mask, chance in enumerate(damage):
                actions[sent][self.decode[word ^ mask]] += chance

        figures = []
        for _, sent, before in samples:
            earlier = {0: 1} if before is None else now
            hold = actions[sent][None]
            now = collections.Counter({felt: hold * chance for felt, chance in earlier.items()})
            now.update({felt: chance for felt, chance in actions[sent].items() if felt is not None})
            costs, limit = self.link["levels"][sent]["costs"], self.link["allowed_jump"]
            harm = sum(now[felt] * costs[felt] for felt in now)
            beyond = sum(now[felt] for felt in now if self.distance(sent, felt) > limit)
            figures.append((harm, beyond))
        return figures

    def check_replay(self, harm, beyond, count):
        shown = re.fullmatch(r"Replayed harm per sample: (\S+)", self.summary[4])
        assert math.isclose(float(shown[1]), harm / count, rel_tol=1e-5)  # Six digits are printed.
        shown = re.fullmatch(rf"Samples expected .* jump: (\S+) of {count}", self.summary[5])
        assert math.isclose(float(shown[1]), beyond, rel_tol=1e-5)

    def check_furthest(self, samples):
        flips = []
        for line, sent, before in samples:
            for bit in range(len(self.link["bit_error_rates"])):
                felt = self.decode[self.encode[sent] ^ 1 << bit]
                flips.append((self.distance(sent, before or 0 if felt is None else felt), -line))
        distance, line = max(flips)
        assert self.summary[6].endswith(f"holds included: {distance}, on line {-line}")


# Costs are eighths, so that their sums are exact in any order.
def make_link(rng, bits, count):
    pressures = sorted(rng.sample(range(1000), count))
    has_frequency = rng.random() < 0.3
    levels = []
    for sent in pressures:
        costs = [abs(felt - sent) * rng.randint(1, 24) / 8 for felt in pressures]
        level = {"pressure": sent, "costs": costs}
        if has_frequency:
            level["frequency"] = rng.randint(1, 99)
        if rng.random() < 0.3:
            level["hold_cost"] = rng.randint(0, 200)
        levels.append(level)
    rates = [rng.choice([0, 1e-7, 0.001, 0.01, 0.2, 0.5, 0.9, 1]) for _ in range(bits)]
    return {"allowed_jump": rng.randint(0, 400), "bit_error_rates": rates, "levels": levels}


def make_recording(rng, link):
    lines = []
    for _ in range(rng.randint(1, 60)):
        near = [level["pressure"] for level in rng.choices(link["levels"], k=2)]
        number = rng.choice([sum(near) / 2, rng.uniform(-99, 1099), f"{near[0] * 10}E-1"])
        lines += [""] * rng.choice([0, 0, 0, 0, 0, 1, 2]) + [number] * rng.randint(1, 4)
    padded = [rng.choice(["{}", " {}\t", "{}\r"]).format(line) for line in lines]
    return "\n".join(padded) + rng.choice(["", "\n", "\n\n"])


def no_samples_warning(link, counts):
    if "frequency" in link["levels"][0] or all(counts):
        return ""
    return (
        f"gentle: warning: the recording has no samples for {counts.count(0)} of the {len(counts)} "
        f"levels, starting with level {counts.index(0)}, so their harm is ignored. "
        "Check its unit, or write in the frequencies\n"
    )


def audit(link, text, *options):
    samples = read_samples(link, text)
    written_in, counts = write_in(link, samples)
    result, usual = run_recorded(link, text, *options), run(written_in, *options)
    assert result.returncode == usual.returncode
    assert result.stderr == no_samples_warning(link, counts) + usual.stderr
    assert re.sub(r"Replayed.*?\n(?=\nEncode)", "", result.stdout, flags=re.DOTALL) == usual.stdout
    if result.returncode == 1:
        return False

    report = ReplayedReport(link, result.stdout)
    assert report.rows["Recording"] == [
        [str(sent), str(counts[sent]), exact_text(level["hold_cost"])]
        for sent, level in enumerate(written_in["levels"])
    ]
    report.check_replay(*map(sum, zip(*report.replay(samples))), len(samples))
    report.check_furthest(samples)
    return True


# An hour at 1,000 samples a second, in one take, on the largest link. It repeats every second, and
# no run of holds is likely to last that long, so every second after the first has the same figures.
def audit_hour(rng, rates):
    link = {**make_link(rng, 12, 256), "bit_error_rates": rates}
    second = "".join(f"{500 - 520 * math.cos(math.tau * at / 1000)}\n" for at in range(1000))
    start = time.monotonic()
    report = ReplayedReport(link, run_recorded(link, second * 3600).stdout)
    print(f"an hour, with a first rate of {rates[0]}: {time.monotonic() - start:.2f} s", flush=True)

    samples = read_samples(link, second * 2)
    figures = report.replay(samples)
    totals = [sum(column[:1000]) + 3599 * sum(column[1000:]) for column in zip(*figures)]
    report.check_replay(*totals, 3_600_000)
    report.check_furthest(samples)


def any_link(rng):
    bits = rng.randint(1, 7)
    return make_link(rng, bits, rng.randint(1, min(2**bits, 24)))


def check_recordings(rng):
    audited = 0
    for _ in range(150):
        link = any_link(rng)
        audited += audit(link, make_recording(rng, link))
    assert audited >= 100, audited


def check_hours(rng):
    audit_hour(rng, [0.002 * bit for bit in range(1, 13)])
    audit_hour(rng, [1e-40] * 12)


def check_dead_lines(rng):
    audited = 0
    for _ in range(40):
        link = any_link(rng)
        bits = len(link["bit_error_rates"])
        pattern = f"{rng.getrandbits(bits):0{bits}b}"
        audited += audit(link, make_recording(rng, link), "--dead-line", pattern)
    assert audited >= 25, audited


# A warning that can't be written changes nothing.
def check_unheard_warning():
    levels = [{"pressure": 0, "costs": [0, 1]}, {"pressure": 9, "costs": [1, 0]}]
    link = {"allowed_jump": 9, "bit_error_rates": [0.1, 0.1], "levels": levels}
    warned = run_recorded(link, "0\n")
    assert warned.stderr == no_samples_warning(link, [1, 0])
    with program.pipe_with_no_reader() as pipe:
        unheard = run_recorded(link, "0\n", stderr=pipe)
    assert (unheard.returncode, unheard.stdout) == (0, warned.stdout)


rng = random.Random(1)
check_recordings(rng)
check_hours(rng)
check_dead_lines(rng)
check_unheard_warning()
