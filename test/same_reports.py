#!/usr/bin/env python3
# Checks that links which are too large for the Stet tests, and unlike those in load.py, still get
# the output that they got before the program was tuned. Ties and odd costs make the quick judge give
# up on some of them.
import hashlib
import itertools
import json
import os
import subprocess

RATES = {
    "uneven": lambda bit: 0.002 * (1 + bit * 7 % 12),
    "equal": lambda bit: 0.01,
    "clean": lambda bit: 1e-7 * (1 + bit),
    "wild": lambda bit: [0, 0.9, 0.01, 0.5, 1, 0.2][bit % 6],
}
COSTS = {
    "square": lambda sent, felt: (felt - sent) ** 2,
    "slight": lambda sent, felt: abs(felt - sent) / 16,
    "scattered": lambda sent, felt: (felt - sent) * (felt + 3 * sent + 1) % 11,
}

# Levels, bits, the allowed jump and the swaps in a round.
SIZES = [(4, 9, 0, 3000), (14, 6, 2, 20000), (32, 5, 16, 5000), (61, 9, 4, 3000), (200, 11, 16, 500)]

# The start of the SHA-256 of the outputs for all the sizes.
DIGESTS = {
    ("uneven", "square"): "6d9656383cd0ad72",
    ("uneven", "slight"): "7772e54dde94b826",
    ("uneven", "scattered"): "815ccb53596f3bef",
    ("equal", "square"): "e56ec71c241df8c7",
    ("equal", "slight"): "211edd13db6a8fba",
    ("equal", "scattered"): "1862de780b23804d",
    ("clean", "square"): "dd3c0fdfb62d9fca",
    ("clean", "slight"): "3da3455cedb4dc37",
    ("clean", "scattered"): "f8b5e6e5a6d40699",
    ("wild", "square"): "683e439e3b1e78a1",
    ("wild", "slight"): "dd2fc40dcb7f9797",
    ("wild", "scattered"): "0ef4fb6115007c74",
}


def make_link(count, bits, jump, rate, cost):
    levels = [
        {
            "pressure": sent,
            "frequency": (count - sent) // 2,
            "costs": [cost(sent, felt) for felt in range(count)],
            "hold_cost": 1 + sent % 3,
        }
        for sent in range(count)
    ]
    rates = [rate(bit) for bit in range(bits)]
    return {"allowed_jump": jump, "bit_error_rates": rates, "levels": levels}


for rates, costs in itertools.product(RATES, COSTS):
    outputs = hashlib.sha256()
    for count, bits, jump, swaps in SIZES:
        link = json.dumps(make_link(count, bits, jump, RATES[rates], COSTS[costs])).encode()
        command = [os.environ["PROGRAM"], "--rounds", "3", "--swaps", str(swaps)]
        outputs.update(subprocess.check_output(command, input=link))
    assert outputs.hexdigest().startswith(DIGESTS[rates, costs]), (rates, costs)
