#!/usr/bin/env python3
# Checks that links which are unlike those in load.py also get the tables that the full scorer
# finds by itself. Ties and odd costs make the quick judge give up on some of them.
import hashlib
import itertools
import os

from pinned import tables_for

RATES = {
    "uneven": lambda bit: 0.002 * (1 + bit * 7 % 12),
    "equal": lambda bit: 0.01,
    "clean": lambda bit: 1e-7 * (1 + bit),
    "wild": lambda bit: [0, 0.9, 0.01, 0.5, 1, 0.2][bit % 6],
}
COSTS = {
    "square": lambda sent, felt: (felt - sent) ** 2,
    "slight": lambda sent, felt: abs(felt - sent) / 16,
    "scattered": lambda sent, felt: (felt - sent) * (felt + 3 * sent + 1) % 11,
}

# Levels, bits, the allowed jump and the swaps in a round.
SIZES = [(4, 9, 0, 3000), (14, 6, 2, 20000), (32, 5, 16, 5000), (61, 9, 4, 3000), (200, 11, 16, 500)]

# The start of the SHA-256 of the tables for all the sizes.
DIGESTS = {
    ("uneven", "square"): "f9b18dffaf60e165",
    ("uneven", "slight"): "8ead5593bd24f814",
    ("uneven", "scattered"): "d43028ab940e58a1",
    ("equal", "square"): "066ecde632d95bc7",
    ("equal", "slight"): "4c0f1d707ead1dbc",
    ("equal", "scattered"): "63ef8a31c744142b",
    ("clean", "square"): "56dc9bcbdc65d350",
    ("clean", "slight"): "79a020df893522f0",
    ("clean", "scattered"): "bcd2b3df2a31d806",
    ("wild", "square"): "a5c2c32a305032a1",
    ("wild", "slight"): "d436f8852fc9a6dd",
    ("wild", "scattered"): "5a379ab10a2e9185",
}


def make_link(count, bits, jump, rate, cost):
    levels = [
        {
            "pressure": sent,
            "frequency": (count - sent) // 2,
            "costs": [cost(sent, felt) for felt in range(count)],
            "hold_cost": 1 + sent % 3,
        }
        for sent in range(count)
    ]
    rates = [rate(bit) for bit in range(bits)]
    return {"allowed_jump": jump, "bit_error_rates": rates, "levels": levels}


for rates, costs in itertools.product(RATES, COSTS):
    outputs = hashlib.sha256()
    for count, bits, jump, swaps in SIZES:
        link = make_link(count, bits, jump, RATES[rates], COSTS[costs])
        outputs.update(tables_for(link, ["--rounds", "3", "--swaps", str(swaps)]))
    assert outputs.hexdigest().startswith(DIGESTS[rates, costs]), (rates, costs)

# The number of cores makes no difference.
if hasattr(os, "sched_setaffinity"):
    link = make_link(61, 9, 4, RATES["uneven"], COSTS["square"])
    on_all_cores = tables_for(link, ["--swaps", "3000"])
    os.sched_setaffinity(0, [min(os.sched_getaffinity(0))])
    assert tables_for(link, ["--swaps", "3000"]) == on_all_cores
