#!/usr/bin/env python3
# Times $PROGRAM on a team's thorough searches, and checks that each report is still the one that
# the program printed before it was tuned.
import hashlib
import json
import os
import subprocess
import time

THOROUGH = ["--rounds", "32", "--swaps", "500000"]

# Levels, bits, the jump in levels, options, and the start of the report's SHA-256.
SEARCHES = [
    (16, 6, 2, THOROUGH, "93cff4004ff17d51"),
    (32, 8, 3, THOROUGH, "8745ec649f6a762d"),
    (64, 10, 4, THOROUGH, "ed5cd150e650c597"),
    (256, 12, 16, [], "11a494a791270ac1"),
]


def make_link(count, bits, jump):
    levels = [
        {
            "pressure": 10 * sent,
            "frequency": 50 ** (1 - sent / (count - 1)),
            "costs": [abs(felt - sent) ** 1.5 * (2 if felt < sent else 1) for felt in range(count)],
            "hold_cost": 1 + 4 * sent / (count - 1),
        }
        for sent in range(count)
    ]
    rates = [0.002 + (0.025 - 0.002) * bit / (bits - 1) for bit in range(bits)]
    return {"allowed_jump": 10 * jump, "bit_error_rates": rates, "levels": levels}


for count, bits, jump, options, digest in SEARCHES:
    link = json.dumps(make_link(count, bits, jump)).encode()
    start = time.monotonic()
    report = subprocess.check_output([os.environ["PROGRAM"], *options], input=link)
    print(f"{count} levels on {bits} bits: {time.monotonic() - start:.2f} s", flush=True)
    assert hashlib.sha256(report).hexdigest().startswith(digest), report[:200]
