#!/usr/bin/env python3
# Times $PROGRAM on a team's thorough searches, and checks that the tables are those that the full
# scorer finds by itself.
import hashlib
import time

from pinned import tables_for

THOROUGH = ["--rounds", "32", "--swaps", "500000"]

# Levels, bits, the jump in levels, options, and the start of the tables' SHA-256.
SEARCHES = [
    (16, 6, 2, THOROUGH, "f5d74183bba320b6"),
    (32, 8, 3, THOROUGH, "9ba9e6631b63a534"),
    (64, 10, 4, THOROUGH, "108901bd70b67b3b"),
    (256, 12, 16, [], "c35f929d868e8f6c"),
]


def make_link(count, bits, jump):
    levels = [
        {
            "pressure": 10 * sent,
            "frequency": 50 ** (1 - sent / (count - 1)),
            "costs": [abs(felt - sent) ** 1.5 * (2 if felt < sent else 1) for felt in range(count)],
            "hold_cost": 1 + 4 * sent / (count - 1),
        }
        for sent in range(count)
    ]
    rates = [0.002 + (0.025 - 0.002) * bit / (bits - 1) for bit in range(bits)]
    return {"allowed_jump": 10 * jump, "bit_error_rates": rates, "levels": levels}


for count, bits, jump, options, digest in SEARCHES:
    link = make_link(count, bits, jump)
    start = time.monotonic()
    tables = tables_for(link, options)
    print(f"{count} levels on {bits} bits: {time.monotonic() - start:.2f} s", flush=True)
    assert hashlib.sha256(tables).hexdigest().startswith(digest), tables[:200]
