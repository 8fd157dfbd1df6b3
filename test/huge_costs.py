#!/usr/bin/env python3
# Checks the built program's warning about huge costs.
import hashlib
import json
import os
import subprocess

COMMAND = [os.environ["PROGRAM"], "--c-header"]
WARNING = (
    "gentle: warning: the largest cost (1e+18, in level 0) is over 1e12 times the smallest "
    "(1, in level 0), so the search may miss better tables. For a sensation that's never wanted, "
    "give about a million times the usual cost\n"
)


# Being more than eight levels out is never wanted.
def make_link(never_cost, count=16, rates=(0, 0, 0, 0.01, 0.02, 0.03, 0.01)):
    levels = [
        {
            "pressure": 10 * sent,
            "frequency": 1,
            "hold_cost": 2,
            "costs": [gap if (gap := abs(felt - sent)) <= 8 else never_cost for felt in range(count)],
        }
        for sent in range(count)
    ]
    return json.dumps({"allowed_jump": 30, "bit_error_rates": rates, "levels": levels})


# Returns standard output and standard error, of a run that succeeds.
def run(link, *options, stderr=subprocess.PIPE, **settings):
    result = subprocess.run(
        [*COMMAND, *options], input=link, text=True, stdout=subprocess.PIPE, stderr=stderr, **settings
    )
    assert result.returncode == 0, result
    return result.stdout, result.stderr


# The digests are of the headers that the program printed when it had no warning.
for never_cost, digest, warning in [
    (1e18, "1be9e81d448d009b", WARNING),
    (1e6, "3a019148354f76c3", ""),
]:
    header, errors = run(make_link(never_cost))
    assert hashlib.sha256(header.encode()).hexdigest().startswith(digest), header
    assert errors == warning, errors
