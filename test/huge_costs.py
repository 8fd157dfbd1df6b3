#!/usr/bin/env python3
# Checks the built program's warning about huge costs.
import hashlib
import json
import os
import select
import subprocess

COMMAND = [os.environ["PROGRAM"], "--c-header"]
WARNING = (
    "gentle: warning: the largest cost (1e+18, in level 0) is over 1e12 times the smallest "
    "(1, in level 0), so the search may miss better tables. For a sensation that's never wanted, "
    "give about a million times the usual cost\n"
)


# Being more than eight levels out is never wanted.
def make_link(never_cost, count=16, rates=(0, 0, 0, 0.01, 0.02, 0.03, 0.01)):
    levels = [
        {
            "pressure": 10 * sent,
            "frequency": 1,
            "hold_cost": 2,
            "costs": [gap if (gap := abs(felt - sent)) <= 8 else never_cost for felt in range(count)],
        }
        for sent in range(count)
    ]
    return json.dumps({"allowed_jump": 30, "bit_error_rates": rates, "levels": levels})


# Returns standard output and standard error, of a run that succeeds.
def run(link, *options, stderr=subprocess.PIPE, **settings):
    result = subprocess.run(
        [*COMMAND, *options], input=link, text=True, stdout=subprocess.PIPE, stderr=stderr, **settings
    )
    assert result.returncode == 0, result
    return result.stdout, result.stderr


# The digests are of the headers that the program printed when it had no warning.
for never_cost, digest, warning in [
    (1e18, "1be9e81d448d009b", WARNING),
    (1e6, "3a019148354f76c3", ""),
]:
    header, errors = run(make_link(never_cost))
    assert hashlib.sha256(header.encode()).hexdigest().startswith(digest), header
    assert errors == warning, errors

# A warning that can't be written changes nothing: standard error is a pipe with no reader, is
# closed, or is a full disk.
link, quick = make_link(1e18), ["--swaps", "100"]
header, _ = run(link, *quick)
reader, writer = os.pipe()
os.close(reader)
assert run(link, *quick, stderr=writer)[0] == header
assert run(link, *quick, preexec_fn=lambda: os.close(2)) == (header, "")
if os.access("/dev/full", os.W_OK):
    with open("/dev/full", "w") as full:
        assert run(link, *quick, stderr=full)[0] == header

# On the largest link, the warning arrives in time to stop a search that would take days.
with open("largest.json", "w") as file:
    file.write(make_link(1e18, 256, [0.01] * 12))
endless = [*COMMAND, "largest.json", "--rounds", "65535", "--swaps", "1000000000"]
with subprocess.Popen(endless, stderr=subprocess.PIPE, text=True) as search:
    try:
        assert select.select([search.stderr], [], [], 60)[0], "no warning within a minute"
        assert search.stderr.readline() == WARNING
        assert search.poll() is None
    finally:
        search.kill()
