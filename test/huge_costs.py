#!/usr/bin/env python3
# Checks the built program's warning about huge costs.
import hashlib
import json
import os
import select
import subprocess

import program

COST_WARNING = (
    "gentle: warning: the largest cost (1e+18, in level 0) is over 1e12 times the smallest "
    "(1, in level 0), so the search may miss better tables. For a sensation that's never wanted, "
    "give about a million times the usual cost\n"
)


# Being more than eight levels out is never wanted.
def make_link(never_cost, count=16, rates=(0, 0, 0, 0.01, 0.02, 0.03, 0.01)):
    levels = [
        {
            "pressure": 10 * sent,
            "frequency": 1,
            "hold_cost": 2,
            "costs": [gap if (gap := abs(felt - sent)) <= 8 else never_cost for felt in range(count)],
        }
        for sent in range(count)
    ]
    return {"allowed_jump": 30, "bit_error_rates": rates, "levels": levels}


# Returns standard output and standard error, of a run that succeeds.
def run(link, *options, **settings):
    result = program.run(link, "--c-header", *options, **settings)
    return result.stdout, result.stderr


# The digests pin the whole of standard output, so that a warning can't add to it or change it.
def check_headers():
    for never_cost, digest, warning in [
        (1e18, "1be9e81d448d009b", COST_WARNING),
        (1e6, "3a019148354f76c3", ""),
    ]:
        header, errors = run(make_link(never_cost))
        assert hashlib.sha256(header.encode()).hexdigest().startswith(digest), header
        assert errors == warning, errors


# A warning that can't be written changes nothing: standard error is a pipe with no reader, is
# closed, or is a full disk.
def check_unheard_warning():
    link, quick = make_link(1e18), ["--swaps", "100"]
    header, _ = run(link, *quick)
    with program.pipe_with_no_reader() as pipe:
        assert run(link, *quick, stderr=pipe)[0] == header
    assert run(link, *quick, preexec_fn=lambda: os.close(2)) == (header, "")
    if os.access("/dev/full", os.W_OK):
        with open("/dev/full", "w") as full:
            assert run(link, *quick, stderr=full)[0] == header


# On the largest link, the warning arrives in time to stop a search that would take days.
def check_early_warning():
    with open("largest.json", "w") as file:
        json.dump(make_link(1e18, 256, [0.01] * 12), file)
    endless = ["largest.json", "--c-header", "--rounds", "65535", "--swaps", "1000000000"]
    with subprocess.Popen(program.command(*endless), stderr=subprocess.PIPE, text=True) as search:
        try:
            assert select.select([search.stderr], [], [], 60)[0], "no warning within a minute"
            assert search.stderr.readline() == COST_WARNING
            assert search.poll() is None
        finally:
            search.kill()


check_headers()
check_unheard_warning()
check_early_warning()
