#!/usr/bin/env python3
"""Measures the times that README.md gives. Usage: slow/timing.py PROGRAM [EFFORT]

It takes about a minute, or four with an effort of 1000.
"""
import os
import sys

sys.path.append(os.path.join(os.path.dirname(__file__), "..", "test"))  # It shares the tests' helpers.
from support.command import quote
from support.draws import draw_account

SIZES = [(8, 10), (12, 10), (8, 20), (12, 15), (12, 20)]  # services and bundles
DRAWS = 10
SECONDS_PER_EFFORT = 10  # No quote may take longer.


def measure(program, effort, account):
    arguments = f"s0 --from 2027-01 --effort {effort}".split()
    run = quote(program, *account, arguments, SECONDS_PER_EFFORT * effort)
    assert run.seconds <= SECONDS_PER_EFFORT * effort, f"a quote took {run.seconds:.0f} s"
    return run


program = os.path.abspath(sys.argv[1])
effort = int(sys.argv[2]) if len(sys.argv) > 2 else 1
for service_count, bundle_count in SIZES:
    accounts = [draw_account(seed, service_count, bundle_count) for seed in range(DRAWS)]
    runs = sorted((measure(program, effort, each) for each in accounts), key=lambda run: run.seconds)
    times = " ".join(f"{run.seconds:.2f}" + " (refused)" * (run.report is None) for run in runs)
    megabytes = max(run.megabytes for run in runs)
    print(f"{service_count} services, {bundle_count} bundles: {times} s, {megabytes} MB", flush=True)
