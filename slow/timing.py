#!/usr/bin/env python3
"""Measures the times that README.md gives. Usage: slow/timing.py PROGRAM [EFFORT]

It takes about a minute, or four with an effort of 1000.
"""
import json
import os
import random
import subprocess
import sys
import tempfile
import time

SIZES = [(8, 10), (12, 10), (8, 20), (12, 15), (12, 20)]  # services and bundles
DRAWS = 10
SECONDS_PER_EFFORT = 10  # No quote may take longer.
PLANS = [f"p{number}" for number in range(8)]


def draw_plan(rng, name):
    return {
        "id": name,
        "price": rng.randint(10, 90),
        "intro": {"price": rng.randint(5, 40), "months": 12},
    }


def needs_on(plan_lists, count=1):
    """Makes a need for each list, but for those that repeat another's plans, which are refused."""
    different = {frozenset(plans): plans for plans in plan_lists}
    return [{"plans": plans, "count": count} for plans in different.values()]


def draw_bundle(rng, number):
    return {
        "id": f"b{number}",
        "needs": needs_on([rng.sample(PLANS, 3) for _ in range(rng.choice([2, 3]))]),
        "discount": (
            {"percent": rng.randint(5, 25)} if rng.random() < 0.5 else {"amount": rng.randint(5, 30)}
        ),
        "excludes": [f"b{other}" for other in range(number) if rng.random() < 0.3],
    }


def draw_service(rng, number):
    return {"id": f"s{number}", "plan": rng.choice(PLANS), "since": f"2026-{rng.randint(2, 12):02}"}


def draw_account(seed, service_count, bundle_count):
    rng = random.Random(seed)
    catalog = {
        "plans": [draw_plan(rng, name) for name in PLANS],
        "bundles": [draw_bundle(rng, number) for number in range(bundle_count)],
    }
    household = {"services": [draw_service(rng, number) for number in range(service_count)]}
    return catalog, household


def measure(program, effort, seed, service_count, bundle_count):
    """Returns a quote's seconds, its peak megabytes, and whether it was refused at the limit."""
    catalog, household = draw_account(seed, service_count, bundle_count)
    with tempfile.TemporaryDirectory() as folder:
        for name, contents in [("catalog", catalog), ("household", household)]:
            with open(os.path.join(folder, name), "w") as file:
                json.dump(contents, file)

        command = ["timeout", str(SECONDS_PER_EFFORT * effort), program]
        command += f"catalog household s0 --from 2027-01 --effort {effort}".split()
        start = time.monotonic()
        child = subprocess.Popen(command, cwd=folder, stdout=subprocess.DEVNULL, stderr=subprocess.PIPE)
        is_refused = b"too many bundles compete" in child.stderr.read()
        _, status, usage = os.wait4(child.pid, 0)
        seconds = time.monotonic() - start

    exit_code = os.waitstatus_to_exitcode(status)
    assert exit_code == (2 if is_refused else 0), f"seed {seed} exited with {exit_code}"
    return seconds, usage.ru_maxrss // 1024, is_refused


if __name__ == "__main__":
    program = os.path.abspath(sys.argv[1])
    effort = int(sys.argv[2]) if len(sys.argv) > 2 else 1
    for service_count, bundle_count in SIZES:
        runs = sorted(
            measure(program, effort, seed, service_count, bundle_count) for seed in range(DRAWS)
        )
        times = " ".join(f"{seconds:.2f}" + " (refused)" * refused for seconds, _, refused in runs)
        megabytes = max(peak for _, peak, _ in runs)
        print(f"{service_count} services, {bundle_count} bundles: {times} s, {megabytes} MB", flush=True)
