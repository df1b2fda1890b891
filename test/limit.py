#!/usr/bin/env python3
"""Checks that the built program ends within 10 seconds, however many bundles compete."""
import random
from concurrent.futures import ThreadPoolExecutor

from support.built import PROGRAM
from support.command import quote
from support.draws import draw_account, needs_on


def drop_first(account, *options):
    """Returns the report on dropping the first service, or none if it's refused at the limit."""
    return quote(PROGRAM, *account, ["s0", "--from", "2027-01", *options], most_seconds=10).report


# Both bills in the first month and in the last, and the total saved, for each of slow/timing.py's
# largest draws. They're from a search that had no limit and no ceilings, and took up to 3 minutes.
AMOUNTS = [
    "45.33 40.63 316.24 271.46 706.76",
    "0.00 0.00 463.63 390.69 1317.36",
    "7.47 14.74 394.94 387.93 214.29",
    "93.61 82.72 391.23 334.73 1136.90",
    "0.00 0.00 79.72 67.72 390.00",
    "49.31 35.89 125.24 91.63 657.66",
    "8.85 0.00 220.14 148.14 1430.31",
    "51.54 43.54 203.63 137.13 1338.93",
    "88.01 81.01 310.78 276.78 669.54",
    "57.95 17.95 258.65 206.65 1151.85",
]
QUICK_DRAWS = [6, 8]  # That search answered these in under 2 seconds.


def check_amounts(seed, report):
    rows = [line.split() for line in report.splitlines()[-24:]]
    amounts = rows[0][1:3] + rows[-1][1:3] + rows[-1][4:]
    assert amounts == AMOUNTS[seed].split(), f"it gave {amounts}"


def check_draw(seed):
    account = draw_account(seed, 12, 20)
    report = drop_first(account)
    if report is None:
        assert seed not in QUICK_DRAWS, "it was refused"
        assert drop_first(account) is None, "it was only refused once"
    else:
        check_amounts(seed, report)


def check_more_effort(seed):
    account = draw_account(seed, 12, 20)
    assert drop_first(account) is None, f"draw {seed} no longer needs more effort"
    check_amounts(seed, drop_first(account, "--effort", "2"))


def hard_account(seed, channels, copies, bundles, needs, count, rivalry, months):
    """Draws `copies` services on each channel, and bundles that run out over `months` months."""
    rng = random.Random(seed)
    names = [f"c{number}" for number in range(channels)]
    plans = [{"id": name, "price": rng.randint(100, 3000) / 100} for name in names]
    offers = [
        {
            "id": f"b{number}",
            "needs": needs_on([rng.sample(names, (channels + 1) // 2) for _ in range(needs)], count),
            "discount": {"percent": rng.randint(5, 25)},
            "excludes": [f"b{other}" for other in range(number) if rng.random() < rivalry],
            "through": f"{2028 + number % months // 12}-{1 + number % months % 12:02}",
        }
        for number in range(bundles)
    ]
    services = [
        {"id": f"s{at}", "plan": plan, "since": "2026-01"} for at, plan in enumerate(names * copies)
    ]
    return {"plans": plans, "bundles": offers}, {"services": services}


# Each of these makes a different part of the search the slow one.
SHAPES = {
    # name: channels, copies, bundles, needs, count, rivalry, months
    "overlapping-needs": (44, 1, 1, 6, 11, 0, 1),
    "many-needs": (40, 1, 1, 60, 5, 0, 1),
    "large-groups": (60, 1, 3, 2, 10, 1, 1),
    "many-tiers": (1, 400, 400, 1, 2, 1, 1),
    "tangled-rivals": (1, 1, 160, 1, 1, 0.1, 1),
    "many-lines": (8, 200, 20, 2, 20, 0.5, 1),
    "many-bundles": (1, 5, 3000, 1, 1, 0, 1),
    "many-months": (1, 3, 600, 1, 1, 0, 600),
}


def check_shape(name):
    drop_first(hard_account(0, *SHAPES[name]))


with ThreadPoolExecutor(3) as pool:
    checks = {name: pool.submit(check_shape, name) for name in SHAPES}
    checks |= {f"draw {seed}": pool.submit(check_draw, seed) for seed in range(len(AMOUNTS))}
    checks["more effort"] = pool.submit(check_more_effort, 2)

failures = [f"{name}: {check.exception()}" for name, check in checks.items() if check.exception()]
assert not failures, "; ".join(failures)
