#!/usr/bin/env python3
"""Runs the built program on accounts far larger than a family's, whose answers are known."""
from support.built import PROGRAM
from support.command import quote

MOST_SECONDS = 60


def first_row(catalog, service_plans, changes, commitments=()):
    """Makes the changes, and returns the cells of the first month's row."""
    services = [
        {"id": f"s{at}", "plan": plan, "since": "2026-01"} for at, plan in enumerate(service_plans)
    ]
    household = {"services": services, "commitments": commitments}
    arguments = "--from 2027-01 --months 1".split() + list(changes)
    run = quote(PROGRAM, catalog, household, arguments, MOST_SECONDS)
    assert run.report is not None, "the quote was refused at the limit"
    assert run.seconds <= MOST_SECONDS, f"the quote took {run.seconds:.0f} s"
    return run.report.splitlines()[-1].split()


def first_bills(plans, bundles, service_plans, changes=("s0",)):
    """Makes the changes, and returns the old and the new bill of the first month."""
    return first_row({"plans": plans, "bundles": bundles}, service_plans, changes)[1:3]


def bundle(number, lines, amount, excludes):
    return {
        "id": f"b{number}",
        "needs": [{"plans": ["line"], "count": lines}],
        "discount": {"amount": amount},
        "excludes": [f"b{other}" for other in excludes],
    }


line = {"id": "line", "price": 100}

# Forty bundles of two lines all exclude each other, so 30 lines get the best 15, and 29 get 14.
exclusive = [bundle(n, 2, n, range(1, n)) for n in range(1, 41)]
assert first_bills([line], exclusive, ["line"] * 30) == ["2505.00", "2431.00"]

# Fifty pairs of rivals. Two lines get both of each pair, and one line gets one.
pairs = [bundle(n, 1, 1, [(n + 50) % 100]) for n in range(100)]
assert first_bills([line], pairs, ["line"] * 2) == ["100.00", "50.00"]

# Each of 300 services requires the next, around a circle, so they all end.
circle = [
    {"id": f"p{n}", "price": 1, "requires": [{"plans": [f"p{(n + 1) % 300}"]}]} for n in range(300)
]
assert first_bills(circle, [], [plan["id"] for plan in circle]) == ["300.00", "0.00"]

# Sixty channels cost 1 to 60, and a fifth off the dearest 30 comes to 273.
channels = [{"id": f"c{n}", "price": n} for n in range(1, 61)]
names = [channel["id"] for channel in channels]
pack = {"id": "pack", "needs": [{"plans": names, "count": 30}], "discount": {"percent": 20}}
assert first_bills(channels, [pack], names) == ["1557.00", "1556.00"]

# Of 2,000 lines, half are dropped and half are switched, and 2,000 extras that need those are added.
lite = {"id": "lite", "price": 10, "setup": 1}
extra = {"id": "extra", "price": 2, "requires": [{"plans": ["lite"], "count": 1000}]}
changes = [f"s{n}" for n in range(1000)] + [f"--switch=s{n}=lite" for n in range(1000, 2000)]
changes += [f"--add=x{n}=extra" for n in range(2000)]
assert first_bills([line, lite, extra], [], ["line"] * 2000, changes) == ["200000.00", "14000.00"]

# Half of 2,000 lines leave the longest term. Each has 12 months left at 40, and 119,976 at 100.
catalog = {
    "plans": [{**line, "intro": {"price": 40, "months": 24}}],
    "commitments": [{"id": "long", "months": 120000, "percent": 50}],
}
ids = [f"s{n}" for n in range(2000)]
agreement = {"terms": "long", "since": "2026-01", "services": ids}
assert first_row(catalog, ["line"] * 2000, ids[:1000], [agreement])[3] == "5999040000.00"


def channel_offers(count, terms, needs=()):
    """Channel n costs n times 1.07, and there's a bundle for each count and percentage in `terms`."""
    plans = [{"id": f"c{n}", "price": 107 * n / 100} for n in range(1, count + 1)]
    bundles = [
        {
            "id": f"b{at}",
            "needs": [{"plans": [plan["id"] for plan in plans], "count": size}, *needs],
            "discount": {"percent": percent},
            "excludes": [f"b{other}" for other in range(at)],
        }
        for at, (size, percent) in enumerate(terms)
    ]
    return plans, bundles


def bills_on_all(plans, bundles):
    """There's a service on each plan, and the first is dropped."""
    return first_bills(plans, bundles, [plan["id"] for plan in plans])


# 200 channels cost 21,507.00. With 10% off each, they lose 0.90 in all to rounding.
assert bills_on_all(*channel_offers(200, [(1, 10)] * 200)) == ["19357.20", "19356.23"]

# With 15% off each pair, every channel has a partner with which nothing is lost to rounding.
assert bills_on_all(*channel_offers(200, [(2, 15)] * 100))[0] == "18280.95"

# With the one television, only 20% off it and the dearest 150 is given, which is 4,036.55.
plans, tiers = channel_offers(200, [(50, 10), (100, 15), (150, 20)], [{"plans": ["tv"]}])
assert bills_on_all(plans + [{"id": "tv", "price": 40}], tiers) == ["17510.45", "17509.38"]
