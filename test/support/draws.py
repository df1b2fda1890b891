"""Draws the accounts whose times README.md gives."""
import random

PLANS = [f"p{number}" for number in range(8)]


def draw_plan(rng, name):
    return {
        "id": name,
        "price": rng.randint(10, 90),
        "intro": {"price": rng.randint(5, 40), "months": 12},
    }


def needs_on(plan_lists, count=1):
    """Makes a need for each list, but for those that repeat another's plans, which are refused."""
    different = {frozenset(plans): plans for plans in plan_lists}
    return [{"plans": plans, "count": count} for plans in different.values()]


def draw_bundle(rng, number):
    return {
        "id": f"b{number}",
        "needs": needs_on([rng.sample(PLANS, 3) for _ in range(rng.choice([2, 3]))]),
        "discount": (
            {"percent": rng.randint(5, 25)} if rng.random() < 0.5 else {"amount": rng.randint(5, 30)}
        ),
        "excludes": [f"b{other}" for other in range(number) if rng.random() < 0.3],
    }


def draw_service(rng, number):
    return {"id": f"s{number}", "plan": rng.choice(PLANS), "since": f"2026-{rng.randint(2, 12):02}"}


def draw_account(seed, service_count, bundle_count):
    rng = random.Random(seed)
    catalog = {
        "plans": [draw_plan(rng, name) for name in PLANS],
        "bundles": [draw_bundle(rng, number) for number in range(bundle_count)],
    }
    household = {"services": [draw_service(rng, number) for number in range(service_count)]}
    return catalog, household
