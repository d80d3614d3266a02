#!/usr/bin/env python3
"""Sends the built program the largest and the hardest plans that its limits allow."""
import concurrent.futures
import datetime
import random
import sys

sys.dont_write_bytecode = True
import service

MOST_CENTS, MOST_GUESTS = 1_000_000_000, 10_000
NEEDS = [f"need-{n:02}-".ljust(40, "x") for n in range(100)]


def full_plan(needs, terms, guests=100):
    """Its shortlist has a package from each vendor, and no room for another."""
    plan = service.Plan(planner, couple, needs, zip(vendors, terms), guests)
    assert planner.call("PUT", f"{plan.path}/shortlist", {"package_ids": plan.ids + [0]})[0] == 400
    return plan


def report_on(name, plan, query=""):
    report, seconds = plan.search(query)
    print(f"{name}: {seconds:.2f} s")
    return report


def fifty_cheapest(name, plan, options=""):
    found = report_on(name, plan, f"?limit=50{options}")["combinations"]
    totals = [each["total_cents"] for each in found]
    assert len(totals) == 50 and totals == sorted(totals)
    assert totals == [sum(charge["cents"] for charge in each["charges"]) for each in found]
    return found


def a_busy_market():
    """Twenty needs, with bundles, minimum spends, fees and needs that packages create."""
    rng, needs = random.Random(1), ["venue"] + NEEDS[:21]

    def terms(at):
        includes = {needs[at % 22], *rng.sample(needs[1:], rng.choice([0, 0, 1, 2]))}
        cents = len(includes) * rng.randrange(80_000, 120_000)
        fees = [{"need": need, "fee": {"flat_cents": 20_000}} for need in rng.sample(needs, 3)]
        return {
            "name": f"Package {at}",
            "includes": sorted(includes),
            "price": {"flat_cents": cents},
            "minimum_spend_cents": rng.choice([0, 0, cents * 5 // 4]),
            "extra_needs": rng.sample(needs[20:], rng.choice([0, 0, 0, 1])),
            "outside_fees": fees if "venue" in includes else [],
        }

    found = fifty_cheapest("a busy market", full_plan(needs[:20], map(terms, range(200))))
    for each in found:
        covered = {need for package in each["packages"] for need in package["includes"]}
        assert covered >= {*needs[:20], *(extra["need"] for extra in each["extra_needs"])}


def largest_terms(excused):
    """Its supplier rules approve of the first 100 vendors, and its fees excuse those given."""
    first = datetime.date(2030, 1, 1)
    approved = [vendor.id for vendor in vendors[:100]]
    dearest = {"flat_cents": MOST_CENTS, "per_guest_cents": MOST_CENTS}
    rules = [{"need": need, "vendor_ids": approved} for need in NEEDS[:20]]
    excused_ids = [vendor.id for vendor in excused]
    return {
        "name": "\N{WEDDING}" * 200,
        "includes": NEEDS,
        "price": dearest,
        "availability": {"closed_on": [str(first + datetime.timedelta(n)) for n in range(2000)]},
        "minimum_spend_cents": MOST_CENTS,
        "extra_needs": NEEDS,
        "required_suppliers": rules,
        "exclusive_suppliers": rules,
        "outside_fees": [{**rule, "vendor_ids": excused_ids, "fee": dearest} for rule in rules],
    }


def every_field_at_its_limit():
    plan = full_plan(NEEDS, [largest_terms(vendors[:100])] * 200, MOST_GUESTS)
    assert len(couple.ok("GET", f"{plan.path}/shortlist")["packages"]) == 200
    assert len(planner.ok("GET", f"/packages?includes={NEEDS[99]}")["items"]) == 100
    found = fifty_cheapest("every field at its limit", plan)
    assert found[49]["total_cents"] == MOST_CENTS * (1 + MOST_GUESTS)

    couple.ok("PUT", plan.path, service.wedding(NEEDS, 1))
    assert fifty_cheapest("a trial of the most guests", plan, f"&guests={MOST_GUESTS}") == found


def book_a_hundred(terms):
    """Books the terms from each of the first 100 vendors."""
    plan = full_plan(NEEDS, [terms] * 200, MOST_GUESTS)
    for package_id in plan.ids[:100]:
        plan.book(package_id)
    return plan


def a_hundred_bookings_beside_a_full_shortlist():
    """Every field is at its limit, and any of 200 other packages would meet the last need."""
    terms = largest_terms(vendors[:100])
    plan = book_a_hundred({**terms, "includes": NEEDS[:99]})
    others = [vendor.ok("POST", "/packages", terms)["id"] for vendor in vendors[:100] * 2]
    planner.ok("PUT", f"{plan.path}/shortlist", {"package_ids": others})
    status, refusal = planner.call("POST", f"{plan.path}/bookings", {"package_id": others[0]})
    assert (status, refusal["code"]) == (409, "over_quota")

    couple.ok("PUT", plan.path, service.wedding(NEEDS, MOST_GUESTS - 1))
    price = MOST_CENTS * MOST_GUESTS
    standing = couple.ok("GET", f"{plan.path}/bookings")
    assert standing["committed_cents"] == 100 * price and standing["still_needed"] == NEEDS[99:]

    found = report_on("a hundred bookings", plan)["combinations"]
    assert [(each["total_cents"], each["still_to_book_cents"]) for each in found] == [
        (101 * price, price)
    ] * 5

    tried = couple.ok("GET", f"{plan.path}/combinations?guests={MOST_GUESTS}&limit=1")["combinations"][0]
    price = MOST_CENTS * (1 + MOST_GUESTS)
    assert (tried["total_cents"], tried["still_to_book_cents"]) == (101 * price, price)


def every_booking_charges_for_every_other():
    standing = couple.ok("GET", f"{book_a_hundred(largest_terms(vendors[100:])).path}/bookings")
    fees = 100 * 99 * 20
    assert len(standing["charges"]) == 200 + fees
    assert standing["committed_cents"] == (100 + fees) * MOST_CENTS * (1 + MOST_GUESTS)


def a_hundred_packages_in_each_combination():
    terms = [
        {"name": "One", "includes": [NEEDS[at % 100]], "price": {"flat_cents": 100 + at // 100}}
        for at in range(200)
    ]
    found = fifty_cheapest("a hundred packages in each", full_plan(NEEDS, terms))
    assert [each["total_cents"] for each in found] == [10_000] + [10_001] * 49


def every_clash_at_once():
    """Each of 200 venues has 20 exclusive rules, and no one venue has all that's needed."""
    approved = [vendor.id for vendor in vendors[:100]]
    terms = [
        {
            "name": "Hall",
            "includes": ["venue", *NEEDS[:98], NEEDS[98 + at % 2]],
            "price": {"flat_cents": 1},
            "exclusive_suppliers": [{"need": need, "vendor_ids": approved} for need in NEEDS[19::-1]],
        }
        for at in range(200)
    ]
    plan = full_plan(NEEDS, terms)
    report = report_on("every clash at once", plan)
    assert report["combinations"] == report["gaps"] == []
    assert report["clashes"] == [
        {
            "reason": "exclusive_supplier",
            "package_id": host,
            "need": need,
            "barred_package_ids": [other for other in plan.ids[100:] if other != host],
        }
        for host in plan.ids
        for need in NEEDS[:20]
    ] + [{"reason": "one_venue", "package_ids": plan.ids}]


def a_search_that_cannot_finish():
    """It's refused, and meanwhile the server answers others."""
    rng = random.Random(2)
    terms = [
        {"name": "Bundle", "includes": rng.sample(NEEDS, 10), "price": {"flat_cents": 100}}
        for _ in range(200)
    ]
    plan = full_plan(NEEDS, terms)
    with concurrent.futures.ThreadPoolExecutor(5) as pool:
        searches = [pool.submit(couple.call, "GET", f"{plan.path}/combinations") for _ in range(5)]
        next(concurrent.futures.as_completed(searches))
        vendors[0].ok("GET", "/needs")
        assert sum(search.done() for search in searches) == 1
    replies = sorted((status, reply.get("code")) for status, reply in (s.result() for s in searches))
    assert replies == [(422, "search_too_long")] * 4 + [(429, "too_many_searches")], replies


with service.running() as planner:
    for need in NEEDS:
        planner.ok("POST", "/needs", {"name": need})
    vendors = [planner.add_account(f"Vendor {n}", "vendor") for n in range(200)]
    couple = planner.add_account("Ann and Bo", "couple")
    a_search_that_cannot_finish()
    a_busy_market()
    a_hundred_packages_in_each_combination()
    every_field_at_its_limit()
    every_clash_at_once()
    a_hundred_bookings_beside_a_full_shortlist()
    every_booking_charges_for_every_other()

# A core has limits of its own, which searches otherwise only reach if they happen to share one.
with service.running(STET_CORES="1") as planner:
    a_search_that_cannot_finish()
