#!/usr/bin/env python3
"""Shortlists that a planner could work out by hand, which the built program answers in a second."""
import sys

sys.dont_write_bytecode = True
import service

TRADES = """catering cake flowers music photography lighting transport
    officiant linens chairs security restrooms tables""".split()


def new_vendor():
    return planner.add_account("Vendor", "vendor")


def offer(vendor, need, dollars, per="flat", **conditions):
    return vendor, {"name": need, "includes": [need], "price": {f"{per}_cents": 100 * dollars}, **conditions}


def rivals(needs, size):
    return [offer(new_vendor(), need, 1000 + 25 * step) for need in needs for step in range(size)]


def needs_of(offers):
    return list(dict.fromkeys(need for _, terms in offers for need in terms["includes"]))


def plan_for(offers, size):
    """The wedding needs all that the packages include."""
    assert len(offers) == size
    return service.Plan(planner, couple, needs_of(offers), offers)


def expect_totals(plan, query, totals):
    report, seconds = plan.search(query)
    assert seconds < 1
    assert [each["total_cents"] for each in report["combinations"]] == totals
    return report["combinations"]


def amounts(combination, **match):
    return [charge["cents"] for charge in combination["charges"] if match.items() <= charge.items()]


def a_hotel_just_short_of_its_minimum():
    hotel = new_vendor()
    offers = [offer(hotel, "venue", 3000, minimum_spend_cents=350_000)]
    offers += [offer(hotel, need, 1500) for need in TRADES]
    plan = plan_for(offers + rivals(TRADES, 4), size=66)

    expect_totals(plan, "", [1_650_000] * 5)
    expect_totals(plan, "?limit=1", [1_650_000])
    expect_totals(plan, "?limit=50", [1_650_000] * 14 + [1_652_500] * 36)
    fifteen = [1_650_000] * 14 + [1_652_500]
    cheapest = expect_totals(plan, "?limit=15", fifteen)[:14]
    assert sorted(
        (amounts(each, vendor_id=hotel.id, kind="flat_price"), amounts(each, kind="minimum_spend_top_up"))
        for each in cheapest
    ) == [([300_000], [50_000])] + [([300_000, 150_000], [])] * 13
    assert len({str(each["packages"]) for each in cheapest}) == 14

    plan.book(plan.ids[0])
    assert expect_totals(plan, "?limit=15", fifteen)[0]["still_to_book_cents"] == 1_300_000


def a_hall_that_cannot_reach_its_minimum():
    hall = new_vendor()
    offers = [offer(hall, "venue", 3000, minimum_spend_cents=2_000_000)]
    for need, per, tiers in [
        ("catering", "per_guest", [60, 75, 90]),
        ("bar", "per_guest", [20, 30, 40]),
        ("cake", "flat", [400, 600, 800]),
        ("linens", "flat", [400, 600, 800]),
    ]:
        offers += [offer(hall, need, dollars, per) for dollars in tiers]
    others = [need for need in TRADES[:12] if need not in needs_of(offers)]
    plan = plan_for(offers + rivals(others, 6), size=67)

    for query, count in [("", 5), ("?limit=1", 1), ("?limit=50", 50), ("?guests=110&limit=50", 50)]:
        for each in expect_totals(plan, query, [2_900_000] * count):
            assert sum(amounts(each, vendor_id=hall.id)) == 2_000_000


def a_hall_and_its_bar(fees_on, has_lawn):
    hall = new_vendor()
    fees = [{"need": need, "fee": {"per_guest_cents": 500}} for need in TRADES[:7]]
    offers = [
        offer(hall, need, dollars, outside_fees=fees if need == fees_on else [])
        for need, dollars in [("venue", 5000), ("bar", 2000)]
    ]
    if has_lawn:
        offers.append(offer(new_vendor(), "venue", 12_000))
    plan = plan_for(offers + rivals(TRADES[:7], 12), size=86 + has_lawn)

    expect_totals(plan, "?limit=1", [1_750_000])
    expect_totals(plan, "?limit=50", [1_750_000] + [1_752_500] * 7 + [1_755_000] * 28 + [1_757_500] * 14)
    for each in expect_totals(plan, "", [1_750_000] + [1_752_500] * 4):
        assert each["packages"][0]["id"] == plan.ids[0]
        assert amounts(each, kind="outside_fee") == [50_000] * 7
    return plan


def a_dearer_second_venue():
    plan = a_hall_and_its_bar(fees_on="venue", has_lawn=True)
    for each in expect_totals(plan, "?guests=400", [2_100_000] + [2_102_500] * 4):
        assert [package["id"] for package in each["packages"][:2]] == plan.ids[1:3]
        assert amounts(each, kind="outside_fee") == []


def fees_on_the_bar():
    plan = a_hall_and_its_bar(fees_on="bar", has_lawn=False)
    expect_totals(plan, "?guests=400", [2_800_000] + [2_802_500] * 4)


with service.running() as planner:
    couple = planner.add_account("Ann and Bo", "couple")
    a_hotel_just_short_of_its_minimum()
    a_hall_that_cannot_reach_its_minimum()
    a_dearer_second_venue()
    fees_on_the_bar()
