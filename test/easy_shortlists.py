#!/usr/bin/env python3
"""Shortlists that a planner could work out by hand, which the built program answers in a second."""
import sys
import time

sys.dont_write_bytecode = True
import service

TRADES = """catering cake flowers music photography lighting transport
    officiant linens chairs security restrooms tables""".split()


def new_vendor():
    return planner.add_account("Vendor", "vendor")


class Plan:
    """A wedding of 100 guests, which needs all that its shortlist's packages include."""

    def __init__(self):
        self.ids, self.needs = [], {}

    def offer(self, vendor, need, dollars, per="flat", **conditions):
        terms = {"name": need, "includes": [need], "price": {f"{per}_cents": 100 * dollars}}
        self.ids.append(vendor.ok("POST", "/packages", {**terms, **conditions})["id"])
        self.needs[need] = True
        return self.ids[-1]

    def add_markets(self, needs, size):
        for need in needs:
            for step in range(size):
                self.offer(new_vendor(), need, 1000 + 25 * step)

    def enter(self, size):
        assert len(self.ids) == size
        wedding = {"date": "2027-06-12", "guests": 100, "needs": list(self.needs)}
        self.path = f"/weddings/{couple.ok('POST', '/weddings', wedding)['id']}"
        planner.ok("PUT", f"{self.path}/shortlist", {"package_ids": self.ids})

    def search(self, query, totals):
        began = time.monotonic()
        found = couple.ok("GET", f"{self.path}/combinations{query}")["combinations"]
        assert time.monotonic() - began < 1
        assert [each["total_cents"] for each in found] == totals
        return found


def amounts(combination, **match):
    return [charge["cents"] for charge in combination["charges"] if match.items() <= charge.items()]


def a_hotel_just_short_of_its_minimum():
    plan, hotel = Plan(), new_vendor()
    hire = plan.offer(hotel, "venue", 3000, minimum_spend_cents=350_000)
    for need in TRADES:
        plan.offer(hotel, need, 1500)
    plan.add_markets(TRADES, 4)
    plan.enter(66)

    plan.search("", [1_650_000] * 5)
    plan.search("?limit=1", [1_650_000])
    plan.search("?limit=50", [1_650_000] * 14 + [1_652_500] * 36)
    fifteen = [1_650_000] * 14 + [1_652_500]
    cheapest = plan.search("?limit=15", fifteen)[:14]
    assert sorted(
        (amounts(each, vendor_id=hotel.id, kind="flat_price"), amounts(each, kind="minimum_spend_top_up"))
        for each in cheapest
    ) == [([300_000], [50_000])] + [([300_000, 150_000], [])] * 13
    assert len({str(each["packages"]) for each in cheapest}) == 14

    planner.ok("POST", f"{plan.path}/bookings", {"package_id": hire})
    assert plan.search("?limit=15", fifteen)[0]["still_to_book_cents"] == 1_300_000


def a_hall_that_cannot_reach_its_minimum():
    plan, hall = Plan(), new_vendor()
    plan.offer(hall, "venue", 3000, minimum_spend_cents=2_000_000)
    for need, per, tiers in [
        ("catering", "per_guest", [60, 75, 90]),
        ("bar", "per_guest", [20, 30, 40]),
        ("cake", "flat", [400, 600, 800]),
        ("linens", "flat", [400, 600, 800]),
    ]:
        for dollars in tiers:
            plan.offer(hall, need, dollars, per)
    plan.add_markets([need for need in TRADES[:12] if need not in plan.needs], 6)
    plan.enter(67)

    for query, count in [("", 5), ("?limit=1", 1), ("?limit=50", 50), ("?guests=110&limit=50", 50)]:
        for each in plan.search(query, [2_900_000] * count):
            assert sum(amounts(each, vendor_id=hall.id)) == 2_000_000


def a_hall_and_its_bar(fees_on, has_lawn):
    plan, hall = Plan(), new_vendor()
    fees = [{"need": need, "fee": {"per_guest_cents": 500}} for need in TRADES[:7]]
    for need, dollars in [("venue", 5000), ("bar", 2000)]:
        plan.offer(hall, need, dollars, outside_fees=fees if need == fees_on else [])
    if has_lawn:
        plan.offer(new_vendor(), "venue", 12_000)
    plan.add_markets(TRADES[:7], 12)
    plan.enter(86 + has_lawn)

    plan.search("?limit=1", [1_750_000])
    plan.search("?limit=50", [1_750_000] + [1_752_500] * 7 + [1_755_000] * 28 + [1_757_500] * 14)
    for each in plan.search("", [1_750_000] + [1_752_500] * 4):
        assert each["packages"][0]["id"] == plan.ids[0]
        assert amounts(each, kind="outside_fee") == [50_000] * 7
    return plan


def a_dearer_second_venue():
    plan = a_hall_and_its_bar(fees_on="venue", has_lawn=True)
    for each in plan.search("?guests=400", [2_100_000] + [2_102_500] * 4):
        assert [package["id"] for package in each["packages"][:2]] == plan.ids[1:3]
        assert amounts(each, kind="outside_fee") == []


def fees_on_the_bar():
    plan = a_hall_and_its_bar(fees_on="bar", has_lawn=False)
    plan.search("?guests=400", [2_800_000] + [2_802_500] * 4)


with service.running() as planner:
    couple = planner.add_account("Ann and Bo", "couple")
    a_hotel_just_short_of_its_minimum()
    a_hall_that_cannot_reach_its_minimum()
    a_dearer_second_venue()
    fees_on_the_bar()
