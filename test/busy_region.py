#!/usr/bin/env python3
"""Draws agreements and questions for a region that sells each product daily, and checks each cent.

That's enough for several batches of sales and of shares. slow/busy_region.sh asks for more products.
"""
import random
import sys
from collections import Counter
from concurrent.futures import ThreadPoolExecutor
from datetime import date, timedelta

import service

DAYS = [str(date(2025, 10, 1) + timedelta(i)) for i in range(200)]
PRODUCTS = sorted(f"p{i}" for i in range(int(sys.argv[1]) if sys.argv[1:] else 1_500))
rng = random.Random(2027)
sales = {code: {day: rng.randint(-2, 60) for day in DAYS} for code in PRODUCTS}


def split(cents, weights):
    weights = {key: weight for key, weight in weights.items() if weight > 0}
    whole = sum(weights.values())
    parts = {key: cents * weight // whole for key, weight in weights.items()}
    for key in sorted(weights, key=lambda key: (-(cents * weights[key] % whole), key))[:cents - sum(parts.values())]:
        parts[key] += 1
    return parts


def shares_of(cents, first, last):
    daily = {code: {day: sold for day, sold in sales[code].items() if first <= day <= last} for code in PRODUCTS}
    parts = split(cents, {code: sum(days.values()) for code, days in daily.items()})
    return [(code, day, share) for code, part in parts.items() for day, share in split(part, daily[code]).items() if share]


def check_pages(query, expected):
    after = ""
    for start in (0, 1000):
        page = service.get(f"/shares?{query}&after={after}")
        assert [(item["product"], item["date"], item["cents"]) for item in page["items"]] == expected[start:start + 1000], query
        assert ("next" in page) == (len(expected) > start + 1000), query
        if not (after := page.get("next")):
            break


def check(number, region, first, last):
    amount = rng.randint(10_000, 1_000_000)
    service.load("agreements", [(number, region, "all", "", f"{first}..{last}", amount)])
    shares = shares_of(amount * 100, first, last)

    day, code = rng.choice(DAYS[20:180]), rng.choice(PRODUCTS)
    report = service.get(f"/bridge?base={day}..{day}&current=2026&category=all")
    for side, counts in [("base_cents", lambda on: on == day), ("current_cents", lambda on: on >= "2026")]:
        expected = Counter()
        for product, on, cents in shares:
            expected[product] += cents if counts(on) else 0
        assert {row["code"]: row[side]["rebates"] for row in report["products"]} == expected, (number, side)

    check_pages(f"agreement={number}&product={code}", [share for share in shares if share[0] == code])
    check_pages(f"agreement={number}&period={day}..{day}", [share for share in shares if share[1] == day])

    # A cursor from a filtered list leads into the middle of the whole one.
    page = service.get(f"/shares?agreement={number}&product={code}&limit=1")
    start = [share[0] for share in shares].index(code) + 1
    items = service.get(f"/shares?agreement={number}&after={page['next']}")["items"]
    assert [(item["product"], item["date"], item["cents"]) for item in items] == shares[start:start + 1000]
    assert service.call(f"/agreements/{number}", method="DELETE")[0] == 204


def load_days(start):
    service.load("invoice-lines", [
        (day, line, day, "north", code, 1, sales[code][day])
        for day in DAYS[start:start + 20] for line, code in enumerate(PRODUCTS)
    ])


with service.running():
    service.load("regions", [("north", "North")])
    service.load("categories", [("all", "Everything", "")])
    service.load("products", [(code, code, "all") for code in PRODUCTS])
    service.load("unit-costs", [(code, "2025-01-01", 4) for code in PRODUCTS])
    with ThreadPoolExecutor(2) as pool:
        list(pool.map(load_days, range(0, len(DAYS), 20)))

    check("A", rng.choice(["north", ""]), rng.choice(DAYS[:3]), rng.choice(DAYS[-3:]))
