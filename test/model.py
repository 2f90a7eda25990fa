#!/usr/bin/env python3
"""Compares every report on a random ledger with a plain model, in exact fractions."""
import random
from collections import Counter
from datetime import date, timedelta
from decimal import Decimal
from fractions import Fraction

import service

EFFECTS = ["price", "cost", "volume", "mix", "launched", "dropped"]
MONEY = ["sales", "rebates", "cost", "profit"]
REGIONS = ["east", "north", "south"]
rng = random.Random(2027)


def day(number):
    return date(2026, 1, 1) + timedelta(number)


def decimal(low, high, places):
    return Decimal(rng.randint(low * 10**places, high * 10**places)).scaleb(-places)


parents = {f"c{i}": f"c{rng.randrange(i)}" if i > 1 else "" for i in range(9)}
homes = {f"p{i}": rng.choice(list(parents)) for i in range(25)}
costs = [(p, day(n), decimal(0, 9, 6)) for p in homes for n in [0] + rng.sample(range(1, 60), 3)]

# The ledger is thin, so short periods have launches, drops, net returns and stray rebates.
lines = [
    (f"i{i}", 1, day(rng.randrange(60)), rng.choice(REGIONS), rng.choice(list(homes)),
     rng.choice([0, -1, 1, decimal(-5, 40, 3), decimal(0, 40, 0)]), decimal(-20, 400, 2))
    for i in range(700)
]
rebates = [
    (f"r{i}", day(rng.randrange(60)), rng.choice(REGIONS), rng.choice(list(homes)), decimal(-5, 30, 2))
    for i in range(120)
]


def nearest(cents):
    return int(abs(cents) + Fraction(1, 2)) * (1 if cents >= 0 else -1)


def counts(entry, product, region, period):
    on, where, what = entry
    return what == product and region in ("", where) and period[0] <= on <= period[1]


def trade(product, region, period):
    """Returns the quantity, the period's figures in cents, and its cost with no line rounded."""
    quantity = sales = cost = exact = 0
    for _, _, on, where, what, units, amount in lines:
        if counts((on, where, what), product, region, period):
            _, unit_cost = max((start, c) for p, start, c in costs if p == product and start <= on)
            quantity += Fraction(units)
            sales += int(amount * 100)
            cost += nearest(Fraction(units) * Fraction(unit_cost) * 100)
            exact += Fraction(units) * Fraction(unit_cost) * 100
    rebated = sum(int(amount * 100) for _, *entry, amount in rebates if counts(entry, product, region, period))
    return quantity, {"sales": sales, "rebates": rebated, "cost": cost, "profit": sales - rebated - cost}, exact


def explain(region, base, current):
    """Returns each product's effects, and its figures in each period."""
    trades = {p: (trade(p, region, base), trade(p, region, current)) for p in homes}
    both = [p for p, (old, new) in trades.items() if old[0] > 0 and new[0] > 0]
    explained = {}
    for product, ((q0, old, exact0), (q1, new, exact1)) in trades.items():
        r0, c0 = old["sales"] - old["rebates"], old["cost"]
        r1, c1 = new["sales"] - new["rebates"], new["cost"]
        change = new["profit"] - old["profit"]
        figures = Counter(base_quantity=q0, current_quantity=q1)
        for name in MONEY:
            figures["base", name], figures["current", name] = old[name], new[name]
        if product in both:
            growth = sum(trades[p][1][0] for p in both) / sum(trades[p][0][0] for p in both)
            figures["price"] = r1 - nearest(r0 / q0 * q1)
            figures["cost"] = c0 - c1 if q0 == q1 else nearest(exact0 / q0 * q1) - nearest(exact1)
            if growth != 1:
                rounding = c1 - nearest(exact1)
                figures["volume"] = nearest(r0 * growth) - nearest(exact0 * growth) - rounding - (r0 - c0)
            figures["mix"] = change - figures["price"] - figures["cost"] - figures["volume"]
        else:
            figures["launched" if q1 > 0 else "dropped"] = change
        explained[product] = figures
    return explained


def below(category):
    def is_below(code):
        return code == category or (code != "" and is_below(parents[code]))
    return [product for product, home in homes.items() if is_below(home)]


def check(bridge, explained, products):
    def total(name):
        return sum(explained[product][name] for product in products)

    assert bridge["effects_cents"] == {name: total(name) for name in EFFECTS}, bridge
    for period in ["base", "current"]:
        assert bridge[f"{period}_cents"] == {name: total((period, name)) for name in MONEY}, bridge
    assert bridge["change_cents"] == sum(bridge["effects_cents"].values()), bridge


def has_entries(product, region, periods):
    entries = [line[2:5] for line in lines] + [rebate[1:4] for rebate in rebates]
    return any(counts(entry, product, region, period) for entry in entries for period in periods)


def check_level(query, explained, category, listed):
    level = service.get(f"/bridge?{query}")
    check(level["total"], explained, below(category))
    assert [row["code"] for row in level["categories"]] == [c for c in parents if parents[c] == category]
    for row in level["categories"]:
        check(row, explained, below(row["code"]))
    assert [row["code"] for row in level["products"]] == sorted(p for p in listed if homes[p] == category)
    for row in level["products"]:
        assert (row["name"], row["category"]) == (row["code"].upper(), category), row
        for name in ["base_quantity", "current_quantity"]:
            assert Fraction(str(row[name])) == explained[row["code"]][name], row
        check(row, explained, [row["code"]])


def check_causes(query, explained, products):
    report = service.get(f"/causes?{query}&limit=7")
    check(report["total"], explained, products)
    causes = {(name, p): explained[p][name] for p in products for name in EFFECTS if name != "volume"}
    causes["volume", None] = sum(explained[p]["volume"] for p in products)

    def place(cause):
        name, product = cause
        return -abs(causes[cause]), product is None, product, EFFECTS.index(name)

    biggest = sorted((cause for cause in causes if causes[cause]), key=place)[:7]
    assert [(cause["effect"], cause.get("product")) for cause in report["causes"]] == biggest, report
    for cause in report["causes"]:
        assert cause.get("name", "") == cause.get("product", "").upper(), cause
        assert causes.pop((cause["effect"], cause.get("product"))) == cause["cents"], cause
    assert report["rest_cents"] == sum(causes.values()), report


def check_regions(query, by_region, products):
    report = service.get(f"/bridge/regions?{query}")
    check(report["total"], by_region[""], products)
    assert [row["code"] for row in report["regions"]] == REGIONS
    for row in report["regions"]:
        check(row, by_region[row["code"]], products)
    for name, whole in report["total"]["effects_cents"].items():
        parts = sum(row["effects_cents"][name] for row in report["regions"])
        assert parts + report["between_regions_cents"][name] == whole, report


with service.running():
    service.load("regions", [(code, code) for code in REGIONS])
    service.load("categories", [(code, code, parent) for code, parent in parents.items()])
    service.load("products", [(code, code.upper(), home) for code, home in homes.items()])
    service.load("unit-costs", costs)
    service.load("invoice-lines", lines)
    service.load("rebates", rebates)

    for days in [(0, 30, 31, 59), (3, 8, 40, 47), (50, 59, 0, 4), (0, 40, 20, 59), (9, 9, 10, 10), (5, 25, 5, 25)]:
        base, current = (day(days[0]), day(days[1])), (day(days[2]), day(days[3]))
        by_region = {region: explain(region, base, current) for region in [""] + REGIONS}
        listed = {region: [p for p in homes if has_entries(p, region, [base, current])] for region in by_region}
        for category in [""] + list(parents):
            query = f"base={base[0]}..{base[1]}&current={current[0]}..{current[1]}&category={category}"
            check_regions(query, by_region, below(category))
            for region, explained in by_region.items():
                check_level(f"{query}&region={region}", explained, category, listed[region])
                check_causes(f"{query}&region={region}", explained, below(category))
