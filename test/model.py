#!/usr/bin/env python3
"""Compares every report on a random ledger with a plain model, in exact fractions."""
import random
from collections import Counter
from datetime import date, timedelta
from decimal import Decimal
from fractions import Fraction

import service

EFFECTS = ["price", "cost", "volume", "mix", "launched", "dropped"]
MONEY = ["sales", "rebates", "cost", "profit"]
REGIONS = ["east", "north", "south"]
rng = random.Random(2027)


def day(number):
    return date(2026, 1, 1) + timedelta(number)


def decimal(low, high, places):
    return Decimal(rng.randint(low * 10**places, high * 10**places)).scaleb(-places)


parents = {f"c{i}": f"c{rng.randrange(i)}" if i > 1 else "" for i in range(9)}
homes = {f"p{i}": rng.choice(list(parents)) for i in range(25)}
costs = [(p, day(n), decimal(0, 9, 6)) for p in homes for n in [0] + rng.sample(range(1, 60), 3)]

# The ledger is thin, so short periods have launches, drops, net returns and stray rebates.
lines = [
    (f"i{i}", 1, day(rng.randrange(60)), rng.choice(REGIONS), rng.choice(list(homes)),
     rng.choice([0, -1, 1, decimal(-5, 40, 3), decimal(0, 40, 0)]), decimal(-20, 400, 2))
    for i in range(700)
]
rebates = [
    (f"r{i}", day(rng.randrange(60)), rng.choice(REGIONS), rng.choice(list(homes)), decimal(-5, 30, 2))
    for i in range(120)
]

# Each loaded agreement's shares, as rows like a rebate's.
shares = []


def nearest(cents):
    return int(abs(cents) + Fraction(1, 2)) * (1 if cents >= 0 else -1)


def counts(entry, product, region, period):
    on, where, what = entry
    return what == product and region in ("", where) and period[0] <= on <= period[1]


def trade(product, region, period):
    """Returns the quantity, the period's figures in cents, and its cost with no line rounded."""
    quantity = sales = cost = exact = 0
    for _, _, on, where, what, units, amount in lines:
        if counts((on, where, what), product, region, period):
            _, unit_cost = max((start, c) for p, start, c in costs if p == product and start <= on)
            quantity += Fraction(units)
            sales += int(amount * 100)
            cost += nearest(Fraction(units) * Fraction(unit_cost) * 100)
            exact += Fraction(units) * Fraction(unit_cost) * 100
    rebated = sum(int(amount * 100) for _, *entry, amount in rebates + shares if counts(entry, product, region, period))
    return quantity, {"sales": sales, "rebates": rebated, "cost": cost, "profit": sales - rebated - cost}, exact


def explain(region, base, current):
    """Returns each product's effects, and its figures in each period."""
    trades = {p: (trade(p, region, base), trade(p, region, current)) for p in homes}
    both = [p for p, (old, new) in trades.items() if old[0] > 0 and new[0] > 0]
    explained = {}
    for product, ((q0, old, exact0), (q1, new, exact1)) in trades.items():
        r0, c0 = old["sales"] - old["rebates"], old["cost"]
        r1, c1 = new["sales"] - new["rebates"], new["cost"]
        change = new["profit"] - old["profit"]
        figures = Counter(base_quantity=q0, current_quantity=q1)
        for name in MONEY:
            figures["base", name], figures["current", name] = old[name], new[name]
        if product in both:
            growth = sum(trades[p][1][0] for p in both) / sum(trades[p][0][0] for p in both)
            figures["price"] = r1 - nearest(r0 / q0 * q1)
            figures["cost"] = c0 - c1 if q0 == q1 else nearest(exact0 / q0 * q1) - nearest(exact1)
            if growth != 1:
                rounding = c1 - nearest(exact1)
                figures["volume"] = nearest(r0 * growth) - nearest(exact0 * growth) - rounding - (r0 - c0)
            figures["mix"] = change - figures["price"] - figures["cost"] - figures["volume"]
        else:
            figures["launched" if q1 > 0 else "dropped"] = change
        explained[product] = figures
    return explained


def below(category):
    def is_below(code):
        return code == category or (code != "" and is_below(parents[code]))
    return [product for product, home in homes.items() if is_below(home)]


def split(cents, sales):
    """Splits cents among the keys whose sales are above zero."""
    if cents < 0:
        return {key: -part for key, part in split(-cents, sales).items()}
    whole = sum(sold for sold in sales.values() if sold > 0)
    exact = {key: cents * sold / whole for key, sold in sales.items() if sold > 0}
    parts = {key: int(part) for key, part in exact.items()}
    for key in sorted(exact, key=lambda key: (-(exact[key] % 1), key))[:cents - sum(parts.values())]:
        parts[key] += 1
    return parts


def daily_sales(region, category, product, period):
    period = [date.fromisoformat(end) for end in period.split("..")]
    daily = {covered: Counter() for covered in ([product] if product else below(category))}
    for _, _, on, where, what, _, sold in lines:
        if what in daily and counts((on, where, what), what, region, period):
            daily[what][on] += Fraction(sold)
    return daily


def shares_of(agreement):
    """Returns no rows if there's nothing to share over."""
    number, region, *terms, amount = agreement
    if region == "":
        totals = {where: [sum(days.values()) for days in daily_sales(where, *terms).values()] for where in REGIONS}
        weights = {where: sum(sold for sold in totals[where] if sold > 0) for where in REGIONS}
        return [
            share for where, part in sorted(split(int(amount * 100), weights).items())
            for share in shares_of((number, where, *terms, Decimal(part) / 100))
        ]
    daily = daily_sales(region, *terms)
    parts = split(int(amount * 100), {what: sum(days.values()) for what, days in daily.items()})
    return [
        (number, on, region, what, Decimal(cents) / 100)
        for what, part in sorted(parts.items()) for on, cents in sorted(split(part, daily[what]).items())
    ]


def draw_agreement(number, region):
    category, product = rng.choice([(rng.choice(list(parents)), ""), ("", rng.choice(list(homes)))])
    first, last = map(day, rng.choice([(10, 45), sorted(rng.choices(range(60), k=2))]))
    amount = rng.choice([decimal(-1, 1, 2), decimal(-100, 900, 2)])
    return number, region, category, product, f"{first}..{last}", amount


def check(bridge, explained, products):
    def total(name):
        return sum(explained[product][name] for product in products)

    assert bridge["effects_cents"] == {name: total(name) for name in EFFECTS}, bridge
    for period in ["base", "current"]:
        assert bridge[f"{period}_cents"] == {name: total((period, name)) for name in MONEY}, bridge
    assert bridge["change_cents"] == sum(bridge["effects_cents"].values()), bridge


def has_entries(product, region, periods):
    entries = [line[2:5] for line in lines] + [rebate[1:4] for rebate in rebates + shares]
    return any(counts(entry, product, region, period) for entry in entries for period in periods)


def check_level(query, explained, category, listed):
    level = service.get(f"/bridge?{query}")
    check(level["total"], explained, below(category))
    assert [row["code"] for row in level["categories"]] == [c for c in parents if parents[c] == category]
    for row in level["categories"]:
        check(row, explained, below(row["code"]))
    assert [row["code"] for row in level["products"]] == sorted(p for p in listed if homes[p] == category)
    for row in level["products"]:
        assert (row["name"], row["category"]) == (row["code"].upper(), category), row
        for name in ["base_quantity", "current_quantity"]:
            assert Fraction(str(row[name])) == explained[row["code"]][name], row
        check(row, explained, [row["code"]])


def check_causes(query, explained, products):
    report = service.get(f"/causes?{query}&limit=7")
    check(report["total"], explained, products)
    causes = {(name, p): explained[p][name] for p in products for name in EFFECTS if name != "volume"}
    causes["volume", None] = sum(explained[p]["volume"] for p in products)

    def place(cause):
        name, product = cause
        return -abs(causes[cause]), product is None, product, EFFECTS.index(name)

    biggest = sorted((cause for cause in causes if causes[cause]), key=place)[:7]
    assert [(cause["effect"], cause.get("product")) for cause in report["causes"]] == biggest, report
    for cause in report["causes"]:
        assert cause.get("name", "") == cause.get("product", "").upper(), cause
        assert causes.pop((cause["effect"], cause.get("product"))) == cause["cents"], cause
    assert report["rest_cents"] == sum(causes.values()), report


def check_regions(query, by_region, products):
    report = service.get(f"/bridge/regions?{query}")
    check(report["total"], by_region[""], products)
    assert [row["code"] for row in report["regions"]] == REGIONS
    for row in report["regions"]:
        check(row, by_region[row["code"]], products)
    for name, whole in report["total"]["effects_cents"].items():
        parts = sum(row["effects_cents"][name] for row in report["regions"])
        assert parts + report["between_regions_cents"][name] == whole, report


def check_reports(comparisons):
    for days in comparisons:
        base, current = (day(days[0]), day(days[1])), (day(days[2]), day(days[3]))
        by_region = {region: explain(region, base, current) for region in [""] + REGIONS}
        listed = {region: [p for p in homes if has_entries(p, region, [base, current])] for region in by_region}
        for category in [""] + list(parents):
            query = f"base={base[0]}..{base[1]}&current={current[0]}..{current[1]}&category={category}"
            check_regions(query, by_region, below(category))
            for region, explained in by_region.items():
                check_level(f"{query}&region={region}", explained, category, listed[region])
                check_causes(f"{query}&region={region}", explained, below(category))


def traced(number, region):
    items, after = [], ""
    while after is not None:
        page = service.get(f"/shares?agreement={number}&region={region}&limit=50&after={after}")
        items, after = items + page["items"], page.get("next")
    return items


def check_shares(agreements):
    """Deletes those with nothing to share over, since they would stop the reports."""
    shares.clear()
    for agreement in list(agreements):
        number, expected = agreement[0], shares_of(agreement)
        shares.extend(expected)
        if expected:
            for region in ["", rng.choice(REGIONS)]:
                assert traced(number, region) == [
                    {"region": where, "product": what, "date": str(on), "cents": amount * 100}
                    for _, on, where, what, amount in expected if amount and region in ("", where)
                ], agreement
        else:
            assert service.call(f"/shares?agreement={number}")[0] == 409, agreement
            assert service.call(f"/agreements/{number}", method="DELETE")[0] == 204
            agreements.remove(agreement)


def check_no_cent_is_lost(agreements):
    """This doesn't use the model, so it can't share a mistake with it."""
    cuts = [0] + sorted(rng.sample(range(1, 60), 8)) + [60]
    periods = [f"{day(start)}..{day(end - 1)}" for start, end in zip(cuts, cuts[1:])]
    reports = [service.get(f"/bridge?base={period}&current=2026") for period in periods]
    loaded = sum(row[-1] for row in rebates + agreements) * 100
    assert sum(report["total"]["base_cents"]["rebates"] for report in reports) == loaded
    assert all(report["total"]["current_cents"]["rebates"] == loaded for report in reports)
    reports = [service.get(f"/bridge?base={period}&current=2026&region={region}") for period in periods for region in REGIONS]
    assert sum(report["total"]["base_cents"]["rebates"] for report in reports) == loaded


with service.running():
    service.load("regions", [(code, code) for code in REGIONS])
    service.load("categories", [(code, code, parent) for code, parent in parents.items()])
    service.load("products", [(code, code.upper(), home) for code, home in homes.items()])
    service.load("unit-costs", costs)
    service.load("invoice-lines", lines)
    service.load("rebates", rebates)

    comparisons = [(0, 30, 31, 59), (3, 8, 40, 47), (50, 59, 0, 4), (0, 40, 20, 59), (9, 9, 10, 10), (5, 25, 5, 25)]
    check_reports(comparisons)

    # The north and the whole company have enough that some cover just the same sales.
    regions = (REGIONS + [""]) * 15 + ["north"] * 120 + [""] * 60
    agreements = [draw_agreement(f"a{i}", region) for i, region in enumerate(regions)]
    service.load("agreements", agreements)
    check_shares(agreements)
    check_no_cent_is_lost(agreements)
    check_reports(comparisons)

    # Shares follow corrections and deletes of whatever they depend on.
    for line in lines[:40]:
        assert service.call(f"/invoices/{line[0]}", method="DELETE")[0] == 204
    lines[:] = [line[:-1] + (rng.choice([-10, 0, 10, 10, 20]),) for line in lines[40:]]  # These often tie.
    parents["c1"], homes["p3"] = "c0", "c1"
    agreements[:30] = [draw_agreement(*agreement[:2]) for agreement in agreements[:30]]
    service.load("agreements", agreements)
    service.load("invoice-lines", lines)
    service.load("categories", [("c1", "c1", "c0")])
    service.load("products", [("p3", "P3", "c1")])
    check_shares(agreements)
    check_no_cent_is_lost(agreements)
    check_reports(comparisons[:2])
