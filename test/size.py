#!/usr/bin/env python3
"""Loads a file of the largest size allowed, and reports on 100,000 products in one category."""
import service

MAX_BODY = 8 << 20
CODES = [f"p{i}" for i in range(100_000)]
PERIODS = "base=2026-01&current=2026-02"

# Each product's price, cost and share all change, so each has as many causes as it can.
lines = []
for i, code in enumerate(CODES):
    lines.append((f"a{i}", 1, "2026-01-15", "north", code, 1, 10))
    lines.append((f"b{i}", 1, "2026-02-15", "south", code, 1 + i % 2, 9 * (1 + i % 2)))
file = service.csv_file("invoice-lines", lines)
assert MAX_BODY * 0.8 < len(file) <= MAX_BODY

with service.running():
    service.load("regions", [("north", "North"), ("south", "South")])
    service.load("categories", [("all", "Everything", "")])
    service.load("products", [(code, f"A product whose code is {code}", "all") for code in CODES])
    service.load("unit-costs", [(code, f"2026-0{month}-01", 3 + month) for code in CODES for month in (1, 2)])

    # A file this long takes many statements. If its last row is refused, the others are too.
    service.load("invoice-lines", [lines[-1][:3] + ("north",) + lines[-1][4:]])
    assert service.call("/invoice-lines", file)[0] == 409
    assert len(service.get("/invoice-lines")["items"]) == 1
    assert service.call(f"/invoices/{lines[-1][0]}", method="DELETE")[0] == 204

    assert service.call("/invoice-lines", file.ljust(MAX_BODY, b"\n")) == (200, b'{"loaded":200000}')

    level = service.get(f"/bridge?{PERIODS}&category=all")
    assert len(level["products"]) == len(CODES)
    assert level["total"]["effects_cents"] == {
        "price": -150_000_00, "cost": -150_000_00, "volume": 300_000_00,
        "mix": 0, "launched": 0, "dropped": 0,
    }
    assert service.get(f"/bridge/regions?{PERIODS}")["total"] == level["total"]
    causes = service.get(f"/causes?{PERIODS}&limit=100")["causes"]
    assert len(causes) == 100 and causes[0] == {"effect": "volume", "cents": 300_000_00}

    # Each of these is shared over every product, at a cent for each unit.
    service.load("agreements", [("N", "north", "all", "", "2026", 1000), ("S", "south", "all", "", "2026", -1500)])
    total = service.get(f"/bridge?{PERIODS}&category=all")["total"]
    assert (total["base_cents"]["rebates"], total["current_cents"]["rebates"]) == (1000_00, -1500_00)
    assert service.get("/shares?agreement=S")["items"] == [
        {"region": "south", "product": code, "date": "2026-02-15", "cents": -1 - int(code[1:]) % 2}
        for code in sorted(CODES)[:1000]
    ]

    # This is a thousandth of the company's sales, so the north's part is 1,000 and the south's 1,350.
    service.load("agreements", [("C", "", "all", "", "2026", 2350)])
    total = service.get(f"/bridge?{PERIODS}&category=all")["total"]
    assert (total["base_cents"]["rebates"], total["current_cents"]["rebates"]) == (2000_00, -150_00)
    assert service.get("/shares?agreement=C")["items"] == [
        {"region": "north", "product": code, "date": "2026-01-15", "cents": 1} for code in sorted(CODES)[:1000]
    ]
    for number in "NSC":
        assert service.call(f"/agreements/{number}", method="DELETE")[0] == 204

    # Checking for loops mustn't take a pass over the tree for each category, or for each level.
    chain = [(f"c{i}", "A level", f"c{i - 1}" if i else "") for i in range(20_000)]
    service.load("categories", [("all", "Everything", chain[-1][0])] + chain[::-1])
    assert service.get(f"/bridge?{PERIODS}")["total"] == level["total"]
    status, body = service.call("/categories", service.csv_file("categories", [("c0", "A loop", "all")]))
    assert status == 400 and b'"code":"loop"' in body, (status, body)
