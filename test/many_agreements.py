#!/usr/bin/env python3
"""Loads files of agreements of the largest size allowed, and reports on them all."""
import service

REPORT = "/bridge?base=2025&current=2026"
file = service.csv_file("agreements", [(i, "north", "", "tea", 2026, 1) for i in range(335_000)])
assert 8_200_000 < len(file) <= 8 << 20

# These are for the whole company, in a year of their own.
REGIONS = [f"r{i}" for i in range(12)]
company_file = service.csv_file("agreements", [(f"c{i}", "", "", "tea", 2027, 3) for i in range(400_000)])
assert 8_200_000 < len(company_file) <= 8 << 20

with service.running():
    service.load("regions", [("north", "North")])
    service.load("categories", [("all", "Everything", "")])
    service.load("products", [("tea", "Tea", "all")])
    service.load("unit-costs", [("tea", "2026-01-01", 4)])
    assert service.call("/agreements", file) == (200, b'{"loaded":335000}')

    status, body = service.call(REPORT)
    assert status == 409 and b"and 334900 more" in body, (status, body)

    service.load("invoice-lines", [("N", 1, "2026-01-15", "north", "tea", 1, 10)])
    assert service.get(REPORT)["total"]["current_cents"]["rebates"] == 335_000_00

    service.load("regions", [(code, code) for code in REGIONS])
    service.load("invoice-lines", [(code, 1, "2027-01-15", code, "tea", 1, 10) for code in REGIONS])
    assert service.call("/agreements", company_file) == (200, b'{"loaded":400000}')
    for region, cents in [("", 400_000 * 300), ("r7", 400_000 * 25), ("north", 0)]:
        assert service.get(f"/bridge?base=2025&current=2027&region={region}")["total"]["current_cents"]["rebates"] == cents
