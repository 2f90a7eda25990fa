#!/usr/bin/env python3
"""Times the reports on 800,000 lines, 5,000 products, 12 regions and 1,000 quarterly agreements.

    stet build
    PROGRAM=tmp/main PORT=8099 URL=http://127.0.0.1:8099 DATA=$(mktemp -d) kit/bin/with-database slow/agreements.py
"""
import random
import sys
import time
from concurrent.futures import ThreadPoolExecutor
from datetime import date, timedelta
from pathlib import Path

sys.path.insert(0, str(Path(__file__).parent.parent / "test"))
import service

REGIONS = [f"r{i}" for i in range(12)]
PRODUCTS = [f"p{i}" for i in range(5_000)]
YEARS = "base=2025&current=2026"
rng = random.Random(2027)


def line(number, regions):
    day = date(2025, 1, 1) + timedelta(rng.randrange(730))
    units = rng.randint(-2, 40)
    return f"i{number}", 1, day, rng.choice(regions), rng.choice(PRODUCTS), units, units * rng.randint(8, 99)


def quarter(number):
    return f"{2025 + number // 12 % 2}-Q{1 + number // 24 % 4}"


def across_new_year(number):
    first = date(2025, 10, 5) + timedelta(number // 12)
    return f"{first}..{first + timedelta(90)}"


def timed(path):
    start = time.monotonic()
    reply = service.get(path)
    seconds = time.monotonic() - start
    print(f"  {seconds:4.1f} s  {path}", flush=True)
    return reply, seconds


def rebates(report):
    return report["total"]["base_cents"]["rebates"] + report["total"]["current_cents"]["rebates"]


def check_reports(agreements):
    service.load("agreements", agreements)
    for path in ["/bridge", "/causes", "/bridge/regions"]:
        report, seconds = timed(f"{path}?{YEARS}&region=r0")
        assert rebates(report) == sum(row[-1] * 100 for row in agreements if row[1] == "r0") and seconds < 5
        report, _ = timed(f"{path}?{YEARS}")
        assert rebates(report) == sum(row[-1] * 100 for row in agreements)

    # Every manager and four analysts ask at once.
    with ThreadPoolExecutor(16) as pool:
        reports = list(pool.map(service.get, [f"/bridge?{YEARS}&region={region}" for region in REGIONS + [""] * 4]))
    assert sum(map(rebates, reports[:12])) == rebates(reports[-1])

    trace_and_delete(agreements)


def check_company_wide(agreements):
    service.load("agreements", agreements)
    region, seconds = timed(f"/bridge?{YEARS}&region=r0")
    assert seconds < 7  # It reads every region's sales, and should take about five.
    company, _ = timed(f"/bridge?{YEARS}")
    table, _ = timed(f"/bridge/regions?{YEARS}")
    assert rebates(company) == rebates(table) == sum(row[-1] * 100 for row in agreements)
    assert rebates(region) == rebates({"total": table["regions"][0]})
    trace_and_delete(agreements)


def trace_and_delete(agreements):
    for number, *_ in agreements[:1]:
        timed(f"/shares?agreement={number}")
    for number, *_ in agreements:
        assert service.call(f"/agreements/{number}", method="DELETE")[0] == 204


with service.running():
    service.load("regions", [(code, code) for code in REGIONS])
    service.load("categories", [("all", "Everything", "")] + [(f"c{i}", "A range", "all") for i in range(10)])
    service.load("products", [(code, code, f"c{i % 10}") for i, code in enumerate(PRODUCTS)])
    service.load("unit-costs", [(code, "2025-01-01", 4) for code in PRODUCTS])
    for start in range(0, 800_000, 200_000):
        service.load("invoice-lines", [line(number, REGIONS) for number in range(start, start + 200_000)])

    print("No agreements")
    check_reports([])
    print("Each agreement covers a tenth of the products")
    check_reports([(f"a{i}", REGIONS[i % 12], f"c{i // 96 % 10}", "", quarter(i), 7500 + i) for i in range(1_000)])
    print("Each covers every product, and is partly in each year")
    check_reports([(f"b{i}", REGIONS[i % 12], "all", "", across_new_year(i), 7500 + i) for i in range(1_000)])

    print("Each is company-wide, and covers a tenth of the products")
    check_company_wide([(f"d{i}", "", f"c{i // 96 % 10}", "", quarter(i), 7500 + i) for i in range(1_000)])
    print("Each is company-wide, covers every product, and is partly in each year")
    check_company_wide([(f"e{i}", "", "all", "", across_new_year(i), 7500 + i) for i in range(1_000)])

    print("One region has 200,000 more lines and all of those agreements, and eight people ask at once")
    service.load("invoice-lines", [line(number, ["r0"]) for number in range(800_000, 1_000_000)])
    service.load("agreements", [(f"c{i}", "r0", "all", "", across_new_year(i), 1000) for i in range(1_000)])
    with ThreadPoolExecutor(8) as pool:
        for report, _ in pool.map(timed, [f"/bridge?{YEARS}&region=r0"] * 8):
            assert rebates(report) == 1_000_000_00
