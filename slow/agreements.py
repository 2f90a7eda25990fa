#!/usr/bin/env python3
"""Times the reports on 800,000 lines, 5,000 products, 12 regions and 1,000 quarterly agreements.

    stet build
    PROGRAM=tmp/main PORT=8099 URL=http://127.0.0.1:8099 DATA=$(mktemp -d) kit/bin/with-database slow/agreements.py
"""
from concurrent.futures import ThreadPoolExecutor
from datetime import date, timedelta

from common import REPORTS, YEARS, line, rebates, service, timed

REGIONS = [f"r{i}" for i in range(12)]
PRODUCTS = [f"p{i}" for i in range(5_000)]


def load_lines(start, regions):
    numbers = range(start, start + 200_000)
    service.load("invoice-lines", [line(f"i{number}", regions, PRODUCTS, fewest_units=-2) for number in numbers])


def quarter(number):
    return f"{2025 + number // 12 % 2}-Q{1 + number // 24 % 4}"


def across_new_year(number):
    first = date(2025, 10, 5) + timedelta(number // 12)
    return f"{first}..{first + timedelta(90)}"


def check_reports(agreements):
    service.load("agreements", agreements)
    for path in REPORTS:
        report, seconds = timed(f"{path}?{YEARS}&region=r0")
        assert sum(rebates(report["total"])) == sum(row[-1] * 100 for row in agreements if row[1] == "r0") and seconds < 5
        report, _ = timed(f"{path}?{YEARS}")
        assert sum(rebates(report["total"])) == sum(row[-1] * 100 for row in agreements)

    # Every manager and four analysts ask at once.
    with ThreadPoolExecutor(16) as pool:
        reports = list(pool.map(service.get, [f"/bridge?{YEARS}&region={region}" for region in REGIONS + [""] * 4]))
    totals = [sum(rebates(report["total"])) for report in reports]
    assert sum(totals[:12]) == totals[-1]

    trace_and_delete(agreements)


def check_company_wide(agreements):
    service.load("agreements", agreements)
    region, seconds = timed(f"/bridge?{YEARS}&region=r0")
    assert seconds < 7  # It reads every region's sales, and should take about five.
    company, _ = timed(f"/bridge?{YEARS}")
    table, _ = timed(f"/bridge/regions?{YEARS}")
    assert sum(rebates(company["total"])) == sum(rebates(table["total"])) == sum(row[-1] * 100 for row in agreements)
    assert rebates(region["total"]) == rebates(table["regions"][0])
    trace_and_delete(agreements)


def trace_and_delete(agreements):
    for number, *_ in agreements[:1]:
        timed(f"/shares?agreement={number}")
    for number, *_ in agreements:
        assert service.call(f"/agreements/{number}", method="DELETE")[0] == 204


with service.running():
    service.load("regions", [(code, code) for code in REGIONS])
    service.load("categories", [("all", "Everything", "")] + [(f"c{i}", "A range", "all") for i in range(10)])
    service.load("products", [(code, code, f"c{i % 10}") for i, code in enumerate(PRODUCTS)])
    service.load("unit-costs", [(code, "2025-01-01", 4) for code in PRODUCTS])
    for start in range(0, 800_000, 200_000):
        load_lines(start, REGIONS)

    print("No agreements")
    check_reports([])
    print("Each agreement covers a tenth of the products")
    check_reports([(f"a{i}", REGIONS[i % 12], f"c{i // 96 % 10}", "", quarter(i), 7500 + i) for i in range(1_000)])
    print("Each covers every product, and is partly in each year")
    check_reports([(f"b{i}", REGIONS[i % 12], "all", "", across_new_year(i), 7500 + i) for i in range(1_000)])

    print("Each is company-wide, and covers a tenth of the products")
    check_company_wide([(f"d{i}", "", f"c{i // 96 % 10}", "", quarter(i), 7500 + i) for i in range(1_000)])
    print("Each is company-wide, covers every product, and is partly in each year")
    check_company_wide([(f"e{i}", "", "all", "", across_new_year(i), 7500 + i) for i in range(1_000)])

    print("One region has 200,000 more lines and all of those agreements, and eight people ask at once")
    load_lines(800_000, ["r0"])
    service.load("agreements", [(f"c{i}", "r0", "all", "", across_new_year(i), 1000) for i in range(1_000)])
    with ThreadPoolExecutor(8) as pool:
        for report, _ in pool.map(timed, [f"/bridge?{YEARS}&region=r0"] * 8):
            assert sum(rebates(report["total"])) == 1_000_000_00
