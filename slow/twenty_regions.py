#!/usr/bin/env python3
"""Times company-wide agreements on the largest ledger, in 20 regions. Run it as slow/agreements.py says."""
from common import REPORTS, YEARS, rebates, service, timed
from large import keep_only, load

QUARTERS = [f"{year}-Q{quarter}" for year in (2025, 2026) for quarter in (1, 2, 3, 4)]


def check_reports(each_year):
    """Returns the time that they took together."""
    regional = [timed(f"{path}?{YEARS}&region=r0") for path in REPORTS]
    company = [timed(f"{path}?{YEARS}") for path in REPORTS]
    row = company[-1][0]["regions"][0]
    assert all(rebates(report["total"]) == rebates(row) for report, _ in regional)
    assert all(rebates(report["total"]) == (each_year, each_year) for report, _ in company)
    assert all(seconds < 90 for _, seconds in regional + company)  # A request gets 120.
    return sum(seconds for _, seconds in regional + company)


with service.running():
    load([f"r{i}" for i in range(20)])
    check_reports(0)

    keep_only([(f"T{quarter}", "", "all", "", quarter, 500_000) for quarter in QUARTERS])
    few = check_reports(2_000_000_00)
    keep_only([(f"A{quarter}-{i}", "", f"c{i}", "", quarter, 500) for quarter in QUARTERS for i in range(1_000)])
    many = check_reports(2_000_000_00)
    assert many < 1.5 * few
