#!/usr/bin/env python3
"""Reports on agreements with all of the largest ledger in one region. Run it as slow/agreements.py says."""
from concurrent.futures import ThreadPoolExecutor

from common import REPORTS, YEARS, rebates, service, timed
from large import keep_only, load, load_lines

with service.running():
    load(["north"])
    timed(f"/bridge?{YEARS}")

    keep_only([(f"F{year}", "north", "all", "", f"{year}-07-01..{year + 1}-06-30", 1_000_000) for year in (2024, 2025, 2026)])
    for path in REPORTS:
        assert sum(rebates(timed(f"{path}?{YEARS}")[0]["total"])) == 3_000_000_00

    keep_only([("W", "north", "all", "", "2025-01-01..2026-12-31", 1_000_000)])
    for path in REPORTS:
        assert sum(rebates(timed(f"{path}?{YEARS}")[0]["total"])) == 1_000_000_00
    days, _ = timed("/bridge?base=2026-03-01..2026-03-01&current=2026-03-02..2026-03-02")
    assert min(rebates(days["total"])) > 0
    assert len(timed("/shares?agreement=W")[0]["items"]) == 1000

    print("Eight people ask at once")
    with ThreadPoolExecutor(8) as pool:
        for report, _ in pool.map(timed, [f"/bridge?{YEARS}"] * 8):
            assert sum(rebates(report["total"])) == 1_000_000_00

    keep_only([("Y", "north", "all", "", "2026", 1_000_000)])
    assert len(timed("/shares?agreement=Y")[0]["items"]) == 1000
    shares = timed("/shares?agreement=Y&product=p7")[0]["items"]
    march = [share for share in shares if share["date"].startswith("2026-03")]
    assert timed("/shares?agreement=Y&product=p7&period=2026-03&limit=1")[0]["items"] == march[:1]
    [p7] = [row for row in timed(f"/bridge?{YEARS}&category=c7")[0]["products"] if row["code"] == "p7"]
    assert rebates(p7) == (0, sum(share["cents"] for share in shares)) and shares

    print("The region has twice as many lines")
    load_lines("j", ["north"])
    keep_only([("W", "north", "all", "", "2025-01-01..2026-12-31", 1_000_000)])
    assert sum(rebates(timed(f"/bridge?{YEARS}")[0]["total"])) == 1_000_000_00
