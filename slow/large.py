"""README.md's largest size: 2 million lines over two years, and 100,000 products in 1,000 categories."""
import random
import sys
import time
from datetime import date, timedelta
from pathlib import Path

sys.path.insert(0, str(Path(__file__).parent.parent / "test"))
import service

PRODUCTS = [f"p{i}" for i in range(100_000)]
REPORTS = ["/bridge", "/causes", "/bridge/regions"]
YEARS = "base=2025&current=2026"
rng = random.Random(2027)


def load(regions):
    service.load("regions", [(code, code) for code in regions])
    service.load("categories", [("all", "Everything", "")] + [(f"c{i}", "A range", "all") for i in range(1_000)])
    service.load("products", [(code, code, f"c{i % 1_000}") for i, code in enumerate(PRODUCTS)])
    service.load("unit-costs", [(code, "2025-01-01", 4) for code in PRODUCTS])
    load_lines("i", regions)


def load_lines(prefix, regions):
    def line(number):
        day, units = date(2025, 1, 1) + timedelta(rng.randrange(730)), rng.randint(1, 40)
        return f"{prefix}{number}", 1, day, rng.choice(regions), rng.choice(PRODUCTS), units, units * rng.randint(8, 99)

    for start in range(0, 2_000_000, 125_000):
        service.load("invoice-lines", [line(number) for number in range(start, start + 125_000)])


def keep_only(agreements):
    while items := service.get("/agreements")["items"]:
        for item in items:
            assert service.call(f"/agreements/{item['agreement']}", method="DELETE")[0] == 204
    service.load("agreements", agreements)
    print(f"{len(agreements)} agreements", *agreements[:1], flush=True)


def timed(path):
    start = time.monotonic()
    reply = service.get(path)
    seconds = time.monotonic() - start
    print(f"  {seconds:4.1f} s  {path}", flush=True)
    return reply, seconds


def rebates(bridge):
    return bridge["base_cents"]["rebates"], bridge["current_cents"]["rebates"]
