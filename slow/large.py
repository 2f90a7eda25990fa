"""README.md's largest size: 2 million lines over two years, and 100,000 products in 1,000 categories."""
from common import line, service

PRODUCTS = [f"p{i}" for i in range(100_000)]


def load(regions):
    service.load("regions", [(code, code) for code in regions])
    service.load("categories", [("all", "Everything", "")] + [(f"c{i}", "A range", "all") for i in range(1_000)])
    service.load("products", [(code, code, f"c{i % 1_000}") for i, code in enumerate(PRODUCTS)])
    service.load("unit-costs", [(code, "2025-01-01", 4) for code in PRODUCTS])
    load_lines("i", regions)


def load_lines(prefix, regions):
    for start in range(0, 2_000_000, 125_000):
        numbers = range(start, start + 125_000)
        service.load("invoice-lines", [line(f"{prefix}{number}", regions, PRODUCTS, fewest_units=1) for number in numbers])


def keep_only(agreements):
    while items := service.get("/agreements")["items"]:
        for item in items:
            assert service.call(f"/agreements/{item['agreement']}", method="DELETE")[0] == 204
    service.load("agreements", agreements)
    print(f"{len(agreements)} agreements", *agreements[:1], flush=True)
