#!/usr/bin/env python3
"""Reports on many agreements of each kind, which each cover a few of a great many products.

That takes seconds if the work for each goes by what it covers. If it goes by the size of the catalog,
there are billions of steps, and the report gets 504.
"""
import service

PRODUCTS, CATEGORIES = 160_000, 40_000
PERIODS = ["2026", "2026-Q1", "2026-01", "2026-01-10..2026-01-10"]


def rebates():
    return service.get("/causes?base=2025&current=2026")["total"]["current_cents"]["rebates"]


with service.running():
    service.load("regions", [("north", "North")])
    service.load("categories", [(f"c{i}", "C", "") for i in range(CATEGORIES)])
    service.load("products", [(f"p{i}", "P", f"c{i % CATEGORIES}") for i in range(PRODUCTS)])
    service.load("invoice-lines", [("N", i, "2026-01-10", "north", f"p{i}", 0, 10) for i in range(PRODUCTS)])

    service.load("agreements", [
        (i, ["north", ""][i % 2], f"c{i % CATEGORIES}", "", PERIODS[i // CATEGORIES], 1) for i in range(PRODUCTS)
    ])
    assert rebates() == PRODUCTS * 100
    service.load("agreements", [(i, ["north", ""][i % 2], "", f"p{i}", "2026-Q1", 2) for i in range(PRODUCTS)])
    assert rebates() == PRODUCTS * 200
