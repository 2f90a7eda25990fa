#!/usr/bin/env python3
"""Sends long files of invoice lines at once, which only get in each other's way if they share a number."""
from concurrent.futures import ThreadPoolExecutor

import service


def invoices(prefix, count, line=1, year=2026):
    rows = [(f"{prefix}-{i}", line, f"{year}-01-15", "north", "tea", 1, 10) for i in range(count)]
    return service.csv_file("invoice-lines", rows)


def send_at_once(files):
    with ThreadPoolExecutor(len(files)) as pool:
        return sorted(pool.map(lambda file: service.call("/invoice-lines", file)[0], files))


with service.running():
    service.load("regions", [("north", "North")])
    service.load("categories", [("all", "Everything", "")])
    service.load("products", [("tea", "Tea", "all")])

    statuses = send_at_once([invoices(analyst, 10_000) for analyst in range(12)])
    assert statuses == [200] * 12, statuses

    statuses = send_at_once([invoices("shared", 2_000, line, 2020 + line) for line in range(6)])
    assert statuses == [200] + [409] * 5, statuses
