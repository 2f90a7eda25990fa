"""What the slow scripts share. It also finds test/service.py for them."""
import random
import sys
import time
from datetime import date, timedelta
from pathlib import Path

sys.path.insert(0, str(Path(__file__).parent.parent / "test"))
import service

REPORTS = ["/bridge", "/causes", "/bridge/regions"]
YEARS = "base=2025&current=2026"
rng = random.Random(2027)


def line(invoice, regions, products, fewest_units):
    """Draws an invoice's one line, on a day in those two years."""
    day, units = date(2025, 1, 1) + timedelta(rng.randrange(730)), rng.randint(fewest_units, 40)
    return invoice, 1, day, rng.choice(regions), rng.choice(products), units, units * rng.randint(8, 99)


def timed(path):
    start = time.monotonic()
    reply = service.get(path)
    seconds = time.monotonic() - start
    print(f"  {seconds:4.1f} s  {path}", flush=True)
    return reply, seconds


def rebates(bridge):
    """Returns the base period's and the current one's."""
    return bridge["base_cents"]["rebates"], bridge["current_cents"]["rebates"]
