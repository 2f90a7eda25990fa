#!/bin/sh
# Checks each cent in a region with a million product-days. Run it as slow/agreements.py says.
exec "$(dirname "$0")/../test/busy_region.py" 5000
