#!/usr/bin/env python3
"""Plants long, thin sites, which fill very little of the rectangle around them."""
import math

from helpers import PARK_SPECIES, plant


def count_trunks(outline):
    printed = plant({"outline": outline}, PARK_SPECIES, timeout=30).stdout
    return int(printed.split()[-1])


# A railway's verge, 100 km by 3 m, gets as many trunks whichever way it runs.
eastward = count_trunks([(0, 0), (100_000, 0), (100_000, 3), (0, 3)])
slanting = count_trunks([(0, 0), (60_000, 80_000), (59_997.6, 80_001.8), (-2.4, 1.8)])
assert 0.9 < slanting / eastward < 1.1, (slanting, eastward)

# A winding river bank, with a surveyed point every metre or two, doesn't take minutes.
middle = [(x, x + 30 * math.sin(x / 100)) for x in range(5000)]
bank = count_trunks([(x, y + 14) for x, y in middle] + [(x, y - 14) for x, y in reversed(middle)])
assert 4000 < bank < 5000, bank
