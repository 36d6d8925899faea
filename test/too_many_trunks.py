#!/usr/bin/env python3
"""Checks that a site in millimetres is refused quickly, however detailed or thin it is."""
import math
import os

from helpers import PARK_SPECIES, plant

angles = [math.tau * i / 50_000 for i in range(50_000)]
estate = [(100_000 * math.cos(angle), 100_000 * math.sin(angle)) for angle in angles]
middle = [(100 * x, 100 * x + 3000 * math.sin(x / 100)) for x in range(5000)]
bank = [(x, y + 1400) for x, y in middle] + [(x, y - 1400) for x, y in reversed(middle)]

for outline in (estate, bank):
    outcome = plant({"outline": outline}, PARK_SPECIES, exit_code=2, timeout=30)
    assert "--max-trunks" in outcome.stderr, outcome
    assert not os.path.exists("plan.svg") and not os.path.exists("trunks.csv")
    assert outcome.seconds < 3
