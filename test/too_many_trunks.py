#!/usr/bin/env python3
"""Checks that a site in millimetres is refused quickly, however detailed or thin it is."""
import json
import math
import os
import resource
import subprocess

SPECIES = os.path.join(os.path.dirname(__file__), "../examples/species.csv")

angles = [math.tau * i / 50_000 for i in range(50_000)]
estate = [(100_000 * math.cos(angle), 100_000 * math.sin(angle)) for angle in angles]
middle = [(100 * x, 100 * x + 3000 * math.sin(x / 100)) for x in range(5000)]
bank = [(x, y + 1400) for x, y in middle] + [(x, y - 1400) for x, y in reversed(middle)]

for outline in (estate, bank):
    with open("site.json", "w") as file:
        json.dump({"outline": outline}, file)
    command = [os.environ["PROGRAM"], "site.json", SPECIES, "--svg", "plan.svg", "--csv", "trunks.csv"]
    before = resource.getrusage(resource.RUSAGE_CHILDREN).ru_utime
    outcome = subprocess.run(command, capture_output=True, text=True, timeout=30)
    assert outcome.returncode == 2 and "--max-trunks" in outcome.stderr, outcome
    assert not os.path.exists("plan.svg") and not os.path.exists("trunks.csv")

    # This is processor time, so that a busy machine makes no difference.
    assert resource.getrusage(resource.RUSAGE_CHILDREN).ru_utime - before < 3
