#!/usr/bin/env python3
"""Checks that no seed takes far longer than the others, with thin trees among dense ground cover."""
import hashlib
import json
import os
import resource
import subprocess


def seconds_to_plant(side, rows, seed):
    """Counts processor time, so that a busy machine makes no difference."""
    with open("site.json", "w") as file:
        json.dump({"outline": [(0, 0), (side, 0), (side, side), (0, side)]}, file)
    with open("species.csv", "w") as file:
        file.write("name,spacing,density\n" + rows)
    command = [os.environ["PROGRAM"], "site.json", "species.csv", "--svg", "plan.svg", "--csv", "trunks.csv"]
    before = resource.getrusage(resource.RUSAGE_CHILDREN).ru_utime
    subprocess.run(command + ["--seed", str(seed)], check=True, capture_output=True)
    return resource.getrusage(resource.RUSAGE_CHILDREN).ru_utime - before


MEADOW = "Oak,12,2\nBeech,8,10\nPine,5,30\nGrass,0.15,200000\n"
usual = seconds_to_plant(110, MEADOW, 1)
taken = seconds_to_plant(110, MEADOW, 45)

# Time mustn't be saved by planting something else.
with open("trunks.csv", "rb") as file:
    assert hashlib.sha256(file.read()).hexdigest().startswith("9c41e1b3bcd750a8")
assert taken < 2.5 * usual, (taken, usual)
