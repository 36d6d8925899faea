#!/usr/bin/env python3
"""Plants an estate with as many exclusions as a map of it would have."""
import json
import math
import os
import resource
import subprocess

SPECIES = os.path.join(os.path.dirname(__file__), "../examples/species.csv")
SIDE = 1500
CENTRES = [(x, y) for x in range(25, SIDE, 50) for y in range(25, SIDE, 50)]


def ring(centre, corners):
    angles = [math.tau * i / corners for i in range(corners)]
    return [(centre[0] + 10 * math.cos(angle), centre[1] + 10 * math.sin(angle)) for angle in angles]


def seconds_to_plant(exclusions):
    """Counts processor time, so that a busy machine makes no difference."""
    with open("site.json", "w") as file:
        json.dump({"outline": [(0, 0), (SIDE, 0), (SIDE, SIDE), (0, SIDE)], "exclusions": exclusions}, file)
    command = [os.environ["PROGRAM"], "site.json", SPECIES, "--svg", "plan.svg", "--csv", "trunks.csv"]
    before = resource.getrusage(resource.RUSAGE_CHILDREN).ru_utime
    subprocess.run(command, check=True, stdout=subprocess.DEVNULL)
    return resource.getrusage(resource.RUSAGE_CHILDREN).ru_utime - before


# An exclusion's detail should only slow the planting near it, whatever its shape.
SHAPES = {
    "polygon": lambda centre: ring(centre, 128),
    "path": lambda centre: {"points": ring(centre, 128), "width": 2},
    "circle": lambda centre: {"centre": centre, "radius": 10},
}
plain = seconds_to_plant([])
seconds = {name: seconds_to_plant([{name: shape(centre)} for centre in CENTRES]) for name, shape in SHAPES.items()}
assert max(seconds.values()) < 4 * plain, (seconds, plain)
