#!/usr/bin/env python3
"""Plants an estate with as many exclusions as a map of it would have."""
import math

from helpers import PARK_SPECIES, plant, rectangle

SIDE = 1500
CENTRES = [(x, y) for x in range(25, SIDE, 50) for y in range(25, SIDE, 50)]


def ring(centre, corners):
    angles = [math.tau * i / corners for i in range(corners)]
    return [(centre[0] + 10 * math.cos(angle), centre[1] + 10 * math.sin(angle)) for angle in angles]


def seconds_to_plant(exclusions):
    return plant({**rectangle(SIDE, SIDE), "exclusions": exclusions}, PARK_SPECIES).seconds


# An exclusion's detail should only slow the planting near it, whatever its shape.
SHAPES = {
    "polygon": lambda centre: ring(centre, 128),
    "path": lambda centre: {"points": ring(centre, 128), "width": 2},
    "circle": lambda centre: {"centre": centre, "radius": 10},
}
plain = seconds_to_plant([])
seconds = {name: seconds_to_plant([{name: shape(centre)} for centre in CENTRES]) for name, shape in SHAPES.items()}
assert max(seconds.values()) < 4 * plain, (seconds, plain)
