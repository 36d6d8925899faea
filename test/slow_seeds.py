#!/usr/bin/env python3
"""Checks that no seed takes far longer than the others, with thin trees among dense ground cover."""
import hashlib

from helpers import HEADER, plant, rectangle

MEADOW = HEADER + "Oak,12,2\nBeech,8,10\nPine,5,30\nGrass,0.15,200000\n"
usual = plant(rectangle(110, 110), MEADOW, "--seed 1").seconds
taken = plant(rectangle(110, 110), MEADOW, "--seed 45").seconds

# Time mustn't be saved by planting something else.
with open("trunks.csv", "rb") as file:
    assert hashlib.sha256(file.read()).hexdigest().startswith("9c41e1b3bcd750a8")
assert taken < 2.5 * usual, (taken, usual)
