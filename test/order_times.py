#!/usr/bin/env python3
"""Checks that an order's time follows its total, and that one that can't fit is soon refused."""
from helpers import MIX_HEADER, plant, rectangle

WOODLAND = "Oak,6,90,40\nBirch,2.5,380,25\nPine,3.5,240,15\nBeech,5,130,10\nHazel,1.8,600,10\n"
BULBS = "Oak,6,0.01,1\nBulb,0.05,1000000,1\n"
ARBORETUM = "".join(f"Tree {row},{1 + row % 5},100,{1 + row % 7}\n" for row in range(500))


def expect(exit_code, seconds, side, rows, options):
    outcome = plant(rectangle(side, side), MIX_HEADER + rows, options, exit_code)
    assert outcome.seconds < seconds, (side, options, outcome.seconds)
    assert exit_code == 0 or "wanted" in outcome.stderr, outcome.stderr


expect(0, 2, 900_000, WOODLAND, "--trunks 1000")
expect(0, 2, 900_000, WOODLAND, "--trunks 1000 --patch-size 1")
expect(0, 20, 8000, WOODLAND, "--trunks 200000")
expect(0, 10, 8000, BULBS, "--trunks 20000")
expect(0, 20, 8000, WOODLAND, "--trunks 200000 --round 0.5")

expect(2, 10, 30, WOODLAND, "--trunks 2000000")
expect(2, 15, 1000, WOODLAND, "--trunks 2000000")
expect(2, 20, 200, WOODLAND, "--patch-size 1000000")
expect(2, 20, 100, ARBORETUM, "--trunks 5000")
expect(2, 15, 1000, BULBS, "--trunks 2000000 --round 100")
