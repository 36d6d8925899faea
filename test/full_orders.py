#!/usr/bin/env python3
"""Checks what README.md says of how full an order can be, on the example park and a plain garden."""
import collections
import csv
import math
import random

from helpers import MIX_HEADER, PARK, plant, rectangle

OPEN_GROUND = [(PARK, 38_261), (rectangle(40, 25), 1000)]  # In square metres.


def between(rng, low, high):
    return round(math.exp(rng.uniform(math.log(low), math.log(high))), 2)


def draw_order(rng, room, widest, round_step):
    """Returns up to five spacings, and numbers whose squared spacings just about add up to `room`.

    With a step, a spacing counts as the next multiple of it.
    """
    while True:
        spacings = sorted((between(rng, 0.8, widest) for _ in range(rng.choice([1, 2, 3, 4, 5, 5]))), reverse=True)
        weights = [rng.random() ** rng.choice([1, 4]) for _ in spacings]
        numbers, left = [], room
        for row, spacing in enumerate(spacings):
            if round_step:
                spacing = math.ceil(spacing / round_step) * round_step
            numbers.append(max(1, int(left * weights[row] / sum(weights[row:]) / spacing**2)))
            left -= numbers[-1] * spacing**2
        if left >= 0:
            return spacings, numbers


def expect_planted(rng, site, room, widest, round_step=None):
    spacings, numbers = draw_order(rng, room, widest, round_step)
    rows = [f"{row},{spacing},{between(rng, 1, 20_000)},{numbers[row]}\n" for row, spacing in enumerate(spacings)]
    option = f"--round {round_step}" if round_step else ""
    plant(site, MIX_HEADER + "".join(rows), f"--trunks {sum(numbers)} {option}")
    with open("trunks.csv") as file:
        counts = collections.Counter(int(row["species"]) for row in csv.DictReader(file))
    assert counts == dict(enumerate(numbers)), (counts, numbers)


rng = random.Random(1)
for site, area in OPEN_GROUND:
    for _ in range(60):
        expect_planted(rng, site, area / 3, widest=math.sqrt(area / 3))
    for _ in range(30):
        expect_planted(rng, site, area / 2, widest=8)

for site, area in OPEN_GROUND:
    for round_step in (0.5, 1, 2, 5):
        for _ in range(10):
            expect_planted(rng, site, area / 2, widest=8, round_step=round_step)
