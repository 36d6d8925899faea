#!/usr/bin/env python3
"""Checks where each species of a mix stands, over many seeds, since one may have a single patch."""
import collections
import csv
import random

from helpers import MIX_HEADER, PARK, plant, rectangle


def positions_over_seeds(site, rows, seeds, options=""):
    """Returns each species' positions, from all of the seeds."""
    positions = collections.defaultdict(list)
    for seed in range(1, seeds + 1):
        plant(site, MIX_HEADER + rows, f"--seed {seed} {options}")
        with open("trunks.csv") as file:
            for row in csv.DictReader(file):
                positions[row["species"]].append(complex(float(row["x"]), float(row["y"])))
    return positions


def depth(site, position):
    """How far it is to the outline."""
    corners = [complex(*corner) for corner in site["outline"]]
    return min(
        abs(start + (end - start) * min(max(((position - start) / (end - start)).real, 0), 1) - position)
        for start, end in zip(corners, corners[1:] + corners[:1])
    )


def part(positions, is_counted):
    return sum(map(is_counted, positions)) / len(positions)


TWO = "Oak,6,90,90\nHazel,1.8,600,10\n"
THREE = "Oak,6,90,70\nBirch,2.5,380,20\nHazel,1.8,600,10\n"
for site, near in ((PARK, 20), (rectangle(300, 300), 30)):
    for rows in (TWO, THREE):
        for name, positions in positions_over_seeds(site, rows, seeds=50).items():
            at_the_edge = part(positions, lambda position: depth(site, position) < near)
            assert 0.2 <= at_the_edge <= 0.55, (near, rows, name, at_the_edge)

positions = positions_over_seeds(rectangle(300, 300), TWO, seeds=1)
assert (len(positions["Oak"]), len(positions["Hazel"])) == (797, 88)

# Whatever its part, a species has about a third of its trunks in the site's outer, middle and inner
# thirds. Over 80 seeds, one that has a single patch may be out by 0.05 or so.
rng = random.Random(1)
for _ in range(8):
    width, height = rng.randrange(80, 350), rng.randrange(80, 250)
    site = rectangle(width, height)
    parts = [100] + [round(100 ** rng.random(), 1) for _ in range(rng.randrange(1, 4))]
    rng.shuffle(parts)
    rows = "".join(f"{row},{rng.randrange(1, 5)},{rng.randrange(80, 400)},{mix}\n" for row, mix in enumerate(parts))
    options = rng.choice(["", "--round 0.5", f"--patch-size {min(width, height) // 4}", "--trunks 250"])
    depths = sorted(depth(site, complex(rng.uniform(0, width), rng.uniform(0, height))) for _ in range(9000))
    for name, positions in positions_over_seeds(site, rows, 80, options).items():
        outer = part(positions, lambda position: depth(site, position) < depths[3000])
        inner = part(positions, lambda position: depth(site, position) > depths[6000])
        assert 0.18 < outer < 0.52 and 0.18 < inner < 0.52, (width, height, rows, options, name, outer, inner)
