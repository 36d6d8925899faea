#!/usr/bin/env python3
"""Plants a large site in map coordinates, and checks the saved files against the input as written.

Nothing here is shared with the program, and the site's points aren't whole millimetres. An
argument is a step for --round.
"""
import collections
import csv
import itertools
import math
import sys
import xml.etree.ElementTree as ElementTree

from helpers import plant

EAST, NORTH = 512345.6789, 5432109.8765
SPACING = {"Oak": 9, "Birch": 2.5, "Hazel": 0.9}
DENSITY = {"Oak": 400, "Birch": 500, "Hazel": 3000}  # The oaks are packed as tightly as they may be.
CROWN = {"Oak": 12, "Birch": 5, "Hazel": 2}


def star(x, y, radius, corners):
    """A polygon with deep inlets."""
    points = []
    for i in range(corners):
        angle, reach = math.tau * i / corners, radius * (0.6 if i % 2 else 1)
        points.append((EAST + x + reach * math.cos(angle), NORTH + y + reach * math.sin(angle)))
    return points


def is_inside(point, polygon):
    angles = [math.atan2(y - point[1], x - point[0]) for x, y in polygon]
    turn = sum(math.remainder(b - a, math.tau) for a, b in zip(angles, angles[1:] + angles[:1]))
    return abs(turn) > math.pi


def distance_to_segment(point, start, end):
    point, start, end = complex(*point), complex(*start), complex(*end)
    share = min(1, max(0, ((point - start) / (end - start)).real))
    return abs(point - start - share * (end - start))


outline, marsh = star(0, 0, 500, 14), star(-120, 60, 90, 10)
pond, pond_radius = (EAST + 130, NORTH - 90), 45.5
road, road_width = [(EAST - 600, NORTH - 200), (EAST, NORTH - 20), (EAST + 400, NORTH + 500)], 12
exclusions = [
    {"polygon": marsh},
    {"circle": {"centre": pond, "radius": pond_radius}},
    {"path": {"points": road, "width": road_width}},
]
site = {"outline": outline, "exclusions": exclusions}
species = "name,spacing,density,crown\n"
species += "".join(f"{name},{SPACING[name]},{DENSITY[name]},{CROWN[name]}\n" for name in SPACING)

round_step = sys.argv[1] if sys.argv[1:] else None
printed = plant(site, species, f"--round {round_step}" if round_step else "").stdout
with open("trunks.csv") as file:
    rows = [((float(row["x"]), float(row["y"])), row["species"]) for row in csv.DictReader(file)]
assert len(rows) > 40_000, len(rows)

# Every trunk is on open ground.
for point, _ in rows:
    assert is_inside(point, outline) and not is_inside(point, marsh), point
    assert math.dist(point, pond) > pond_radius, point
    assert all(distance_to_segment(point, a, b) > road_width / 2 for a, b in zip(road, road[1:])), point

# No trunk has another within its own spacing. This is in whole millimetres, so it's exact.
trunks = [(round(x * 1000), round(y * 1000), name) for (x, y), name in rows]
for name, metres in SPACING.items():
    spacing = round(metres * 1000)
    squares = collections.defaultdict(list)
    for x, y, _ in trunks:
        squares[x // spacing, y // spacing].append((x, y))
    for x, y, _ in (trunk for trunk in trunks if trunk[2] == name):
        offsets = itertools.product((-1, 0, 1), repeat=2)
        around = [other for i, j in offsets for other in squares[x // spacing + i, y // spacing + j]]
        close = [(a, b) for a, b in around if (a - x) ** 2 + (b - y) ** 2 < spacing**2]
        assert close == [(x, y)], (name, close)

# Every position is a whole multiple of the step.
if round_step:
    millimetres = round(float(round_step) * 1000)
    assert all(x % millimetres == 0 and y % millimetres == 0 for x, y, _ in trunks)

# The printed counts are the CSV's.
counts = collections.Counter(name for _, name in rows)
expected = [["Species", "Trunks"], *([name, str(counts[name])] for name in SPACING), ["Total", str(len(rows))]]
assert [line.split() for line in printed.splitlines()] == expected, printed

# The drawing has the same trunks, each with a crown of its species' width.
by_id = {element.get("id"): element for element in ElementTree.parse("plan.svg").iter()}
origin_x, origin_y = (math.floor(ordinate * 1000 + 0.5) for ordinate in outline[0])


def position(x, y):
    return origin_x + round(float(x) * 1000), origin_y - round(float(y) * 1000)


def crown_width(symbol):
    corners = symbol.find("{*}polygon").get("points").split()
    return round(2 * max(math.hypot(*map(float, corner.split(","))) for corner in corners), 3)


widths = {f"#{name}": crown_width(symbol) for name, symbol in by_id.items() if str(name).startswith("crown-")}
crowns = [(*position(use.get("x"), use.get("y")), widths[use.get("href")]) for use in by_id["crowns"]]
assert sorted(crowns) == sorted((x, y, CROWN[name]) for x, y, name in trunks)
dots = [position(dot.get("cx"), dot.get("cy")) for dot in by_id["trunks"]]
assert sorted(dots) == sorted((x, y) for x, y, _ in trunks)
