#!/usr/bin/env python3
"""Writes a made-up forest on two dates, as before.img and after.img, in the folder that's named.

Between the dates the sun gets lower, a pasture grows, and loggers cut a road with skid trails. A
cloud covers part of the second date.
"""
import array
import csv
import math
import pathlib
import random
import sys

WIDTH, HEIGHT = 240, 160

# Fractions of leaves, dead wood and soil, in the part of a pixel that's lit.
FOREST, LOGGED, BARE, PASTURE = (0.9, 0.06, 0.04), (0.68, 0.2, 0.12), (0.1, 0.3, 0.6), (0.4, 0.4, 0.2)
CLOUD = [7000, 7200, 7400, 8000, 6500, 5000]

with open(pathlib.Path(__file__).with_name("colors.csv")) as file:
    LIT_COLORS = [[float(cell) for cell in row[1:]] for row in list(csv.reader(file))[1:4]]


def ground(x, y, is_after):
    """Returns the pixel's fractions, and how much of it is lit."""
    from_road = y - (50 + x / 5 + 8 * math.sin(x / 20))
    if abs(x - 215 - 9 * math.sin(y / 14)) < 3:
        return BARE, 0.05  # a river
    if x < 45 and y > 115:
        return PASTURE, 0.8
    if is_after and x < 70 and y > 105:
        return BARE, 0.8
    if is_after and x < 170:
        is_trail = (x + y // 2) % 34 == 0 and abs(from_road) < 24
        if abs(from_road) < 0.8 or is_trail:
            return LOGGED, 0.55
        if math.hypot(x % 34 - 17, from_road) < 2.5:
            return BARE, 0.7  # a log landing
    return FOREST, random.uniform(0.35, 0.5) if is_after else random.uniform(0.45, 0.6)


def pixel(x, y, is_after):
    fractions, lit = ground(x, y, is_after)
    cloud = min(1, max(0, (26 - math.hypot((x - 140) / 1.4, y - 128)) / 3)) if is_after else 0
    for band in range(6):
        level = lit * sum(fraction * color[band] for fraction, color in zip(fractions, LIT_COLORS))
        yield round((1 - cloud) * level + cloud * CLOUD[band] + random.gauss(0, 25))


random.seed(1)
folder = pathlib.Path(sys.argv[1])
folder.mkdir(parents=True, exist_ok=True)
for name in ["before", "after"]:
    pixels = (pixel(x, y, name == "after") for y in range(HEIGHT) for x in range(WIDTH))
    samples = array.array("h", (level for levels in pixels for level in levels))
    (folder / f"{name}.img").write_bytes(samples.tobytes())
    (folder / f"{name}.hdr").write_text(
        f"ENVI\nsamples = {WIDTH}\nlines = {HEIGHT}\nbands = 6\ndata type = 2\ninterleave = bip\n"
        "byte order = 0\nmap info = {UTM, 1, 1, 600000, 9500000, 30, 30, 21, South, WGS-84}\n"
    )
