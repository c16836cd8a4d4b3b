#!/usr/bin/env python3
"""Writes a made-up season to time the program on: six pairs of scenes, with their cloud masks.

Usage: make_season.py FOLDER [SIDE]. Whole Landsat scenes, the default, take 9.5 GB of disk.

In each pair, 30% of the frame is a slanting border with no data, 10% is cloud on one date or the
other, 4% is pasture or new clearing, and the rest is noisy forest with specks of logging damage.
"""
import array
import collections
import csv
import math
import multiprocessing
import pathlib
import random
import sys

FOLDER = pathlib.Path(sys.argv[1])
SIDE = int(sys.argv[2]) if len(sys.argv) > 2 else 7800
INTERLEAVES = ["bsq", "bsq", "bil", "bsq", "bip", "bsq"]
NO_DATA = -9999
POOL_SIZE = 200_000

with open(pathlib.Path(__file__).with_name("colors.csv")) as file:
    LIT_COLORS = [[float(cell) for cell in row[1:]] for row in list(csv.reader(file))[1:4]]


def pool(pixel):
    """Each band's levels for many noisy pixels of one kind."""
    pixels = [pixel(i) for i in range(POOL_SIZE + SIDE)]
    return [array.array("h", (round(p[band] + random.gauss(0, 30)) for p in pixels)) for band in range(6)]


def ground(fractions):
    def pixel(i):
        lit = 0.5 + 0.1 * math.sin(i / 90) + random.uniform(-0.08, 0.08)
        return [lit * sum(f * color[band] for f, color in zip(fractions, LIT_COLORS)) for band in range(6)]

    return pool(pixel)


def discs(share, largest):
    """Each row's spans of scattered discs that cover about this share of the frame."""
    rows, area = collections.defaultdict(list), 0
    while area < share * SIDE * SIDE:
        x, y, radius = random.randrange(SIDE), random.randrange(SIDE), random.randint(3, largest)
        area += math.pi * radius * radius
        for row in range(y - radius, y + radius + 1):
            half = math.isqrt(radius * radius - (row - y) ** 2)
            rows[row].append((max(0, x - half), min(SIDE, x + half + 1)))
    return rows


def specks():
    """Each row's spans of damage. Half of the specks are single pixels."""
    rows = collections.defaultdict(list)
    for _ in range(SIDE * SIDE // 98):
        x, y = random.randrange(SIDE - 8), random.randrange(SIDE)
        if random.random() < 0.5:
            rows[y].append((x, x + 1))
            continue
        for row in range(y, y + random.randint(1, 4)):
            left = x + random.randrange(3)
            rows[row].append((left, left + random.randint(2, 5)))
    return rows


def footprint(row):
    """The columns that have data, which are those of a tilted square."""
    tilt = 0.185 * SIDE
    slope = tilt / (SIDE - tilt)
    left = max((tilt - row) / slope, (row - tilt) * slope)
    right = min(SIDE - tilt + row * slope, SIDE - (row - SIDE + tilt) / slope)
    return max(0, round(left)), max(0, min(SIDE, round(right)))


def write_header(name, bands, data_type, interleave, extra=""):
    (FOLDER / f"{name}.hdr").write_text(
        f"ENVI\nsamples = {SIDE}\nlines = {SIDE}\nbands = {bands}\ndata type = {data_type}\n"
        f"interleave = {interleave}\nmap info = {{UTM, 1, 1, 600000, 9500000, 30, 30, 21, South}}\n{extra}"
    )


def write_scene(name, interleave, layers):
    clouds = discs(0.078, 80)
    write_header(name, 6, 2, interleave, f"data ignore value = {NO_DATA}\n")
    write_header(f"{name}-clouds", 1, 1, "bsq")
    with open(FOLDER / f"{name}.img", "wb") as image, open(FOLDER / f"{name}-clouds.img", "wb") as mask:
        lines = []
        for row in range(SIDE):
            shift, (first, last) = random.randrange(POOL_SIZE), footprint(row)
            bands = [levels[shift : shift + SIDE] for levels in FOREST]
            spans = [(kind, *span) for kind, rows in layers + [(CLOUD, clouds)] for span in rows[row]]
            for kind, left, right in spans + [(MISSING, 0, first), (MISSING, max(first, last), SIDE)]:
                for line, levels in zip(bands, kind):
                    line[left:right] = levels[shift + left : shift + right]

            cloudy = bytearray(SIDE)
            for left, right in clouds[row]:
                left, right = max(left, first), min(right, last)
                cloudy[left:right] = b"\1" * (right - left)
            mask.write(cloudy)
            lines.append(bands)

        if interleave == "bsq":
            for band in range(6):
                image.write(b"".join(bands[band] for bands in lines))
        for bands in lines if interleave != "bsq" else []:
            samples = array.array("h", b"".join(bands))
            for band in range(6 if interleave == "bip" else 0):
                samples[band::6] = bands[band]
            image.write(samples)


def write_pair(pair):
    random.seed(pair)
    pasture = (PASTURE, discs(0.032, 60))
    write_scene(f"{pair}-before", INTERLEAVES[pair], [pasture])
    write_scene(f"{pair}-after", INTERLEAVES[pair], [(LOGGED, specks()), (BARE, discs(0.015, 40)), pasture])


random.seed(1)
FOREST, LOGGED = ground((0.92, 0.05, 0.03)), ground((0.68, 0.2, 0.12))
BARE, PASTURE = ground((0.1, 0.3, 0.6)), ground((0.4, 0.4, 0.2))
CLOUD = pool(lambda i: [level + 500 * math.sin(i / 30) for level in [7000, 7200, 7400, 8000, 6500, 5000]])
MISSING = [array.array("h", [NO_DATA]) * (POOL_SIZE + SIDE)] * 6

FOLDER.mkdir(parents=True, exist_ok=True)
with multiprocessing.get_context("fork").Pool() as workers:
    workers.map(write_pair, range(len(INTERLEAVES)))
