#!/usr/bin/env python3
"""Runs the built program, $PROGRAM, on one speckled scene that's stored in every layout.

The proofs stop at the pixels that were read, and at each core's own section. This covers the rest:
it compares all of the output with a plain model's, for images and masks of many strips and sections.
"""
import array
import itertools
import os
import random
import subprocess

WIDTH, HEIGHT, MARGIN = 701, 411, 2
COLORS = {
    "leaves": [120, 480, 170, 6250, 2400, 680],
    "dead_wood": [1510, 1600, 1420, 3050, 7700, 1980],
    "soil": [1800, 2480, 3160, 5440, 7700, 6650],
    "shade": [0, 0, 0, 0, 0, 0],
}
CLASSES = ["no_data", "intact", "damaged", "cleared", "not_forest", "cloudy", "bad_fit", "dark"]
QUALITIES = ["good", "no_data", "cloudy", "bad_fit", "dark"]
SHARES = {
    "forest": (450, 30, 20, 500),
    "damaged": (350, 130, 70, 450),
    "bare": (100, 250, 500, 150),
    "dark": (20, 10, 30, 940),
}
LEVELS = {
    kind: [round(sum(s * color[band] for s, color in zip(shares, COLORS.values())) / 1000) for band in range(6)]
    for kind, shares in SHARES.items()
} | {
    "cloudy": [7000, 7200, 7400, 8000, 6500, 5000],
    "bad_fit": [4000, 2000, 900, 1500, 1000, 800],
    "no_data": [100, 300, 200, 12345, 1400, 500],  # One missing band is enough.
}
PIXELS = list(itertools.product(range(HEIGHT), range(WIDTH)))
random.seed(1)


def any_date(damaged):
    """Each pixel's kind, and its mask's mark: none, a cloud's, or the mask's own no-data value."""
    kinds = random.choices(list(LEVELS), [600, damaged, 60, 10, 1, 10, 10], k=len(PIXELS))
    weights = {kind: [8, 1, 3] if kind == "no_data" else [1998, 1, 1] for kind in LEVELS}
    return kinds, [random.choices(["clear", "cloud", "gap"], weights[kind])[0] for kind in kinds]


def quality(kind, mark):
    if mark == "cloud" or (mark == "gap" and kind != "no_data"):
        return "cloudy"
    return kind if kind in QUALITIES else "good"


def verdict(before, mark_before, after, mark_after):
    for problem in ["cloudy", "no_data", "bad_fit", "dark"]:
        if problem in (quality(before, mark_before), quality(after, mark_after)):
            return problem
    if before != "forest":
        return "not_forest"
    return {"forest": "intact", "damaged": "damaged", "bare": "cleared"}[after]


def square(row, column, reach):
    return itertools.product(range(row - reach, row + reach + 1), range(column - reach, column + reach + 1))


def plain_map(before, after):
    grid = dict(zip(PIXELS, map(verdict, *before, *after)))
    for cloud in [pixel for pixel in PIXELS if grid[pixel] == "cloudy"]:
        for pixel in square(*cloud, MARGIN):
            if grid.get(pixel, "no_data") != "no_data":
                grid[pixel] = "cloudy"
    return grid


def plain_list(grid):
    left, patches = {pixel: kind for pixel, kind in grid.items() if kind in CLASSES[1:4]}, []
    for first in PIXELS:
        if kind := left.pop(first, None):
            members = [first]
            for member in members:
                for pixel in square(*member, 1):
                    if left.get(pixel) == kind:
                        del left[pixel]
                        members.append(pixel)
            rows, columns = zip(*members)
            patches.append((kind, len(members), f"{min(rows)},{min(columns)},{max(rows)},{max(columns)}"))
    patches.sort(key=lambda patch: -patch[1])
    lines = [f"{i + 1},{kind},{size},{size * 0.09:.4f},{bounds}" for i, (kind, size, bounds) in enumerate(patches)]
    return ["patch,class,pixels,hectares,top,left,bottom,right"] + lines


def write(name, bands, data_type, interleave, byte_order, extra=""):
    samples = array.array("B" if data_type == 1 else "H")
    if interleave == "bip":
        samples.extend(itertools.chain(*zip(*bands)))
    else:
        step = WIDTH if interleave == "bil" else len(PIXELS)
        for start, band in itertools.product(range(0, len(PIXELS), step), bands):
            samples.extend(band[start : start + step])
    if byte_order == 1:
        samples.byteswap()
    offset = random.randrange(9)
    with open(f"{name}.img", "wb") as image:
        image.write(b"\xee" * offset + samples.tobytes())
    with open(f"{name}.hdr", "w") as header:
        header.write(f"ENVI\nsamples = {WIDTH}\nlines = {HEIGHT}\nbands = {len(bands)}\ndata type = {data_type}\n")
        header.write(f"interleave = {interleave}\nbyte order = {byte_order}\nheader offset = {offset}\n{extra}")


def write_date(name, date, interleave, byte_order, data_type, mask_type):
    kinds, marks = date
    bands = [[LEVELS[kind][band] for kind in kinds] for band in range(6)]
    write(name, bands, data_type, interleave, byte_order, "data ignore value = 12345\n")
    gap = {1: 255, 2: -9999, 12: 2}[mask_type]
    values = {"clear": [0], "cloud": [1, 128] if mask_type == 1 else [1, 256, 512], "gap": [gap % 65536]}
    mask = [random.choice(values[mark]) for mark in marks]
    write(f"{name}-mask", [mask], mask_type, interleave, byte_order, f"data ignore value = {gap}\n")


def run(*arguments):
    command = [os.environ["PROGRAM"], *arguments, "--colors", "colors.csv", "--out", "out"]
    return subprocess.run(command, capture_output=True, text=True, check=True)


def check_compare(grid, lines):
    masks = ["--clouds-before", "a-mask.img", "--clouds-after", "b-mask.img"]
    result = run("compare", "a.img", "b.img", *masks, "--pixel-size", "30")
    assert result.stdout.splitlines() == lines
    classes = list(grid.values())
    totals = [[kind, f"{classes.count(kind) * 0.09:.4f}"] for kind in CLASSES]
    assert [line.split()[:2] for line in result.stderr.splitlines()] == totals, result.stderr
    with open("out/change.img", "rb") as image:
        assert image.read() == bytes(map(CLASSES.index, classes))


def check_unmix(date):
    run("unmix", "b.img", "--clouds", "b-mask.img")
    with open("out/shares.img", "rb") as image:
        saved = array.array("H", image.read())
    assert list(saved[5::6]) == [QUALITIES.index(found) for found in map(quality, *date)]
    shares = zip(*(saved[band::6] for band in range(4)))
    assert all(found == SHARES[kind] for kind, found in zip(date[0], shares) if kind in SHARES)


with open("colors.csv", "w") as file:
    file.write("ingredient,blue,green,red,nir,swir1,swir2\n")
    file.writelines(f"{name},{','.join(map(str, color))}\n" for name, color in COLORS.items())
before, after = any_date(damaged=10), any_date(damaged=300)
grid = plain_map(before, after)
lines = plain_list(grid)

# Each layout is used on both dates, and the two dates never share one.
layouts = [
    ("bsq", 0, 2, 1),
    ("bil", 1, 12, 12),
    ("bip", 0, 12, 2),
    ("bsq", 1, 2, 12),
    ("bil", 0, 2, 1),
    ("bip", 1, 12, 1),
]
for first, second in zip(layouts, layouts[1:] + layouts[:1]):
    print(first, second, flush=True)
    write_date("a", before, *first)
    write_date("b", after, *second)
    check_compare(grid, lines)
    check_unmix(after)
