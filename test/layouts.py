#!/usr/bin/env python3
"""Runs the built program, $PROGRAM, on one speckled scene that's stored in every layout.

The proofs stop at the pixels that were read, and at each core's own section. This covers the rest:
it compares all of the output with a plain model's, for images and masks of many strips and sections,
and for a window of them.
"""
import array
import collections
import itertools
import os
import random
import subprocess

WIDTH, HEIGHT, MARGIN = 701, 411, 2
MAP_INFO = "UTM, 1, 1, 600000, 9500000, 30, 30, 21, South"
MASKS = ["--clouds-before", "a-mask.img", "--clouds-after", "b-mask.img"]
COLORS = {
    "leaves": [120, 480, 170, 6250, 2400, 680],
    "dead_wood": [1510, 1600, 1420, 3050, 7700, 1980],
    "soil": [1800, 2480, 3160, 5440, 7700, 6650],
    "shade": [0, 0, 0, 0, 0, 0],
}
CLASSES = ["no_data", "intact", "damaged", "cleared", "not_forest", "cloudy", "bad_fit", "dark"]
QUALITIES = ["good", "no_data", "cloudy", "bad_fit", "dark"]
SHARES = {
    "forest": (450, 30, 20, 500),
    "damaged": (350, 130, 70, 450),
    "bare": (100, 250, 500, 150),
    "dark": (20, 10, 30, 940),
}
LEVELS = {
    kind: [round(sum(s * color[band] for s, color in zip(shares, COLORS.values())) / 1000) for band in range(6)]
    for kind, shares in SHARES.items()
} | {
    "cloudy": [7000, 7200, 7400, 8000, 6500, 5000],
    "bad_fit": [4000, 2000, 900, 1500, 1000, 800],
    "no_data": [100, 300, 200, 12345, 1400, 500],  # One missing band is enough.
}
PIXELS = list(itertools.product(range(HEIGHT), range(WIDTH)))
WHOLE, WINDOW = (0, 0, HEIGHT - 1, WIDTH - 1), (37, 101, 389, 640)
random.seed(1)


def any_date(damaged):
    """Each pixel's kind, and its mask's mark: none, a cloud's, or the mask's own no-data value."""
    kinds = random.choices(list(LEVELS), [600, damaged, 60, 10, 1, 10, 10], k=len(PIXELS))
    weights = {kind: [8, 1, 3] if kind == "no_data" else [1998, 1, 1] for kind in LEVELS}
    return kinds, [random.choices(["clear", "cloud", "gap"], weights[kind])[0] for kind in kinds]


def quality(kind, mark):
    if mark == "cloud" or (mark == "gap" and kind != "no_data"):
        return "cloudy"
    return kind if kind in QUALITIES else "good"


def verdict(before, mark_before, after, mark_after):
    for problem in ["cloudy", "no_data", "bad_fit", "dark"]:
        if problem in (quality(before, mark_before), quality(after, mark_after)):
            return problem
    if before != "forest":
        return "not_forest"
    return {"forest": "intact", "damaged": "damaged", "bare": "cleared"}[after]


def square(row, column, reach):
    return itertools.product(range(row - reach, row + reach + 1), range(column - reach, column + reach + 1))


def plain_map(before, after):
    grid = dict(zip(PIXELS, map(verdict, *before, *after)))
    for cloud in [pixel for pixel in PIXELS if grid[pixel] == "cloudy"]:
        for pixel in square(*cloud, MARGIN):
            if grid.get(pixel, "no_data") != "no_data":
                grid[pixel] = "cloudy"
    return grid


def cut_out(grid, top, left, bottom, right):
    return {(y, x): kind for (y, x), kind in grid.items() if top <= y <= bottom and left <= x <= right}


def plain_list(grid):
    left, patches = {pixel: kind for pixel, kind in grid.items() if kind in CLASSES[1:4]}, []
    for first in grid:
        if kind := left.pop(first, None):
            members = [first]
            for member in members:
                for pixel in square(*member, 1):
                    if left.get(pixel) == kind:
                        del left[pixel]
                        members.append(pixel)
            rows, columns = zip(*members)
            patches.append((kind, len(members), f"{min(rows)},{min(columns)},{max(rows)},{max(columns)}"))
    patches.sort(key=lambda patch: -patch[1])
    lines = [f"{i + 1},{kind},{size},{size * 0.09:.4f},{bounds}" for i, (kind, size, bounds) in enumerate(patches)]
    return ["patch,class,pixels,hectares,top,left,bottom,right"] + lines


def cover(kind):
    leaves, _, _, shade = SHARES[kind]
    return 1000 * leaves // (1000 - shade)


def plain_sites(grid, before, after, reach, min_loss):
    """Returns the list's lines, the hectares in sites and scattered, and the map."""
    kinds = zip(PIXELS, before[0], after[0])
    falls = {pixel: cover(was) - cover(now) for pixel, was, now in kinds if grid.get(pixel) in CLASSES[2:4]}
    left, sites = {pixel for loss in falls for pixel in square(*loss, reach) if pixel in grid}, []
    for first in falls:
        if first in left:
            left.remove(first)
            ground = [first]
            for member in ground:
                touching = left.intersection(square(*member, 1))
                left -= touching
                ground += touching
            sites.append((ground, sorted(pixel for pixel in ground if pixel in falls)))
    listed = sorted((site for site in sites if len(site[1]) >= min_loss), key=lambda site: -len(site[1]))

    lines, numbers = ["site,hectares,damaged,cleared,unseen,canopy_lost,x,y,top,left,bottom,right"], {}
    for number, (ground, losses) in enumerate(listed, 1):
        counts = collections.Counter(grid[pixel] for pixel in ground)
        groups = [CLASSES[1:4], ["damaged"], ["cleared"], QUALITIES[1:]]
        areas = ",".join(f"{sum(counts[kind] for kind in group) * 0.09:.4f}" for group in groups)
        canopy = (9 * sum(map(falls.get, losses)) + 5) // 10 / 10_000
        (row, column), (rows, columns) = max(losses, key=falls.get), zip(*ground)
        bounds = f"{min(rows)},{min(columns)},{max(rows)},{max(columns)}"
        lines.append(f"{number},{areas},{canopy:.4f},{600015 + 30 * column},{9499985 - 30 * row},{bounds}")
        numbers |= {pixel: number for pixel in ground if grid[pixel] in CLASSES[1:4]}
    in_sites = sum(len(losses) for _, losses in listed)
    totals = [["in_sites", f"{in_sites * 0.09:.4f}"], ["scattered", f"{(len(falls) - in_sites) * 0.09:.4f}"]]
    return lines, totals, [numbers.get(pixel, 0) for pixel in grid]


def write(name, bands, data_type, interleave, byte_order, extra=""):
    samples = array.array("B" if data_type == 1 else "H")
    if interleave == "bip":
        samples.extend(itertools.chain(*zip(*bands)))
    else:
        step = WIDTH if interleave == "bil" else len(PIXELS)
        for start, band in itertools.product(range(0, len(PIXELS), step), bands):
            samples.extend(band[start : start + step])
    if byte_order == 1:
        samples.byteswap()
    offset = random.randrange(9)
    with open(f"{name}.img", "wb") as image:
        image.write(b"\xee" * offset + samples.tobytes())
    with open(f"{name}.hdr", "w") as header:
        header.write(f"ENVI\nsamples = {WIDTH}\nlines = {HEIGHT}\nbands = {len(bands)}\ndata type = {data_type}\n")
        header.write(f"interleave = {interleave}\nbyte order = {byte_order}\nheader offset = {offset}\n{extra}")


def write_date(name, date, interleave, byte_order, data_type, mask_type):
    kinds, marks = date
    bands = [[LEVELS[kind][band] for kind in kinds] for band in range(6)]
    write(name, bands, data_type, interleave, byte_order, f"data ignore value = 12345\nmap info = {{{MAP_INFO}}}\n")
    gap = {1: 255, 2: -9999, 12: 2}[mask_type]
    values = {"clear": [0], "cloud": [1, 128] if mask_type == 1 else [1, 256, 512], "gap": [gap % 65536]}
    mask = [random.choice(values[mark]) for mark in marks]
    write(f"{name}-mask", [mask], mask_type, interleave, byte_order, f"data ignore value = {gap}\n")


def run(*arguments):
    command = [os.environ["PROGRAM"], *arguments, "--colors", "colors.csv", "--out", "out"]
    return subprocess.run(command, capture_output=True, text=True, check=True)


def check_header(name, top, left, bottom, right):
    with open(f"out/{name}.hdr") as file:
        header = file.read()
    assert f"samples = {right - left + 1}\nlines = {bottom - top + 1}\n" in header, header
    assert f"{{UTM, 1, 1, {600000 + 30 * left}, {9500000 - 30 * top}, 30, 30, 21, South}}" in header, header


def check_compare(options, grid, lines):
    result = run("compare", "a.img", "b.img", *MASKS, *options, "--pixel-size", "30")
    assert result.stdout.splitlines() == lines
    classes = list(grid.values())
    totals = [[kind, f"{classes.count(kind) * 0.09:.4f}"] for kind in CLASSES]
    assert [line.split()[:2] for line in result.stderr.splitlines()] == totals, result.stderr
    with open("out/change.img", "rb") as image:
        assert image.read() == bytes(map(CLASSES.index, classes))


def check_sites(options, reach, min_loss, expected):
    lines, totals, numbers = expected
    result = run("sites", "a.img", "b.img", *MASKS, *options, "--reach", str(reach), "--min-loss", str(min_loss))
    assert result.stdout.splitlines() == lines
    assert [line.split()[:2] for line in result.stderr.splitlines()[len(CLASSES) :]] == totals, result.stderr
    with open("out/sites.img", "rb") as image:
        assert list(array.array("I", image.read())) == numbers


def check_unmix(date):
    run("unmix", "b.img", "--clouds", "b-mask.img")
    with open("out/shares.img", "rb") as image:
        saved = array.array("H", image.read())
    assert list(saved[5::6]) == [QUALITIES.index(found) for found in map(quality, *date)]
    shares = zip(*(saved[band::6] for band in range(4)))
    assert all(found == SHARES[kind] for kind, found in zip(date[0], shares) if kind in SHARES)


with open("colors.csv", "w") as file:
    file.write("ingredient,blue,green,red,nir,swir1,swir2\n")
    file.writelines(f"{name},{','.join(map(str, color))}\n" for name, color in COLORS.items())
before, after = any_date(damaged=10), any_date(damaged=300)
whole_grid, expectations = plain_map(before, after), []
for window, options in [(WHOLE, []), (WINDOW, ["--window", ",".join(map(str, WINDOW))])]:
    grid = cut_out(whole_grid, *window)
    groupings = {(reach, least): plain_sites(grid, before, after, reach, least) for reach, least in [(0, 3), (1, 10)]}
    expectations.append((window, options, grid, plain_list(grid), groupings))

# Each layout is used on both dates, and the two dates never share one.
layouts = [
    ("bsq", 0, 2, 1),
    ("bil", 1, 12, 12),
    ("bip", 0, 12, 2),
    ("bsq", 1, 2, 12),
    ("bil", 0, 2, 1),
    ("bip", 1, 12, 1),
]
for first, second in zip(layouts, layouts[1:] + layouts[:1]):
    print(first, second, flush=True)
    write_date("a", before, *first)
    write_date("b", after, *second)
    for window, options, grid, lines, groupings in expectations:
        check_compare(options, grid, lines)
        check_header("change", *window)
        for grouping, expected in groupings.items():
            check_sites(options, *grouping, expected)
        check_header("sites", *window)
    check_unmix(after)
