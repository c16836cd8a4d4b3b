#!/usr/bin/env python3
"""Runs the built program, $PROGRAM, on two large noisy images whose patches and sites are known.

It covers what the simulated tests can't: real vector instructions, every core, and patches that
cross strips and sections. Pass 7800 as the side for a whole Landsat scene, which takes 2 GB of disk.
"""
import array
import collections
import itertools
import math
import os
import random
import struct
import subprocess
import sys
import time

SIDE = int(sys.argv[1]) if len(sys.argv) > 1 else 2400
COLORS = {
    "leaves": [120, 480, 170, 6250, 2400, 680],
    "dead_wood": [1510, 1600, 1420, 3050, 7700, 1980],
    "soil": [1800, 2480, 3160, 5440, 7700, 6650],
    "shade": [0, 0, 0, 0, 0, 0],
}
POOL_SIZE = 2 * SIDE
random.seed(1)


def mix(fractions):
    return [sum(f * color[band] for f, color in zip(fractions, COLORS.values())) for band in range(6)]


def pool(levels):
    """Each band's bytes for many noisy pixels of one kind, in varied light."""
    lights = [random.uniform(0.8, 1.2) for _ in range(POOL_SIZE)]
    return [
        array.array("h", (round(level * light + random.uniform(-25, 25)) for light in lights)).tobytes()
        for level in levels
    ]


FOREST = pool(mix([0.45, 0.03, 0.02]))
DAMAGED = pool(mix([0.33, 0.13, 0.07]))
BARE = pool(mix([0.05, 0.25, 0.5]))
CLOUD = pool([7000, 7200, 7400, 8000, 6500, 5000])
ROOF = pool([4000, 2000, 900, 1500, 1000, 800])


def second_date(row):
    """A trail slants down the whole image, beside a column of clearings, a cloud and a roof."""
    spans = [(DAMAGED, 10 + row // 2, 1)]
    if row % 100 >= 70:
        spans += [(BARE, SIDE - 300, 50), (CLOUD, SIDE - 200, 40), (ROOF, SIDE - 100, 10)]
    return spans


def write_image(name, interleave, spans_of):
    with open(f"{name}.hdr", "w") as header:
        header.write(f"ENVI\nsamples = {SIDE}\nlines = {SIDE}\nbands = 6\ndata type = 2\n")
        header.write(f"interleave = {interleave}\nmap info = {{UTM, 1, 1, 0, 0, 30, 30, 21, South}}\n")
    with open(f"{name}.img", "wb") as image:
        for row, band in itertools.product(range(SIDE), range(6)):
            shift = row * 37 % SIDE
            line = bytearray(FOREST[band][2 * shift : 2 * (shift + SIDE)])
            for kind, left, width in spans_of(row):
                line[2 * left : 2 * (left + width)] = kind[band][2 * shift : 2 * (shift + width)]
            image.seek(2 * SIDE * (band * SIDE + row if interleave == "bsq" else row * 6 + band))
            image.write(line)


def run(*arguments):
    start = time.monotonic()
    command = [os.environ["PROGRAM"], *arguments, "--colors", "colors.csv", "--out", "out"]
    result = subprocess.run(command, stdout=subprocess.PIPE, text=True, check=True)
    print(f"{' '.join(arguments)}: {time.monotonic() - start:.2f} s, with {SIDE * SIDE:,} pixels in each image")
    return result.stdout


def best_mixture(pixel):
    """Finds the fractions by another method: moving weight between pairs of ingredients."""
    colors, fractions = list(COLORS.values()), [0.25] * 4
    for _ in range(300):
        for a, b in itertools.combinations(range(4), 2):
            rest = [level - mixed for level, mixed in zip(pixel, mix(fractions))]
            step = [x - y for x, y in zip(colors[a], colors[b])]
            amount = sum(r * s for r, s in zip(rest, step)) / sum(s * s for s in step)
            amount = max(-fractions[a], min(fractions[b], amount))
            fractions[a] += amount
            fractions[b] -= amount
    return fractions, math.dist(pixel, mix(fractions)) / math.sqrt(6)


def check_compare():
    rows = [line.split(",") for line in run("compare", "before.img", "after.img").splitlines()[1:]]
    blocks = SIDE // 100
    cloudy = (blocks * 34 - 2) * 44  # with a margin of 2, except below the image's last row
    intact = SIDE * SIDE - SIDE - cloudy - blocks * 30 * (50 + 10)

    # Corners touch, so the forest on the two sides of the trail is one patch.
    expected = [
        ("intact", intact, 0, 0, SIDE - 1, SIDE - 1),
        ("damaged", SIDE, 0, 10, SIDE - 1, 10 + (SIDE - 1) // 2),
    ] + [("cleared", 1500, top, SIDE - 300, top + 29, SIDE - 251) for top in range(70, SIDE, 100)]
    assert [(row[1], int(row[2]), *map(int, row[4:])) for row in rows] == expected, rows[:5]
    assert all(row[3] == f"{int(row[2]) * 0.09:.4f}" for row in rows)

    with open("out/change.img", "rb") as image:
        verdicts = image.read()
    counts = [verdicts.count(code) for code in range(8)]
    assert counts == [0, intact, SIDE, blocks * 1500, 0, cloudy, blocks * 300, 0], counts


def check_sites():
    def sites(reach):
        lines = run("sites", "before.img", "after.img", "--reach", str(reach)).splitlines()[1:]
        rows = [line.split(",") for line in lines]
        with open("out/sites.img", "rb") as image:
            numbers = collections.Counter(array.array("I", image.read()))

        # The map has each site's forest, and its coordinates are those of a loss pixel.
        assert sum(numbers.values()) == SIDE * SIDE and len(numbers) == len(rows) + 1
        for number, row in enumerate(rows, 1):
            assert row[:2] == [str(number), f"{numbers[number] * 0.09:.4f}"], row
            y, x = (-int(row[7]) - 15) // 30, (int(row[6]) - 15) // 30
            assert any(kind in (DAMAGED, BARE) and 0 <= x - left < width for kind, left, width in second_date(y))
        return [(*(round(float(area) / 0.09) for area in row[2:5]), *map(int, row[8:])) for row in rows]

    blocks, last, trail_end = SIDE // 100, SIDE - 1, 10 + (SIDE - 1) // 2
    assert sites(1) == [(SIDE, 0, 0, 0, 9, last, trail_end + 1)] + [
        (0, 1500, 0, top - 1, SIDE - 301, min(top + 30, last), SIDE - 250) for top in range(70, SIDE, 100)
    ]

    # The longest reach joins the clearings, and takes in the clouds and the roofs.
    unseen = (blocks * 34 - 2) * 44 + blocks * 300
    assert sites(255) == [
        (0, blocks * 1500, unseen, 0, SIDE - 555, last, last),
        (SIDE, 0, 0, 0, 0, last, trail_end + 255),
    ]


def bytes_read():
    """Counts this process's reads, and those of its children that have ended."""
    with open("/proc/self/io") as counts:
        return int(counts.readline().split()[1])


def check_window():
    # It cuts two clearings, and ends just short of the clouds, whose margins reach a column into it.
    top, left, bottom, right = 580, SIDE - 701, 1079, SIDE - 202
    arguments = ["before.img", "after.img", "--window", f"{top},{left},{bottom},{right}"]
    start = bytes_read()
    rows = [line.split(",") for line in run("compare", *arguments).splitlines()[1:]]
    blocks = [(row, row + 29) for row in range(670, 1000, 100)] + [(top, 599), (1070, bottom)]
    cloudy = 4 * 34 + 22 + 12
    assert [(row[1], int(row[2]), *map(int, row[4:])) for row in rows] == [
        ("intact", 500 * 500 - 150 * 50 - cloudy, top, left, bottom, right)
    ] + [("cleared", 50 * (last - first + 1), first, SIDE - 300, last, SIDE - 251) for first, last in blocks], rows

    rows = [line.split(",") for line in run("sites", *arguments, "--reach", "255").splitlines()[1:]]
    areas = [f"{pixels * 0.09:.4f}" for pixels in (150 * 50, cloudy)]
    assert [row[3:5] + row[8:] for row in rows] == [areas + [str(n) for n in (top, SIDE - 555, bottom, right)]], rows

    # Times are too noisy to test, but it's quick because it reads little more than its own pixels.
    needed = 2 * 2 * 12 * 500 * 500  # for two runs, on two dates
    assert needed <= bytes_read() - start < 1.2 * needed


def check_unmix():
    run("unmix", "after.img")
    with open("out/shares.img", "rb") as shares, open("after.img", "rb") as image:
        totals = collections.Counter()
        while line := array.array("H", shares.read(12 * SIDE)):
            totals.update(map(sum, zip(line[0::6], line[1::6], line[2::6], line[3::6])))
        assert totals == {1000: SIDE * SIDE}, totals

        for row in range(99, SIDE, SIDE // 1200 * 100):
            for column in [0, 10 + row // 2, SIDE - 300, SIDE - 200, SIDE - 100, SIDE - 1]:
                pixel = []
                for band in range(6):
                    image.seek(2 * ((row * 6 + band) * SIDE + column))
                    pixel += struct.unpack("<h", image.read(2))
                shares.seek(12 * (row * SIDE + column))
                *found, error, _ = struct.unpack("<6H", shares.read(12))
                fractions, best_error = best_mixture(pixel)
                assert abs(error - best_error) <= 0.5 + 0.1, (pixel, error, best_error)
                assert all(abs(s - 1000 * f) <= 1.5 for s, f in zip(found, fractions)), (pixel, found)


with open("colors.csv", "w") as file:
    file.write("ingredient,blue,green,red,nir,swir1,swir2\n")
    file.writelines(f"{name},{','.join(map(str, color))}\n" for name, color in COLORS.items())
write_image("before", "bsq", lambda row: [])
write_image("after", "bil", second_date)
check_compare()
check_sites()
check_window()
check_unmix()
