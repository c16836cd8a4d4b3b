#!/usr/bin/env python3
"""Times a survey of the season that make_season.py wrote. Usage: time_season.py PROGRAM FOLDER OUT."""
import os
import pathlib
import subprocess
import sys
import time

program, folder, out = sys.argv[1:]
colors = pathlib.Path(__file__).with_name("colors.csv")
seconds, megabytes = {"compare": [], "unmix": []}, {"compare": 0, "unmix": 0}


def run(pair, command, *arguments, stdout=None):
    start = time.monotonic()
    line = [program, command, *arguments, "--colors", colors, "--out", f"{out}/{pair}"]

    # A child's peak memory starts from its parent's, so GNU time stands between the two.
    result = subprocess.run(["time", "-f", "%M", *line], stdout=stdout, stderr=subprocess.PIPE, check=True)
    seconds[command].append(time.monotonic() - start)
    megabytes[command] = max(megabytes[command], int(result.stderr.split()[-1]) / 1024)


os.makedirs(out, exist_ok=True)
for pair in range(6):
    before, after = f"{folder}/{pair}-before", f"{folder}/{pair}-after"
    masks = ["--clouds-before", f"{before}-clouds.img", "--clouds-after", f"{after}-clouds.img"]
    with open(f"{out}/{pair}.csv", "w") as patches:
        run(pair, "compare", f"{before}.img", f"{after}.img", *masks, stdout=patches)
    run(pair, "unmix", f"{after}.img", "--clouds", f"{after}-clouds.img")

for command, times in seconds.items():
    each = " ".join(f"{t:.3f}" for t in times)
    print(f"{command:8} {sum(times):.2f} s ({each}), at most {megabytes[command]:.1f} MB")
