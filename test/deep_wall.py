#!/usr/bin/env python3
"""Joins three tiers of four color pictures with the built program, and checks all that it saves.

The pictures are unrelated noise, so every search has to cover nearly all of its overlap. The
second join of tiers has features that only one side holds, which takes the slower search.
The argument is how many pixels each length below stands for. At 10, a picture has 12 megapixels.
"""
import os
import random
import re
import subprocess
import sys

from picture_files import check_every_pixel, save

SCALE = int(sys.argv[1]) if len(sys.argv) > 1 else 4


def scaled(*lengths):
    return [SCALE * length for length in lengths]


WIDTH, HEIGHT = scaled(400, 300)
PLACES = [scaled(left + 270 * n, top) for left, top in [(0, 0), (60, 200), (0, 400)] for n in range(4)]
LEFT, MOSAIC_WIDTH, MOSAIC_HEIGHT = scaled(60, 1150, 700)
# Blocks on the wall, as (rows, columns, the pictures that hold it).
BLOCKS = [(range(*scaled(*rows)), range(*scaled(*columns)), holders) for rows, columns, holders in [
    ((240, 260), (620, 640), {2, 3, 6, 7}),
    ((480, 482), (265, 405), {5}),
    ((420, 422), (595, 735), {11}),
    ((480, 482), (805, 945), {7}),
]]


def span(y, columns):
    return slice(y * MOSAIC_WIDTH + columns.start - LEFT, y * MOSAIC_WIDTH + columns.stop - LEFT)


rng = random.Random(1)
pictures, arguments = [], []
for number, (x, y) in enumerate(PLACES, 1):
    pictures.append(rng.randbytes(3 * WIDTH * HEIGHT))
    save(f"{number}.ppm", f"P6 {WIDTH} {HEIGHT} 255\n", pictures[-1])
    arguments += [f"{number}.ppm", "--at", f"{x},{y}"]
marks = bytearray(MOSAIC_WIDTH * MOSAIC_HEIGHT)
for rows, columns, _ in BLOCKS:
    for y in rows:
        marks[span(y, columns)] = b"\1" * len(columns)
save("marks.pgm", f"P5 {MOSAIC_WIDTH} {MOSAIC_HEIGHT} 1\n", marks)

arguments += "--tiers 4,4,4 --marks marks.pgm --out out".split()
printed = subprocess.check_output([os.environ["PROGRAM"], *arguments], text=True)
*lines, last = printed.splitlines()
assert last == f"mosaic: {MOSAIC_WIDTH} by {MOSAIC_HEIGHT} at {LEFT},0"
joins = [f"pictures {n} and {n + 1}" for n in range(1, 12) if n % 4] + ["tiers 1 and 2", "tiers 2 and 3"]
assert [line.split(":")[0] for line in lines] == joins
assert lines[-1].endswith("(splits a feature)")
for new, old in re.findall(r"new seam (\d+), old seam (\d+) \(legal\)", printed):
    assert int(new) <= int(old)

places = [(x - LEFT, y) for x, y in PLACES]
sources = check_every_pixel(pictures, (WIDTH, HEIGHT), places, (MOSAIC_WIDTH, MOSAIC_HEIGHT))
for rows, columns, holders in BLOCKS:
    used = set(b"".join(sources[span(y, columns)] for y in rows))
    assert len(used) == 1 and used <= holders, (rows, used)
