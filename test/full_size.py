#!/usr/bin/env python3
"""Joins two 24-megapixel color pictures with the built program, and checks all that it saves.

The pictures are unrelated noise, so the search has to cover nearly all of the overlap.
"""
import os
import random
import re
import subprocess

WIDTH, HEIGHT, OFFSET = 6000, 4000, 4000
MOSAIC_WIDTH = OFFSET + WIDTH
# Bars that reach nearly across the overlap from alternate sides, as (row, start, end, picture).
BARS = [(1000, 3900, 5900, 1), (1010, 4100, 6100, 2), (3000, 3900, 5900, 1)]


def save(name, header, samples):
    with open(name, "wb") as file:
        file.write(header.encode())
        file.write(samples)


def load(name, header):
    with open(name, "rb") as file:
        assert file.read(len(header)) == header.encode(), name
        return file.read()


rng = random.Random(1)
pictures = {1: rng.randbytes(3 * WIDTH * HEIGHT), 2: rng.randbytes(3 * WIDTH * HEIGHT)}
for number, samples in pictures.items():
    save(f"{number}.ppm", f"P6 {WIDTH} {HEIGHT} 255\n", samples)
marks = bytearray(MOSAIC_WIDTH * HEIGHT)
for row, start, end, _ in BARS:
    marks[row * MOSAIC_WIDTH + start:row * MOSAIC_WIDTH + end] = b"\1" * (end - start)
save("marks.pgm", f"P5 {MOSAIC_WIDTH} {HEIGHT} 1\n", marks)

arguments = f"1.ppm --at 0,0 2.ppm --at {OFFSET},0 --marks marks.pgm --out out".split()
printed = subprocess.check_output([os.environ["PROGRAM"], *arguments], text=True)
assert re.fullmatch(r"pictures 1 and 2: new seam \d+, old seam \d+ \(splits a feature\)\n"
                    f"mosaic: {MOSAIC_WIDTH} by {HEIGHT} at 0,0\n", printed)

mosaic = load("out/mosaic.ppm", f"P6\n{MOSAIC_WIDTH} {HEIGHT}\n255\n")
sources = load("out/sources.pgm", f"P5\n{MOSAIC_WIDTH} {HEIGHT}\n2\n")
assert len(sources) == MOSAIC_WIDTH * HEIGHT and len(mosaic) == 3 * len(sources)
for y in range(HEIGHT):
    row = sources[y * MOSAIC_WIDTH:(y + 1) * MOSAIC_WIDTH]
    assert row[:OFFSET] == b"\1" * OFFSET and row[WIDTH:] == b"\2" * OFFSET, y
    expected = b""
    for run in re.finditer(b"\1+|\2+", row):
        number = row[run.start()]
        origin = y * WIDTH - (number - 1) * OFFSET
        expected += pictures[number][3 * (origin + run.start()):3 * (origin + run.end())]
    assert mosaic[3 * y * MOSAIC_WIDTH:3 * (y + 1) * MOSAIC_WIDTH] == expected, y

for row, start, end, number in BARS:
    assert set(sources[row * MOSAIC_WIDTH + start:row * MOSAIC_WIDTH + end]) == {number}, row
