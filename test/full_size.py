#!/usr/bin/env python3
"""Joins two 24-megapixel color pictures with the built program, and checks all that it saves.

The pictures are unrelated noise, so the search has to cover nearly all of the overlap.
"""
import os
import random
import re
import subprocess

from picture_files import check_every_pixel, save

WIDTH, HEIGHT, OFFSET = 6000, 4000, 4000
MOSAIC_WIDTH = OFFSET + WIDTH
# Bars that reach nearly across the overlap from alternate sides, as (row, start, end, picture).
BARS = [(1000, 3900, 5900, 1), (1010, 4100, 6100, 2), (3000, 3900, 5900, 1)]

rng = random.Random(1)
pictures = [rng.randbytes(3 * WIDTH * HEIGHT) for _ in range(2)]
for number, samples in enumerate(pictures, 1):
    save(f"{number}.ppm", f"P6 {WIDTH} {HEIGHT} 255\n", samples)
marks = bytearray(MOSAIC_WIDTH * HEIGHT)
for row, start, end, _ in BARS:
    marks[row * MOSAIC_WIDTH + start:row * MOSAIC_WIDTH + end] = b"\1" * (end - start)
save("marks.pgm", f"P5 {MOSAIC_WIDTH} {HEIGHT} 1\n", marks)

arguments = f"1.ppm --at 0,0 2.ppm --at {OFFSET},0 --marks marks.pgm --out out".split()
printed = subprocess.check_output([os.environ["PROGRAM"], *arguments], text=True)
assert re.fullmatch(r"pictures 1 and 2: new seam \d+, old seam \d+ \(splits a feature\)\n"
                    f"mosaic: {MOSAIC_WIDTH} by {HEIGHT} at 0,0\n", printed)

sources = check_every_pixel(pictures, (WIDTH, HEIGHT), [(0, 0), (OFFSET, 0)], (MOSAIC_WIDTH, HEIGHT))
for row, start, end, number in BARS:
    assert set(sources[row * MOSAIC_WIDTH + start:row * MOSAIC_WIDTH + end]) == {number}, row
