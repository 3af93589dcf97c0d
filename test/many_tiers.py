#!/usr/bin/env python3
"""Joins 60,000 tiers of one picture, about all that a command line holds, and checks the map."""
import errno
import os
import pathlib
import string
import struct
import subprocess
import sys

COUNT = 60_000
# Names of one letter keep the command line under the system's limit, so the pictures repeat.
NAMES = string.ascii_lowercase


def pixels_of(number):
    return [number % len(NAMES), 100 + number % len(NAMES)]


def load(name, header):
    contents = pathlib.Path(name).read_bytes()
    assert contents.startswith(header.encode()), name
    return contents[len(header):]


for number, name in enumerate(NAMES):
    pathlib.Path(name).write_bytes(b"P5 1 2 255\n" + bytes(pixels_of(number)))
# Each feature is two rows, which only one picture holds.
marks = bytes(y % 30 < 2 for y in range(COUNT + 1))
pathlib.Path("marks").write_bytes(f"P5 1 {COUNT + 1} 1\n".encode() + marks)
arguments = ["--tiers", ",".join("1" * COUNT), "--marks", "marks"]
for number in range(1, COUNT + 1):
    arguments += [NAMES[number % len(NAMES)], f"--at=0,{number - 1}"]

try:
    printed = subprocess.check_output([os.environ["PROGRAM"], *arguments, "--out", "out"], text=True)
except OSError as error:
    if error.errno != errno.E2BIG:
        raise
    pathlib.Path(os.environ["SKIP_FILE"]).write_text("the command line is too long for this system")
    sys.exit()

*lines, last = printed.splitlines()
assert last == f"mosaic: 1 by {COUNT + 1} at 0,0"
assert len(lines) == COUNT - 1 and lines[-1].startswith("tiers 59999 and 60000: ")
mosaic = load("out/mosaic.pgm", f"P5\n1 {COUNT + 1}\n255\n")
sources = struct.unpack(f">{COUNT + 1}H", load("out/sources.pgm", f"P5\n1 {COUNT + 1}\n{COUNT}\n"))
assert len(mosaic) == COUNT + 1 and (sources[0], sources[-1]) == (1, COUNT)
for y, number in enumerate(sources):
    row = y - (number - 1)
    assert row in (0, 1) and mosaic[y] == pixels_of(number)[row], y
assert all(sources[y] == sources[y + 1] for y in range(0, COUNT, 30))
