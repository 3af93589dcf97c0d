#!/usr/bin/env python3
"""Joins 65,535 pictures, the most that a map can number, and checks the map against the mosaic."""
import errno
import os
import pathlib
import string
import struct
import subprocess
import sys

COUNT = 65_535
# Names of one letter keep the command line under the system's limit, so the pictures repeat.
NAMES = string.ascii_lowercase


def pixels_of(number):
    return [number % len(NAMES), 100 + number % len(NAMES)]


def load(name, header):
    contents = pathlib.Path(name).read_bytes()
    assert contents.startswith(header.encode()), name
    return contents[len(header):]


for number, name in enumerate(NAMES):
    pathlib.Path(name).write_bytes(b"P5 2 1 255\n" + bytes(pixels_of(number)))
arguments = []
for number in range(1, COUNT + 1):
    arguments += [NAMES[number % len(NAMES)], f"--at={number - 1},0"]

# The run replaces an earlier result, so it also has to compare each picture with that one's files.
subprocess.check_output([os.environ["PROGRAM"], *arguments[:4], "--out", "out"])
try:
    printed = subprocess.check_output([os.environ["PROGRAM"], *arguments, "--out", "out", "--replace"], text=True)
except OSError as error:
    if error.errno != errno.E2BIG:
        raise
    pathlib.Path(os.environ["SKIP_FILE"]).write_text("the command line is too long for this system")
    sys.exit()

*lines, last = printed.splitlines()
assert last == f"mosaic: {COUNT + 1} by 1 at 0,0"
assert len(lines) == COUNT - 1 and lines[-1].startswith("pictures 65534 and 65535: ")
mosaic = load("out/mosaic.pgm", f"P5\n{COUNT + 1} 1\n255\n")
sources = struct.unpack(f">{COUNT + 1}H", load("out/sources.pgm", f"P5\n{COUNT + 1} 1\n{COUNT}\n"))
assert len(mosaic) == COUNT + 1 and (sources[0], sources[-1]) == (1, COUNT)
for x, number in enumerate(sources):
    column = x - (number - 1)
    assert column in (0, 1) and mosaic[x] == pixels_of(number)[column], x
