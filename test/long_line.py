"""Joins very many pictures of two pixels, in a line across or down, each a pixel beyond the last."""
import errno
import os
import pathlib
import string
import struct
import subprocess
import sys

from picture_files import load, save

ACROSS, DOWN = (1, 0), (0, 1)
# Names of one letter keep the command line under the system's limit, so the pictures repeat.
NAMES = string.ascii_lowercase


def pixels_of(number):
    return [number % len(NAMES), 100 + number % len(NAMES)]


def size_of(count, direction):
    """The width and height that `count` pictures cover."""
    return [1 + count * step for step in direction]


def save_pictures(count, direction):
    """Returns the arguments that name and place the pictures."""
    width, height = size_of(1, direction)
    for number, name in enumerate(NAMES):
        save(name, f"P5 {width} {height} 255\n", bytes(pixels_of(number)))
    dx, dy = direction
    arguments = []
    for index in range(count):
        arguments += [NAMES[(index + 1) % len(NAMES)], f"--at={index * dx},{index * dy}"]
    return arguments


def run_or_skip(arguments):
    """Returns what the built program prints as it saves in out/."""
    try:
        return subprocess.check_output([os.environ["PROGRAM"], *arguments, "--out", "out"], text=True)
    except OSError as error:
        if error.errno != errno.E2BIG:
            raise
        pathlib.Path(os.environ["SKIP_FILE"]).write_text("the command line is too long for this system")
        sys.exit()


def check_result(printed, count, direction, last_join):
    """Checks the costs' lines, and the map against the mosaic. Returns the map's samples."""
    width, height = size_of(count, direction)
    *lines, last = printed.splitlines()
    assert last == f"mosaic: {width} by {height} at 0,0"
    assert len(lines) == count - 1 and lines[-1].startswith(f"{last_join}: ")
    mosaic = load("out/mosaic.pgm", f"P5\n{width} {height}\n255\n")
    sources = struct.unpack(f">{count + 1}H", load("out/sources.pgm", f"P5\n{width} {height}\n{count}\n"))
    assert len(mosaic) == count + 1 and (sources[0], sources[-1]) == (1, count)
    for at, number in enumerate(sources):
        offset = at - (number - 1)
        assert offset in (0, 1) and mosaic[at] == pixels_of(number)[offset], at
    return sources
