#!/usr/bin/env python3
"""Joins 60,000 tiers of one picture, about all that a command line holds, and checks the map."""
from long_line import DOWN, check_result, run_or_skip, save_pictures
from picture_files import save

COUNT = 60_000

pictures = save_pictures(COUNT, DOWN)
# Each feature is two rows, which only one picture holds.
save("marks", f"P5 1 {COUNT + 1} 1\n", bytes(y % 30 < 2 for y in range(COUNT + 1)))
printed = run_or_skip(["--tiers", ",".join("1" * COUNT), "--marks", "marks", *pictures])
sources = check_result(printed, COUNT, DOWN, "tiers 59999 and 60000")
assert all(sources[y] == sources[y + 1] for y in range(0, COUNT, 30))
