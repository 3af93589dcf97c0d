#!/usr/bin/env python3
"""Joins 65,535 pictures, the most that a map can number, and checks the map against the mosaic."""
from long_line import ACROSS, check_result, run_or_skip, save_pictures

COUNT = 65_535

pictures = save_pictures(COUNT, ACROSS)
# The run replaces an earlier result, so it also has to compare each picture with that one's files.
run_or_skip(pictures[:4])
printed = run_or_skip([*pictures, "--replace"])
check_result(printed, COUNT, ACROSS, "pictures 65534 and 65535")
