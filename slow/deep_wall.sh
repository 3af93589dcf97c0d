#!/bin/sh
# Joins three tiers of four 12-megapixel pictures with $PROGRAM, in an empty current folder.
# It can take over a minute, so the gate runs the same script with smaller pictures.
exec python3 "$(dirname "$0")/../test/deep_wall.py" 10
