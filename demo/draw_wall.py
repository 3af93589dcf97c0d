"""Draws two tiers of three made-up photographs of a trench wall, and their marks, in the current folder.

Each photograph sees the wall a little differently, as a hand-held camera would.
"""
import math
import random

WIDTH, HEIGHT = 420, 310
# Name, position, the most that it shifts the wall up or down, and exposure.
PHOTOGRAPHS = [("west", 0, 0, 0, 1.0), ("middle", 260, -4, 5, 1.02), ("east", 520, 6, -5, 0.99),
               ("low_west", -10, 200, -4, 0.98), ("low_middle", 300, 204, 3, 1.01), ("low_east", 540, 198, 4, 1.0)]
MOSAIC_TOP, MOSAIC_WIDTH, MOSAIC_HEIGHT, DEEP_MOSAIC_HEIGHT = 6, 940, 300, 502
# The depth at which each layer ends, and its color.
LAYERS = [(45, (74, 58, 44)), (105, (158, 128, 88)), (116, (222, 214, 196)), (180, (132, 104, 78)),
          (200, (52, 44, 40)), (255, (170, 150, 112)), (math.inf, (118, 116, 110))]
COBBLES = [(290, 150, 22), (385, 235, 26), (560, 70, 18), (600, 228, 34), (655, 150, 24), (820, 230, 20)]


def fault_x(y):
    return 400 - 0.4 * y


def cobble_distance(x, y):
    """How far a point is from the middle of the nearest cobble, whose outline is at 1."""
    return min(math.hypot(x - cx, 1.5 * (y - cy)) / radius for cx, cy, radius in COBBLES)


def wall_color(x, y):
    distance = cobble_distance(x, y)
    if distance < 1:
        return [value - 60 * distance**2 for value in (176, 178, 182)]
    if y > 40 and abs(x - fault_x(y)) < 1.5:
        return (60, 48, 40)
    throw = 28 if y > 40 and x > fault_x(y) else 0
    depth = y - throw + 5 * math.sin(x / 70) + 2 * math.sin(x / 17)
    if y > 40:
        depth = max(depth, 46)
    return next(color for end, color in LAYERS if depth < end)


def is_marked(x, y):
    """The fault is marked only as far as one picture reaches, or no picture would hold it."""
    return cobble_distance(x, y) < 1.35 or (35 < y < MOSAIC_TOP + MOSAIC_HEIGHT and abs(x - fault_x(y)) < 8)


def save(name, header, samples):
    with open(name, "wb") as file:
        file.write(header.encode() + bytes(samples))


rng = random.Random(1)
for name, left, top, shift, exposure in PHOTOGRAPHS:
    samples = []
    for y in range(top, top + HEIGHT):
        for x in range(left, left + WIDTH):
            grain = rng.randint(-5, 5)
            color = wall_color(x, y + shift * math.sin(x / 45 + y / 60))
            samples += [round(value * exposure) + grain for value in color]
    save(f"{name}.ppm", f"P6 {WIDTH} {HEIGHT} 255\n", samples)

for name, height in [("marks", MOSAIC_HEIGHT), ("deep_marks", DEEP_MOSAIC_HEIGHT)]:
    save(f"{name}.pgm", f"P5 {MOSAIC_WIDTH} {height} 255\n",
         [255 * is_marked(x, MOSAIC_TOP + y) for y in range(height) for x in range(MOSAIC_WIDTH)])
