#!/usr/bin/env python3
"""Writes a made-up mountain range, 24 km square, to the current folder."""
import math
import random

SIDE, CELL, WEST, SOUTH = 800, 30, 500_000, 4_400_000
LAKE = 1070

rng = random.Random(7)
lattice = [[rng.random() for _ in range(256)] for _ in range(256)]


def noise(x, y):
    left, top = math.floor(x), math.floor(y)
    across, down = (t * t * (3 - 2 * t) for t in (x - left, y - top))
    upper, lower = lattice[top % 256], lattice[(top + 1) % 256]
    a, b = left % 256, (left + 1) % 256
    north = upper[a] + (upper[b] - upper[a]) * across
    south = lower[a] + (lower[b] - lower[a]) * across
    return north + (south - north) * down


def height(column, row):
    """Ridges that grow toward the edges, around a hill in the middle."""
    x, y, weight, ridges = column / 150 + 3.3, row / 150 + 8.1, 1, 0
    for _ in range(6):
        ridges += weight * (1 - abs(2 * noise(x, y) - 1)) ** 2
        x, y, weight = 1.6 * x + 1.2 * y, 1.6 * y - 1.2 * x, weight * 0.45
    out = math.hypot(column - SIDE / 2, row - SIDE / 2)
    return max(LAKE, 620 + ridges * (300 + 1.9 * min(out, 400)) + 760 * math.exp(-out / 22))


def color(column, row, meters):
    if meters == LAKE:
        return 70, 115, 160
    patches = noise(column / 9, row / 9) + noise(column / 3, row / 3) / 2
    zone = meters + 160 * patches
    base = (
        (150, 158, 88) if zone < 1230 else
        (62, 104, 58) if zone < 1680 else
        (128, 132, 84) if zone < 1850 else
        (142, 132, 122) if zone < 2130 else
        (232, 234, 238)
    )
    return (round(channel * (0.92 + 0.1 * patches)) for channel in base)


heights = [[height(column, row) for column in range(SIDE)] for row in range(SIDE)]

with open("heights.asc", "w") as file:
    file.write(f"ncols {SIDE}\nnrows {SIDE}\nxllcorner {WEST}\nyllcorner {SOUTH}\ncellsize {CELL}\n")
    for line in heights:
        file.write(" ".join(f"{meters:.2f}" for meters in line) + "\n")

with open("colors.ppm", "wb") as file:
    file.write(f"P6 {SIDE} {SIDE} 255\n".encode())
    for row, line in enumerate(heights):
        for column, meters in enumerate(line):
            file.write(bytes(color(column, row, meters)))

# Each landmark is a mast on the highest cell of one square of the map, counted from the north-west.
SQUARE = 100
MASTS = {
    "Bald Peak": (6, 0), "Tamarack Ridge": (5, 2), "Mount Ida": (7, 3), "Elk Knob": (5, 4),
    "Sawtooth": (6, 7), "Cañon Butte": (3, 5), "Grizzly Dome": (1, 7), "Owl Hill": (2, 3),
    "Three Sisters": (0, 1),
}

with open("landmarks.csv", "w", encoding="utf-8") as file:
    file.write("name,east,north,height\n")
    for name, (across, down) in MASTS.items():
        _, column, row = max(
            (heights[row][column], column, row)
            for row in range(down * SQUARE, (down + 1) * SQUARE)
            for column in range(across * SQUARE, (across + 1) * SQUARE)
        )
        file.write(f"{name},{WEST + (column + 0.5) * CELL},{SOUTH + (SIDE - row - 0.5) * CELL},10\n")
    file.write("Ranger Station,503000,4409000,\nCounty Seat,540000,4390000,\n")
