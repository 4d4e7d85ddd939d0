#!/usr/bin/env python3
"""Draws large grids with the built program. Each cell has a color of its own, so the picture, as
another decoder reads it, can be compared with what locate says. So can a shaded one, whose cells
have pure colors. smoke has to allow for the ground that locate names, and a long card has to
agree with geometry."""
import csv
import math
import os
import random
import re
import struct
import subprocess
import zlib

CELL = 10
SKY = (204, 220, 235)
HAZE = (176, 196, 222)


def run(*arguments):
    command = [os.environ["PROGRAM"], *map(str, arguments)]
    return subprocess.run(command, check=True, stdout=subprocess.PIPE, text=True).stdout


def write_grid(columns, rows):
    """Writes diagonal ridges, and gives each cell its own number as a color."""
    wave = [
        f"{900 + 300 * math.sin(at / 170) + 40 * math.sin(at / 23):.2f}"
        for at in range(columns + rows)
    ]
    with open("h.asc", "w") as heights, open("c.ppm", "wb") as colors:
        heights.write(f"ncols {columns} nrows {rows} xllcorner 0 yllcorner 0 cellsize {CELL}\n")
        colors.write(f"P6 {columns} {rows} 255\n".encode())
        for row in range(rows):
            heights.write(" ".join(wave[row:row + columns]) + "\n")
            numbers = range(row * columns, (row + 1) * columns)
            line = bytearray(struct.pack(f">{columns}I", *numbers))
            del line[::4]
            colors.write(line)


def channels_of(column, row):
    """Says which channels a cell has any of. No two cells that touch have the same."""
    kind = 1 + (column + 3 * row) % 7
    return [kind >> bit & 1 for bit in range(3)]


def write_pure_colors(columns, rows):
    pattern = bytes(255 * has for column in range(columns + 7) for has in channels_of(column, 0))
    with open("c.ppm", "wb") as colors:
        colors.write(f"P6 {columns} {rows} 255\n".encode())
        for row in range(rows):
            colors.write(pattern[3 * (3 * row % 7):][:3 * columns])


def paeth(left, up, corner):
    if up == corner:
        return left
    return min((left, up, corner), key=lambda near: abs(left + up - corner - near))


def read_png(path):
    """Returns a function that gives the colors of one row."""
    data, at, chunks = open(path, "rb").read(), 8, {}
    while at < len(data):
        (size,) = struct.unpack_from(">I", data, at)
        chunk = data[at + 4:at + 8 + size]
        assert struct.unpack_from(">I", data, at + 8 + size) == (zlib.crc32(chunk),)
        chunks.setdefault(chunk[:4], []).append(chunk[4:])
        at += 12 + size

    width, height = struct.unpack_from(">II", chunks[b"IHDR"][0])
    lines = zlib.decompress(b"".join(chunks[b"IDAT"]))
    stride = 1 + 3 * width
    assert len(lines) == stride * height

    def row(y):
        """Filter 1 needs no row above, so decoding starts from the last row that has it."""
        first = next(top for top in range(y, -1, -1) if lines[top * stride] == 1)
        above = bytes(3 + 3 * width)
        for top in range(first, y + 1):
            assert top == first or lines[top * stride] == 4
            pixels = bytearray(3)
            for at, byte in enumerate(lines[top * stride + 1:(top + 1) * stride]):
                pixels.append((byte + paeth(pixels[at], above[at + 3], above[at])) % 256)
            above = pixels
        return list(zip(above[3::3], above[4::3], above[5::3]))

    return row


def smoke(east, north, eye, bearing, angle, *options):
    """Returns the distance on each line."""
    answer = run("smoke", "h.asc", "--at", east, north, "--eye", eye, "--bearing", bearing,
                 "--angle", angle, *options)
    return [float(line.split()[1]) for line in answer.splitlines()]


def check(columns, rows, east, north, width, tilt, eye):
    write_grid(columns, rows)
    draw = ("draw", "h.asc", "c.ppm", "--at", east, north, "--eye", eye, "--width", width,
            "--up", tilt, "--down", tilt)
    run(*draw, "--flat", "-o", "v.png")
    write_pure_colors(columns, rows)
    run(*draw, "-o", "shaded.png")
    row_at, shaded_row_at = read_png("v.png"), read_png("shaded.png")
    height = 2 * round(width / math.tau * math.tan(math.radians(tilt)))
    rng, kinds = random.Random(1), set()
    for y in range(0, height, height // 20):
        colors, shades = row_at(y), shaded_row_at(y)
        for x in (width // 4, rng.randrange(width)):
            answer = run("locate", "v.png", x, y)
            assert run("locate", "shaded.png", x, y) == answer
            angle = float(re.search(r"^angle     (.*) degrees$", answer, re.M)[1])
            rise = (height / 2 - y - 0.5) * math.tau / width
            assert abs(angle - math.degrees(math.atan(rise))) < 0.006, (y, answer)
            kinds.add("sky" in answer)
            if "sky" in answer:
                assert colors[x] == SKY, (x, y, answer)
                continue

            column, row, bearing, _, distance, there_east, there_north = map(
                float, re.findall(r"[\d.]+", answer))
            assert int.from_bytes(bytes(colors[x]), "big") == row * columns + column, (x, y, answer)
            assert abs(bearing - 360 * x / width) < 0.006, answer
            assert abs(there_east - (column + 0.5) * CELL) < CELL / 2 + 0.06, answer
            assert abs(there_north - (rows - row - 0.5) * CELL) < CELL / 2 + 0.06, answer
            assert abs(east + distance * math.sin(math.tau * x / width) - there_east) < 0.06, answer
            assert abs(north + distance * math.cos(math.tau * x / width) - there_north) < 0.06, answer

            if width == 3600:
                nearest, farthest, *_ = smoke(east, north, eye, bearing, angle)
                assert nearest <= distance <= farthest, (answer, nearest, farthest)

            # A channel that the cell has none of holds only haze.
            share = 0.85 * distance / (distance + 14_000)
            lit = [int(value > haze * share + 1) for value, haze in zip(shades[x], HAZE)]
            assert lit == channels_of(int(column), int(row)), (x, y, shades[x], answer)

    assert kinds == {True, False}


def check_many_ridges():
    """Looks along the longest row, on which every other cell is a ridge with a landmark."""
    with open("h.asc", "w") as heights, open("l.csv", "w") as marks:
        heights.write("ncols 32768 nrows 1 xllcorner 0 yllcorner 0 cellsize 1\n" + "0 9 " * 16_384)
        marks.write("name,east,north\n" + "".join(f"at {x},{x},3.5\n" for x in range(1, 32_768, 2)))

    lines = run("smoke", "h.asc", "--at", 0.5, 0.5, "--eye", 500, "--bearing", 90, "--angle", -5,
                "--error", 5, "--landmarks", "l.csv").splitlines()
    assert lines[1] == "farthest  32767.3 m at 32767.8 east, 0.5 north, or beyond the map", lines[1]
    first = math.ceil(float(lines[0].split()[1]))
    assert lines[0].startswith(f"nearest   {first - 1}.8 m "), lines[0]
    assert abs(first - 491 / math.tan(math.radians(10))) < 6, lines[0]
    for x, line in zip(range(first, 32_767, 2), lines[2:], strict=True):
        assert line == (f"ridge     {x}.0 m at {x}.5 east, 0.5 north, hides to {x + 1}.8 m, "
                        f"3 m S of at {x}"), line


def check_long_card():
    """Lists 20,000 masts, on and around a plain that has one tall hill."""
    side, eye, rng = 200, 60, random.Random(2)
    with open("h.asc", "w") as heights, open("c.ppm", "wb") as colors:
        heights.write(f"ncols {side} nrows {side} xllcorner -10000 yllcorner -10000 cellsize 100\n")
        heights.write("0 " * (90 * side + 90) + "900 " + "0 " * (110 * side - 91))
        colors.write(f"P6 {side} {side} 255\n".encode() + bytes(3 * side * side))

    marks = []
    while len(marks) < 20_000:
        east, north = (rng.randrange(-110_000, 110_000) / 10 for _ in range(2))
        if max(abs(east + 950), abs(north - 950)) > 100:
            marks.append((f'Mast "{len(marks)}", ñ', east, north, rng.randrange(900) / 10))
    with open("l.csv", "w", encoding="utf-8", newline="") as file:
        csv.writer(file).writerows([("name", "east", "north", "height"), *marks])

    report = run("draw", "h.asc", "c.ppm", "--at", 0, 0, "--eye", eye, "--landmarks", "l.csv",
                 "-o", "v.png", "--card", "card.csv").splitlines()
    assert any(line.endswith("hidden by nearer ground") for line in report)
    labeled = [at for at, line in enumerate(report) if ": labeled at" in line]
    with open("card.csv", encoding="utf-8", newline="") as file:
        _, *rows = csv.reader(file)

    order = [(float(row[4]), int(row[0].split('"')[1])) for row in rows]
    assert order == sorted(order) and 0 <= order[0][0] and order[-1][0] < 360
    assert len(labeled) > 10_000 and sorted(at for _, at in order) == labeled
    for row, (_, at) in zip(rows, order):
        east, north, height, bearing, angle, distance = map(float, row[1:])
        assert (row[0], east, north, height) == marks[at], row
        meters = math.hypot(east, north)
        rise = height - eye - 0.87 * meters ** 2 / (2 * 6_371_000)
        assert abs(math.remainder(bearing - math.degrees(math.atan2(east, north)), 360)) < 0.00501, row
        assert abs(angle - math.degrees(math.atan2(rise, meters))) < 0.00501, row
        assert abs(distance - meters) < 0.0501, row


check_many_ridges()
check_long_card()
check(4096, 3072, east=20_000, north=15_000, width=3600, tilt=10, eye=400)
check(32_768, 40, east=1, north=200, width=36_000, tilt=3, eye=2000)
