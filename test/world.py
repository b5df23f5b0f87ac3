"""A rough Earth at any resolution, with a packer and a score that share no code with the program."""
import math
import random
import struct

# Outlines, as (longitude, latitude) corners.
CONTINENTS = [
    [(-166, 68), (-95, 72), (-56, 52), (-81, 27), (-97, 27), (-79, 10), (-60, 10), (-35, -7),
     (-68, -55), (-75, -48), (-71, -18), (-82, -4), (-83, 8), (-106, 20), (-128, 52)],
    [(-60, 81), (-20, 81), (-43, 60)],
    [(-9, 38), (20, 71), (105, 77), (179, 68), (142, 54), (120, 24), (103, 4), (91, 22), (78, 8),
     (62, 25), (46, 12), (33, 38), (5, 44)],
    [(-17, 14), (-7, 34), (31, 31), (43, 11), (51, 10), (32, -29), (19, -35), (8, 4), (-9, 5)],
    [(114, -22), (141, -11), (154, -27), (147, -39), (116, -34)],
    [(-180, -90), (-180, -78), (-60, -70), (-40, -78), (40, -68), (150, -68), (180, -78), (180, -90)],
]


def is_inside(outline, x, y):
    crossings = sum(
        (y1 > y) != (y2 > y) and x < x1 + (y - y1) * (x2 - x1) / (y2 - y1)
        for (x1, y1), (x2, y2) in zip(outline, outline[1:] + outline[:1]))
    return crossings % 2 == 1


def draw(width, height, value_at):
    return [[value_at(360 * (column + 0.5) / width, 90 - 180 * (row + 0.5) / height)
             for column in range(width)] for row in range(height)]


def coastline(width, height):
    """Returns rows of cells, which are True for ocean."""
    return draw(width, height, lambda longitude, latitude: not any(
        is_inside(outline, (longitude + 180) % 360 - 180, latitude) for outline in CONTINENTS))


def resurvey(mask, flooded, dried, seed):
    """Returns the mask with some cells on its coasts turned to ocean, and others to land."""
    revised = [list(row) for row in mask]
    for was_ocean, count in (False, flooded), (True, dried):
        coast = [(r, c) for r, row in enumerate(mask) for c in range(len(row))
                 if row[c] == was_ocean != row[c - 1]]
        for r, c in random.Random(seed).sample(coast, count):
            revised[r][c] = not was_ocean
    return revised


def temperatures(mask, seed, noise=5):
    """Returns rows of hundredths of a degree, with None on land."""
    rng = random.Random(seed)
    waves = [(k, rng.uniform(-2 * k, 2 * k), rng.uniform(0, math.tau)) for k in (1, 2, 3, 5, 8)]

    def temperature(longitude, latitude):
        x, y = math.radians(longitude), math.radians(latitude)
        currents = sum(200 / k * math.sin(k * x + tilt * y + phase) for k, tilt, phase in waves)
        return round(2900 * math.cos(y) ** 2 - 170 + currents * math.cos(y) + rng.gauss(0, noise))

    grid = draw(len(mask[0]), len(mask), temperature)
    return [[value if is_ocean else None for value, is_ocean in zip(*rows)] for rows in zip(grid, mask)]


def pack(grid, rows, direction, start_longitude):
    start = round(start_longitude * len(grid[0]) / 360)
    values = []
    for row in grid if rows == "southward" else grid[::-1]:
        turned = row[start:] + row[:start]
        values += [v for v in (turned if direction == "eastward" else turned[::-1]) if v is not None]
    return struct.pack(f"<{len(values)}h", *values)


def mask_text(mask):
    return "".join("".join("." if is_ocean else "#" for is_ocean in row) + "\n" for row in mask)


def unpack(contents, mask, rows, direction, start_longitude):
    """Returns the grid that `pack` turns into these bytes."""
    width, height = len(mask[0]), len(mask)
    start = round(start_longitude * width / 360)
    columns = [(start + step) % width for step in range(width)]
    values = iter(struct.unpack(f"<{len(contents) // 2}h", contents))
    grid = [[None] * width for _ in mask]
    for row in range(height) if rows == "southward" else reversed(range(height)):
        for column in columns if direction == "eastward" else reversed(columns):
            if mask[row][column]:
                grid[row][column] = next(values)
    return grid


def score(grid):
    """Returns the score that README.md describes, unrounded, for a grid at least 3 cells wide."""
    def steps_between(first, second):
        return [a - b for a, b in zip(first, second) if a is not None and b is not None]

    steps = [step for row in grid for step in steps_between(row, row[1:] + row[:1])]
    for north, south in zip(grid, grid[1:]):
        down = steps_between(north, south)
        mean = sum(down) / len(down) if down else 0
        steps += [step - mean for step in down]
    return math.sqrt(math.fsum(step * step for step in steps) / len(steps)) / 100 if steps else 0


def steepest_step(grid):
    """Returns the two neighbors that differ most, the lower first, and the lowest of any that tie."""
    sides = [*((row, row[1:] + row[:1]) for row in grid), *zip(grid, grid[1:])]
    pairs = (sorted(pair) for first, second in sides for pair in zip(first, second) if None not in pair)
    return min(pairs, key=lambda pair: (pair[0] - pair[1], pair[0]))
