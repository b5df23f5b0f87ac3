#!/usr/bin/env python3
"""Runs the built program on an archive of real size, with grids of 1° and of a quarter degree."""
import csv
import os
import subprocess
from pathlib import Path

import world

one_degree = world.coastline(360, 180)
masks = {
    "1971": one_degree,
    "1985": world.resurvey(one_degree, flooded=40, dried=40, seed=1),  # The same count as 1971.
    "1994": world.resurvey(one_degree, flooded=41, dried=40, seed=1),
    "2008": world.coastline(1440, 720),
}
layouts = {
    "a": ("1971", "southward", "eastward", 0),
    "b": ("1971", "northward", "westward", 20),
    "c": ("1985", "northward", "eastward", 180),
    "d": ("1994", "southward", "westward", 359),
    "e": ("2008", "northward", "eastward", 73.25),
}

for folder in "masks", "in":
    Path(folder).mkdir()
for name, mask in masks.items():
    Path("masks", name).write_text(world.mask_text(mask))

grids = {}
for name, (mask, *order) in layouts.items():
    grids[name] = world.temperatures(masks[mask], seed=name)
    Path("in", name).write_bytes(world.pack(grids[name], *order))

whole = Path("in/a").read_bytes()
undecidable = {"flat": bytes(len(whole)), "short": whole[:-2], "odd": whole[:-1], "empty": b""}
for name, contents in undecidable.items():
    Path("in", name).write_bytes(contents)

files = [f"in/{name}" for name in [*layouts, *undecidable]]
options = ["--masks", "masks", "--margin", "0.001", "--out", "out"]
assert subprocess.run([os.environ["PROGRAM"], *options, *files]).returncode == 1


def lines(name):
    return Path("out", name).read_text().splitlines()


report = {row["file"]: row for row in csv.DictReader(lines("report.csv"))}
for name, layout in layouts.items():
    row = report[name]
    assert (row["status"], row["old_reader"]) == ("restored", "same"), row
    assert (row["mask"], row["rows"], row["direction"], float(row["start"])) == layout, row
    expected = [",".join("NaN" if cell is None else f"{cell / 100:.2f}" for cell in cells)
                for cells in grids[name]]
    assert lines(f"grids/{name}.csv") == expected, f"the grid for {name} is wrong"

    mask, rows, direction, start, score = (
        row[f"runner_up_{column}"] for column in ("mask", "rows", "direction", "start", "score"))
    rival = world.unpack(Path("in", name).read_bytes(), masks[mask], rows, direction, float(start))
    for reported, grid in (row["score"], grids[name]), (score, rival):
        assert abs(float(reported) - world.score(grid)) < 0.501e-6, row  # It's given to six places.

assert [row["file"] for row in csv.DictReader(lines("undecided.csv"))] == list(undecidable)
assert sorted(os.listdir("out/grids")) == [f"{name}.csv" for name in layouts]
