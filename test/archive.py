#!/usr/bin/env python3
"""Runs the built program on an archive of real size, with grids of 1° and of a quarter degree."""
import csv
import os
import random
import subprocess
from pathlib import Path

import world

one_degree = world.coastline(360, 180)
masks = {
    "1971": one_degree,
    "1985": world.resurvey(one_degree, flooded=40, dried=40, seed=1),  # The same count as 1971.
    "1994": world.resurvey(one_degree, flooded=41, dried=40, seed=1),
    "2008": world.coastline(1440, 720),
}
layouts = {
    "a": ("1971", "southward", "eastward", 0),
    "b": ("1971", "northward", "westward", 20),
    "c": ("1985", "northward", "eastward", 180),
    "d": ("1994", "southward", "westward", 359),
    "e": ("2008", "northward", "eastward", 73.25),
}

for folder in "masks", "in":
    Path(folder).mkdir()
for name, mask in masks.items():
    Path("masks", name).write_text(world.mask_text(mask))

grids = {}
for name, (mask, *order) in layouts.items():
    grids[name] = world.temperatures(masks[mask], seed=name)
    Path("in", name).write_bytes(world.pack(grids[name], *order))

whole = Path("in/a").read_bytes()
undecidable = {"flat": bytes(len(whole)), "short": whole[:-2], "odd": whole[:-1], "empty": b""}
for name, contents in undecidable.items():
    Path("in", name).write_bytes(contents)

files = [f"in/{name}" for name in [*layouts, *undecidable]]
options = ["--masks", "masks", "--margin", "0.001", "--out", "out"]
assert subprocess.run([os.environ["PROGRAM"], *options, *files]).returncode == 1


def lines(name, out="out"):
    return Path(out, name).read_text().splitlines()


def grid_lines(grid):
    return [",".join("NaN" if cell is None else f"{cell / 100:.2f}" for cell in cells)
            for cells in grid]


report = {row["file"]: row for row in csv.DictReader(lines("report.csv"))}
for name, layout in layouts.items():
    row = report[name]
    assert (row["status"], row["old_reader"]) == ("restored", "same"), row
    assert (row["mask"], row["rows"], row["direction"], float(row["start"])) == layout, row
    assert lines(f"grids/{name}.csv") == grid_lines(grids[name]), f"the grid for {name} is wrong"

    mask, rows, direction, start, score = (
        row[f"runner_up_{column}"] for column in ("mask", "rows", "direction", "start", "score"))
    rival = world.unpack(Path("in", name).read_bytes(), masks[mask], rows, direction, float(start))
    for reported, grid in (row["score"], grids[name]), (score, rival):
        assert abs(float(reported) - world.score(grid)) < 0.501e-6, row  # It's given to six places.

assert [row["file"] for row in csv.DictReader(lines("undecided.csv"))] == list(undecidable)
assert sorted(os.listdir("out/grids")) == [f"{name}.csv" for name in layouts]

# A second archive has markers in a fifth of its cells, a copy of every mask, and files to refuse.
for name, mask in masks.items():
    Path("masks", f"{name} again").write_text(world.mask_text(mask))

rng = random.Random(1)
markers = [-999, -32768]
marked = {name: [[rng.choice(markers) if cell is not None and rng.random() < 0.2 else cell
                  for cell in cells] for cells in grids[name]] for name in ("b", "e")}
for name, grid in marked.items():
    Path("in", name).write_bytes(world.pack(grid, *layouts[name][1:]))

long_name = "n" * 252
refused = {long_name: whole, "noise": rng.randbytes(len(whole))}
for name, contents in refused.items():
    Path("in", name).write_bytes(contents)

files = [f"in/{name}" for name in [*refused, *marked]]
options = ["--masks", "masks", "--margin", "0.001", "--out", "again", "--max-score", "1",
           *(f"--missing={marker}" for marker in markers),
           *(f"--start={start}" for *_, start in layouts.values())]
assert subprocess.run([os.environ["PROGRAM"], *options, *files]).returncode == 2

report = {row["file"]: row for row in csv.DictReader(lines("report.csv", "again"))}
for name, grid in marked.items():
    row = report[name]
    assert (row["mask"], row["rows"], row["direction"], float(row["start"])) == layouts[name], row
    assert lines(f"grids/{name}.csv", "again") == grid_lines(grid), f"the grid for {name} is wrong"
    measured = [[None if cell in markers else cell for cell in cells] for cells in grid]
    assert abs(float(row["score"]) - world.score(measured)) < 0.501e-6, row

assert list(csv.reader(lines("undecided.csv", "again")))[1:] == [
    [long_name, "its grid can't be saved"],
    ["noise", f"the best score, {report['noise']['score']}, is over the limit"],
]
assert sorted(os.listdir("again/grids")) == [f"{name}.csv" for name in marked]

# In a third, some files close with an end mark, and one has none but ends in a marker of that number.
end_mark = Path("in/e").read_bytes()[-2:]
assert int.from_bytes(end_mark, "little", signed=True) in markers
for name in "a", "d", "e":
    Path("in", f"{name} ended").write_bytes(Path("in", name).read_bytes() + end_mark)

files = [f"in/{name}" for name in ["a ended", "d ended", "e ended", "c", "e"]]
options = ["--masks", "masks", "--margin", "0.001", "--out", "ended",
           f"--end-mark={int.from_bytes(end_mark, 'little', signed=True)}",
           *(f"--missing={marker}" for marker in markers),
           *(f"--start={start}" for *_, start in layouts.values())]
assert subprocess.run([os.environ["PROGRAM"], *options, *files]).returncode == 1

restored = {"c": grids["c"], "d ended": grids["d"], "e ended": marked["e"], "e": marked["e"]}
assert set(os.listdir("ended/grids")) == {f"{name}.csv" for name in restored}
for name, grid in restored.items():
    assert lines(f"grids/{name}.csv", "ended") == grid_lines(grid), f"the grid for {name} is wrong"

# 1994 has one more ocean cell than 1971, so it has room for this file's end mark.
assert list(csv.reader(lines("undecided.csv", "ended")))[1:] == [
    ["a ended", "its last number could be an end mark or a value, since masks fit both ways"],
]

# In a fourth, one file has a flipped bit, and one has lost a value but not its end mark. The start
# is only near the middle of the first cell.
fine = world.pack(grids["e"], *layouts["e"][1:])
middle = len(fine) // 4 * 2
flipped = bytearray(fine)
flipped[middle + 1] ^= 8
faulty = {"flipped": flipped, "lost": fine[:middle] + fine[middle + 2:] + b"~~"}
for name, contents in {"fine": fine, **faulty}.items():
    Path("in", name).write_bytes(contents)

files = [f"in/{name}" for name in ["fine", *faulty]]
options = ["--masks", "masks", "--margin", "0.001", "--out", "faulty", "--start", "73.4",
           "--max-step", "1", "--end-mark", "32382"]
assert subprocess.run([os.environ["PROGRAM"], *options, *files]).returncode == 1

assert os.listdir("faulty/grids") == ["fine.csv"]
assert lines("grids/fine.csv", "faulty") == grid_lines(grids["e"])
low, high = world.steepest_step(world.unpack(flipped, masks["2008"], *layouts["e"][1:]))
assert list(csv.reader(lines("undecided.csv", "faulty")))[1:] == [
    ["flipped", f"the best reading has {low / 100:.2f} beside {high / 100:.2f}"],
    ["lost", "a mask fits only if its end mark is a value"],
]
