#!/usr/bin/env python3
"""Salvages files of a quarter degree: one between two close masks, and one whose readings all tie."""
import csv
import os
import subprocess
from pathlib import Path

import world

WIDTH, HEIGHT = 1440, 720
READING = "mask", "rows", "direction", "start", "score"

coast = world.coastline(WIDTH, HEIGHT)
masks = {"2008": coast, "2011": world.resurvey(coast, flooded=2, dried=2, seed=1)}
Path("masks").mkdir()
for name, mask in masks.items():
    Path("masks", name).write_text(world.mask_text(mask))

truth = world.temperatures(coast, seed="e")
Path("near").write_bytes(world.pack(truth, "northward", "eastward", 73.25))
count = len(Path("near").read_bytes()) // 2
Path("flat").write_bytes(bytes(2 * count))

options = ["--masks", "masks", "--margin", "0.001", "--out", "out", "--salvage", "99.9"]
assert subprocess.run([os.environ["PROGRAM"], *options, "near", "flat"]).returncode == 1
assert os.listdir("out/grids") == []


def lines(name):
    return Path("out", name).read_text().splitlines()


def field(cell):
    return "NaN" if cell is None else f"{cell / 100:.2f}"


def unpacked(rival):
    return world.unpack(Path(rival["file"]).read_bytes(), masks[rival["mask"]], rival["rows"],
                        rival["direction"], float(rival["start"]))


rivals = list(csv.DictReader(lines("rivals.csv")))
report = {row["file"]: row for row in csv.DictReader(lines("report.csv"))}
reasons = dict(csv.reader(lines("undecided.csv")))


def check(name, grids):
    """Checks a file's results against the grids of its close readings, the best first."""
    partial, doubtful, agreed = [], ["row,column,best"], 0
    for row, versions in enumerate(zip(*grids), start=1):
        fields = []
        for column, cells in enumerate(zip(*versions), start=1):
            if len(set(cells)) == 1:
                fields.append(field(cells[0]))
                agreed += cells[0] is not None
            else:
                fields.append("")
                doubtful.append(f"{row},{column},{field(cells[0])}")
        partial.append(",".join(fields))

    assert lines(f"partial/{name}.csv") == partial, f"the partial grid for {name} is wrong"
    assert lines(f"doubtful/{name}.csv") == doubtful, f"the list for {name} is wrong"
    assert reasons[name].endswith(f"; salvaged {agreed:,} of {count:,} measured values"), reasons

    assert (report[name]["status"], report[name]["old_reader"]) == ("undecided", "same")
    for prefix, rival in zip(["", "runner_up_"], (row for row in rivals if row["file"] == name)):
        assert all(report[name][prefix + column] == rival[column] for column in READING), rival


assert [row["file"] for row in rivals] == ["near"] * 2 + ["flat"] * (len(masks) * 4 * WIDTH)

near = [unpacked(rival) for rival in rivals[:2]]
assert truth in near and near[0] != near[1]
check("near", near)

# Every order gives a flat file the same grid, so one for each mask stands for them all.
check("flat", [unpacked(rivals[2]), unpacked(rivals[-1])])
