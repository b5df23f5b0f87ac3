#!/usr/bin/env python3
"""Salvages files of a quarter degree: one between two close masks, and one whose readings all tie."""
import world
from program import Run, cell_text, write_files, write_masks

WIDTH, HEIGHT = 1440, 720
READING = "mask", "rows", "direction", "start", "score"

coast = world.coastline(WIDTH, HEIGHT)
masks = {"2008": coast, "2011": world.resurvey(coast, flooded=2, dried=2, seed=1)}
truth = world.temperatures(coast, seed="e")
packed = world.pack(truth, "northward", "eastward", 73.25)
files = {"near": packed, "flat": bytes(len(packed))}
count = len(packed) // 2

run = Run("out", write_masks("masks", masks), "--margin=0.001", "--salvage=99.9",
          *write_files("in", files))
assert run.exit_code == 1
run.check_grids({})
rivals, report, reasons = run.rows("rivals.csv"), run.report(), dict(run.reasons())


def unpacked(rival):
    return world.unpack(files[rival["file"]], masks[rival["mask"]], rival["rows"],
                        rival["direction"], float(rival["start"]))


def check(name, grids):
    """Checks a file's results against the grids of its close readings, the best first."""
    partial, doubtful, agreed = [], ["row,column,best"], 0
    for row, versions in enumerate(zip(*grids), start=1):
        fields = []
        for column, cells in enumerate(zip(*versions), start=1):
            if len(set(cells)) == 1:
                fields.append(cell_text(cells[0]))
                agreed += cells[0] is not None
            else:
                fields.append("")
                doubtful.append(f"{row},{column},{cell_text(cells[0])}")
        partial.append(",".join(fields))

    assert run.lines(f"partial/{name}.csv") == partial, f"the partial grid for {name} is wrong"
    assert run.lines(f"doubtful/{name}.csv") == doubtful, f"the list for {name} is wrong"
    assert reasons[name].endswith(f"; salvaged {agreed:,} of {count:,} measured values"), reasons

    assert (report[name]["status"], report[name]["old_reader"]) == ("undecided", "same")
    for prefix, rival in zip(["", "runner_up_"], (row for row in rivals if row["file"] == name)):
        assert all(report[name][prefix + column] == rival[column] for column in READING), rival


assert [row["file"] for row in rivals] == ["near"] * 2 + ["flat"] * (len(masks) * 4 * WIDTH)

near = [unpacked(rival) for rival in rivals[:2]]
assert truth in near and near[0] != near[1]
check("near", near)

# Every order gives a flat file the same grid, so one for each mask stands for them all.
check("flat", [unpacked(rivals[2]), unpacked(rivals[-1])])
