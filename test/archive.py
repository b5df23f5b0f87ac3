#!/usr/bin/env python3
"""Runs the built program on four archives of real size, with grids of 1° and of a quarter degree.

Each test has its own folder, and writes all of its own files. They're in one script only because
the masks and grids below, which none of them changes, are slow to draw.
"""
import random
import struct

import world
from program import Run, cell_text, write_files, write_masks

ONE_DEGREE = world.coastline(360, 180)
MASKS = {
    "1971": ONE_DEGREE,
    "1985": world.resurvey(ONE_DEGREE, flooded=40, dried=40, seed=1),  # The same count as 1971.
    "1994": world.resurvey(ONE_DEGREE, flooded=41, dried=40, seed=1),  # One more ocean cell.
    "2008": world.coastline(1440, 720),
}
MASKS_AND_COPIES = {**MASKS, **{f"{name} again": mask for name, mask in MASKS.items()}}

# Each grid's mask and scanning order.
LAYOUTS = {
    "a": ("1971", "southward", "eastward", 0),
    "b": ("1971", "northward", "westward", 20),
    "c": ("1985", "northward", "eastward", 180),
    "d": ("1994", "southward", "westward", 359),
    "e": ("2008", "northward", "eastward", 73.25),
}
GRIDS = {name: world.temperatures(MASKS[mask], seed=name) for name, (mask, *_) in LAYOUTS.items()}
START_OPTIONS = [f"--start={start}" for *_, start in LAYOUTS.values()]

MARKERS = [-999, -32768]
MARKER_OPTIONS = [f"--missing={marker}" for marker in MARKERS]


def run_archive(folder, masks, files, *options):
    return Run(f"{folder}/out", write_masks(f"{folder}/masks", masks), "--margin=0.001", *options,
               *write_files(f"{folder}/in", files))


def pack(grid, layout):
    return world.pack(grid, *layout[1:])


def unpack(contents, layout):
    return world.unpack(contents, MASKS[layout[0]], *layout[1:])


def layout_in(row, prefix=""):
    mask, rows, direction, start = (row[prefix + key] for key in ("mask", "rows", "direction", "start"))
    return mask, rows, direction, float(start)


def check_score(reported, grid):
    assert abs(float(reported) - world.score(grid)) < 0.501e-6, reported  # It's given to six places.


def with_markers(grid):
    """Returns the grid with markers in a fifth of its ocean cells."""
    rng = random.Random(1)
    return [[rng.choice(MARKERS) if cell is not None and rng.random() < 0.2 else cell
             for cell in cells] for cells in grid]


def test_every_start():
    """With no start given, each layout is found, and the files that fit none are listed."""
    files = {name: pack(GRIDS[name], layout) for name, layout in LAYOUTS.items()}
    whole = files["a"]
    undecidable = {"flat": bytes(len(whole)), "short": whole[:-2], "odd": whole[:-1], "empty": b""}
    run = run_archive("every_start", MASKS, {**files, **undecidable})

    assert run.exit_code == 1
    assert [name for name, _ in run.reasons()] == list(undecidable)
    run.check_grids(GRIDS)
    for name, layout in LAYOUTS.items():
        row = run.report()[name]
        assert (row["status"], row["old_reader"], layout_in(row)) == ("restored", "same", layout), row
        check_score(row["score"], GRIDS[name])
        check_score(row["runner_up_score"], unpack(files[name], layout_in(row, "runner_up_")))


def test_markers():
    """Markers aren't scored, and neither copies of the masks nor refused files get in the way."""
    marked = {name: with_markers(GRIDS[name]) for name in ("b", "e")}
    whole = pack(GRIDS["a"], LAYOUTS["a"])
    long_name = "n" * 252
    files = {long_name: whole, "noise": random.Random(1).randbytes(len(whole)),
             **{name: pack(grid, LAYOUTS[name]) for name, grid in marked.items()}}
    run = run_archive("markers", MASKS_AND_COPIES, files, "--max-score=1", *MARKER_OPTIONS,
                      *START_OPTIONS)

    assert run.exit_code == 2
    report = run.report()
    assert run.reasons() == [
        (long_name, "its grid can't be saved"),
        ("noise", f"the best score, {report['noise']['score']}, is over the limit"),
    ]
    run.check_grids(marked)
    for name, grid in marked.items():
        assert layout_in(report[name]) == LAYOUTS[name], report[name]
        measured = [[None if cell in MARKERS else cell for cell in cells] for cells in grid]
        check_score(report[name]["score"], measured)


def test_end_marks():
    """Some files close with an end mark, and one has none but ends in a marker of that number."""
    end_mark = struct.pack("<h", MARKERS[0])
    ends_in_marker = pack(with_markers(GRIDS["e"]), LAYOUTS["e"])[:-2] + end_mark
    files = {
        "a ended": pack(GRIDS["a"], LAYOUTS["a"]) + end_mark,
        "d ended": pack(GRIDS["d"], LAYOUTS["d"]) + end_mark,
        "e ended": ends_in_marker + end_mark,
        "c": pack(GRIDS["c"], LAYOUTS["c"]),
        "e": ends_in_marker,
    }
    run = run_archive("end_marks", MASKS_AND_COPIES, files, f"--end-mark={MARKERS[0]}",
                      *MARKER_OPTIONS, *START_OPTIONS)

    assert run.exit_code == 1
    marked = unpack(ends_in_marker, LAYOUTS["e"])
    run.check_grids({"c": GRIDS["c"], "d ended": GRIDS["d"], "e ended": marked, "e": marked})

    # 1994 has one more ocean cell than 1971, so it has room for this file's end mark.
    assert run.reasons() == [
        ("a ended", "its last number could be an end mark or a value, since masks fit both ways"),
    ]


def test_damage():
    """One file has a flipped bit, and one has lost a value but not its end mark."""
    fine = pack(GRIDS["e"], LAYOUTS["e"])
    middle = len(fine) // 4 * 2
    flipped = bytearray(fine)
    flipped[middle + 1] ^= 8
    lost = fine[:middle] + fine[middle + 2:] + struct.pack("<h", 32382)

    # The start is only near the middle of the first cell.
    run = run_archive("damage", MASKS_AND_COPIES, {"fine": fine, "flipped": flipped, "lost": lost},
                      "--start=73.4", "--max-step=1", "--end-mark=32382")

    assert run.exit_code == 1
    run.check_grids({"fine": GRIDS["e"]})
    low, high = world.steepest_step(unpack(flipped, LAYOUTS["e"]))
    assert run.reasons() == [
        ("flipped", f"the best reading has {cell_text(low)} beside {cell_text(high)}"),
        ("lost", "a mask fits only if its end mark is a value"),
    ]


test_every_start()
test_markers()
test_end_marks()
test_damage()
