"""How the scripts give the built program its files, run it and read what it wrote."""
import csv
import os
import subprocess
from pathlib import Path

import world


def write_masks(folder, masks):
    """Writes each mask into a new folder, and returns the option that names it."""
    write_files(folder, {name: world.mask_text(mask).encode() for name, mask in masks.items()})
    return f"--masks={folder}"


def write_files(folder, files):
    """Writes each file's bytes into a new folder, and returns their paths."""
    Path(folder).mkdir(parents=True)
    for name, contents in files.items():
        Path(folder, name).write_bytes(contents)
    return [f"{folder}/{name}" for name in files]


def cell_text(cell):
    return "NaN" if cell is None else f"{cell / 100:.2f}"


class Run:
    """One finished run of the program, and its output folder."""

    def __init__(self, out, *arguments, pass_fds=()):
        self.out = Path(out)
        command = [os.environ["PROGRAM"], "--out", out, *arguments]
        self.exit_code = subprocess.run(command, pass_fds=pass_fds).returncode

    def lines(self, name):
        return (self.out / name).read_text().splitlines()

    def rows(self, name):
        return list(csv.DictReader(self.lines(name)))

    def report(self):
        """Returns each file's row of report.csv, by the file's name."""
        return {row["file"]: row for row in self.rows("report.csv")}

    def reasons(self):
        """Returns the rows of undecided.csv in order, as (file, reason) pairs."""
        return [tuple(row) for row in csv.reader(self.lines("undecided.csv"))][1:]

    def grid_files(self):
        return sorted(os.listdir(self.out / "grids"))

    def check_grids(self, grids):
        """Checks that grids/ has just these grids, each under its file's name."""
        assert self.grid_files() == sorted(f"{name}.csv" for name in grids), self.grid_files()
        for name, grid in grids.items():
            lines = [",".join(map(cell_text, cells)) for cells in grid]
            assert self.lines(f"grids/{name}.csv") == lines, f"the grid for {name} is wrong"
