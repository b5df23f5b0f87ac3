#!/usr/bin/env python3
"""Runs the built program on files that are too big for memory. They're sparse, so take no space."""
import csv
import os
import subprocess
from pathlib import Path

import world

GIB = 1 << 30

mask = world.coastline(72, 36)
Path("masks").mkdir()
Path("masks/1971").write_text(world.mask_text(mask))
reel = world.pack(world.temperatures(mask, seed=1), "southward", "eastward", 0)
for name in "before", "after":
    Path(name).write_bytes(reel)

huge = {
    "backup.tar": (40 * GIB, b"\0", "no mask has exactly 21,474,836,480 ocean cells"),
    "ended": (400 * GIB, b"~~", "no mask has exactly 214,748,364,799 ocean cells"),
    "odd": (400 * GIB + 1, b"~~", "the file ends in the middle of a value"),
}
for name, (size, end, _) in huge.items():
    with open(name, "wb") as file:
        file.seek(size - len(end))
        file.write(end)

options = ["--masks", "masks", "--margin", "0.001", "--end-mark", "32382"]
ran = subprocess.run([os.environ["PROGRAM"], *options, "--out", "out", "before", *huge, "after"])
for name in huge:
    os.remove(name)


def rows(name):
    return list(csv.reader(Path(name).read_text().splitlines()))[1:]


assert ran.returncode == 1, ran
assert rows("out/undecided.csv") == [[name, reason] for name, (*_, reason) in huge.items()]
assert [row[0] for row in rows("out/report.csv")] == ["before", *huge, "after"]
assert sorted(os.listdir("out/grids")) == ["after.csv", "before.csv"]

# A pipe has no size until it ends, and /dev/zero never does. One pipe brings its last byte late.
pipes = {
    "cat before": None,
    "cat before; printf '~~'": None,
    "cat before; printf '~~~'": "the file ends in the middle of a value",
    "cat before; printf '~~~~'": f"no mask has exactly {len(reel) // 2 + 1:,} ocean cells",
    "head -c 65535 /dev/zero; printf '~~'": "the file ends in the middle of a value",
    "head -c 65534 /dev/zero; printf '~'; sleep 1; printf '~'": "no mask has exactly 32,767 ocean cells",
    f"head -c {5 * GIB} /dev/zero": "no mask has exactly 2,684,354,560 ocean cells",
}
writers = [subprocess.Popen(command, shell=True, stdout=subprocess.PIPE) for command in pipes]
ends = [writer.stdout.fileno() for writer in writers]
files = ["/dev/zero", *(f"/dev/fd/{end}" for end in ends)]
ran = subprocess.run([os.environ["PROGRAM"], *options, "--out", "piped", *files], pass_fds=ends)

assert ran.returncode == 2, ran
reasons = dict(rows("piped/undecided.csv"))
assert reasons["zero"] == "/dev/zero: it's too large", reasons
for end, reason in zip(ends, pipes.values()):
    assert reasons.get(str(end)) == reason, reasons
    if reason is None:
        assert Path(f"piped/grids/{end}.csv").read_text() == Path("out/grids/before.csv").read_text()
