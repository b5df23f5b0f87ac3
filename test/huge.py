#!/usr/bin/env python3
"""Runs the built program on files that are too big for memory. They're sparse, so take no space."""
import os
import subprocess

import world
from program import Run, write_files, write_masks

GIB = 1 << 30

mask = world.coastline(72, 36)
grid = world.temperatures(mask, seed=1)
reel = world.pack(grid, "southward", "eastward", 0)
before, after = write_files("in", {"before": reel, "after": reel})
options = [write_masks("masks", {"1971": mask}), "--margin=0.001", "--end-mark=32382"]

huge = {
    "backup.tar": (40 * GIB, b"\0", "no mask has exactly 21,474,836,480 ocean cells"),
    "ended": (400 * GIB, b"~~", "no mask has exactly 214,748,364,799 ocean cells"),
    "odd": (400 * GIB + 1, b"~~", "the file ends in the middle of a value"),
}
for name, (size, end, _) in huge.items():
    with open(name, "wb") as file:
        file.seek(size - len(end))
        file.write(end)

run = Run("out", *options, before, *huge, after)
for name in huge:
    os.remove(name)

assert run.exit_code == 1
assert run.reasons() == [(name, reason) for name, (*_, reason) in huge.items()]
assert [row["file"] for row in run.rows("report.csv")] == ["before", *huge, "after"]
run.check_grids({"before": grid, "after": grid})

# A pipe has no size until it ends, and /dev/zero never does. One pipe brings its last byte late.
pipes = {
    f"cat {before}": None,
    f"cat {before}; printf '~~'": None,
    f"cat {before}; printf '~~~'": "the file ends in the middle of a value",
    f"cat {before}; printf '~~~~'": f"no mask has exactly {len(reel) // 2 + 1:,} ocean cells",
    "head -c 65535 /dev/zero; printf '~~'": "the file ends in the middle of a value",
    "head -c 65534 /dev/zero; printf '~'; sleep 1; printf '~'": "no mask has exactly 32,767 ocean cells",
    f"head -c {5 * GIB} /dev/zero": "no mask has exactly 2,684,354,560 ocean cells",
}
writers = [subprocess.Popen(command, shell=True, stdout=subprocess.PIPE) for command in pipes]
ends = [writer.stdout.fileno() for writer in writers]
run = Run("piped", *options, "/dev/zero", *(f"/dev/fd/{end}" for end in ends), pass_fds=ends)

assert run.exit_code == 2
expected = {"zero": "/dev/zero: it's too large", **dict(zip(map(str, ends), pipes.values()))}
assert run.reasons() == [(name, reason) for name, reason in expected.items() if reason], run.reasons()
run.check_grids({name: grid for name, reason in expected.items() if reason is None})
