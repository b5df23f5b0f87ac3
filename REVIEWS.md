# Reviews

## 2027-01-08, at 0dd336c
One bug, which ends a run but writes nothing wrong, and five things for the owner to decide.

### What I tried
- 12,000 small random files against a plain version in Python, with `--start`, `--missing`, `--end-mark`, `--max-score` and `--salvage` mixed. Every status, score, grid, partial grid and list matched.
- Maps up to 8640 by 4320, 6,000 files in one run, 100 markers, and salvage with every reading close. With every start, 1440 by 720 took 1.7 s, or 19 s with 100 markers, and 4320 by 2160 took 35 s.
- The edges of the options' values, odd names, links, pipes, folders and the program's own output as inputs, and masks that are linked, cut short or have other line ends.
- 40 kills in mid-run, three runs into one folder, and an input replaced while it's read.

### Bug
**1. One input that's too big for memory ends the run, with no reports.** A backup among the reels would do it. With 23 GB of memory:

    $ truncate -s 40G backup.tar
    $ tmp/main --masks samples/masks --margin 0.002 --out tmp/out samples/archive/reel-07 backup.tar samples/archive/reel-12

- **Right answer:** backup.tar is undecided, both reels are restored, and the reports are saved. No mask fits a file of that size, and NOTES.md says that even an input that can't be read "is listed as undecided, and the run goes on". A file of 1 GB is listed like that, though it takes 2 GB of memory.
- **What it did:** it restored reel-07, printed `stopped: Memory` without naming the file, and exited with 102, which isn't among README.md's exit codes. It never read reel-12, and saved neither report.csv nor undecided.csv.

### For the owner to decide
Each follows the rules as they're written, or is a gap that README.md or NOTES.md names. The worst is first.

1. **Should a file be restored when its last number equals `--end-mark` and is kept as a value?** An end-marked file that has lost one value is read that way, with no warning. I took reel-07, cut out its 1,001st value and added -999. With `--margin 0.002 --end-mark -999 --missing -999` it's restored, with exit code 0, and the mark is in the grid. In a 360 by 180 file that lost its middle value, 20,634 of 43,281 cells were wrong, and its score of 0.10, against 0.08 for the whole file, passed `--max-score 0.2`. Nothing in the reports says which files ended in that number, or how it was taken. Your answer to the open question in NOTES.md settles this: if no value can be that number, no mask fits these files.
2. **Should a file of mostly markers be restored?** README.md warns of "just a few steps", but it happened with about 1,300 measured values. I made 360 by 180 files with markers in random cells, and used `--margin 0.002`. At 97% markers, 1 of 6 was restored with a wrong order, and at 99%, 2 of 6. None of those was restored rightly, and the wrong scores were lower than a whole file's, so `--max-score` can't help. At 50% and 90%, none was wrong.
3. **Should a mask that's cut short be noticed?** If it ends at a line's end, it's taken as a whole globe with fewer rows. With only the first 30 lines of 1971.txt, reel-07 is restored on 1985.txt, and leads by 0.062219. That's the lost mask that you've already accepted, though here its file is still in the folder.
4. **Are two starts one reading if they always give the same grid?** Today they are only if there's just land between them. On a 720 by 360 mask of only the Baltic and the Caspian, which share no row, starts at 0E and 29.5E put every value in the same cell. They tie, so the true reading can't win at any margin, and `--salvage 100` says `is only 0.000000 ahead of … ; salvaged 556 of 556 measured values`. It's like the copied mask that you had mended. Naming just one `--start` avoids that tie.
5. **Should a second `--end-mark` be refused?** It silently replaces the first, where a second `--missing` adds to it. With `--end-mark -999 --end-mark 32767`, a file that ends in -999 gets `no mask has exactly 43,282 ocean cells`.

I also saw the two costs that the open question in NOTES.md names, for masks whose ocean counts differ by one. An end-marked file on the smaller is undecided. A file on the larger that ends in a marker is undecided if that's the end mark's number, and restored if it's another, against rule 9.

## 2027-01-08, second review, at 16aae78
Two small bugs, neither of which touches a grid, and three things for the owner to decide, each of which can give a wrong grid with no warning. The code hasn't changed since the review above, so its bug and its questions are still open.

### What I tried
- 576 files made from known grids, up to 360 by 180, with noise, sea ice, whole degrees, kelvin, clouds or whole sectors of markers, and bad values. With `--margin 0.002 --salvage 50`, only those with bad values gave a wrong grid or partial grid.
- Files with one flipped bit, and starts at the middle of a cell, which are both below. Files with a zeroed block, or stored by columns or in alternating directions, were never restored wrongly.
- Repeated and mistyped options, many spellings of the two folders, names that look alike or just fit, and running through a link, on one core or with no environment.
- Signals, a 70 s pause, killing the old reader's process, and closed or full standard output.
- A map of 21600 by 10800 with two starts (19 s, 4.2 GB), 600 files of 1440 by 720 (no growth in memory), and 3,000 masks that all fit. Every mask stays in memory, at 9 bytes a cell, so 600 of 1440 by 720 took 5.4 GB.

### Bugs
**1. A failure to write standard output goes unreported if any file is undecided.**

    $ tmp/main --masks samples/masks --margin 0.002 --out tmp/out samples/archive/* >/dev/full

- **Right answer:** exit code 101. README.md says so for when "standard output can't be written", and reel-07 by itself gets that, with a message.
- **What it did:** it exited with 1, and put nothing on standard error. The grids and reports were saved, so only the printed lines were lost.

**2. An output folder that's written as `FOLDER/.` is refused.**

    $ mkdir tmp/empty
    $ tmp/main --masks samples/masks --margin 0.002 --out tmp/empty/. samples/archive/reel-07

- **Right answer:** reel-07 is restored, since the folder is empty. `--out .`, `--out FOLDER/./` and `--masks FOLDER/.` all work.
- **What it did:** it exited with 2, and said `coastline: "(an invalid path, such as one with a name that's empty, . or .., or contains a slash)": the path or the operation is invalid`, which names neither the option nor the folder.

### For the owner to decide
Each follows the rules as they're written. The worst is first.

1. **Should one bad temperature be able to decide a whole file's reading?** Steps are squared, so a reading that puts a bad value beside land can beat the true one. README.md warns of an unnamed marker, but not of damage, which no option can name.
   - In a copy of reel-07, I changed the byte at offset 1031 from 8 to 0, which turns 22.53 into 2.05. With `--margin 0.002` it's restored on 1985.txt from 340E, with exit code 0 and 1,728 cells wrong. It leads by 0.013317, three times what the undamaged file leads by. Its score is 0.39, against 0.23.
   - Flipping that bit in each of its 1,738 values in turn, 785 copies were restored wrongly, 67 rightly, and 886 were undecided.
   - At 360 by 180, that bit gave no wrong grid in 60 files, but the next higher one gave 20. Those scored 0.23 or more, against 0.08, so a tight `--max-score` would catch them.
   - With one value in 1,000 too warm by 20 degrees, 34 of 39 partial grids showed wrong values, though the true mask and start were among those tried.
2. **Should a second `--masks` be refused, or add to the first?** It silently replaces it. With 1971.txt in old/ and the other sample masks in new/, `--masks old --masks new --margin 0.002` restores reel-07 on 1985.txt, with exit code 0 and 39 cells wrong. A second `--margin` replaces the first too. It's the same question as for `--end-mark` above.
3. **Should a `--start` within a millionth of a degree of a cell's middle count as that middle?** NOTES.md says that a scan from the middle begins with that cell. But on a grid of 1/3° or 1/12°, the first cell's middle can't be written in the six places that are allowed. On a 1080 by 540 mask, I packed two files that begin each row with that cell, one eastward and one westward. With `--margin 0.002`, `--start 0.166667` restored the eastward one a column off, with 297,379 cells wrong and a lead of 0.039852. `--start 0.166666` did the same to the westward one. Giving both starts, or none, restored both rightly.
