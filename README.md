# Lost Coastline Grid Reader

This program restores ocean temperature grids that were stored as bare lists, with the land left out and no note of the coastline mask or the scanning order.

It tries each of your masks that has as many ocean cells as the file has values. It reads the rows southward and northward, and each row eastward and westward, from every starting longitude. The smoothest of those **readings** wins, unless the runner-up is within your **margin**, and then the file is **undecided**. The old C reader, in legacy/, is told the winning mask and order, and has to give the same grid.

The smoothest reading is a best guess, so read [Limits](#limits) before you trust a grid.

## Running it
`stet build` needs a C compiler. It writes tmp/main, and tmp/main.foreign, which has to stay beside it. After it, this command restores two of the four made-up files in samples/:

    $ tmp/main --masks samples/masks --margin 0.002 --out tmp/restored samples/archive/*
    reel-07: restored: 1971.txt (southward, eastward from 0E) leads by 0.004109
    reel-12: restored: 1985.txt (northward, westward from 180E) leads by 0.005074
    reel-19: undecided: 1971.txt (southward, eastward from 0E) is only 0.000000 ahead of 1971.txt (northward, eastward from 0E)
    reel-23: undecided: no mask has exactly 1,024 ocean cells

A **mask** is a text map of the whole globe, with `#` for land and `.` for ocean. Its first line is the northernmost row, and its left edge is at 0°. A **data file** is a list of little-endian, signed 16-bit numbers, in hundredths of a degree.

A reading's **score** is the root mean square of the temperature steps between ocean cells that share an edge, in degrees, to six places. Lower is smoother. The mean step between two rows is taken off first, so that the cooling toward the poles doesn't count. Leads tend to be thousandths or hundredths of a degree, so choose a margin by running a few files whose history you know.

The `--out` folder has to be new or empty. It gets these results:

- grids/NAME.csv is a restored grid, in degrees, laid out like its mask, with NaN on land.
- undecided.csv lists each file that got no grid, and says why.
- report.csv gives every file's best two readings and their scores, and says whether the old reader agreed. It's written last, so a run that left none didn't finish.

The exit code is 0 if every file was restored, and 1 if some are undecided. It's 2 for a wrong option or mask, a file that can't be read or written, or a grid that differs from the old reader's. It's 101 if the old reader crashes, or if every file was restored but standard output can't be written.

## Other options
Only `--start` and `--missing` may be given more than once.

- **`--start 180`** tries only the starting longitudes that you name. Without it, a file of 1440 by 720 cells takes about 2 seconds on four cores.
- **`--missing -999`** names a **marker**, which is a stored number that means "not measured". It's left out of the score, but it still lands in its cell, so -999 is written as -9.99.
- **`--end-mark 32767`** names an **end mark**, which is an extra number that some files have after their last value. It's dropped, unless a mask fits the file with it counted. The file is then undecided, unless the number is also a marker and no mask fits without it.
- **`--max-score 0.5`** leaves a file undecided if its best score is higher. Choose it from the scores of files that you trust.
- **`--max-step 4`** leaves a file undecided if two measured neighbors in its best reading differ by more, which can reveal a damaged value. `--max-step 0` shows you a trusted file's steepest step.
- **`--salvage 90`** keeps what a file's **close readings** agree on, if that's at least this percentage of its measured values. They are the best reading and all that are within the margin of it.

A salvaged file stays undecided. partial/NAME.csv has its best grid, with each **doubtful** cell left empty, and doubtful/NAME.csv lists what the best reading has in those cells. Its rows count from 1 in the north, and its columns from 1 at 0°. rivals.csv lists the close readings.

    $ tmp/main --masks samples/masks --margin 0.005 --salvage 90 --out tmp/salvaged samples/archive/reel-07
    reel-07: undecided: 1971.txt (southward, eastward from 0E) is only 0.004109 ahead of 1985.txt (southward, eastward from 0E); salvaged 1,711 of 1,738 measured values

NOTES.md has the finer rules.

## Limits
**A grid can be wrong, with no warning, in these cases.**

- The true mask or start isn't among yours. The wrong reading's score can look normal, and a real last value can be dropped as an end mark.
- A mask is cut short at a line's end. It's taken as whole.
- The grid is coarse or noisy, or masks differ in only a few cells. A wrong reading can then lead narrowly, and only the margin keeps it out.
- The file has a marker that you haven't named, even just once.
- The file is nearly all markers. One of 97% or more scattered markers can be restored wrongly, even with 1,300 measured values.
- The file is big-endian, or isn't temperatures at all. Its score is then often over 100, but no reading is too rough unless you give `--max-score`.
- One value is damaged, and the reading that hides it best beats the true one. `--max-step` misses small errors, and a bad value that lands among values like it or has no measured neighbor.
- The file has lost one value, and its end mark is also a marker. The mark is then read as a value, and every value after the loss is in the wrong cell.
- The file is salvaged, but its true reading isn't among the close ones. They can all agree on a wrong value.

**A good file can be left undecided in these.**

- Two starts that give the same grid still tie if there's ocean between them, as on seas that share no row. Naming one `--start` avoids that.
- A file with no end mark happens to end in that number. Run it without `--end-mark`.
- Two masks' ocean counts differ by one, so a file fits both with and without its end mark. Run it without the larger mask.

**A run has these limits.**

- It can crash, or run out of memory. Masks that are too big for memory end it with exit code 102 and no report.
- A pipe that never ends holds up the run. A device such as /dev/zero is listed as too large to read.
- If a file is undecided, lost standard output isn't reported. The reports are still saved.
- `--out FOLDER/.` is refused.

## What's proved
These hold for any masks, options and file contents. They show that the smoothest reading is found, and not that it's the true one.

- Every file in the masks folder is loaded, unless its name starts with a dot. A map is accepted exactly when it's a rectangle of `#` and `.`. Copies of a mask count as one, under the first of their names.
- A run that finishes has examined each file that it could read, with your masks and options. No file is examined whole if it's too big for every mask, and it gets the reason that its bytes would have got, if it doesn't change while it's read.
- An end mark is taken just as described above, and no other number is ever left out. A last number that equals it is in no grid unless it's a marker.
- A mask is considered only when its ocean cell count equals the file's value count. Every such mask is read in every order that your starts allow, unless the file's end leaves it undecided.
- A grid has every stored value, unchanged, in exactly one ocean cell, and nothing on land. Scanning it in the reported order gives the file's values again, and the reported score is its own.
- A file is restored only if every other reading scores worse by more than the margin. Starts with only land between them count as one, and give the same grid.
- No grid or partial grid comes from a reading that's over `--max-score` or `--max-step`, or that has no steps left to score. A score is the same whichever numbers the markers have.
- A file is undecided only for a true reason. It can't be read, has an odd size, has a last number in doubt or fits no mask. Or its best reading is over a limit, is too close or has no steps, the old reader differs, or its grid can't be saved.
- With `--salvage`, a cell is doubtful exactly when a close reading has something else there. A file is salvaged only if the other cells reach your percentage, and its close readings all have steps and one shape.
- A file is reported as restored or salvaged only once its grid is saved, and no grid is saved for a file that failed a check. A partial grid is saved only after its list.
- A file that can't be read or saved doesn't end the run, unless it leaves a grid that can't be removed. The report is saved only once it has every file's own outcome.
- A run that finishes exits with 0 exactly when every file was restored, and with 2 exactly when one couldn't be read or saved, or the old reader differed.
- Your files are kept. Results are only saved under new names. All that's ever removed is what a failed save left, and the list of a partial grid that couldn't be saved.

The old reader's agreement is **checked on every run**, and it's proved that the check is made on the very grid that's saved. For a partial grid, that's before its doubtful cells are emptied. Its agreeing doesn't show that the mask and order are the true ones, since it's told them. The C code runs in a sandbox, and nothing is proved about it.

## What's only tested
- The score's formula, and whether a reading has any steps left, are compared with plain versions in Stet and Python.
- The names and text of the output files, the messages, the path of each mask and the reading of options are tested. So is that a partial grid and its list, as they're written, have each value once between them.
- Pairs of runs show that `--salvage` changes no restored grid, and that a marker's number changes no report, unless it's the end mark too. They also show that a file whose end mark is dropped gets what a trimmed copy gets, and that `--end-mark` doesn't affect a file that ends in another number.
- Simulations show that a kill, a power cut or a failing disk never leaves a wrong grid, a partial grid without its list, or a report without its grids. They also show that a failed save leaves no grid, and that two runs never mix in one folder.
- Tests show that a run finishes, with 1 if some files are undecided, and that the count is right for a file that agrees on too little. A mask that's nearly all land doesn't slow a run, and nor does a file of 400 GiB, which isn't held in memory.

`stet prove` checks the proofs, and `stet test --scripts` runs the tests. Those in src/runs/ run the whole program on a simulated machine. Those in test/ need Python, and run the built program at real size.
