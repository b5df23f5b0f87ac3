# Lost Coastline Grid Reader

Restores ocean temperature grids that were stored as bare lists, with the land left out and no note of the mask or the scanning order. For each file it tries every known mask that has the right ocean count, with the rows southward and northward, each row eastward and westward, from every starting longitude. The smoothest reading wins, unless the runner-up is within your margin. The old C reader, in legacy/, is then told the winning layout, and has to give the same grid.

## Running it
`stet build` needs a C compiler. It writes tmp/main, and tmp/main.foreign, which has to stay beside it. The files in samples/ are made up.

    $ tmp/main --masks samples/masks --margin 0.002 --out tmp/restored samples/archive/*
    reel-07: restored: 1971.txt (southward, eastward from 0E) leads by 0.004109
    reel-12: restored: 1985.txt (northward, westward from 180E) leads by 0.005074
    reel-19: undecided: 1971.txt (southward, eastward from 0E) is only 0.000000 ahead of 1971.txt (northward, eastward from 0E)
    reel-23: undecided: no mask has exactly 1,024 ocean cells

If you know which starting longitudes were in use, add `--start 0 --start 180` to try only those. A start that's nearer to a cell's middle than to any edge means that the scan begins with that cell, in either direction, and any other means the nearest edge. Without `--start`, a file of 1440 by 720 cells takes about 2 seconds on four cores, or 4 with a marker or two.

Only `--start` and `--missing` may be repeated. Giving another option twice, even with the same value, is refused like a bad value.

The `--out` folder has to be new or empty. It gets:

| | |
|-|-|
| grids/NAME.csv | Each restored grid, in degrees, laid out like its mask, with NaN on land |
| undecided.csv | Each file that has nothing in grids/, and why |
| partial/, doubtful/, rivals.csv | Only with `--salvage`, which is described below |
| report.csv | Every file, with its best two readings, their scores, and whether the old reader agreed. It's written last, so a run that left none didn't finish |

The exit code is 0 if every file was restored, and 1 if some are undecided, even if they're salvaged. It's 2 for a wrong option or mask, a file that can't be read or written, or a grid that differs from the old reader's. It's 101 if the old reader crashes, or if every file was restored but standard output can't be written.

## Inputs
- **A mask** is a text map of the whole globe, with `#` for land and `.` for ocean. Its first line is the northernmost row, and its left edge is at 0°. Masks of the same width and height, with land in the same cells, are one mask, reported under the name that comes first by bytes.
- **A data file** is a list of little-endian, signed 16-bit numbers, in hundredths of a degree. One that's too big for every mask is never held in memory, and gets the reason that a small one would. A pipe is read to its end to be counted, but a device such as /dev/zero, which may have none, is listed as too large to read.
- **A marker** is a value that means "not measured". Name each as it's stored, from -32768 to 32767, as in `--missing -999 --missing -32768`. Without that, nothing is a marker. It counts as a value when masks are fitted, and lands unchanged in its cell, so -999 is written as -9.99.
- **An end mark** is one extra number after a file's last value. Name it as it's stored, from -32768 to 32767, as in `--end-mark 32767`. Files with and without one can be mixed in a run. It isn't one of the file's values, so it's not counted, scored or written. The same number earlier in a file is a value, and can be a marker.

A file with no end mark could end in that number too, as its last temperature or a marker. So when a file ends in it, the masks decide:

| A mask fits the file | Its last number |
|-|-|
| only without that number, or neither way | is an end mark |
| only with it, and `--missing` names it too | is a marker, as it is without `--end-mark` |
| only with it, and `--missing` doesn't | could be the end mark of a file that has lost a value, so the file is undecided |
| both ways | could be either, even if it's a marker, so the file is undecided |

If you know that a file has no end mark, you can run it without `--end-mark`. Masks fit both ways only if their ocean counts differ by one, so if you know that such a file has an end mark, run it again without the larger mask.

**A file that has lost a value can still be misread if its end mark is also a marker.** The masks can also decide wrongly if a file's true mask isn't among yours.

## The score and the margin
A score is the root mean square of the temperature steps between ocean cells that share an edge, in degrees, to six places. Lower is smoother. The mean step between two rows is taken off their north-south steps first, since the cooling toward the poles would drown the signs of a wrong reading. Every step to or from a marker is left out, of that mean too.

The smoothest reading is a best guess. With coarse or noisy grids, or masks that differ in only a few cells, a wrong one can lead narrowly, and the margin is what keeps it out. Leads tend to be thousandths or hundredths of a degree, so choose a margin by running a few files whose history you know.

**Without `--max-score`, no reading is too rough to be restored.** With `--max-score DEGREES`, a file whose best score is above that is undecided. Choose it from the scores in report.csv of files you trust. A wrong reading can win clearly if:
- the true mask or start isn't among those you give. Its score can look normal, so a limit may not catch it.
- the file has a marker for "not measured" that you haven't named, even just once
- the file is big-endian, or isn't temperatures at all. Its score is then often over 100, which a limit catches.

**A file of nearly all markers gives little to go on.** A reading with no steps left scores 0, and if it wins, the file is undecided. But one with just a few steps can win by chance, and be restored.

## Damaged values
**One damaged value can decide a file's reading,** since the reading that hides it best can beat the true one. In a noisy file, the score hardly shows it.

`--max-step DEGREES` looks in the best reading for the two measured cells that share an edge, across 0° too, and differ most, with no mean taken off. If they differ by more than that, the file is undecided and isn't salvaged, and its reason gives the pair: `the best reading has 123.42 beside 143.87`. Only `--max-score`'s reason comes before it. To choose a limit, run files you trust with `--max-step 0`, which shows each one's steepest step.

**This limit misses small errors, and cells with no measured neighbor.** A wrong reading can still pass if it puts the bad value in such a cell, or among values like it.

## Salvage
Masks that differ in a few cells score almost alike, and leave a file undecided, though they agree on most of it. `--salvage PERCENT` keeps that part, for a file that's undecided because of the margin. Its **close readings** are the best and all that score within the margin of it, even above `--max-score`. A cell is **doubtful** unless they all have the same number there, or all have land.

    $ tmp/main --masks samples/masks --margin 0.005 --salvage 90 --out tmp/salvaged samples/archive/reel-07
    reel-07: undecided: 1971.txt (southward, eastward from 0E) is only 0.004109 ahead of 1985.txt (southward, eastward from 0E); salvaged 1,711 of 1,738 measured values
    $ head -3 tmp/salvaged/doubtful/reel-07.csv
    row,column,best
    4,9,NaN
    4,29,0.68

**A salvaged cell is only sure if the true reading is among the close ones.** If the true mask or start isn't among those you give, or it scores worse than the best by more than the margin, the close readings can all agree on a wrong value.

The file stays undecided, and gets nothing in grids/. The `--out` folder gets:

| | |
|-|-|
| partial/NAME.csv | A salvaged file's best grid, with an empty field for each doubtful cell |
| doubtful/NAME.csv | Each of those cells, and what the best reading has there. Rows count from 1 in the north, and columns from 1 at 0° |
| rivals.csv | Every close reading, smoothest first, of each file that got one of the endings below |

The file's reason gains the first of these endings that applies. Markers aren't counted as measured values.

| Ending | When | old_reader | Exit code |
|-|-|-|-|
| not salvaged: too few measured cells touch | A close reading has no steps left | | 1 |
| not salvaged: the close masks differ in shape | In width or height | | 1 |
| not salvaged: the close readings agree on 18 of 19 measured values | That share is below PERCENT | | 1 |
| not salvaged: the old reader differs | It doesn't give the best reading's whole grid | differs | 2 |
| not salvaged: its grid can't be saved | The partial grid or its list can't be | same | 2 |
| salvaged 23 of 24 measured values | Otherwise | same | 1 |

If all 5,760 readings of a 1440 by 720 file tie, salvage takes about half as long again, and about 15 MB more memory.

## What's proved
These hold for any masks, options and file contents, within the limits that are listed below.

- Every file in the masks folder is loaded, unless its name starts with a dot. A map is accepted exactly when it's a rectangle of `#` and `.`, and its ocean is where the dots are.
- Copies of a mask are tried as one, under the first of their names. A mask that differs in any cell, or in its shape, is kept.
- A run that finishes has gone through all your files. Each is examined from its own bytes, with those masks and your options.
- No file is examined whole unless it's small enough for your largest mask, with an end mark. A bigger one gets the reason that its bytes would have got, if it doesn't change while it's read.
- A last number that equals your `--end-mark` is taken just as the table under Inputs says, so a file that masks fit both ways never gets a grid. Unless it's one of your markers, it never lands in a grid or a partial grid. No other number is ever left out of a file's values.
- A mask is considered only when its ocean cell count equals the file's value count. Unless that table leaves the file undecided, every mask that fits is read in every order that you allow.
- Each `--start` allows just the cell or the edge that's described above, on a mask of any width.
- In a restored grid, every stored value is unchanged and in exactly one ocean cell. Every ocean cell has a value, and no land cell does.
- Scanning that grid in the winning order gives the file's values again, and no other grid on that mask does. The winning score is that grid's.
- A file is restored only if every other mask, order and grid that could have made it scores worse by more than the margin. Starts with only land between them count as one, and are proved to give the same grid.
- A grid's score is the same whichever numbers its markers have.
- No restored grid scores above your `--max-score`, or has no steps left to score.
- No grid or partial grid comes from a best reading in which two measured neighbors differ by more than your `--max-step`.
- A file is undecided only for one of these reasons:
  - It can't be read, is a device that's too big for every mask, or has an odd number of bytes.
  - No mask fits, or masks fit both with and without what may be its end mark, or only with one that isn't a marker.
  - Its best score is above your limit, its best two readings are within the margin, or the best has no steps left.
  - Its best reading has a step above your limit. The pair that's given differs most, and has the lowest value of any that tie.
  - The old reader differs, or its grid can't be saved.
- A file is reported as restored only once its grid is saved, and a grid is only ever saved for a file that passed every check.
- A file that can't be read, or whose grid or partial grid can't be saved, doesn't end the run, unless a failed save leaves a grid that can't be removed.
- A run that finishes saves the report, and only once it has been given every file's own outcome.
- A run that finishes exits with 0 exactly when every file was restored, and with 2 exactly when one couldn't be read, its grid couldn't be saved, or the old reader differed.

With `--salvage`:

- Only a file whose best two readings are within the margin, and whose best reading is within your limits, gets an ending. Every such file gets one.
- Whatever a partial grid shows in a cell, a value or land, is there in every grid that could have made the file and scores within the margin.
- A cell is doubtful only if a close reading has something else there.
- The grid that's split between the partial grid and its list has each stored value, unchanged, in exactly one ocean cell.
- A file is salvaged only if every close reading has steps, their masks have one shape, and the measured values outside the doubtful cells reach your percentage.
- A file is reported as salvaged only once its partial grid is saved. That's only saved after its list, and for no file that failed a check.

**The limits of the proofs:**
- **The smoothest reading may not be the true one.** A grid or a partial grid is only compared with readings from the masks and starts that you gave.
- **An end mark that's also a marker can still end up in a grid.** If a file with such a mark has lost one value, a mask fits it with the mark counted. It can then be restored with no warning, and with every value after the loss in the wrong cell. In the same way, a real last value can be dropped as an end mark if the file's true mask isn't among yours.
- **The score's formula is only tested,** and so is whether a reading has any steps left. What's proved is that the right grids are scored, and that their scores are rightly compared.
- **The text in the output files is only tested.** What's proved is that the right grid and outcome are handed over to be written.
- **A run can still crash, or run out of memory.** Masks that are too big for memory end it with exit code 102 and no report. That a huge data file takes little memory and time is only tested, and a pipe that never ends holds up the run.

**Checked on every run:** the old reader has to unpack the same grid, with land in the same cells, or the grid is withheld. It's proved that this check is made on the very grid that's saved, with the winning mask and order and the file's values. A partial grid is checked in the same way, before its doubtful cells are emptied. Since the old reader is told the mask and order, its agreeing doesn't show that they're the true ones. The C code runs in a sandbox, and nothing is proved about it.

**Your files are kept.** The compiler checks that files are only ever saved under new names. It's proved that only two things are ever removed: a result whose save has just failed, under a name that was free before it, and a list that was just saved, once its partial grid couldn't be and is known not to be there.

**Only tested:**
- The score's formula, with and without markers, against a plain version on small random grids, and against another in Python at real size.
- That without `--end-mark`, a whole file's report is the same whichever number its marker has. With it, the report can differ if the file ends in a marker that has the end mark's number.
- That a file which doesn't end in the `--end-mark` number gets exactly what it gets without the option, and that one whose end mark is left out gets exactly what a trimmed copy gets.
- The names and text of the output files, the path that each mask is read from, the messages, and reading the options.
- That a run finishes when nothing is wrong, and exits with 1 if some files are undecided.
- That a mask which is nearly all land doesn't slow the search.
- That a failed save leaves no grid or partial grid.
- That a partial grid and its list, as they're written, have each value exactly once between them.
- That a file gets the same grid with `--salvage` as without, and that the count is right for one that agrees on too little.
- That a kill, a power cut or a failing disk never leaves a wrong grid, a partial grid without its list, or a report without its grids, and that two runs never mix in one folder.

test/archive.py and test/salvage.py, which need Python, run the built program at real size, and check its grids, its scores and its reports. test/huge.py runs it on sparse files of up to 400 GiB, and on pipes.
