# Notes

## Rules that always hold
1. A mask is considered only when its ocean cell count equals the file's value count.
2. Every stored value lands unchanged in exactly one ocean cell. For a salvaged file, that cell is in its partial grid or in its list, and never in both.
3. When the best two readings score within my margin, the file is undecided, and I get nothing in grids/ for it, even with `--salvage`.
4. The reading that's restored is the smoothest of all that my masks and starts allow, and its grid and score are the ones for the mask and order that are reported.
5. Every grid that I get is the one that the old reader gives for the same mask and order, with land in the same cells. A partial grid is too, apart from its empty cells.
6. No grid or partial grid comes from a best reading that scores above my `--max-score`, or in which two measured neighbors differ by more than my `--max-step`.
7. Whatever a partial grid shows in a cell, a value or land, every reading within my margin has there too.
8. None of my files is ever changed or removed.
9. No file is reported as restored unless its grid was saved. Only a salvaged file gets a partial grid, which is never left without its list, even by a kill or a failing disk.
10. Neither a copy of a mask nor `--salvage` ever changes which files are restored, or their grids.
11. Only a file's last number can be an end mark, and only if it equals my `--end-mark`. That number is never counted, scored or written, unless it's also one of my markers and a mask fits the file only with it counted. It's then read as a last marker, even if the file has really lost a value. A file that doesn't end in it gets exactly what it gets without the option.
12. Which number stands for "not measured" makes no difference. If I replace a file's marker with a number that's not in the file, and name that instead, its scores and its status are the same. The exception is a file that ends in its marker, when one of the two numbers is my `--end-mark` and a mask fits the file without it.
13. A file that's too big for every mask never keeps the other files from being read and reported. The exception is a pipe that never ends: a pipe is counted to its end, so that one holds up the run.

## Other rules
### Options and inputs
- A bad value for an option stops the run before anything is written, and the message names the option. So does an option that's wrongly repeated, even with the same value.
- `--start` takes -360 to 360, and is placed on each mask in turn. If it's nearer to a cell's middle than to any edge, the scan begins with that cell, in either direction. Any other, even one exactly between the two, means the nearest edge.
- Masks of the same width and height, with land in the same cells, are copies. Their first name is the first by bytes.
- A mask that can't be read stops the run before anything is written. So does a link that leads out of the masks folder, and so do two input files with the same name, even in different folders.
- A file with an odd number of bytes has no end mark. A device is only listed as too large once it has given more than any mask could use.

### Readings
- A limit that's met exactly is within it. So a tie is undecided even with a margin of 0, a reading that's exactly the margin behind the best is close, a score of exactly `--max-score` or a step of exactly `--max-step` passes, and a share of exactly `--salvage` is enough. Scores are compared as they're reported.
- A score over `--max-score` is the first reason that a reading gets, and a step over `--max-step` is the next. Either comes before the margin, so the file isn't salvaged.
- `--max-step` looks across 0° too, and takes no mean off. If several pairs differ most, the reason gives the one with the lowest value.
- Of readings that tie, the first that's tried comes first, in report.csv and in rivals.csv. Starts with only land between them, from pole to pole, are reported as the first that's tried.
- Every step to or from a marker is left out of a score, and of the mean between two rows. A reading that has no steps left scores 0, and is ranked like any other. If it leads by more than the margin, the reason is `too few measured cells touch`, and otherwise it's the margin's. So any file that fits a mask with no neighboring ocean cells is undecided.

### Salvage
- A reading can be close even if it's above `--max-score`. Close readings agree on a cell if they all have land there, or all have the same number, even from different places in the file. Two different markers don't agree, and no marker counts as a measured value.
- A file that's too close gets the first of these that applies: a close reading has no steps, the close masks differ in width or height, they agree on too little, the old reader differs, its grid can't be saved, or it's salvaged. Only the last three fill in old_reader.
- rivals.csv has each of those files' close readings, smoothest first. It's saved with `--salvage` even if it has only its header.

### Results
- A file that's over either limit, or has too few measured cells that touch, keeps both readings in report.csv, and old_reader is empty. One that's undecided because of its last number has no readings there, and isn't salvaged.
- The reports are UTF-8. If a name isn't, they show a private-use character for each stray byte, and its grid keeps the name as it was.
- If a file's grid can't be saved, as when its name would be too long, the cause goes to standard error, and its row in report.csv keeps both readings and `same`.
- partial/ and doubtful/ are made when a file first needs them. If they can't be, that file's grid can't be saved, and the run goes on.
- If the disk fails after a grid or a partial grid has its name, it's removed, and then so is the partial grid's list. If the grid can't be removed either, the run ends with no report, since the report would be untrue. A kill or a failing disk can still leave a list with no partial grid, which doesn't end the run.
- A crash of the old reader ends the run, and so does a report or a rivals.csv that can't be saved, or an output folder or its grids/ that can't be made.
- A second run into the same output folder waits for the first, and is then refused.
