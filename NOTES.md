# Notes

## Open questions
- **What should become of an input that may never end?** Rule 18 and giving a big file a small one's reason clash there, since its size is only known at its end. A pipe is counted to its end, so one that never ends holds up the run, as one whose writer stalls does. A character device, such as /dev/zero or a tape drive, is listed as unreadable once it's too big for every mask: `it's too large`, with exit code 2.

## Rules that always hold
1. A mask is considered only when its ocean cell count equals the file's value count.
2. Every stored value lands unchanged in exactly one ocean cell.
3. When the best two readings score within my margin, the file is undecided, and I get nothing in grids/ for it.
4. The reading that's restored is the smoothest of all that my masks and starts allow, and its grid and score are the ones for the mask and order that are reported.
5. Every grid that I get is the one that the old reader gives for the same mask and order, with land in the same cells. A partial grid is too, apart from its empty cells.
6. None of my files is ever changed or removed.
7. No file is reported as restored unless its grid was saved and its score is within my limit.
8. A copy of a mask never changes which files are restored, or their grids.
9. Which number stands for "not measured" makes no difference. If I replace a file's marker with a number that's not in the file, and name that instead, its scores and its status are the same. The exception is a file that ends in its marker, when one of the two numbers is my `--end-mark` and a mask fits the file without it. With that number, the file is undecided if masks fit both ways, and otherwise it's read as having an end mark.
10. Whatever a partial grid shows in a cell, a value or land, every reading within my margin has there too.
11. Each stored value of a salvaged file is in its partial grid or its list, unchanged, exactly once.
12. `--salvage` never changes which files are restored, or their grids.
13. Only a salvaged file gets a partial grid, and a partial grid is never left without its list, even by a kill or a failing disk.
14. A file's end mark isn't one of its values. It's never counted, scored or written. The exception is a file that a mask fits only with its end mark counted, as when it has lost a value, if that number is also one of my markers. It's then read as a last marker.
15. A file that doesn't end in the `--end-mark` number gets exactly what it gets without that option.
16. No grid or partial grid comes from a best reading in which two measured neighbors differ by more than my `--max-step`.
17. A file's last number never lands in a grid if it equals my `--end-mark` and isn't one of my markers.
18. A file that's too big for every mask never keeps the other files from being read and reported.

## Other rules
- A gap of exactly the margin counts as within it, so a tie is undecided even with a margin of 0. The gap is between the scores as they're reported.
- A best score of exactly `--max-score` passes, as it's reported. One above it is undecided for that reason, even if the runner-up is within the margin.
- A step of exactly `--max-step` passes. If several pairs differ most, the reason gives the one with the lowest value. Only the best reading is looked at, which in a tie is the first that's tried.
- A reading that has no steps left scores 0, and is ranked like any other. If it leads by more than the margin, the reason is `too few measured cells touch`, and otherwise it's the margin's.
- A file that's over either limit, or has too few measured cells that touch, gets no grid. Its row in report.csv has both readings, and old_reader is empty.
- A bad value for an option stops the run before anything is written, and the message names the option.
- A file has one end mark at most, as its last number. The same number anywhere earlier is a value, and a file with an odd number of bytes has no end mark.
- A last number that equals `--end-mark` is an end mark, unless a mask fits the file with that number counted. If masks fit only that way, it's a value if `--missing` names it too. Otherwise the file is undecided: `a mask fits only if its end mark is a value`.
- If masks fit both with and without that number, the file is undecided: `its last number could be an end mark or a value, since masks fit both ways`, even if it's a marker. With either reason, it has no readings in report.csv, and isn't salvaged.
- A start is the edge between two columns. `--start` takes -360 to 360 and is placed on each mask in turn. If it's nearer to a cell's middle than to any edge, the scan begins with that cell, in either direction. Any other, even one exactly between the two, means the nearest edge.
- Starts that have only land between them, from pole to pole, are one reading, and the first that's tried is reported.
- A mask with no neighboring ocean cells scores 0 however it's read, so any file that fits it is undecided.
- Everything in the masks folder is a mask, unless its name starts with a dot. One that can't be read stops the run before anything is written, and so does a link that leads out of that folder.
- Two input files with the same name, even in different folders, stop the run in the same way.
- An input that can't be read, or that has an odd number of bytes, is listed as undecided, and the run goes on.
- The reports are UTF-8. If a name isn't, they show a private-use character for each stray byte, and its grid keeps the name as it was.
- A file whose grid can't be saved, as when its name would be too long, is undecided, with no grid. The cause goes to standard error, its row in report.csv keeps both readings and `same`, and the run goes on.
- If the disk fails after a grid or a partial grid has its name, it's removed. If it can't be removed either, the run ends with no report, since the report would be untrue, and a partial grid keeps its list.
- Close readings agree on a cell if they put the same number there, even from different places in the file. Two different markers don't agree.
- A reading that's exactly the margin behind the best is close, and a share of exactly `--salvage` is enough. Close readings that tie are listed in the order that they're tried.
- partial/ and doubtful/ are made when a file first needs them. If they can't be, that file's grid can't be saved, and the run goes on.
- If a partial grid can't be saved, its list is removed. A kill or a failing disk can still leave a list with no partial grid, which doesn't end the run.
- With `--salvage`, rivals.csv is saved even if it has only its header.
- A crash of the old reader ends the run, and so does a report or a rivals.csv that can't be saved, or an output folder or its grids/ that can't be made.
- A second run into the same output folder waits for the first, and is then refused.
