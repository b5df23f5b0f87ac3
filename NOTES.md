# Notes

## Open questions
- **What do the institute's files look like?** SPEC.md gives no format and no sample. A value is taken to be a little-endian 16-bit count of hundredths of a degree, and a mask to be a text map that goes all the way round the globe. Nothing notices if that's wrong: a big-endian file is usually restored, as nonsense.
- **Did any value mean "not measured"?** None is taken to. A marker such as -32768 or -999 is restored unchanged, but scored as a temperature, and a single one can make a wrong reading win. If there was a marker, the score should leave it out.
- **Could a file's mask have been lost?** Readings are only ranked against each other. If the true mask is missing and another has the same ocean count, or `--start` leaves out the true start, a wrong reading can win clearly and be restored.
- **Is any score too rough to accept?** SPEC.md sets none, so even random bytes are restored if their count fits a mask. A limit on the best score would catch those and big-endian files, but perhaps not a near miss of the mask.
- **Do files in different folders share names,** as 1971/jan and 1972/jan would? A grid is named after its file alone, so they need separate runs.
- **What does the old reader know?** It can't guess, so it's told the mask and order that won. Its agreement shows that the values were placed as it would place them, not that the guess is right.

## Rules that always hold
1. A mask is considered only when its ocean cell count equals the file's value count.
2. Every stored value lands unchanged in exactly one ocean cell.
3. When the best two readings score within my margin, the file is undecided, and I get no grid for it.
4. The reading that's restored is the smoothest of all that my masks and starts allow, and its grid and score are the ones for the mask and order that are reported.
5. Every grid that I get is the one that the old reader gives for the same mask and order, with land in the same cells.
6. None of my files is ever changed or removed.
7. No file is reported as restored unless its grid was saved.
8. A copy of a mask never changes which files are restored, or their grids.

## Other rules
- A gap of exactly the margin counts as within it, so a tie is undecided even with a margin of 0. The gap is between the scores as they're reported.
- A start is the edge between two columns. `--start` takes -360 to 360 and means each mask's nearest edge. From the very middle of a cell, the scan begins with that cell.
- Starts that have only land between them, from pole to pole, are one reading, and the first that's tried is reported.
- A mask with no neighboring ocean cells scores 0 however it's read, so any file that fits it is undecided.
- Everything in the masks folder is a mask, unless its name starts with a dot. One that can't be read stops the run before anything is written, and so does a link that leads out of that folder.
- Two input files with the same name, even in different folders, stop the run in the same way.
- An input that can't be read, or that has an odd number of bytes, is listed as undecided, and the run goes on.
- The reports are UTF-8. If a name isn't, they show a private-use character for each stray byte, and its grid keeps the name as it was.
- A file whose grid can't be saved, as when its name would be too long, is undecided, with no grid. The cause goes to standard error, its row in report.csv keeps both readings and `same`, and the run goes on.
- If the disk fails after a grid has its name, that grid is removed. If it can't be removed either, the run ends with no report, since the report would be untrue.
- A crash of the old reader ends the run, and so does a report that can't be saved, or an output folder or its grids/ that can't be made.
- A second run into the same output folder waits for the first, and is then refused.
