# Notes

## Open questions
- Does a line that changes nothing count as setting something again, under rule 18? In `filter V`, `inseparable`, `dark`, `filter V`, `expose`, `end`, the second `filter V` takes no time. So it's taken not to count, and the block selects V before the dark. Otherwise the block would part two frames that the script took back to back.

## Rules that must always hold
1. Every science exposure is in exactly one block, which is either written or reported as withheld.
2. Every science exposure is taken with exactly its original settings, whatever ran before its block.
3. A sequence marked inseparable is never cut.
4. Every block has the calibrations that its exposures used to inherit, with their original settings. With `--share`, rule 13 replaces this.
5. No written block runs over the time limit. A block is withheld only if it can't be cut, and is too long or needs a withheld calibration block.
6. Every timing relationship that's lost is reported.
7. The output folder holds all of one run's blocks, and none from another run.
8. No written block ever waits for a time of day.
9. Every `at` of the script is reported once, as being in no block.
10. A block spells every target, filter and readout mode in full, as the script did, but with one ordinary space between the words of a target's name.
11. No block takes a science exposure, flat, arc or standard without first having the settling waits of its `point` and `offset` lines.
12. Every flat, arc and standard that an exposure inherits has its darks in the same block, if the script has a match. With `--share`, rule 13 replaces this.
13. All that a written block's exposures inherit, darks of calibrations included, is in that block or in written calibration blocks that it names as needed.
14. Every shared frame that's needed is in exactly one calibration block, written or withheld, with its original settings whatever ran before.
15. Calibration blocks keep the rules on the limit, sequences, settling waits and times of day (3, 5, 8, 9 and 11).
16. With `--one-target`, the filling of a block stops at a change of target, unless that would cut a sequence (3). A block whose science has several targets has just one sequence's science.
17. Short of that, a block is filled until no more fits.
18. A block never puts off a setting past a frame of a sequence that it takes whole.

## Other rules
- A command that README.md doesn't list is refused, since it might be state that a block would lose.
- A cut may fall even between two exposures of the same `expose` line.
- An exposure or a sequence is withheld if it's too long alone. That holds even if a longer block would fit, as it can when an offset takes longer than two slews.
- Each withheld exposure or sequence is a block of its own, even if its neighbors are withheld too.
- A block's calibrations all come from its own script. None is invented.
- A set of calibrations is all the matching lines of one kind that have no science between them, and are in the same sequence or in none. Arcs at different coordinates are in different sets.
- A block keeps the script's order, so calibrations that followed its exposures still follow them.
- An inseparable sequence with science keeps all of its calibrations and waits.
- Unless it's shared, an inseparable sequence without science is copied whole, but for any `at`, to each block that needs any of its frames. Copying a settling wait alone from a sequence isn't a cut under rule 3.
- A calibration that no block needs is left out and reported. So the added overhead can be negative.
- A flat, an arc or a standard is retaken at its original pointing.
- A short wait is still a settling wait if a longer wait, an `at`, a mark or a change of settings comes between it and its `point` or `offset` line. An `offset` line before the first `point` has settling waits too.
- A frame that's in a block only because of its sequence still brings its settling waits.
- Unless it serves one of a block's frames or comes with its sequence, a wait is kept only between two science exposures of that block.
- A wait that serves no frame is kept between two of a block's exposures even if it's in a sequence of calibrations that the block doesn't need, unless that sequence is shared. A sequence is shared whether or not any exposure needs it.
- An `at` is dropped even inside a sequence, and counts as no time in the original script's total.
- The lost timing that's reported is each cut between science exposures, each gap between science exposures that changes inside a block, each `at`, each `wait` that's in no block, and each other `wait` that isn't copied with the calibration before or after it.
- The calibrations before and after a wait are the script's last and next frames, whatever waits, `at` lines, marks or settings come between. So in `wait 5`, `at …`, `bias`, the wait is reported if a copy of the bias goes without it, in a block of either sort. A settling wait isn't reported for the calibration before it. A wait that's parted on both sides gets both entries, the earlier line first. A calibration in a sequence without science is named by that sequence's first line.
- The time between a calibration and its exposure isn't a timing relationship under rule 6, so a change in it isn't reported.
- A block pays for a slew and a full setup, since nothing is known about the block before it. Changes that no exposure or wait uses are left out, as are the script's comments.
- Names are case-sensitive, since `r` and `R` are different filters.
- If `--share` is given twice, only the last one counts, as with the other options.
- A line that would take more than a day is refused as a mistake, since a script covers one night. The script as a whole has no limit.
- A script without science gives a report and no blocks, and isn't an error.
- If the output folder's group or mode can't be kept, the run warns, and its exit code is unchanged. A crash just after the folder appears can also lose them.
- The folder is saved before the report is printed, so it stays if printing fails.
