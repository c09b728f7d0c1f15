# Notes

README.md defines the terms. Unless a rule says otherwise, a block is a science block or a calibration block.

## Rules that must always hold
1. Every science exposure, and every shared frame that an exposure inherits, is in exactly one block, which is either written or reported as withheld.
2. Every frame is taken with exactly the original settings that it depends on, whatever ran before its block.
3. A sequence marked inseparable is never cut. Copying a settling wait out of one, or a calibration out of one that has science, isn't a cut.
4. All the calibrations that a written block's exposures inherit, including the darks of their flats, arcs and standards, are in that block or in written calibration blocks that it names as needed.
5. No written block runs over the time limit. A block is withheld only if it can't be cut, and is too long or needs a withheld calibration block.
6. Every timing relationship that's lost is reported.
7. No written block waits for a time of day, and every `at` of the script is reported once, as being in no block.
8. No block takes a science exposure, flat, arc or standard without first having the settling waits of its `point` and `offset` lines.
9. A block never puts off a setting past a frame of a sequence that it takes whole.
10. A block is filled until no more fits. With `--one-target`, a science block also ends at a change of target, unless that would cut a sequence, and one with several targets has just one sequence's science.
11. A block spells every target, filter and readout mode in full, as the script did, but with one ordinary space between the words of a target's name.
12. The output folder holds all of one run's blocks, and none from another run.

## Other rules

### Input
- A command that README.md doesn't list is refused, since it might be state that a block would lose.
- Names are case-sensitive, since `r` and `R` are different filters.
- Although no line may take more than a day, the script as a whole has no limit.
- A script without science gives a report and no blocks, and isn't an error.
- If an option is given twice, even `--share`, only the last one counts.

### Settings and cuts
- A block pays for a slew and a full setup, since nothing is known about the block before it. Changes that no frame or wait uses are left out, as are the script's comments.
- A line that changes nothing doesn't count as setting something again. In `filter V`, `inseparable`, `dark`, `filter V`, `expose`, `end`, the block selects V before the dark.
- An exposure or a sequence that's too long alone is withheld as a block of its own. That holds even if its neighbors are withheld too, or if a longer block would fit, as it can when an offset takes longer than two slews.

### Calibrations
- A calibration that's in no block is reported. Since it's left out, the added overhead can be negative.
- A sequence counts as shared whether or not any exposure inherits it.

### Waits
- A short wait is still a settling wait if a longer wait, an `at`, a mark or a change of settings comes between it and its `point` or `offset` line. An `offset` line before the first `point` has settling waits too.
- A wait that serves no frame is kept between two of a block's exposures even if it's in a sequence of calibrations that the block doesn't take, unless that sequence is shared.
- An `at` counts as no time in the original script's total.

### Lost timing
- The calibrations before and after a wait are the script's last and next frames, whatever waits, `at` lines, marks or settings come between. So in `wait 5`, `at …`, `bias`, the wait is reported if a copy of the bias goes without it.
- A wait that's parted on both sides gets both entries, the earlier line first. A calibration in a sequence without science is named by that sequence's first line.
- The time between a calibration and its exposure isn't a timing relationship under rule 6, so a change in it isn't reported.

### Output
- If the output folder's group or mode can't be kept, the run warns, and its exit code is unchanged. A crash just after the folder appears can also lose them.
- The folder is saved before the report is printed, so it stays if printing fails.
