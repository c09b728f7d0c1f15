# Reviews

## 2027-01-08, at da875d3

**No bug was found.**

### What was tried, on the built program
- 12,000 drawn scripts, against a new model of the rules in README.md, NOTES.md and the tickets. They mixed `--one-target`, `--share`, five limits, sequences, `at` lines, waits of 0, 120 and 121 seconds, and several spellings of the same coordinates. Every file's actions, settings, time and needs agreed. So did the exit code, and the report's added overhead, dropped waits, unneeded calibrations and count of cuts. Each changed gap in a written block was reported.
- Odd text: a byte-order mark, CR LF, a lone CR, Latin-1, Greek names, keywords as names, an empty script, one cut short in a sequence, and the edges of counts, times, offsets, coordinates and `--limit`.
- A script from a pipe or a link, and blocks fed back in, alone and joined twice over.
- `--out` as a link, a dangling link, a loop, a full folder and the script itself, six runs at once, and Ctrl-C while saving.
- Size: 21 million exposures took 0.1 s, 300,000 lines 3 s, and 5,000 targets that share 1,500 calibration lines 1 s.

### For the owner to decide
None of these breaks a written rule, but each could hurt a user. Each was seen. The scripts begin with `filter V`, `binning 1x1`, `readout slow` and `exptime 60`, and A and B are far apart.

1. **A block can slew and expose without settling.** In `point B`, `wait 20`, `filter R`, `standard`, `point B`, `filter V`, `expose`, the exposure's block slews to B and exposes at once. If another block takes the standard, the report doesn't name the wait. Likewise in `expose`, `offset 600 0`, `wait 10`, `expose 4` with `--limit 6m`, block 2 offsets without waiting, and only the cut is reported. Should such waits be repeated, or at least named?
2. **With `--one-target`, one sequence can join two whole visits.** `point A`, `expose 9`, `inseparable`, `expose`, `point B`, `expose`, `end`, `expose 9` gives one ready block, with ten exposures at each target and no warning. Only two of the twenty have to stay together. This is the open question in NOTES.md.
3. **Flats from before the first `point` are retaken anywhere.** `flat`, `point A`, `expose` gives a block that takes the flat wherever the last block left the telescope, with no warning. So does its calibration block with `--share flat`. That would spoil dome or twilight flats. Should the report say so?
4. **A short script can need more memory than a machine has.** Take 60 pairs of `exptime N`, `flat 2`, for N from 1 to 60, and then `exptime 0.02`, `expose 1000000`, with the overhead `frame 0.01`. The flats take just over the hour, so each exposure is withheld as a block of its own. The run was stopped by hand at 9 GB, with no report. A tenth as many exposures took 7 s and 1.3 GB, and gave a 25 MB report. With `--limit 2h` or `--share flat`, the million take 0.1 s. Should neighbors that are withheld be reported together?
5. **A block can still slew to a star just to wait there.** Put `point B`, `inseparable`, `filter R`, `standard`, `wait 600`, `standard`, `end` between two V exposures at A. Even with `--one-target`, their block slews to B, changes filter, waits ten minutes, takes nothing and slews back. The ticket ended this only for settling waits. Should other waits go with their frames too?
6. **Part of a sequence can be copied without a word.** After `point A`, `inseparable`, `arc`, `expose`, `arc`, `end`, a later block at B gets the second arc alone, taken at A. Should the report say so?
7. **An interrupted run leaves blocks in a hidden folder.** Ctrl-C during `--out q` left no `q`, which is right, but left 4,669 files under `.partial-tree-of-q` beside it. The next run to `q` removed them. That matters if the scheduler searches the parent folder.
