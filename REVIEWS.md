# Reviews

## 2027-01-08, at da875d3

**No bug was found.**

### What was tried, on the built program
- 12,000 drawn scripts, against a new model of the rules in README.md, NOTES.md and the tickets. They mixed `--one-target`, `--share`, five limits, sequences, `at` lines, waits of 0, 120 and 121 seconds, and several spellings of the same coordinates. Every file's actions, settings, time and needs agreed. So did the exit code, and the report's added overhead, dropped waits, unneeded calibrations and count of cuts. Each changed gap in a written block was reported.
- Odd text: a byte-order mark, CR LF, a lone CR, Latin-1, Greek names, keywords as names, an empty script, one cut short in a sequence, and the edges of counts, times, offsets, coordinates and `--limit`.
- A script from a pipe or a link, and blocks fed back in, alone and joined twice over.
- `--out` as a link, a dangling link, a loop, a full folder and the script itself, six runs at once, and Ctrl-C while saving.
- Size: 21 million exposures took 0.1 s, 300,000 lines 3 s, and 5,000 targets that share 1,500 calibration lines 1 s.

### For the owner to decide
None of these breaks a written rule, but each could hurt a user. Each was seen. The scripts begin with `filter V`, `binning 1x1`, `readout slow` and `exptime 60`, and A and B are far apart.

1. **A block can slew and expose without settling.** In `point B`, `wait 20`, `filter R`, `standard`, `point B`, `filter V`, `expose`, the exposure's block slews to B and exposes at once. If another block takes the standard, the report doesn't name the wait. Likewise in `expose`, `offset 600 0`, `wait 10`, `expose 4` with `--limit 6m`, block 2 offsets without waiting, and only the cut is reported. Should such waits be repeated, or at least named?
2. **With `--one-target`, one sequence can join two whole visits.** `point A`, `expose 9`, `inseparable`, `expose`, `point B`, `expose`, `end`, `expose 9` gives one ready block, with ten exposures at each target and no warning. Only two of the twenty have to stay together. This is the open question in NOTES.md.
3. **Flats from before the first `point` are retaken anywhere.** `flat`, `point A`, `expose` gives a block that takes the flat wherever the last block left the telescope, with no warning. So does its calibration block with `--share flat`. That would spoil dome or twilight flats. Should the report say so?
4. **A short script can need more memory than a machine has.** Take 60 pairs of `exptime N`, `flat 2`, for N from 1 to 60, and then `exptime 0.02`, `expose 1000000`, with the overhead `frame 0.01`. The flats take just over the hour, so each exposure is withheld as a block of its own. The run was stopped by hand at 9 GB, with no report. A tenth as many exposures took 7 s and 1.3 GB, and gave a 25 MB report. With `--limit 2h` or `--share flat`, the million take 0.1 s. Should neighbors that are withheld be reported together?
5. **A block can still slew to a star just to wait there.** Put `point B`, `inseparable`, `filter R`, `standard`, `wait 600`, `standard`, `end` between two V exposures at A. Even with `--one-target`, their block slews to B, changes filter, waits ten minutes, takes nothing and slews back. The ticket ended this only for settling waits. Should other waits go with their frames too?
6. **Part of a sequence can be copied without a word.** After `point A`, `inseparable`, `arc`, `expose`, `arc`, `end`, a later block at B gets the second arc alone, taken at A. Should the report say so?
7. **An interrupted run leaves blocks in a hidden folder.** Ctrl-C during `--out q` left no `q`, which is right, but left 4,669 files under `.partial-tree-of-q` beside it. The next run to `q` removed them. That matters if the scheduler searches the parent folder.

## 2027-01-08, second review, at 80366eb

**No bug was found.** This review looked where the first didn't.

### What was tried, on the built program
- 8,000 drawn scripts with drawn overheads, some with `--share` or `--one-target`. A separate model ran their 29,091 files. It agreed on every action's settings, every file's times and the original script's. The report's excesses, sums, gaps at cuts and inside written blocks, missing calibrations and unmatched overheads agreed too. A withheld block's own times were only checked to add up.
- Spellings: 28 of a number, in `exptime`, `offset` and `expose`, 25 of `--limit`, signs in coordinates, invisible characters, and options that are joined, repeated or empty. No number in a script was rounded or misread, and 110,000 day-long waits caused no panic.
- `--out` with `..` after a link, a trailing slash, a name of 255 bytes or one that isn't UTF-8, access lists, set-group-ID and strict umasks. A write that failed partway gave exit code 3 and left nothing behind, and a full standard output gave 3 and kept the folder. All of this ran as root, so no permission was ever denied.
- Shapes that might be slow: a sequence of 200,000 lines, 100,000 waits in a row, 5,000 settling waits in each block, 40,000 filters, 30,304 files, and 100,000 exposures that need a withheld calibration block. None took over 3 s.

### For the owner to decide
These follow the seven above, and their scripts begin in the same way. Each was seen, and each follows from a rule or a gap in README.md or NOTES.md.

8. **A pause after a calibration can be lost without being named.** In `point A`, `expose`, `arc`, `wait 300`, `expose 6` with `--limit 15m`, block 2 takes the arc and exposes at once. The report gives only the cut, since block 1 has the wait. If the wait lets the lamp's afterglow fade, block 2's science is spoiled. Should such a wait be copied, or named?
9. **An empty `--out` folder loses its default access list.** Give `q` an access list and a default one that let only its owner and the scheduler's user in, and run with umask 027. A file made there by hand gets the scheduler's entry. The blocks get mode 640 and no entry, so a scheduler outside their group couldn't read them. NOTES.md says that much, but the default list is also gone from `q` itself. The run exits with 0 and doesn't warn. Should the list be kept, or its loss warned of?
10. **A block selects the last target's filter just to settle.** In `point A`, `expose`, `point B`, `wait 20`, `filter R`, `exptime 3460`, `expose`, block 2 pays for V, which it never uses, and then for R. It's withheld, 4 s over the limit. With `filter R` before the wait, it's ready. Should a settling wait need only its pointing?
11. **A slew can move into an inseparable sequence.** `point A`, `inseparable`, `dark`, `expose`, `end` gives a block that slews and sets the filter between the dark and the exposure. That parts them by 75 s, and no lost timing is reported. Should the setup come before the sequence, as it did in the script?
12. **Repeated settling waits aren't in the added overhead.** `point A`, `wait 120`, `expose 40` with `--limit 10m` grows by 0:29:51, but the report's last word on it is "Added setup and calibration: 0:11:51". The other 18 minutes show only in the tables. Should that line count them?
13. **A no-break space joins a comment to a name.** With one between `filter V` and `#green`, as in pasted text, the block is ready and names a filter that's all of `V #green`. The only sign is that no flat matches, if the script takes flats. Should such spaces be refused?

## What the owner decided

Cases 2, 8, 11 and 13 were mended, and so was the offset in case 1. The others stay as they are, and README.md lists them under "Limits that could surprise you".
