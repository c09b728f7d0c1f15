# blocks

This program cuts a night-long telescope script into short blocks that a queue can run in any order. In a script, each exposure relies on settings and calibrations from other lines. The program gives each block its own, and reports what that costs in time and which of the script's timing is lost. A block that can't fit the time limit is reported and withheld.

## An example

The script [examples/galaxy.obs](examples/galaxy.obs) takes three biases, and then four ten-minute exposures of a galaxy:

```
binning 1x1
readout slow
bias 3
point NGC 253 00:47:33.1 -25:17:18
filter V
exptime 600
expose 3
filter R
expose
```

From the top of this project, build the program and cut the script into blocks of at most half an hour:

```
stet build
tmp/main examples/galaxy.obs --limit 30m --out tmp/queue
```

The program prints this report:

```
4 science exposures in 2 blocks: 2 ready, 0 withheld. The limit is 0:30:00.

Blocks
  Block  Status  Exposures  Total    Science  Calibration  Setup    Waits
  1      ready   1-2        0:23:49  0:21:00  0:01:30      0:01:19  0:00:00
  2      ready   3-4        0:24:04  0:21:00  0:01:30      0:01:34  0:00:00

Overhead
                   Total    Science  Calibration  Setup    Waits
  Original script  0:45:04  0:42:00  0:01:30      0:01:34  0:00:00
  Ready blocks     0:47:53  0:42:00  0:03:00      0:02:53  0:00:00
  Added setup and calibration: 0:02:49.

Lost timing
  Line 7: exposure 3 followed 2 at once, but is now the first in block 2.
```

It also writes `block-001.obs`, `block-002.obs` and `report.txt` in `tmp/queue`. The second block makes every setting and takes the biases again, so it doesn't matter what ran before it. Its comments lead back to the script's lines:

```
# Block 2 of 2, which takes 0:24:04.
binning 1x1
readout slow
bias 3  # line 3
point NGC 253 00:47:33.1 -25:17:18
filter V
exptime 600
expose 1  # line 7, exposure 3
filter R
expose 1  # line 9, exposure 4
```

To run the example again, first remove `tmp/queue`. For a whole night, try the next command, which withholds a long transit and so exits with 1:

```
tmp/main examples/night.obs --overheads examples/overheads.txt
```

## Options

| Option | Meaning |
|-|-|
| `--limit 30m` | No written block takes longer than this. The default is an hour. |
| `--out FOLDER` | The blocks and the report are saved in this [folder](#the-output-folder). Without it, nothing is written. |
| `--overheads FILE` | The file gives your telescope's own [overheads](#overheads). |
| `--one-target` | A block also ends where the [target changes](#one-target-in-a-block). |
| `--share bias,dark` | These kinds of calibration are [taken once](#sharing-calibrations), in blocks of their own. |

The exit code is 0 if every block is ready, 1 if some were withheld, 2 for bad input, and 3 if the output couldn't be written.

## Scripts

A script is UTF-8 text with one command on each line. Blocks are written in the same language.

| Command | Meaning |
|-|-|
| `point NGC 253 00:47:33.1 -25:17:18` | Slew to a target, and clear the offset |
| `offset 15 -10` | Arcseconds east and north of the pointing (not of the last offset) |
| `filter V`, `binning 2x2`, `readout slow` | Set up the instrument |
| `exptime 300` | Seconds for each frame |
| `expose 3` | Take science exposures, or one if there's no count |
| `bias`, `dark`, `flat`, `arc`, `standard` | Take calibration exposures, with a count in the same way |
| `wait 20` | Wait for some seconds |
| `at 01:30:00` | Wait for a time of day. A queue can't, so no block has this line, even in a sequence, and it's reported as lost |
| `inseparable` … `end` | Never cut between these two lines |

A *frame* is one exposure, whether it's science or a calibration. A *calibration* is a reference exposure that's used to correct the science, and it's one of five *kinds*: bias, dark, flat, arc or standard. A *sequence* is the lines from an `inseparable` to its `end`, and those two lines are its *marks*.

The *settings* are the pointing, offset, filter, binning, readout mode and exposure time. Each carries forward until it's changed. A script is refused if a frame depends on a setting that was never made, if its marks are nested or don't pair up, or if one line would take more than a day.

A `#` at the start of a word begins a comment, here and in an overheads file. Elsewhere it's part of the word, as in `filter V#641`. In both files, every Unicode space (category Zs), and U+200B, U+2060 and U+FEFF, count as an ordinary space. A control character other than a tab is refused.

## What goes into a block

Blocks are filled in the script's order. A cut may fall between any two science exposures outside a sequence, even two from the same `expose` line. A block keeps the script's order, so calibrations that followed its exposures still follow them. A sequence with science keeps all of its calibrations and waits.

### Calibrations

A calibration *matches* an exposure if they agree in these settings:

| Calibration | Has to match in |
|-|-|
| bias | binning and readout |
| dark | those, and exposure time |
| flat, standard | binning, readout and filter |
| arc | the same, and one at the same coordinates is preferred |

A *set* is all the matching lines of one kind that have no science between them, and are in the same sequence or in none. Arcs at different coordinates are in different sets.

Of each kind, an exposure *inherits* the latest matching set before it, or else the first after it, and its block takes that set again unless it's shared. No calibration is invented. If the script takes that kind but has no match, the report says so, and the block is still written. A flat, an arc or a standard is retaken at its original pointing. A set that's in a sequence without science brings that whole sequence.

Each flat, arc or standard line in a set that an exposure inherits brings its own set of darks, chosen as for a science exposure at that line. If none matches, nothing is added or reported. A frame that only comes along with its sequence brings no darks.

### Settings

A block makes each setting just before the first frame or wait that uses it. But in a sequence that it takes whole, no setting is put off past a bias or a dark. If the script made it before that frame, and a later frame or wait of the sequence uses it before it's changed, the block has it by that frame. That changes no time. A sequence of only biases and darks brings no slew or filter, and nor does a bias or a dark that's copied alone.

### Waits

A *settling wait* lets the telescope come to rest after it moves. A `wait` of at most 120 seconds is a settling wait of a `point` line if it follows that line with no frame and no other `point` between them. Otherwise it's a settling wait of an `offset` line if it follows that line with no frame, `point` or other `offset` between them. Longer waits aren't taken for settling.

A `point` line's settling waits *serve* the science exposures, flats, arcs and standards between that line and the next `point`. An `offset` line's serve those between it and the next `offset` or `point`. A block has each settling wait that serves any frame that it takes, once, and it counts toward the limit. One that lies in a sequence that the block doesn't take is copied alone.

If a settling wait serves some frames and a block takes none of them, the block leaves it out even if it lies between the block's exposures, unless it comes with its sequence. Any wait that serves no frame is kept only if it lies between two of the block's science exposures, or comes with its sequence.

## Lost timing

The report's last section lists the timing that the script had and its blocks don't. It has an entry for:

- each cut between two science exposures
- each gap between two science exposures that changes inside a block
- each `at`, and each `wait` that's in no block
- each other `wait` that isn't copied with the calibration after it or, unless it's a settling wait, with the calibration before it.

## One target in a block

```
tmp/main examples/night.obs --one-target --out tmp/targets
```

The scheduler runs a block when its target is well placed. With `--one-target`, a block also ends where the next science exposure is at a different target from the last one. Short of that, it's filled as usual, and gets its own setup, calibrations and settling waits. Each new cut is reported as lost timing.

- Two exposures are at the same target if their coordinates are equal, however they're spelled. Names and offsets don't matter.
- Only science exposures count. Flats, arcs and standards are still retaken at their own pointings, and calibration blocks are cut as without the switch.
- The script's order is kept, so targets A, B, A give three blocks.
- An inseparable sequence is never cut, even where its target changes. A sequence whose science exposures aren't all at one target shares its block with no other science, even if it ends on the target where it began.

## Sharing calibrations

```
tmp/main examples/night.obs --share bias,dark,flat --out tmp/shared
```

`--share` takes some kinds of calibration once, in blocks of their own, so there are then two sorts of block. Name any of the five kinds, in any order. An empty or unknown kind is bad input. Each exposure inherits the same calibrations as without the option.

A calibration line outside any sequence is shared if its kind is named. A sequence is shared, whole, if it has calibrations, all of named kinds, and no science. Everything else is still copied to the blocks that inherit it, even the unshared darks of a shared flat.

**Calibration blocks** take each shared frame that some exposure would otherwise bring into its block. Each kind has its own blocks, numbered C1, C2… through bias, dark, flat, arc and standard, and a sequence counts as the last of its kinds in that list. They're filled in the script's order. A cut may fall between any two frames outside a sequence, and isn't lost timing. Each block has its own setup, its frames' settling waits, its sequences whole but for any `at`, and no other wait. A frame or sequence that's too long alone is withheld as a block of its own. The others are ready, even if only withheld blocks need them.

**Science blocks** are filled and timed without the shared lines, and take no wait from a shared sequence but their own frames' settling waits. Each *needs* every calibration block that holds a frame that it would otherwise have. Blocks still run in any order. An exposure or sequence that needs a withheld calibration block is withheld as a block of its own.

The report lists the calibration blocks and each block's needs. Its overhead and its lost waits count both sorts of block. `--out` also writes `calibration-001.obs` and so on, and a science block that needs any has a second line such as `# Needs C1-C2, C4.`

## Overheads

An overhead is the time that the telescope takes to change a setting or to read out a frame. A block's duration is estimated from these, so give your telescope's own figures, as [examples/overheads.txt](examples/overheads.txt) does. The defaults, in seconds, are `point 60`, `offset 5`, `filter 15`, `binning 2` and `readout 2` to change a setting, and `frame 30` to read out a frame. `frame` may also name a readout mode, and after it a binning. If the script takes no frame of any kind in that mode, or that mode and binning, the report lists the line under "Overheads that match no frame". That changes no time and no exit code, so check the list for mistypings such as `frame Slow 90`.

## The output folder

`--out` names a new folder inside one that exists, an empty folder of your own, or a link to either. So that all the blocks appear at once, an empty folder is replaced by a new one, which then gets its group and mode. Run the command from outside that folder, since `--out .` is refused.

## Limits that could surprise you

- **A repeated `point` or `offset` line isn't settled.** In `point B …`, `wait 20`, `standard`, `point B …`, `expose`, the wait serves only the standard, since each line has only its own settling waits. A block without that standard slews and exposes at once, and if another block has the wait, the report doesn't name it. Repeat the wait with the line.
- **A pause after a calibration isn't copied with it.** A block can take an arc and expose in the lamp's afterglow. The report names the wait under "Lost timing". To keep the two together, put them in a sequence without science.
- **A flat or an arc from before the first `point` is retaken anywhere,** at any hour and with no warning, in a block of either sort. That would spoil dome or twilight flats.
- **Part of a sequence can be copied without a word.** Another block gets just the calibrations and settling waits that it uses from a sequence with science, without the marks or the frames between them.
- **A wait always runs with its original settings.** So a block can slew to another target just to wait there, even with `--one-target`. And if a settling wait comes before a change of filter, the block selects the old filter just for the wait, which can get it withheld. Put the `filter` line before the wait.
- **"Added setup and calibration" leaves out repeated waits,** such as the settling wait in each of a target's blocks. Compare the Waits column of the table above that line.
- **A short script can need more memory than a machine has.** Each withheld exposure is a block of its own, with all its calibrations. A million exposures whose 60 lines of flats are over the limit take more than 9 GB. A longer `--limit` or `--share flat` avoids that.
- **An interrupted run can leave blocks in a hidden folder.** With `--out q` that's `.partial-tree-of-q`, beside `q`, and the next run to `q` removes it. Don't let the scheduler search the parent folder.
- **An empty `--out` folder loses its default access list,** with no warning, and the blocks don't inherit it. So let the scheduler in by the folder's group and mode.

## What's proved and what's only tested

`stet prove` checks the proofs, and `stet test --scripts` runs the tests.

The proofs cover the work from a script's commands, once they're read, to the commands of its blocks. They hold for any script, but only for a run that finishes, and a run can fail for lack of memory. A million blocks take about 1.4 GB, and a million calibration blocks add about 1 GB. Each calibration or wait that they repeat takes more, even in a withheld block: 100,000 blocks with 60 lines of flats each take 1.3 GB.

**Proved of exposures and cuts:**
- Every science exposure is in exactly one block, ready or withheld.
- It's taken there with exactly its original settings, whatever state the telescope starts in.
- No cut falls between two science exposures of an inseparable sequence.
- With `--one-target`, a block's science exposures change coordinates only inside an inseparable sequence, and then it has no science but that sequence's. The block may still slew elsewhere for a calibration or a wait.
- A ready science block is full: one more exposure or sequence would get it withheld. The exceptions are the last block and, with `--one-target`, one that ends at a change of coordinates, or at either end of a sequence whose science has several targets.

**Proved of calibrations and waits:**
- Besides its exposures, a science block has just these frames and waits, less whatever is shared:
  - each set of calibrations that its exposures inherit, and the darks of the flats, arcs and standards in those sets
  - the rest of each sequence that has one of its exposures, or that has no science and holds one of those calibrations
  - the settling waits of the frames that it takes, even from a shared sequence
  - the other waits between its exposures, except settling waits that serve only frames that it doesn't take.
- No exposure goes without a kind of calibration that the script has a match for. No flat, arc or standard in its sets goes without darks, if the script has a match. They're in its block unless they're shared.
- Every block keeps the script's order, and gives each calibration and wait the original settings that it depends on. A flat or an arc from before the script's first `point` has no pointing, so it's taken wherever the telescope is.
- Between a sequence's marks in a block of either sort, a bias or a dark already has each setting that the script made before it, and that the rest of the sequence uses before it's changed.
- In every block, each science exposure, flat, arc and standard comes after all the settling waits of its own `point` and `offset` lines. If a line has none, the block may move and expose at once, even if the script had settled there earlier.
- No block waits for a time of day.

**Proved of sharing:**
- Between them, the calibration blocks take each shared frame that an exposure inherits just once, and no other frame. Without `--share` there are none.
- A calibration block has its sequences whole, its frames' settling waits, and no other wait.
- A science block needs just the calibration blocks that hold a frame that it inherits. If it gets a file, so do they, and they have every shared frame that it inherits.

**Proved of time:**
- A block's estimated time is the sum of its frames, waits and changes of settings, at the given overheads.
- A block gets a file if it's within the limit by that estimate, and so is every calibration block that it needs. Otherwise it's withheld.
- A withheld block has no permitted cut inside it.
- Every loss that's listed under "Lost timing" above is found, provided that the gaps between exposures are measured correctly.

**Proved of the command:**
- A script whose lines can all be read is refused only for marks that don't pair up, a frame that depends on a setting that was never set, or a line that would take more than a day.
- The blocks are made from the script, the overheads and the options that were read.
- Nothing is written without `--out`. With it, only the step that saves the folder writes files, and it's given the blocks and the report that were made.
- Unless its input is bad or its output fails, a run exits with 1 if a block was withheld, and otherwise with 0.

The claims on `convert`, in src/conversion.stet, state most of this. src/script.stet, src/inheritance.stet, src/settling.stet, src/lookahead.stet, src/sharing.stet, src/targets.stet, src/contents.stet, src/calibration_contents.stet, src/calibration_plan.stet, src/plan.stet and src/timing.stet define their terms.

**Checked on every run:** each block's text is read back before anything is written, and the program stops unless it gives just the block's commands.

**Only tested:**
- A script and an overheads file are read correctly, a script's lines are numbered correctly, and each command has the right effect on the settings and on the counts of frames. The proofs take all this as given. So it's only tested that each name is read in full, that every kind of space parts words, and that equal coordinates are read as equal however they're spelled.
- A calibration block is filled until no more fits, each kind has its own calibration blocks, and those come in the right order.
- No block has a needless change of settings, such as a slew after it has settled or for a lone dark, and making a sequence's settings early changes no time.
- The options are read correctly, including the kinds after `--share`.
- The files have the right names, headings and comments, including the line that names a block's needs.
- The gaps between exposures are measured correctly.
- The report's text is right. That covers its times, needs and lost timing, the added overhead, the overheads that match no frame, the missing and unneeded calibrations, and that it names each `at` once, as being in no block.
- The folder gets all of a run's files or none, despite a crash or another run, and it keeps its group and mode.
- Bad input gives exit code 2, and output that fails gives 3.

Besides examples, the tests draw scripts, overheads and kinds to share, with and without `--one-target`, and run the blocks in shuffled order on a separate model of a telescope. They compare every block and every entry of the report with a plain version that shares no code with the program. src/rules.tests has a check for each rule, and src/end_to_end/ has examples of whole runs, by subject.
