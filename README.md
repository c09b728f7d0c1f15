# blocks

Cuts a night-long telescope script into self-contained observing blocks that a queue can run in any order. Each block gets the settings and calibrations that its exposures used to inherit. A report gives the added overhead, the lost timing, and any block that was withheld because it can't fit the time limit.

## Running it

    stet build
    tmp/main examples/night.obs --limit 1h --overheads examples/overheads.txt --out tmp/queue

This prints the report, and writes `block-001.obs`, `block-002.obs` and `report.txt`. Block 3, a long transit, is withheld and gets no file.

The limit is an hour by default. `--out` names a new or empty folder, inside one that exists, and without it nothing is written. The exit code is 0 if every block is ready, 1 if some were withheld, 2 for bad input, and 3 if the output couldn't be written.

## Scripts

A script is UTF-8 text with one command on each line, and `#` begins a comment. Blocks are written in the same language, with comments that lead back to the original lines.

| Command | Meaning |
|-|-|
| `point NGC 253 00:47:33.1 -25:17:18` | Slew to a target, and clear the offset |
| `offset 15 -10` | Arcseconds east and north of the pointing (not of the last offset) |
| `filter V`, `binning 2x2`, `readout slow` | Set up the instrument |
| `exptime 300` | Seconds for each frame |
| `expose 3` | Take science exposures, or one if there's no count |
| `bias`, `dark`, `flat`, `arc`, `standard` | Take calibration exposures, with a count in the same way |
| `wait 20` | Wait for some seconds |
| `at 01:30:00` | Wait for a time of day. A queue can't, so no block has this line, and it's reported as lost |
| `inseparable` … `end` | Never cut between these two lines |

Settings carry forward. An exposure is refused if it depends on one that was never set.

Blocks are filled in the script's order, and a cut may fall between any two science exposures outside an inseparable sequence. Of each kind of calibration, an exposure gets the latest matching set before it, or else the first after it. If the script takes that kind but has no match, the report says so, and the block is still written.

| Calibration | Has to match in |
|-|-|
| bias | binning and readout |
| dark | those, and exposure time |
| flat, standard | binning, readout and filter |
| arc | the same, and one at the same coordinates is preferred |

## Overheads

Durations are estimates, so give your telescope's own figures, as [examples/overheads.txt](examples/overheads.txt) does. The defaults, in seconds, are `point 60`, `offset 5`, `filter 15`, `binning 2` and `readout 2` to change a setting, and `frame 30` to read out a frame. `frame` may also name a readout mode, and after it a binning.

## What's checked

**Proved,** for the commands of every script that's accepted:
- Every science exposure is in exactly one block, ready or withheld.
- It's taken there with exactly its original settings, whatever state the telescope starts in.
- No cut falls between two science exposures of an inseparable sequence.
- No block has a command that waits for a time of day.
- A block gets a file just when its estimated time is within the limit, and one that's over has no permitted cut inside it.

**Only tested,** by examples and by running the blocks of generated scripts in shuffled order on a separate model of a telescope:
- Reading and writing the text, and what each command does to the settings, which the proofs take as given.
- The code that joins the proved steps together, and names the files.
- The estimates of time.
- Choosing calibrations, their settings, and keeping a sequence's calibrations and waits with it.
- The report, including that it names each `at` once, as being in no block.
- That the folder gets all of a run's files or none, despite a crash or another run.
