// How a script and an overheads file are read, and what's refused.
import server/scenarios { CommandResult, read_file, run_command, write_file }
import ../main { commands_in, report_from, short_night, with_script }
import ../samples { preamble_with, script_text }

test "bad input is explained, and nothing is written" with scenarios {
  with_script(short_night, () => {
    write_file("bad", "point A 01:00:00 -30:00:00\nexpose\n")
    expect run_command("bad --out queue") == CommandResult {
      exit_code: 2,
      stderr: "blocks: bad:2: no 'filter' line comes before this exposure\n",
    }

    expect run_command("x --out queue")
      == CommandResult { exit_code: 2, stderr: "blocks: \"x\": no such file or folder\n" }
    expect run_command("night.obs --limit 0s --out queue").exit_code == 2
    expect read_file("queue/report.txt") is none
  })
}

test "a sequence without an end is refused" with scenarios {
  commands = "{preamble_with(exptime: 60)}; inseparable; expose 2"
  with_script(commands, () => {
    expect run_command("night.obs")
      == CommandResult { exit_code: 2, stderr: "blocks: night.obs:6: this sequence has no 'end'\n" }
  })
}

test "a line that would take more than a day is refused" with scenarios {
  commands = "{preamble_with(exptime: 60)}; expose 961"
  with_script(commands, () => {
    expect run_command("night.obs") == CommandResult {
      exit_code: 2,
      stderr: "blocks: night.obs:6: this line would take more than a day\n",
    }
  })
}

test "filters whose names differ after a # don't share their flats" with scenarios {
  commands = "binning 1x1; readout slow; exptime 5; filter V#641 #Bessel; flat 3\t# dome; "
    + "point Field#2 00:47:33.1 -25:17:18; exptime 600; expose; filter V#642; expose; #expose"
  with_script(commands, () => {
    expect report_from("night.obs --limit 30m --out q") == """
      2 science exposures in 1 block: 1 ready, 0 withheld. The limit is 0:30:00.

      Blocks
        Block  Status  Exposures  Total    Science  Calibration  Setup    Waits
        1      ready   1-2        0:24:19  0:21:00  0:01:45      0:01:34  0:00:00

      Overhead
                         Total    Science  Calibration  Setup    Waits
        Original script  0:24:19  0:21:00  0:01:45      0:01:34  0:00:00
        Ready blocks     0:24:19  0:21:00  0:01:45      0:01:34  0:00:00
        Added setup and calibration: 0:00:00.

      Calibrations that the script lacks
        No flat matches exposure 2.

      """

    expect report_from("q/block-001.obs --limit 30m") == """
      2 science exposures in 1 block: 1 ready, 0 withheld. The limit is 0:30:00.

      Blocks
        Block  Status  Exposures  Total    Science  Calibration  Setup    Waits
        1      ready   1-2        0:24:19  0:21:00  0:01:45      0:01:34  0:00:00

      Overhead
                         Total    Science  Calibration  Setup    Waits
        Original script  0:24:19  0:21:00  0:01:45      0:01:34  0:00:00
        Ready blocks     0:24:19  0:21:00  0:01:45      0:01:34  0:00:00
        Added setup and calibration: 0:00:00.

      Calibrations that the script lacks
        No flat matches exposure 2.

      """
  })
}

test "a count with a # in it is refused" with scenarios {
  commands = "binning 1x1; readout slow; filter V; exptime 60; point NGC 253 00:47:33.1 -25:17:18; "
    + "expose 3#deep"
  with_script(commands, () => {
    expect run_command("night.obs") == CommandResult {
      exit_code: 2,
      stderr: "blocks: night.obs:6: expected expose [COUNT], from 1 to as many as fit in a day\n",
    }
  })
}

test "pasted spaces are ordinary spaces, in a script and in its overheads" with scenarios {
  commands = "binning 1x1; readout slow; exptime 60; filter V; flat; "
    + "point NGC\u{a0}253\u{2003}00:47:33.1 -25:17:18; filter V\u{a0}#green; "
    + "\u{feff}expose\u{202f}2\u{200b}; filter V\u{2060}; \u{3000}expose"
  with_script(commands, () => {
    write_file("overheads.txt", "frame slow\u{a0}10\u{a0}# measured\n")
    expect report_from("night.obs --overheads overheads.txt --out queue") == """
      3 science exposures in 1 block: 1 ready, 0 withheld. The limit is 1:00:00.

      Blocks
        Block  Status  Exposures  Total    Science  Calibration  Setup    Waits
        1      ready   1-3        0:05:59  0:03:30  0:01:10      0:01:19  0:00:00

      Overhead
                         Total    Science  Calibration  Setup    Waits
        Original script  0:05:59  0:03:30  0:01:10      0:01:19  0:00:00
        Ready blocks     0:05:59  0:03:30  0:01:10      0:01:19  0:00:00
        Added setup and calibration: 0:00:00.

      """

    expect commands_in("queue/block-001.obs")
      == "filter V; binning 1x1; readout slow; exptime 60; flat 1; "
        + "point NGC 253 00:47:33.1 -25:17:18; expose 2; expose 1"
  })
}

test "a filter's name with a no-break space in it is refused" with scenarios {
  commands = "{preamble_with(exptime: 60)}; filter H\u{a0}alpha; expose"
  with_script(commands, () => {
    expect run_command("night.obs")
      == CommandResult { exit_code: 2, stderr: "blocks: night.obs:6: expected filter NAME\n" }
  })
}

test "the observatory's overheads decide what fits" with scenarios {
  with_script(short_night, () => {
    write_file("quick", "point 10\nframe slow 5\n")
    expect run_command("night.obs --limit 6m --overheads quick").exit_code == 0
    expect run_command("night.obs --overheads night.obs").stderr
      .starts_with("blocks: night.obs:1: expected")
  })
}

test "an overhead for a mistyped mode is reported" with scenarios {
  commands =
    "binning 1x1; readout slow; filter V; exptime 600; point NGC 253 00:47:33.1 -25:17:18; "
      + "expose 2; readout fast; binning 2x2; bias"
  overheads = "# Seconds; frame 40; frame Slow 90; frame fast 9; frame fast 2x2 4; "
    + "frame slow 2x2 12; frame 2x2 90"
  with_script(commands, () => {
    write_file("overheads.txt", script_text(overheads))
    expect report_from("night.obs --limit 30m --overheads overheads.txt") == """
      2 science exposures in 1 block: 1 ready, 0 withheld. The limit is 0:30:00.

      Blocks
        Block  Status  Exposures  Total    Science  Calibration  Setup    Waits
        1      ready   1-2        0:22:39  0:21:20  0:00:00      0:01:19  0:00:00

      Overhead
                         Total    Science  Calibration  Setup    Waits
        Original script  0:22:47  0:21:20  0:00:04      0:01:23  0:00:00
        Ready blocks     0:22:39  0:21:20  0:00:00      0:01:19  0:00:00
        Added setup and calibration: -0:00:08.

      Overheads that match no frame
        Line 3 of the overheads: frame Slow
        Line 6 of the overheads: frame slow 2x2
        Line 7 of the overheads: frame 2x2

      Calibrations that the script lacks
        No bias matches exposures 1-2.

      Calibrations that no block needs
        Line 9: bias 1

      """
  })
}
