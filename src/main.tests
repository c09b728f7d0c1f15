// These tests run the real main on a simulated machine. So do those in end_to_end/, which has a
// file for each subject and uses the helpers here.
import server/scenarios { CommandResult, read_file, run_command, write_file }
import ./samples { point_b, preamble, preamble_with, script_text }

// Runs the scene on a machine that has these commands in night.obs.
pub fn with_script(commands: Str, scene: fn()) {
  scenarios.run(main, autostart: false, files: [("night.obs", script_text(commands))], scene)
}

// This fits in one block by default. A limit of 6m gives four, and the third is withheld.
pub const short_night = "{preamble}; expose 3; inseparable; expose 3; end; filter R; expose"

// Returns the report of a run in which every block is ready.
pub fn report_from(arguments: Str) -> Text {
  ran = run_command(arguments)
  expect ran.exit_code == 0 and ran.stderr == ""
  ran.stdout
}

// Returns the commands of a file on one line, without their comments.
pub fn commands_in(path: Str) -> Text {
  text = read_file(path) else panic("the run wrote no such file")
  text.lines()[1..].map(line => line.cut_text("  # line ").0).join("; ")
}

test "writes the blocks that fit, and reports the one that doesn't" with scenarios {
  with_script(short_night, () => {
    ran = run_command("night.obs --limit 6m --out queue")
    expect ran.exit_code == 1 and ran.stderr == ""
    expect ran.stdout.starts_with("7 science exposures in 4 blocks: 3 ready, 1 withheld.")
    expect ran.stdout.contains(
      "Block 3 is 0:01:49 over the limit: exposures 4-6, inseparable on lines 7-9."
    )
    expect read_file("queue/report.txt") == ran.stdout
    expect read_file("queue/block-003.obs") is none
    expect read_file("queue/block-004.obs") == """
      # Block 4 of 4, which takes 0:03:29.
      point A 01:00:00 -30:00:00
      filter R
      binning 1x1
      readout slow
      exptime 100
      expose 1  # line 11, exposure 7

      """
  })
}

test "the report is the same without --out" with scenarios {
  with_script(short_night, () => {
    preview = run_command("night.obs")
    expect preview.exit_code == 0
    expect run_command("night.obs --out queue") == preview
  })
}

test "the limit is an hour by default" with scenarios {
  with_script(short_night, () => {
    expect report_from("night.obs") == report_from("night.obs --limit 60m")
  })
}

test "bad input is explained, and nothing is written" with scenarios {
  with_script(short_night, () => {
    write_file("bad", "point A 01:00:00 -30:00:00\nexpose\n")
    expect run_command("bad --out queue") == CommandResult {
      exit_code: 2,
      stderr: "blocks: bad:2: no 'filter' line comes before this exposure\n",
    }

    expect run_command("x --out queue")
      == CommandResult { exit_code: 2, stderr: "blocks: \"x\": no such file or folder\n" }
    expect run_command("night.obs --limit 0s --out queue").exit_code == 2
    expect read_file("queue/report.txt") is none
  })
}

test "the observatory's overheads decide what fits" with scenarios {
  with_script(short_night, () => {
    write_file("quick", "point 10\nframe slow 5\n")
    expect run_command("night.obs --limit 6m --overheads quick").exit_code == 0
    expect run_command("night.obs --overheads night.obs").stderr
      .starts_with("blocks: night.obs:1: expected")
  })
}

test "filters whose names differ after a # don't share their flats" with scenarios {
  commands = "binning 1x1; readout slow; exptime 5; filter V#641 #Bessel; flat 3\t# dome; "
    + "point Field#2 00:47:33.1 -25:17:18; exptime 600; expose; filter V#642; expose; #expose"
  with_script(commands, () => {
    expect report_from("night.obs --limit 30m --out q") == """
      2 science exposures in 1 block: 1 ready, 0 withheld. The limit is 0:30:00.

      Blocks
        Block  Status  Exposures  Total    Science  Calibration  Setup    Waits
        1      ready   1-2        0:24:19  0:21:00  0:01:45      0:01:34  0:00:00

      Overhead
                         Total    Science  Calibration  Setup    Waits
        Original script  0:24:19  0:21:00  0:01:45      0:01:34  0:00:00
        Ready blocks     0:24:19  0:21:00  0:01:45      0:01:34  0:00:00
        Added setup and calibration: 0:00:00.

      Calibrations that the script lacks
        No flat matches exposure 2.

      """

    expect report_from("q/block-001.obs --limit 30m") == """
      2 science exposures in 1 block: 1 ready, 0 withheld. The limit is 0:30:00.

      Blocks
        Block  Status  Exposures  Total    Science  Calibration  Setup    Waits
        1      ready   1-2        0:24:19  0:21:00  0:01:45      0:01:34  0:00:00

      Overhead
                         Total    Science  Calibration  Setup    Waits
        Original script  0:24:19  0:21:00  0:01:45      0:01:34  0:00:00
        Ready blocks     0:24:19  0:21:00  0:01:45      0:01:34  0:00:00
        Added setup and calibration: 0:00:00.

      Calibrations that the script lacks
        No flat matches exposure 2.

      """
  })
}

test "a count with a # in it is refused" with scenarios {
  commands = "binning 1x1; readout slow; filter V; exptime 60; point NGC 253 00:47:33.1 -25:17:18; "
    + "expose 3#deep"
  with_script(commands, () => {
    expect run_command("night.obs") == CommandResult {
      exit_code: 2,
      stderr: "blocks: night.obs:6: expected expose [COUNT], from 1 to as many as fit in a day\n",
    }
  })
}

test "flats bring their darks, from before them or else after" with scenarios {
  commands = "binning 1x1; readout slow; filter V; exptime 5; dark 3; flat 3; exptime 8; filter R; "
    + "flat 2; point NGC 253 00:47:33.1 -25:17:18; exptime 600; filter V; expose; filter R; "
    + "expose; dark; exptime 8; dark 2; exptime 5; dark 4"
  with_script(commands, () => {
    expect report_from("night.obs --limit 30m") == """
      2 science exposures in 2 blocks: 2 ready, 0 withheld. The limit is 0:30:00.

      Blocks
        Block  Status  Exposures  Total    Science  Calibration  Setup    Waits
        1      ready   1          0:25:49  0:10:30  0:14:00      0:01:19  0:00:00
        2      ready   2          0:24:51  0:10:30  0:13:02      0:01:19  0:00:00

      Overhead
                         Total    Science  Calibration  Setup    Waits
        Original script  0:41:56  0:21:00  0:18:52      0:02:04  0:00:00
        Ready blocks     0:50:40  0:21:00  0:27:02      0:02:38  0:00:00
        Added setup and calibration: 0:08:44.

      Calibrations that no block needs
        Line 20: dark 4

      Lost timing
        Line 15: exposure 2 followed 1 after 0:00:15, but is now the first in block 2.

      """
  })
}

test "an overhead for a mistyped mode is reported" with scenarios {
  commands =
    "binning 1x1; readout slow; filter V; exptime 600; point NGC 253 00:47:33.1 -25:17:18; "
      + "expose 2; readout fast; binning 2x2; bias"
  overheads = "# Seconds; frame 40; frame Slow 90; frame fast 9; frame fast 2x2 4; "
    + "frame slow 2x2 12; frame 2x2 90"
  with_script(commands, () => {
    write_file("overheads.txt", script_text(overheads))
    expect report_from("night.obs --limit 30m --overheads overheads.txt") == """
      2 science exposures in 1 block: 1 ready, 0 withheld. The limit is 0:30:00.

      Blocks
        Block  Status  Exposures  Total    Science  Calibration  Setup    Waits
        1      ready   1-2        0:22:39  0:21:20  0:00:00      0:01:19  0:00:00

      Overhead
                         Total    Science  Calibration  Setup    Waits
        Original script  0:22:47  0:21:20  0:00:04      0:01:23  0:00:00
        Ready blocks     0:22:39  0:21:20  0:00:00      0:01:19  0:00:00
        Added setup and calibration: -0:00:08.

      Overheads that match no frame
        Line 3 of the overheads: frame Slow
        Line 6 of the overheads: frame slow 2x2
        Line 7 of the overheads: frame 2x2

      Calibrations that the script lacks
        No bias matches exposures 1-2.

      Calibrations that no block needs
        Line 9: bias 1

      """
  })
}

test "a block doesn't put off a slew or a filter past a dark in its sequence" with scenarios {
  commands = "{preamble_with(exptime: 60)}; inseparable; dark; expose; end; {point_b}; "
    + "inseparable; expose; offset 5 0; filter R; exptime 30; dark; offset 9 0; expose; end"
  with_script(commands, () => {
    expect report_from("night.obs --one-target --out queue") == """
      3 science exposures in 2 blocks: 2 ready, 0 withheld. The limit is 1:00:00.

      Blocks
        Block  Status  Exposures  Total    Science  Calibration  Setup    Waits
        1      ready   1          0:04:19  0:01:30  0:01:30      0:01:19  0:00:00
        2      ready   2-3        0:06:39  0:02:30  0:02:30      0:01:39  0:00:00

      Overhead
                         Total    Science  Calibration  Setup    Waits
        Original script  0:09:14  0:04:00  0:02:30      0:02:44  0:00:00
        Ready blocks     0:10:58  0:04:00  0:04:00      0:02:58  0:00:00
        Added setup and calibration: 0:01:44.

      Lost timing
        Line 12: exposure 2 followed 1 after 0:01:00, but is now the first in block 2.
        Line 18: the gap since the last science exposure was 0:01:25, and is 0:01:20 in block 2.

      """

    expect commands_in("queue/block-001.obs")
      == "inseparable; point A 01:00:00 -30:00:00; filter V; binning 1x1; readout slow; "
        + "exptime 60; dark 1; expose 1; end"
    expect commands_in("queue/block-002.obs")
      == "binning 1x1; readout slow; exptime 60; dark 1; inseparable; {point_b}; "
        + "filter V; expose 1; filter R; exptime 30; dark 1; offset 9 0; expose 1; end"
  })
}

test "pasted spaces are ordinary spaces, in a script and in its overheads" with scenarios {
  commands = "binning 1x1; readout slow; exptime 60; filter V; flat; "
    + "point NGC\u{a0}253\u{2003}00:47:33.1 -25:17:18; filter V\u{a0}#green; "
    + "\u{feff}expose\u{202f}2\u{200b}; filter V\u{2060}; \u{3000}expose"
  with_script(commands, () => {
    write_file("overheads.txt", "frame slow\u{a0}10\u{a0}# measured\n")
    expect report_from("night.obs --overheads overheads.txt --out queue") == """
      3 science exposures in 1 block: 1 ready, 0 withheld. The limit is 1:00:00.

      Blocks
        Block  Status  Exposures  Total    Science  Calibration  Setup    Waits
        1      ready   1-3        0:05:59  0:03:30  0:01:10      0:01:19  0:00:00

      Overhead
                         Total    Science  Calibration  Setup    Waits
        Original script  0:05:59  0:03:30  0:01:10      0:01:19  0:00:00
        Ready blocks     0:05:59  0:03:30  0:01:10      0:01:19  0:00:00
        Added setup and calibration: 0:00:00.

      """

    expect commands_in("queue/block-001.obs")
      == "filter V; binning 1x1; readout slow; exptime 60; flat 1; "
        + "point NGC 253 00:47:33.1 -25:17:18; expose 2; expose 1"
  })
}

test "a filter's name with a no-break space in it is refused" with scenarios {
  commands = "{preamble_with(exptime: 60)}; filter H\u{a0}alpha; expose"
  with_script(commands, () => {
    expect run_command("night.obs")
      == CommandResult { exit_code: 2, stderr: "blocks: night.obs:6: expected filter NAME\n" }
  })
}
