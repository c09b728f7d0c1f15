// These tests run the real main on a simulated machine. So do those in end_to_end/, which has a
// file for each subject and uses the helpers here.
import server/scenarios { CommandResult, read_file, run_command, write_file }
import ./samples { point_b, preamble, preamble_with, script_text }

// Runs the scene on a machine that has these commands in night.obs.
pub fn with_script(commands: Str, scene: fn()) {
  scenarios.run(main, autostart: false, files: [("night.obs", script_text(commands))], scene)
}

// This fits in one block by default. A limit of 6m gives four, and the third is withheld.
pub const short_night = "{preamble}; expose 3; inseparable; expose 3; end; filter R; expose"

// Returns the report of a run in which every block is ready.
pub fn report_from(arguments: Str) -> Text {
  ran = run_command(arguments)
  expect ran.exit_code == 0 and ran.stderr == ""
  ran.stdout
}

// Returns the commands of a file on one line, without their comments.
pub fn commands_in(path: Str) -> Text {
  text = read_file(path) else panic("the run wrote no such file")
  text.lines()[1..].map(line => line.cut_text("  # line ").0).join("; ")
}

test "writes the blocks that fit, and reports the one that doesn't" with scenarios {
  with_script(short_night, () => {
    ran = run_command("night.obs --limit 6m --out queue")
    expect ran.exit_code == 1 and ran.stderr == ""
    expect ran.stdout.starts_with("7 science exposures in 4 blocks: 3 ready, 1 withheld.")
    expect ran.stdout.contains(
      "Block 3 is 0:01:49 over the limit: exposures 4-6, inseparable on lines 7-9."
    )
    expect read_file("queue/report.txt") == ran.stdout
    expect read_file("queue/block-003.obs") is none
    expect read_file("queue/block-004.obs") == """
      # Block 4 of 4, which takes 0:03:29.
      point A 01:00:00 -30:00:00
      filter R
      binning 1x1
      readout slow
      exptime 100
      expose 1  # line 11, exposure 7

      """
  })
}

test "the report is the same without --out" with scenarios {
  with_script(short_night, () => {
    preview = run_command("night.obs")
    expect preview.exit_code == 0
    expect run_command("night.obs --out queue") == preview
  })
}

test "the limit is an hour by default" with scenarios {
  with_script(short_night, () => {
    expect report_from("night.obs") == report_from("night.obs --limit 60m")
  })
}

test "bad input is explained, and nothing is written" with scenarios {
  with_script(short_night, () => {
    write_file("bad", "point A 01:00:00 -30:00:00\nexpose\n")
    expect run_command("bad --out queue") == CommandResult {
      exit_code: 2,
      stderr: "blocks: bad:2: no 'filter' line comes before this exposure\n",
    }

    expect run_command("x --out queue")
      == CommandResult { exit_code: 2, stderr: "blocks: \"x\": no such file or folder\n" }
    expect run_command("night.obs --limit 0s --out queue").exit_code == 2
    expect read_file("queue/report.txt") is none
  })
}

test "the observatory's overheads decide what fits" with scenarios {
  with_script(short_night, () => {
    write_file("quick", "point 10\nframe slow 5\n")
    expect run_command("night.obs --limit 6m --overheads quick").exit_code == 0
    expect run_command("night.obs --overheads night.obs").stderr
      .starts_with("blocks: night.obs:1: expected")
  })
}

test "filters whose names differ after a # don't share their flats" with scenarios {
  commands = "binning 1x1; readout slow; exptime 5; filter V#641 #Bessel; flat 3\t# dome; "
    + "point Field#2 00:47:33.1 -25:17:18; exptime 600; expose; filter V#642; expose; #expose"
  with_script(commands, () => {
    expect report_from("night.obs --limit 30m --out q") == """
      2 science exposures in 1 block: 1 ready, 0 withheld. The limit is 0:30:00.

      Blocks
        Block  Status  Exposures  Total    Science  Calibration  Setup    Waits
        1      ready   1-2        0:24:19  0:21:00  0:01:45      0:01:34  0:00:00

      Overhead
                         Total    Science  Calibration  Setup    Waits
        Original script  0:24:19  0:21:00  0:01:45      0:01:34  0:00:00
        Ready blocks     0:24:19  0:21:00  0:01:45      0:01:34  0:00:00
        Added setup and calibration: 0:00:00.

      Calibrations that the script lacks
        No flat matches exposure 2.

      """

    expect report_from("q/block-001.obs --limit 30m") == """
      2 science exposures in 1 block: 1 ready, 0 withheld. The limit is 0:30:00.

      Blocks
        Block  Status  Exposures  Total    Science  Calibration  Setup    Waits
        1      ready   1-2        0:24:19  0:21:00  0:01:45      0:01:34  0:00:00

      Overhead
                         Total    Science  Calibration  Setup    Waits
        Original script  0:24:19  0:21:00  0:01:45      0:01:34  0:00:00
        Ready blocks     0:24:19  0:21:00  0:01:45      0:01:34  0:00:00
        Added setup and calibration: 0:00:00.

      Calibrations that the script lacks
        No flat matches exposure 2.

      """
  })
}

test "a count with a # in it is refused" with scenarios {
  commands = "binning 1x1; readout slow; filter V; exptime 60; point NGC 253 00:47:33.1 -25:17:18; "
    + "expose 3#deep"
  with_script(commands, () => {
    expect run_command("night.obs") == CommandResult {
      exit_code: 2,
      stderr: "blocks: night.obs:6: expected expose [COUNT], from 1 to as many as fit in a day\n",
    }
  })
}

test "flats bring their darks, from before them or else after" with scenarios {
  commands = "binning 1x1; readout slow; filter V; exptime 5; dark 3; flat 3; exptime 8; filter R; "
    + "flat 2; point NGC 253 00:47:33.1 -25:17:18; exptime 600; filter V; expose; filter R; "
    + "expose; dark; exptime 8; dark 2; exptime 5; dark 4"
  with_script(commands, () => {
    expect report_from("night.obs --limit 30m") == """
      2 science exposures in 2 blocks: 2 ready, 0 withheld. The limit is 0:30:00.

      Blocks
        Block  Status  Exposures  Total    Science  Calibration  Setup    Waits
        1      ready   1          0:25:49  0:10:30  0:14:00      0:01:19  0:00:00
        2      ready   2          0:24:51  0:10:30  0:13:02      0:01:19  0:00:00

      Overhead
                         Total    Science  Calibration  Setup    Waits
        Original script  0:41:56  0:21:00  0:18:52      0:02:04  0:00:00
        Ready blocks     0:50:40  0:21:00  0:27:02      0:02:38  0:00:00
        Added setup and calibration: 0:08:44.

      Calibrations that no block needs
        Line 20: dark 4

      Lost timing
        Line 15: exposure 2 followed 1 after 0:00:15, but is now the first in block 2.

      """
  })
}

test "an overhead for a mistyped mode is reported" with scenarios {
  commands =
    "binning 1x1; readout slow; filter V; exptime 600; point NGC 253 00:47:33.1 -25:17:18; "
      + "expose 2; readout fast; binning 2x2; bias"
  overheads = "# Seconds; frame 40; frame Slow 90; frame fast 9; frame fast 2x2 4; "
    + "frame slow 2x2 12; frame 2x2 90"
  with_script(commands, () => {
    write_file("overheads.txt", script_text(overheads))
    expect report_from("night.obs --limit 30m --overheads overheads.txt") == """
      2 science exposures in 1 block: 1 ready, 0 withheld. The limit is 0:30:00.

      Blocks
        Block  Status  Exposures  Total    Science  Calibration  Setup    Waits
        1      ready   1-2        0:22:39  0:21:20  0:00:00      0:01:19  0:00:00

      Overhead
                         Total    Science  Calibration  Setup    Waits
        Original script  0:22:47  0:21:20  0:00:04      0:01:23  0:00:00
        Ready blocks     0:22:39  0:21:20  0:00:00      0:01:19  0:00:00
        Added setup and calibration: -0:00:08.

      Overheads that match no frame
        Line 3 of the overheads: frame Slow
        Line 6 of the overheads: frame slow 2x2
        Line 7 of the overheads: frame 2x2

      Calibrations that the script lacks
        No bias matches exposures 1-2.

      Calibrations that no block needs
        Line 9: bias 1

      """
  })
}

test "an empty or unknown kind to share is refused, and nothing is written" with scenarios {
  with_script(short_night, () => {
    kinds = each("bias,expose", "", ",", "bias,", ",bias", "bias,,dark", "Bias")
    ran = run_command("night.obs --share={kinds} --out queue")
    expect ran.exit_code == 2 and ran.stdout == "" and ran.stderr.starts_with("blocks: --share ")
    expect read_file("queue/report.txt") is none
  })
}

test "a withheld calibration block gets no file, and nor does a block that needs it"
    with scenarios {
  with_script("{preamble}; inseparable; bias 200; end; flat; expose", () => {
    expect run_command("night.obs --share bias,flat --out queue").exit_code == 1
    expect read_file("queue/calibration-001.obs") is none
    expect read_file("queue/calibration-002.obs") is not none
    expect read_file("queue/block-001.obs") is none
  })
}

test "shared calibrations are taken once, in blocks that are scripts of their own" with scenarios {
  commands = "binning 1x1; readout slow; bias 5; exptime 5; filter V; flat 3; filter B; flat 3; "
    + "dark 2; exptime 600; dark 7; point SA92 00:55:09 +00:43:13; filter V; exptime 10; standard; "
    + "point A 01:00:00 -30:00:00; exptime 600; expose 5; point B 02:00:00 -30:00:00; exptime 900; "
    + "expose 3"
  with_script(commands, () => {
    expect report_from("night.obs --share flat,bias,dark --out queue") == """
      8 science exposures in 2 blocks: 2 ready, 0 withheld. The limit is 1:00:00.
      17 shared frames in 4 calibration blocks: 4 ready, 0 withheld.

      Blocks
        Block  Status  Exposures  Total    Science  Calibration  Setup    Waits    Needs
        1      ready   1-5        0:55:29  0:52:30  0:00:40      0:02:19  0:00:00  C1-C4
        2      ready   6-8        0:49:29  0:46:30  0:00:40      0:02:19  0:00:00  C1-C2, C4

      Calibration blocks
        Block  Status  Kind  Frames  Total    Calibration  Setup    Waits
        C1     ready   bias  5       0:02:34  0:02:30      0:00:04  0:00:00
        C2     ready   dark  7       0:53:44  0:53:40      0:00:04  0:00:00
        C3     ready   dark  2       0:21:04  0:21:00      0:00:04  0:00:00
        C4     ready   flat  3       0:02:04  0:01:45      0:00:19  0:00:00

      Overhead
                         Total    Science  Calibration  Setup    Waits
        Original script  3:04:09  1:39:00  1:21:20      0:03:49  0:00:00
        Ready blocks     3:04:24  1:39:00  1:20:15      0:05:09  0:00:00
        Added setup and calibration: 0:00:15.

      Calibrations that the script lacks
        No dark matches exposures 6-8.

      Calibrations that no block needs
        Line 8: flat 3

      Lost timing
        Line 21: exposure 6 followed 5 after 0:01:00, but is now the first in block 2.

      """

    expect report_from("queue/calibration-002.obs") == """
      0 science exposures in 0 blocks: 0 ready, 0 withheld. The limit is 1:00:00.

      Overhead
                         Total    Science  Calibration  Setup    Waits
        Original script  0:53:44  0:00:00  0:53:40      0:00:04  0:00:00
        Ready blocks     0:00:00  0:00:00  0:00:00      0:00:00  0:00:00
        Added setup and calibration: -0:53:44.

      Calibrations that no block needs
        Line 5: dark 2
        Line 7: dark 5

      """

    expect report_from("queue/block-002.obs --limit 40m") == """
      3 science exposures in 2 blocks: 2 ready, 0 withheld. The limit is 0:40:00.

      Blocks
        Block  Status  Exposures  Total    Science  Calibration  Setup    Waits
        1      ready   1-2        0:33:59  0:31:00  0:00:40      0:02:19  0:00:00
        2      ready   3          0:18:29  0:15:30  0:00:40      0:02:19  0:00:00

      Overhead
                         Total    Science  Calibration  Setup    Waits
        Original script  0:49:29  0:46:30  0:00:40      0:02:19  0:00:00
        Ready blocks     0:52:28  0:46:30  0:01:20      0:04:38  0:00:00
        Added setup and calibration: 0:02:59.

      Lost timing
        Line 11: exposure 3 followed 2 at once, but is now the first in block 2.

      """
  })
}

test "a shared sequence keeps its waits, and counts as the last of its kinds" with scenarios {
  commands = "binning 1x1; readout slow; filter V; exptime 100; point A 01:00:00 -30:00:00; "
    + "wait 20; expose; inseparable; wait 300; arc; at 02:00:00; flat 2; end; wait 10; bias 2; "
    + "expose; filter R; flat 2; expose"
  with_script(commands, () => {
    expect report_from("night.obs --share bias,flat,arc") == """
      3 science exposures in 1 block: 1 ready, 0 withheld. The limit is 1:00:00.
      7 shared frames in 3 calibration blocks: 3 ready, 0 withheld.

      Blocks
        Block  Status  Exposures  Total    Science  Calibration  Setup    Waits    Needs
        1      ready   1-3        0:08:34  0:06:30  0:00:00      0:01:34  0:00:30  C1-C3

      Calibration blocks
        Block  Status  Kind  Frames  Total    Calibration  Setup    Waits
        C1     ready   bias  2       0:01:04  0:01:00      0:00:04  0:00:00
        C2     ready   flat  2       0:06:14  0:04:20      0:01:34  0:00:20
        C3     ready   arc   3       0:13:09  0:06:30      0:01:19  0:05:20

      Overhead
                         Total    Science  Calibration  Setup    Waits
        Original script  0:25:24  0:06:30  0:11:50      0:01:34  0:05:30
        Ready blocks     0:29:01  0:06:30  0:11:50      0:04:31  0:06:10
        Added setup and calibration: 0:02:57.

      Calibrations that the script lacks
        No arc matches exposure 3.

      Lost timing
        Line 11: 'at 02:00:00' is in no block.
        Line 14: 'wait 10' isn't copied along with line 8.
        Line 14: 'wait 10' isn't copied along with line 15.
        Line 16: the gap since the last science exposure was at least 0:12:40, and is 0:00:10 in block 1.
        Line 19: the gap since the last science exposure was 0:04:35, and is 0:00:15 in block 1.

      """
  })
}

test "a sequence with science or an unshared kind is copied as before" with scenarios {
  commands = "binning 1x1; readout slow; filter V; exptime 5; dark 2; inseparable; bias 2; flat 2; "
    + "end; filter R; flat 3; point A 01:00:00 -30:00:00; filter V; exptime 300; inseparable; "
    + "expose; arc; end; expose; filter R; expose"
  with_script(commands, () => {
    expect report_from("night.obs --share flat,arc,flat --limit 20m") == """
      3 science exposures in 3 blocks: 3 ready, 0 withheld. The limit is 0:20:00.
      3 shared frames in 1 calibration block: 1 ready, 0 withheld.

      Blocks
        Block  Status  Exposures  Total    Science  Calibration  Setup    Waits    Needs
        1      ready   1          0:15:39  0:05:30  0:08:50      0:01:19  0:00:00  none
        2      ready   2          0:15:39  0:05:30  0:08:50      0:01:19  0:00:00  none
        3      ready   3          0:10:24  0:05:30  0:03:20      0:01:34  0:00:00  C1

      Calibration blocks
        Block  Status  Kind  Frames  Total    Calibration  Setup    Waits
        C1     ready   flat  3       0:02:04  0:01:45      0:00:19  0:00:00

      Overhead
                         Total    Science  Calibration  Setup    Waits
        Original script  0:29:09  0:16:30  0:10:35      0:02:04  0:00:00
        Ready blocks     0:43:46  0:16:30  0:22:45      0:04:31  0:00:00
        Added setup and calibration: 0:14:37.

      Calibrations that the script lacks
        No dark matches exposures 1-3.
        No arc matches exposure 3.

      Lost timing
        Line 19: exposure 2 followed 1 after 0:05:30, but is now the first in block 2.
        Line 21: exposure 3 followed 2 after 0:00:15, but is now the first in block 3.

      """
  })
}

test "exposures that need a withheld calibration block are withheld" with scenarios {
  commands = "binning 1x1; readout slow; bias 2; exptime 300; inseparable; dark 4; end; "
    + "exptime 1500; dark 2; point A 01:00:00 -30:00:00; filter V; exptime 60; expose 2; "
    + "exptime 300; expose 2; exptime 60; expose; exptime 1500; expose"
  with_script(commands, () => {
    ran = run_command("night.obs --share bias,dark --limit 20m")
    expect ran.exit_code == 1 and ran.stderr == ""
    expect ran.stdout == """
      6 science exposures in 5 blocks: 2 ready, 3 withheld. The limit is 0:20:00.
      8 shared frames in 4 calibration blocks: 1 ready, 3 withheld.

      Blocks
        Block  Status    Exposures  Total    Science  Calibration  Setup    Waits    Needs
        1      ready     1-2        0:04:19  0:03:00  0:00:00      0:01:19  0:00:00  C1
        2      WITHHELD  3          0:06:49  0:05:30  0:00:00      0:01:19  0:00:00  C1-C2
        3      WITHHELD  4          0:06:49  0:05:30  0:00:00      0:01:19  0:00:00  C1-C2
        4      ready     5          0:02:49  0:01:30  0:00:00      0:01:19  0:00:00  C1
        5      WITHHELD  6          0:26:49  0:25:30  0:00:00      0:01:19  0:00:00  C1, C3-C4

      Calibration blocks
        Block  Status    Kind  Frames  Total    Calibration  Setup    Waits
        C1     ready     bias  2       0:01:04  0:01:00      0:00:04  0:00:00
        C2     WITHHELD  dark  4       0:22:04  0:22:00      0:00:04  0:00:00
        C3     WITHHELD  dark  1       0:25:34  0:25:30      0:00:04  0:00:00
        C4     WITHHELD  dark  1       0:25:34  0:25:30      0:00:04  0:00:00

      Withheld
        Block C2 is 0:02:04 over the limit: 4 frames, inseparable on lines 5-7.
        Block C3 is 0:05:34 over the limit: 1 frame, from line 9.
        Block C4 is 0:05:34 over the limit: 1 frame, from line 9.
        Block 2 needs withheld C2: exposure 3, from line 15.
        Block 3 needs withheld C2: exposure 4, from line 15.
        Block 5 is 0:06:49 over the limit: exposure 6, from line 19.
        Block 5 needs withheld C3-C4: exposure 6, from line 19.

      Overhead
                         Total    Science  Calibration  Setup    Waits
        Original script  1:56:19  0:41:00  1:14:00      0:01:19  0:00:00
        Ready blocks     0:08:12  0:04:30  0:01:00      0:02:42  0:00:00
        Withheld blocks  1:53:39  0:36:30  1:13:00      0:04:09  0:00:00
        Added setup and calibration: 0:05:32, counting the withheld blocks.

      Calibrations that the script lacks
        No dark matches exposures 1-2.
        No dark matches exposure 5.

      Lost timing
        Line 15: exposure 3 followed 2 at once, but is now the first in block 2.
        Line 15: exposure 4 followed 3 at once, but is now the first in block 3.
        Line 17: exposure 5 followed 4 at once, but is now the first in block 4.
        Line 19: exposure 6 followed 5 at once, but is now the first in block 5.

      """
  })
}

test "sharing a kind that the script never takes changes no block" with scenarios {
  commands = "binning 1x1; readout slow; bias 2; point A 01:00:00 -30:00:00; filter V; exptime 60; "
    + "expose; inseparable; wait 30; end; expose"
  with_script(commands, () => {
    expect report_from("night.obs --share arc") == """
      2 science exposures in 1 block: 1 ready, 0 withheld. The limit is 1:00:00.
      0 shared frames in 0 calibration blocks: 0 ready, 0 withheld.

      Blocks
        Block  Status  Exposures  Total    Science  Calibration  Setup    Waits    Needs
        1      ready   1-2        0:05:49  0:03:00  0:01:00      0:01:19  0:00:30  none

      Overhead
                         Total    Science  Calibration  Setup    Waits
        Original script  0:05:49  0:03:00  0:01:00      0:01:19  0:00:30
        Ready blocks     0:05:49  0:03:00  0:01:00      0:01:19  0:00:30
        Added setup and calibration: 0:00:00.

      """
  })
}

test "with --one-target, each target's blocks have their own setup, calibrations and waits"
    with scenarios {
  commands = "binning 1x1; readout slow; bias 4; filter V; exptime 5; flat 2; "
    + "point A 01:00:00 -30:00:00; wait 20; exptime 300; expose 2; "
    + "point B 07:00:00 -30:00:00; wait 20; expose 5; point C 13:00:00 +10:00:00; expose"
  with_script(commands, () => {
    expect report_from("night.obs --one-target --limit 30m --out queue") == """
      8 science exposures in 4 blocks: 4 ready, 0 withheld. The limit is 0:30:00.

      Blocks
        Block  Status  Exposures  Total    Science  Calibration  Setup    Waits
        1      ready   1-2        0:15:49  0:11:00  0:03:10      0:01:19  0:00:20
        2      ready   3-6        0:26:49  0:22:00  0:03:10      0:01:19  0:00:20
        3      ready   7          0:10:19  0:05:30  0:03:10      0:01:19  0:00:20
        4      ready   8          0:09:59  0:05:30  0:03:10      0:01:19  0:00:00

      Overhead
                         Total    Science  Calibration  Setup    Waits
        Original script  0:51:09  0:44:00  0:03:10      0:03:19  0:00:40
        Ready blocks     1:02:56  0:44:00  0:12:40      0:05:16  0:01:00
        Added setup and calibration: 0:11:27.

      Lost timing
        Line 13: exposure 3 followed 2 after 0:01:20, but is now the first in block 2.
        Line 13: exposure 7 followed 6 at once, but is now the first in block 3.
        Line 15: exposure 8 followed 7 after 0:01:00, but is now the first in block 4.

      """

    expect report_from("queue/block-003.obs --one-target") == """
      1 science exposure in 1 block: 1 ready, 0 withheld. The limit is 1:00:00.

      Blocks
        Block  Status  Exposures  Total    Science  Calibration  Setup    Waits
        1      ready   1          0:10:19  0:05:30  0:03:10      0:01:19  0:00:20

      Overhead
                         Total    Science  Calibration  Setup    Waits
        Original script  0:10:19  0:05:30  0:03:10      0:01:19  0:00:20
        Ready blocks     0:10:19  0:05:30  0:03:10      0:01:19  0:00:20
        Added setup and calibration: 0:00:00.

      """
  })
}

test "a target is its coordinates, however they're named, spelled or offset" with scenarios {
  commands = "binning 1x1; readout slow; filter V; exptime 60; "
    + "point NGC 253 00:47:33.10 +25:17:18; expose; offset 600 -600; expose; "
    + "point Sculptor 00:47:33.1 25:17:18.0; expose; point Sculptor 00:47:33.2 +25:17:18; "
    + "expose; wait 200; point NGC 253 00:47:33.1 +25:17:18; expose 2"
  with_script(commands, () => {
    expect report_from("night.obs --one-target") == """
      6 science exposures in 3 blocks: 3 ready, 0 withheld. The limit is 1:00:00.

      Blocks
        Block  Status  Exposures  Total    Science  Calibration  Setup    Waits
        1      ready   1-3        0:06:54  0:04:30  0:00:00      0:02:24  0:00:00
        2      ready   4          0:02:49  0:01:30  0:00:00      0:01:19  0:00:00
        3      ready   5-6        0:04:19  0:03:00  0:00:00      0:01:19  0:00:00

      Overhead
                         Total    Science  Calibration  Setup    Waits
        Original script  0:16:44  0:09:00  0:00:00      0:04:24  0:03:20
        Ready blocks     0:14:02  0:09:00  0:00:00      0:05:02  0:00:00
        Added setup and calibration: 0:00:38.

      Calibrations that the script lacks
        The script takes none at all, so its blocks have none.

      Lost timing
        Line 12: exposure 4 followed 3 after 0:01:00, but is now the first in block 2.
        Line 13: 'wait 200' is in no block.
        Line 15: exposure 5 followed 4 after 0:04:20, but is now the first in block 3.

      """
  })
}

test "a standard elsewhere doesn't end a target's block, and arcs are shared as before"
    with scenarios {
  commands = "binning 1x1; readout slow; bias 3; filter G600; exptime 20; "
    + "point A 01:00:00 -30:00:00; arc; exptime 600; expose; point S 01:30:00 -10:00:00; "
    + "wait 30; exptime 20; standard; point A 01:00:00 -30:00:00; exptime 600; expose; "
    + "point B 09:00:00 -30:00:00; exptime 20; arc; exptime 600; expose"
  with_script(commands, () => {
    expect report_from("night.obs --share bias,arc --one-target") == """
      3 science exposures in 2 blocks: 2 ready, 0 withheld. The limit is 1:00:00.
      5 shared frames in 2 calibration blocks: 2 ready, 0 withheld.

      Blocks
        Block  Status  Exposures  Total    Science  Calibration  Setup    Waits    Needs
        1      ready   1-2        0:25:39  0:21:00  0:00:50      0:03:19  0:00:30  C1-C2
        2      ready   3          0:14:09  0:10:30  0:00:50      0:02:19  0:00:30  C1-C2

      Calibration blocks
        Block  Status  Kind  Frames  Total    Calibration  Setup    Waits
        C1     ready   bias  3       0:01:34  0:01:30      0:00:04  0:00:00
        C2     ready   arc   2       0:03:59  0:01:40      0:02:19  0:00:00

      Overhead
                         Total    Science  Calibration  Setup    Waits
        Original script  0:40:19  0:31:30  0:04:00      0:04:19  0:00:30
        Ready blocks     0:45:21  0:31:30  0:04:50      0:08:01  0:01:00
        Added setup and calibration: 0:04:32.

      Lost timing
        Line 21: exposure 3 followed 2 after 0:01:50, but is now the first in block 2.

      """
  })
}

test "a withheld exposure parts a target's blocks, and a slew without science doesn't"
    with scenarios {
  commands = "binning 1x1; readout slow; filter V; exptime 60; point A 01:00:00 -30:00:00; "
    + "expose; point B 05:00:00 -30:00:00; expose; exptime 900; expose; exptime 60; "
    + "expose; point C 09:00:00 -30:00:00; point B 05:00:00 -30:00:00; expose"
  with_script(commands, () => {
    ran = run_command("night.obs --limit 10m --one-target")
    expect ran.exit_code == 1 and ran.stderr == ""
    expect ran.stdout == """
      5 science exposures in 4 blocks: 3 ready, 1 withheld. The limit is 0:10:00.

      Blocks
        Block  Status    Exposures  Total    Science  Calibration  Setup    Waits
        1      ready     1          0:02:49  0:01:30  0:00:00      0:01:19  0:00:00
        2      ready     2          0:02:49  0:01:30  0:00:00      0:01:19  0:00:00
        3      WITHHELD  3          0:16:49  0:15:30  0:00:00      0:01:19  0:00:00
        4      ready     4-5        0:04:19  0:03:00  0:00:00      0:01:19  0:00:00

      Withheld
        Block 3 is 0:06:49 over the limit: exposure 3, from line 10.

      Overhead
                         Total    Science  Calibration  Setup    Waits
        Original script  0:25:49  0:21:30  0:00:00      0:04:19  0:00:00
        Ready blocks     0:09:57  0:06:00  0:00:00      0:03:57  0:00:00
        Withheld blocks  0:16:49  0:15:30  0:00:00      0:01:19  0:00:00
        Added setup and calibration: 0:00:57, counting the withheld blocks.

      Calibrations that the script lacks
        The script takes none at all, so its blocks have none.

      Lost timing
        Line 8: exposure 2 followed 1 after 0:01:00, but is now the first in block 2.
        Line 10: exposure 3 followed 2 at once, but is now the first in block 3.
        Line 12: exposure 4 followed 3 at once, but is now the first in block 4.
        Line 15: the gap since the last science exposure was 0:02:00, and is 0:00:00 in block 4.

      """
  })
}

test "a block doesn't put off a slew or a filter past a dark in its sequence" with scenarios {
  commands = "{preamble_with(exptime: 60)}; inseparable; dark; expose; end; {point_b}; "
    + "inseparable; expose; offset 5 0; filter R; exptime 30; dark; offset 9 0; expose; end"
  with_script(commands, () => {
    expect report_from("night.obs --one-target --out queue") == """
      3 science exposures in 2 blocks: 2 ready, 0 withheld. The limit is 1:00:00.

      Blocks
        Block  Status  Exposures  Total    Science  Calibration  Setup    Waits
        1      ready   1          0:04:19  0:01:30  0:01:30      0:01:19  0:00:00
        2      ready   2-3        0:06:39  0:02:30  0:02:30      0:01:39  0:00:00

      Overhead
                         Total    Science  Calibration  Setup    Waits
        Original script  0:09:14  0:04:00  0:02:30      0:02:44  0:00:00
        Ready blocks     0:10:58  0:04:00  0:04:00      0:02:58  0:00:00
        Added setup and calibration: 0:01:44.

      Lost timing
        Line 12: exposure 2 followed 1 after 0:01:00, but is now the first in block 2.
        Line 18: the gap since the last science exposure was 0:01:25, and is 0:01:20 in block 2.

      """

    expect commands_in("queue/block-001.obs")
      == "inseparable; point A 01:00:00 -30:00:00; filter V; binning 1x1; readout slow; "
        + "exptime 60; dark 1; expose 1; end"
    expect commands_in("queue/block-002.obs")
      == "binning 1x1; readout slow; exptime 60; dark 1; inseparable; {point_b}; "
        + "filter V; expose 1; filter R; exptime 30; dark 1; offset 9 0; expose 1; end"
  })
}

test "with --one-target, a sequence with several targets doesn't join the visits around it"
    with scenarios {
  commands = "{preamble_with(exptime: 60)}; expose 9; inseparable; expose; {point_b}; expose; end; "
    + "expose 9; inseparable; expose; point C 15:00:00 -10:00:00; expose; {point_b}; expose; end; "
    + "expose; inseparable; expose; offset 5 0; expose; end"
  with_script(commands, () => {
    expect report_from("night.obs --one-target") == """
      26 science exposures in 5 blocks: 5 ready, 0 withheld. The limit is 1:00:00.

      Blocks
        Block  Status  Exposures  Total    Science  Calibration  Setup    Waits
        1      ready   1-9        0:14:49  0:13:30  0:00:00      0:01:19  0:00:00
        2      ready   10-11      0:05:19  0:03:00  0:00:00      0:02:19  0:00:00
        3      ready   12-20      0:14:49  0:13:30  0:00:00      0:01:19  0:00:00
        4      ready   21-23      0:07:49  0:04:30  0:00:00      0:03:19  0:00:00
        5      ready   24-26      0:05:54  0:04:30  0:00:00      0:01:24  0:00:00

      Overhead
                         Total    Science  Calibration  Setup    Waits
        Original script  0:43:24  0:39:00  0:00:00      0:04:24  0:00:00
        Ready blocks     0:48:40  0:39:00  0:00:00      0:09:40  0:00:00
        Added setup and calibration: 0:05:16.

      Calibrations that the script lacks
        The script takes none at all, so its blocks have none.

      Lost timing
        Line 8: exposure 10 followed 9 at once, but is now the first in block 2.
        Line 12: exposure 12 followed 11 at once, but is now the first in block 3.
        Line 14: exposure 21 followed 20 at once, but is now the first in block 4.
        Line 20: exposure 24 followed 23 at once, but is now the first in block 5.

      """
  })
}

test "pasted spaces are ordinary spaces, in a script and in its overheads" with scenarios {
  commands = "binning 1x1; readout slow; exptime 60; filter V; flat; "
    + "point NGC\u{a0}253\u{2003}00:47:33.1 -25:17:18; filter V\u{a0}#green; "
    + "\u{feff}expose\u{202f}2\u{200b}; filter V\u{2060}; \u{3000}expose"
  with_script(commands, () => {
    write_file("overheads.txt", "frame slow\u{a0}10\u{a0}# measured\n")
    expect report_from("night.obs --overheads overheads.txt --out queue") == """
      3 science exposures in 1 block: 1 ready, 0 withheld. The limit is 1:00:00.

      Blocks
        Block  Status  Exposures  Total    Science  Calibration  Setup    Waits
        1      ready   1-3        0:05:59  0:03:30  0:01:10      0:01:19  0:00:00

      Overhead
                         Total    Science  Calibration  Setup    Waits
        Original script  0:05:59  0:03:30  0:01:10      0:01:19  0:00:00
        Ready blocks     0:05:59  0:03:30  0:01:10      0:01:19  0:00:00
        Added setup and calibration: 0:00:00.

      """

    expect commands_in("queue/block-001.obs")
      == "filter V; binning 1x1; readout slow; exptime 60; flat 1; "
        + "point NGC 253 00:47:33.1 -25:17:18; expose 2; expose 1"
  })
}

test "a filter's name with a no-break space in it is refused" with scenarios {
  commands = "{preamble_with(exptime: 60)}; filter H\u{a0}alpha; expose"
  with_script(commands, () => {
    expect run_command("night.obs")
      == CommandResult { exit_code: 2, stderr: "blocks: night.obs:6: expected filter NAME\n" }
  })
}
