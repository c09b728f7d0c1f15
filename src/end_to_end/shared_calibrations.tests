// With --share, some calibrations are taken once, in blocks of their own.
import server/scenarios { read_file, run_command }
import ../main { report_from, short_night, with_script }
import ../samples { point_a, preamble }

test "shared calibrations are taken once, in blocks that are scripts of their own" with scenarios {
  commands = "binning 1x1; readout slow; bias 5; exptime 5; filter V; flat 3; filter B; flat 3; "
    + "dark 2; exptime 600; dark 7; point SA92 00:55:09 +00:43:13; filter V; exptime 10; standard; "
    + "point A 01:00:00 -30:00:00; exptime 600; expose 5; point B 02:00:00 -30:00:00; exptime 900; "
    + "expose 3"
  with_script(commands, () => {
    expect report_from("night.obs --share flat,bias,dark --out queue") == """
      8 science exposures in 2 blocks: 2 ready, 0 withheld. The limit is 1:00:00.
      17 shared frames in 4 calibration blocks: 4 ready, 0 withheld.

      Blocks
        Block  Status  Exposures  Total    Science  Calibration  Setup    Waits    Needs
        1      ready   1-5        0:55:29  0:52:30  0:00:40      0:02:19  0:00:00  C1-C4
        2      ready   6-8        0:49:29  0:46:30  0:00:40      0:02:19  0:00:00  C1-C2, C4

      Calibration blocks
        Block  Status  Kind  Frames  Total    Calibration  Setup    Waits
        C1     ready   bias  5       0:02:34  0:02:30      0:00:04  0:00:00
        C2     ready   dark  7       0:53:44  0:53:40      0:00:04  0:00:00
        C3     ready   dark  2       0:21:04  0:21:00      0:00:04  0:00:00
        C4     ready   flat  3       0:02:04  0:01:45      0:00:19  0:00:00

      Overhead
                         Total    Science  Calibration  Setup    Waits
        Original script  3:04:09  1:39:00  1:21:20      0:03:49  0:00:00
        Ready blocks     3:04:24  1:39:00  1:20:15      0:05:09  0:00:00
        Added setup and calibration: 0:00:15.

      Calibrations that the script lacks
        No dark matches exposures 6-8.

      Calibrations that no block needs
        Line 8: flat 3

      Lost timing
        Line 21: exposure 6 followed 5 after 0:01:00, but is now the first in block 2.

      """

    expect report_from("queue/calibration-002.obs") == """
      0 science exposures in 0 blocks: 0 ready, 0 withheld. The limit is 1:00:00.

      Overhead
                         Total    Science  Calibration  Setup    Waits
        Original script  0:53:44  0:00:00  0:53:40      0:00:04  0:00:00
        Ready blocks     0:00:00  0:00:00  0:00:00      0:00:00  0:00:00
        Added setup and calibration: -0:53:44.

      Calibrations that no block needs
        Line 5: dark 2
        Line 7: dark 5

      """

    expect report_from("queue/block-002.obs --limit 40m") == """
      3 science exposures in 2 blocks: 2 ready, 0 withheld. The limit is 0:40:00.

      Blocks
        Block  Status  Exposures  Total    Science  Calibration  Setup    Waits
        1      ready   1-2        0:33:59  0:31:00  0:00:40      0:02:19  0:00:00
        2      ready   3          0:18:29  0:15:30  0:00:40      0:02:19  0:00:00

      Overhead
                         Total    Science  Calibration  Setup    Waits
        Original script  0:49:29  0:46:30  0:00:40      0:02:19  0:00:00
        Ready blocks     0:52:28  0:46:30  0:01:20      0:04:38  0:00:00
        Added setup and calibration: 0:02:59.

      Lost timing
        Line 11: exposure 3 followed 2 at once, but is now the first in block 2.

      """
  })
}

test "a shared sequence keeps its waits, and counts as the last of its kinds" with scenarios {
  commands = "binning 1x1; readout slow; filter V; exptime 100; point A 01:00:00 -30:00:00; "
    + "wait 20; expose; inseparable; wait 300; arc; at 02:00:00; flat 2; end; wait 10; bias 2; "
    + "expose; filter R; flat 2; expose"
  with_script(commands, () => {
    expect report_from("night.obs --share bias,flat,arc") == """
      3 science exposures in 1 block: 1 ready, 0 withheld. The limit is 1:00:00.
      7 shared frames in 3 calibration blocks: 3 ready, 0 withheld.

      Blocks
        Block  Status  Exposures  Total    Science  Calibration  Setup    Waits    Needs
        1      ready   1-3        0:08:34  0:06:30  0:00:00      0:01:34  0:00:30  C1-C3

      Calibration blocks
        Block  Status  Kind  Frames  Total    Calibration  Setup    Waits
        C1     ready   bias  2       0:01:04  0:01:00      0:00:04  0:00:00
        C2     ready   flat  2       0:06:14  0:04:20      0:01:34  0:00:20
        C3     ready   arc   3       0:13:09  0:06:30      0:01:19  0:05:20

      Overhead
                         Total    Science  Calibration  Setup    Waits
        Original script  0:25:24  0:06:30  0:11:50      0:01:34  0:05:30
        Ready blocks     0:29:01  0:06:30  0:11:50      0:04:31  0:06:10
        Added setup and calibration: 0:02:57.

      Calibrations that the script lacks
        No arc matches exposure 3.

      Lost timing
        Line 11: 'at 02:00:00' is in no block.
        Line 14: 'wait 10' isn't copied along with line 8.
        Line 14: 'wait 10' isn't copied along with line 15.
        Line 16: the gap since the last science exposure was at least 0:12:40, and is 0:00:10 in block 1.
        Line 19: the gap since the last science exposure was 0:04:35, and is 0:00:15 in block 1.

      """
  })
}

test "a sequence with science or an unshared kind is copied and not shared" with scenarios {
  commands = "binning 1x1; readout slow; filter V; exptime 5; dark 2; inseparable; bias 2; flat 2; "
    + "end; filter R; flat 3; point A 01:00:00 -30:00:00; filter V; exptime 300; inseparable; "
    + "expose; arc; end; expose; filter R; expose"
  with_script(commands, () => {
    expect report_from("night.obs --share flat,arc,flat --limit 20m") == """
      3 science exposures in 3 blocks: 3 ready, 0 withheld. The limit is 0:20:00.
      3 shared frames in 1 calibration block: 1 ready, 0 withheld.

      Blocks
        Block  Status  Exposures  Total    Science  Calibration  Setup    Waits    Needs
        1      ready   1          0:15:39  0:05:30  0:08:50      0:01:19  0:00:00  none
        2      ready   2          0:15:39  0:05:30  0:08:50      0:01:19  0:00:00  none
        3      ready   3          0:10:24  0:05:30  0:03:20      0:01:34  0:00:00  C1

      Calibration blocks
        Block  Status  Kind  Frames  Total    Calibration  Setup    Waits
        C1     ready   flat  3       0:02:04  0:01:45      0:00:19  0:00:00

      Overhead
                         Total    Science  Calibration  Setup    Waits
        Original script  0:29:09  0:16:30  0:10:35      0:02:04  0:00:00
        Ready blocks     0:43:46  0:16:30  0:22:45      0:04:31  0:00:00
        Added setup and calibration: 0:14:37.

      Calibrations that the script lacks
        No dark matches exposures 1-3.
        No arc matches exposure 3.

      Lost timing
        Line 19: exposure 2 followed 1 after 0:05:30, but is now the first in block 2.
        Line 21: exposure 3 followed 2 after 0:00:15, but is now the first in block 3.

      """
  })
}

test "sharing a kind that the script never takes changes no block" with scenarios {
  commands = "binning 1x1; readout slow; bias 2; point A 01:00:00 -30:00:00; filter V; exptime 60; "
    + "expose; inseparable; wait 30; end; expose"
  with_script(commands, () => {
    expect report_from("night.obs --share arc") == """
      2 science exposures in 1 block: 1 ready, 0 withheld. The limit is 1:00:00.
      0 shared frames in 0 calibration blocks: 0 ready, 0 withheld.

      Blocks
        Block  Status  Exposures  Total    Science  Calibration  Setup    Waits    Needs
        1      ready   1-2        0:05:49  0:03:00  0:01:00      0:01:19  0:00:30  none

      Overhead
                         Total    Science  Calibration  Setup    Waits
        Original script  0:05:49  0:03:00  0:01:00      0:01:19  0:00:30
        Ready blocks     0:05:49  0:03:00  0:01:00      0:01:19  0:00:30
        Added setup and calibration: 0:00:00.

      """
  })
}

test "exposures that need a withheld calibration block are withheld" with scenarios {
  commands = "binning 1x1; readout slow; bias 2; exptime 300; inseparable; dark 4; end; "
    + "exptime 1500; dark 2; point A 01:00:00 -30:00:00; filter V; exptime 60; expose 2; "
    + "exptime 300; expose 2; exptime 60; expose; exptime 1500; expose"
  with_script(commands, () => {
    ran = run_command("night.obs --share bias,dark --limit 20m")
    expect ran.exit_code == 1 and ran.stderr == ""
    expect ran.stdout == """
      6 science exposures in 5 blocks: 2 ready, 3 withheld. The limit is 0:20:00.
      8 shared frames in 4 calibration blocks: 1 ready, 3 withheld.

      Blocks
        Block  Status    Exposures  Total    Science  Calibration  Setup    Waits    Needs
        1      ready     1-2        0:04:19  0:03:00  0:00:00      0:01:19  0:00:00  C1
        2      WITHHELD  3          0:06:49  0:05:30  0:00:00      0:01:19  0:00:00  C1-C2
        3      WITHHELD  4          0:06:49  0:05:30  0:00:00      0:01:19  0:00:00  C1-C2
        4      ready     5          0:02:49  0:01:30  0:00:00      0:01:19  0:00:00  C1
        5      WITHHELD  6          0:26:49  0:25:30  0:00:00      0:01:19  0:00:00  C1, C3-C4

      Calibration blocks
        Block  Status    Kind  Frames  Total    Calibration  Setup    Waits
        C1     ready     bias  2       0:01:04  0:01:00      0:00:04  0:00:00
        C2     WITHHELD  dark  4       0:22:04  0:22:00      0:00:04  0:00:00
        C3     WITHHELD  dark  1       0:25:34  0:25:30      0:00:04  0:00:00
        C4     WITHHELD  dark  1       0:25:34  0:25:30      0:00:04  0:00:00

      Withheld
        Block C2 is 0:02:04 over the limit: 4 frames, inseparable on lines 5-7.
        Block C3 is 0:05:34 over the limit: 1 frame, from line 9.
        Block C4 is 0:05:34 over the limit: 1 frame, from line 9.
        Block 2 needs withheld C2: exposure 3, from line 15.
        Block 3 needs withheld C2: exposure 4, from line 15.
        Block 5 is 0:06:49 over the limit: exposure 6, from line 19.
        Block 5 needs withheld C3-C4: exposure 6, from line 19.

      Overhead
                         Total    Science  Calibration  Setup    Waits
        Original script  1:56:19  0:41:00  1:14:00      0:01:19  0:00:00
        Ready blocks     0:08:12  0:04:30  0:01:00      0:02:42  0:00:00
        Withheld blocks  1:53:39  0:36:30  1:13:00      0:04:09  0:00:00
        Added setup and calibration: 0:05:32, counting the withheld blocks.

      Calibrations that the script lacks
        No dark matches exposures 1-2.
        No dark matches exposure 5.

      Lost timing
        Line 15: exposure 3 followed 2 at once, but is now the first in block 2.
        Line 15: exposure 4 followed 3 at once, but is now the first in block 3.
        Line 17: exposure 5 followed 4 at once, but is now the first in block 4.
        Line 19: exposure 6 followed 5 at once, but is now the first in block 5.

      """
  })
}

test "a withheld calibration block gets no file, and nor does a block that needs it"
    with scenarios {
  with_script("{preamble}; inseparable; bias 200; end; flat; expose", () => {
    expect run_command("night.obs --share bias,flat --out queue").exit_code == 1
    expect read_file("queue/calibration-001.obs") is none
    expect read_file("queue/calibration-002.obs") is not none
    expect read_file("queue/block-001.obs") is none
  })
}

test "if --share is given twice, only the last one counts" with scenarios {
  commands = "filter V; binning 1x1; readout slow; exptime 60; bias 2; flat 2; {point_a}; expose"
  with_script(commands, () => {
    expect report_from("night.obs --share bias --share flat") == """
      1 science exposure in 1 block: 1 ready, 0 withheld. The limit is 1:00:00.
      2 shared frames in 1 calibration block: 1 ready, 0 withheld.

      Blocks
        Block  Status  Exposures  Total    Science  Calibration  Setup    Waits    Needs
        1      ready   1          0:03:49  0:01:30  0:01:00      0:01:19  0:00:00  C1

      Calibration blocks
        Block  Status  Kind  Frames  Total    Calibration  Setup    Waits
        C1     ready   flat  2       0:03:19  0:03:00      0:00:19  0:00:00

      Overhead
                         Total    Science  Calibration  Setup    Waits
        Original script  0:06:49  0:01:30  0:04:00      0:01:19  0:00:00
        Ready blocks     0:07:08  0:01:30  0:04:00      0:01:38  0:00:00
        Added setup and calibration: 0:00:19.

      """
  })
}

test "an empty or unknown kind to share is refused, and nothing is written" with scenarios {
  with_script(short_night, () => {
    kinds = each("bias,expose", "", ",", "bias,", ",bias", "bias,,dark", "Bias")
    ran = run_command("night.obs --share={kinds} --out queue")
    expect ran.exit_code == 2 and ran.stdout == "" and ran.stderr.starts_with("blocks: --share ")
    expect read_file("queue/report.txt") is none
  })
}
