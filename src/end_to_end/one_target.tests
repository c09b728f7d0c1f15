// With --one-target, a block also ends where the science moves to another target.
import server/scenarios { run_command }
import ../main { report_from, with_script }
import ../samples { point_b, preamble_with }

test "with --one-target, each target's blocks have their own setup, calibrations and waits"
    with scenarios {
  commands = "binning 1x1; readout slow; bias 4; filter V; exptime 5; flat 2; "
    + "point A 01:00:00 -30:00:00; wait 20; exptime 300; expose 2; "
    + "point B 07:00:00 -30:00:00; wait 20; expose 5; point C 13:00:00 +10:00:00; expose"
  with_script(commands, () => {
    expect report_from("night.obs --one-target --limit 30m --out queue") == """
      8 science exposures in 4 blocks: 4 ready, 0 withheld. The limit is 0:30:00.

      Blocks
        Block  Status  Exposures  Total    Science  Calibration  Setup    Waits
        1      ready   1-2        0:15:49  0:11:00  0:03:10      0:01:19  0:00:20
        2      ready   3-6        0:26:49  0:22:00  0:03:10      0:01:19  0:00:20
        3      ready   7          0:10:19  0:05:30  0:03:10      0:01:19  0:00:20
        4      ready   8          0:09:59  0:05:30  0:03:10      0:01:19  0:00:00

      Overhead
                         Total    Science  Calibration  Setup    Waits
        Original script  0:51:09  0:44:00  0:03:10      0:03:19  0:00:40
        Ready blocks     1:02:56  0:44:00  0:12:40      0:05:16  0:01:00
        Added setup and calibration: 0:11:27.

      Lost timing
        Line 13: exposure 3 followed 2 after 0:01:20, but is now the first in block 2.
        Line 13: exposure 7 followed 6 at once, but is now the first in block 3.
        Line 15: exposure 8 followed 7 after 0:01:00, but is now the first in block 4.

      """

    expect report_from("queue/block-003.obs --one-target") == """
      1 science exposure in 1 block: 1 ready, 0 withheld. The limit is 1:00:00.

      Blocks
        Block  Status  Exposures  Total    Science  Calibration  Setup    Waits
        1      ready   1          0:10:19  0:05:30  0:03:10      0:01:19  0:00:20

      Overhead
                         Total    Science  Calibration  Setup    Waits
        Original script  0:10:19  0:05:30  0:03:10      0:01:19  0:00:20
        Ready blocks     0:10:19  0:05:30  0:03:10      0:01:19  0:00:20
        Added setup and calibration: 0:00:00.

      """
  })
}

test "a target is its coordinates, however they're named, spelled or offset" with scenarios {
  commands = "binning 1x1; readout slow; filter V; exptime 60; "
    + "point NGC 253 00:47:33.10 +25:17:18; expose; offset 600 -600; expose; "
    + "point Sculptor 00:47:33.1 25:17:18.0; expose; point Sculptor 00:47:33.2 +25:17:18; "
    + "expose; wait 200; point NGC 253 00:47:33.1 +25:17:18; expose 2"
  with_script(commands, () => {
    expect report_from("night.obs --one-target") == """
      6 science exposures in 3 blocks: 3 ready, 0 withheld. The limit is 1:00:00.

      Blocks
        Block  Status  Exposures  Total    Science  Calibration  Setup    Waits
        1      ready   1-3        0:06:54  0:04:30  0:00:00      0:02:24  0:00:00
        2      ready   4          0:02:49  0:01:30  0:00:00      0:01:19  0:00:00
        3      ready   5-6        0:04:19  0:03:00  0:00:00      0:01:19  0:00:00

      Overhead
                         Total    Science  Calibration  Setup    Waits
        Original script  0:16:44  0:09:00  0:00:00      0:04:24  0:03:20
        Ready blocks     0:14:02  0:09:00  0:00:00      0:05:02  0:00:00
        Added setup and calibration: 0:00:38.

      Calibrations that the script lacks
        The script takes none at all, so its blocks have none.

      Lost timing
        Line 12: exposure 4 followed 3 after 0:01:00, but is now the first in block 2.
        Line 13: 'wait 200' is in no block.
        Line 15: exposure 5 followed 4 after 0:04:20, but is now the first in block 3.

      """
  })
}

test "a standard elsewhere doesn't end a target's block, and two targets' arcs share a block"
    with scenarios {
  commands = "binning 1x1; readout slow; bias 3; filter G600; exptime 20; "
    + "point A 01:00:00 -30:00:00; arc; exptime 600; expose; point S 01:30:00 -10:00:00; "
    + "wait 30; exptime 20; standard; point A 01:00:00 -30:00:00; exptime 600; expose; "
    + "point B 09:00:00 -30:00:00; exptime 20; arc; exptime 600; expose"
  with_script(commands, () => {
    expect report_from("night.obs --share bias,arc --one-target") == """
      3 science exposures in 2 blocks: 2 ready, 0 withheld. The limit is 1:00:00.
      5 shared frames in 2 calibration blocks: 2 ready, 0 withheld.

      Blocks
        Block  Status  Exposures  Total    Science  Calibration  Setup    Waits    Needs
        1      ready   1-2        0:25:39  0:21:00  0:00:50      0:03:19  0:00:30  C1-C2
        2      ready   3          0:14:09  0:10:30  0:00:50      0:02:19  0:00:30  C1-C2

      Calibration blocks
        Block  Status  Kind  Frames  Total    Calibration  Setup    Waits
        C1     ready   bias  3       0:01:34  0:01:30      0:00:04  0:00:00
        C2     ready   arc   2       0:03:59  0:01:40      0:02:19  0:00:00

      Overhead
                         Total    Science  Calibration  Setup    Waits
        Original script  0:40:19  0:31:30  0:04:00      0:04:19  0:00:30
        Ready blocks     0:45:21  0:31:30  0:04:50      0:08:01  0:01:00
        Added setup and calibration: 0:04:32.

      Lost timing
        Line 21: exposure 3 followed 2 after 0:01:50, but is now the first in block 2.

      """
  })
}

test "a withheld exposure parts a target's blocks, and a slew without science doesn't"
    with scenarios {
  commands = "binning 1x1; readout slow; filter V; exptime 60; point A 01:00:00 -30:00:00; "
    + "expose; point B 05:00:00 -30:00:00; expose; exptime 900; expose; exptime 60; "
    + "expose; point C 09:00:00 -30:00:00; point B 05:00:00 -30:00:00; expose"
  with_script(commands, () => {
    ran = run_command("night.obs --limit 10m --one-target")
    expect ran.exit_code == 1 and ran.stderr == ""
    expect ran.stdout == """
      5 science exposures in 4 blocks: 3 ready, 1 withheld. The limit is 0:10:00.

      Blocks
        Block  Status    Exposures  Total    Science  Calibration  Setup    Waits
        1      ready     1          0:02:49  0:01:30  0:00:00      0:01:19  0:00:00
        2      ready     2          0:02:49  0:01:30  0:00:00      0:01:19  0:00:00
        3      WITHHELD  3          0:16:49  0:15:30  0:00:00      0:01:19  0:00:00
        4      ready     4-5        0:04:19  0:03:00  0:00:00      0:01:19  0:00:00

      Withheld
        Block 3 is 0:06:49 over the limit: exposure 3, from line 10.

      Overhead
                         Total    Science  Calibration  Setup    Waits
        Original script  0:25:49  0:21:30  0:00:00      0:04:19  0:00:00
        Ready blocks     0:09:57  0:06:00  0:00:00      0:03:57  0:00:00
        Withheld blocks  0:16:49  0:15:30  0:00:00      0:01:19  0:00:00
        Added setup and calibration: 0:00:57, counting the withheld blocks.

      Calibrations that the script lacks
        The script takes none at all, so its blocks have none.

      Lost timing
        Line 8: exposure 2 followed 1 after 0:01:00, but is now the first in block 2.
        Line 10: exposure 3 followed 2 at once, but is now the first in block 3.
        Line 12: exposure 4 followed 3 at once, but is now the first in block 4.
        Line 15: the gap since the last science exposure was 0:02:00, and is 0:00:00 in block 4.

      """
  })
}

test "with --one-target, a sequence with several targets doesn't join the visits around it"
    with scenarios {
  commands = "{preamble_with(exptime: 60)}; expose 9; inseparable; expose; {point_b}; expose; end; "
    + "expose 9; inseparable; expose; point C 15:00:00 -10:00:00; expose; {point_b}; expose; end; "
    + "expose; inseparable; expose; offset 5 0; expose; end"
  with_script(commands, () => {
    expect report_from("night.obs --one-target") == """
      26 science exposures in 5 blocks: 5 ready, 0 withheld. The limit is 1:00:00.

      Blocks
        Block  Status  Exposures  Total    Science  Calibration  Setup    Waits
        1      ready   1-9        0:14:49  0:13:30  0:00:00      0:01:19  0:00:00
        2      ready   10-11      0:05:19  0:03:00  0:00:00      0:02:19  0:00:00
        3      ready   12-20      0:14:49  0:13:30  0:00:00      0:01:19  0:00:00
        4      ready   21-23      0:07:49  0:04:30  0:00:00      0:03:19  0:00:00
        5      ready   24-26      0:05:54  0:04:30  0:00:00      0:01:24  0:00:00

      Overhead
                         Total    Science  Calibration  Setup    Waits
        Original script  0:43:24  0:39:00  0:00:00      0:04:24  0:00:00
        Ready blocks     0:48:40  0:39:00  0:00:00      0:09:40  0:00:00
        Added setup and calibration: 0:05:16.

      Calibrations that the script lacks
        The script takes none at all, so its blocks have none.

      Lost timing
        Line 8: exposure 10 followed 9 at once, but is now the first in block 2.
        Line 12: exposure 12 followed 11 at once, but is now the first in block 3.
        Line 14: exposure 21 followed 20 at once, but is now the first in block 4.
        Line 20: exposure 24 followed 23 at once, but is now the first in block 5.

      """
  })
}

test "a sequence with several targets is withheld alone if it's too long" with scenarios {
  commands = "{preamble_with(exptime: 60)}; expose; inseparable; expose 2; {point_b}; "
    + "at 03:00:00; expose 2; end; expose"
  with_script(commands, () => {
    ran = run_command("night.obs --one-target --limit 8m")
    expect ran.exit_code == 1 and ran.stderr == ""
    expect ran.stdout == """
      6 science exposures in 3 blocks: 2 ready, 1 withheld. The limit is 0:08:00.

      Blocks
        Block  Status    Exposures  Total    Science  Calibration  Setup    Waits
        1      ready     1          0:02:49  0:01:30  0:00:00      0:01:19  0:00:00
        2      WITHHELD  2-5        0:08:19  0:06:00  0:00:00      0:02:19  0:00:00
        3      ready     6          0:02:49  0:01:30  0:00:00      0:01:19  0:00:00

      Withheld
        Block 2 is 0:00:19 over the limit: exposures 2-5, inseparable on lines 7-12.

      Overhead
                         Total    Science  Calibration  Setup    Waits
        Original script  0:11:19  0:09:00  0:00:00      0:02:19  0:00:00
        Ready blocks     0:05:38  0:03:00  0:00:00      0:02:38  0:00:00
        Withheld blocks  0:08:19  0:06:00  0:00:00      0:02:19  0:00:00
        Added setup and calibration: 0:02:38, counting the withheld blocks.

      Calibrations that the script lacks
        The script takes none at all, so its blocks have none.

      Lost timing
        Line 8: exposure 2 followed 1 at once, but is now the first in block 2.
        Line 10: 'at 03:00:00' is in no block.
        Line 11: the gap since the last science exposure was at least 0:01:00, and is 0:01:00 in block 2.
        Line 13: exposure 6 followed 5 at once, but is now the first in block 3.

      """
  })
}
