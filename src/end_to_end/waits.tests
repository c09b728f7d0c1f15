// Settling waits go with the frames that they serve, and a wait that's lost is reported.
import server/scenarios
import ../main { commands_in, report_from, with_script }
import ../samples { point_b, preamble_with }

test "every block that slews to a target waits for it to settle" with scenarios {
  commands =
    "binning 1x1; readout slow; filter V; exptime 600; point NGC 253 00:47:33.1 -25:17:18; "
      + "expose; point NGC 1365 03:33:36.4 -36:08:25; wait 20; expose 5"
  with_script(commands, () => {
    expect report_from("night.obs --limit 30m --out q") == """
      6 science exposures in 3 blocks: 3 ready, 0 withheld. The limit is 0:30:00.

      Blocks
        Block  Status  Exposures  Total    Science  Calibration  Setup    Waits
        1      ready   1-2        0:23:39  0:21:00  0:00:00      0:02:19  0:00:20
        2      ready   3-4        0:22:39  0:21:00  0:00:00      0:01:19  0:00:20
        3      ready   5-6        0:22:39  0:21:00  0:00:00      0:01:19  0:00:20

      Overhead
                         Total    Science  Calibration  Setup    Waits
        Original script  1:05:39  1:03:00  0:00:00      0:02:19  0:00:20
        Ready blocks     1:08:57  1:03:00  0:00:00      0:04:57  0:01:00
        Added setup and calibration: 0:02:38.

      Calibrations that the script lacks
        The script takes none at all, so its blocks have none.

      Lost timing
        Line 9: exposure 3 followed 2 at once, but is now the first in block 2.
        Line 9: exposure 5 followed 4 at once, but is now the first in block 3.

      """

    expect report_from("q/block-003.obs --limit 30m") == """
      2 science exposures in 1 block: 1 ready, 0 withheld. The limit is 0:30:00.

      Blocks
        Block  Status  Exposures  Total    Science  Calibration  Setup    Waits
        1      ready   1-2        0:22:39  0:21:00  0:00:00      0:01:19  0:00:20

      Overhead
                         Total    Science  Calibration  Setup    Waits
        Original script  0:22:39  0:21:00  0:00:00      0:01:19  0:00:20
        Ready blocks     0:22:39  0:21:00  0:00:00      0:01:19  0:00:20
        Added setup and calibration: 0:00:00.

      Calibrations that the script lacks
        The script takes none at all, so its blocks have none.

      """
  })
}

test "every block that offsets the telescope waits for it to settle" with scenarios {
  commands = "{preamble_with(exptime: 60)}; expose; offset 600 0; wait 10; expose 4"
  with_script(commands, () => {
    expect report_from("night.obs --limit 6m --out queue") == """
      5 science exposures in 3 blocks: 3 ready, 0 withheld. The limit is 0:06:00.

      Blocks
        Block  Status  Exposures  Total    Science  Calibration  Setup    Waits
        1      ready   1-2        0:04:34  0:03:00  0:00:00      0:01:24  0:00:10
        2      ready   3-4        0:04:34  0:03:00  0:00:00      0:01:24  0:00:10
        3      ready   5          0:03:04  0:01:30  0:00:00      0:01:24  0:00:10

      Overhead
                         Total    Science  Calibration  Setup    Waits
        Original script  0:09:04  0:07:30  0:00:00      0:01:24  0:00:10
        Ready blocks     0:12:12  0:07:30  0:00:00      0:04:12  0:00:30
        Added setup and calibration: 0:02:48.

      Calibrations that the script lacks
        The script takes none at all, so its blocks have none.

      Lost timing
        Line 9: exposure 3 followed 2 at once, but is now the first in block 2.
        Line 9: exposure 5 followed 4 at once, but is now the first in block 3.

      """

    expect commands_in("queue/block-002.obs")
      == "point A 01:00:00 -30:00:00; offset 600 0; filter V; binning 1x1; readout slow; "
        + "exptime 60; wait 10; expose 2"
  })
}

test "a standard's copy settles for 120 seconds, but a longer wait isn't for settling"
    with scenarios {
  commands =
    "binning 1x1; readout slow; filter V; exptime 10; point SA 92-342 00:55:09.9 +00:43:13; "
      + "wait 120; standard; point NGC 253 00:47:33.1 -25:17:18; wait 121; exptime 750; expose 2"
  with_script(commands, () => {
    expect report_from("night.obs --limit 30m") == """
      2 science exposures in 2 blocks: 2 ready, 0 withheld. The limit is 0:30:00.

      Blocks
        Block  Status  Exposures  Total    Science  Calibration  Setup    Waits
        1      ready   1          0:17:59  0:13:00  0:00:40      0:02:19  0:02:00
        2      ready   2          0:17:59  0:13:00  0:00:40      0:02:19  0:02:00

      Overhead
                         Total    Science  Calibration  Setup    Waits
        Original script  0:33:00  0:26:00  0:00:40      0:02:19  0:04:01
        Ready blocks     0:35:58  0:26:00  0:01:20      0:04:38  0:04:00
        Added setup and calibration: 0:02:59.

      Lost timing
        Line 9: 'wait 121' is in no block.
        Line 11: exposure 2 followed 1 at once, but is now the first in block 2.

      """
  })
}

test "an offset's wait serves a shared flat, and ends at the next offset unless it's a point's"
    with scenarios {
  commands = "{preamble_with(exptime: 60)}; offset 5 0; wait 20; expose; offset 10 0; "
    + "wait 120; wait 121; flat; expose; offset 15 0; expose"
  with_script(commands, () => {
    expect report_from("night.obs --limit 6m --share flat") == """
      3 science exposures in 3 blocks: 3 ready, 0 withheld. The limit is 0:06:00.
      1 shared frame in 1 calibration block: 1 ready, 0 withheld.

      Blocks
        Block  Status  Exposures  Total    Science  Calibration  Setup    Waits    Needs
        1      ready   1          0:03:14  0:01:30  0:00:00      0:01:24  0:00:20  C1
        2      ready   2          0:05:19  0:01:30  0:00:00      0:01:29  0:02:20  C1
        3      ready   3          0:03:19  0:01:30  0:00:00      0:01:29  0:00:20  C1

      Calibration blocks
        Block  Status  Kind  Frames  Total    Calibration  Setup    Waits
        C1     ready   flat  1       0:05:19  0:01:30      0:01:29  0:02:20

      Overhead
                         Total    Science  Calibration  Setup    Waits
        Original script  0:11:55  0:04:30  0:01:30      0:01:34  0:04:21
        Ready blocks     0:17:11  0:04:30  0:01:30      0:05:51  0:05:20
        Added setup and calibration: 0:04:17.

      Lost timing
        Line 11: 'wait 121' is in no block.
        Line 13: exposure 2 followed 1 after 0:05:36, but is now the first in block 2.
        Line 15: exposure 3 followed 2 after 0:00:05, but is now the first in block 3.

      """
  })
}

test "a shared standard's settling wait goes only to its calibration block" with scenarios {
  commands = "filter V; binning 1x1; readout slow; exptime 10; point A 01:00:00 -30:00:00; "
    + "expose; point S 09:00:00 +10:00:00; wait 20; standard; point A 01:00:00 -30:00:00; "
    + "wait 15; expose"
  with_script(commands, () => {
    expect report_from("night.obs --share standard") == """
      2 science exposures in 1 block: 1 ready, 0 withheld. The limit is 1:00:00.
      1 shared frame in 1 calibration block: 1 ready, 0 withheld.

      Blocks
        Block  Status  Exposures  Total    Science  Calibration  Setup    Waits    Needs
        1      ready   1-2        0:02:54  0:01:20  0:00:00      0:01:19  0:00:15  C1

      Calibration blocks
        Block  Status  Kind      Frames  Total    Calibration  Setup    Waits
        C1     ready   standard  1       0:02:19  0:00:40      0:01:19  0:00:20

      Overhead
                         Total    Science  Calibration  Setup    Waits
        Original script  0:05:54  0:01:20  0:00:40      0:03:19  0:00:35
        Ready blocks     0:05:13  0:01:20  0:00:40      0:02:38  0:00:35
        Added setup and calibration: -0:00:41.

      Lost timing
        Line 12: the gap since the last science exposure was 0:03:15, and is 0:00:15 in block 1.

      """
  })
}

test "a settling wait goes with its unneeded standard, and one that serves nothing stays"
    with scenarios {
  commands = "filter V; binning 1x1; readout slow; exptime 10; point A 01:00:00 -30:00:00; "
    + "expose; point S 09:00:00 +10:00:00; wait 20; filter R; standard; filter V; "
    + "point B 02:00:00 -30:00:00; wait 25; point B 02:00:00 -30:00:00; expose"
  with_script(commands, () => {
    expect report_from("night.obs") == """
      2 science exposures in 1 block: 1 ready, 0 withheld. The limit is 1:00:00.

      Blocks
        Block  Status  Exposures  Total    Science  Calibration  Setup    Waits
        1      ready   1-2        0:04:04  0:01:20  0:00:00      0:02:19  0:00:25

      Overhead
                         Total    Science  Calibration  Setup    Waits
        Original script  0:06:34  0:01:20  0:00:40      0:03:49  0:00:45
        Ready blocks     0:04:04  0:01:20  0:00:00      0:02:19  0:00:25
        Added setup and calibration: -0:02:10.

      Calibrations that the script lacks
        No standard matches exposures 1-2.

      Calibrations that no block needs
        Line 10: standard 1

      Lost timing
        Line 8: 'wait 20' is in no block.
        Line 15: the gap since the last science exposure was 0:03:55, and is 0:01:25 in block 1.

      """
  })
}

test "a pause after a calibration is reported if a copy goes without it" with scenarios {
  commands = "{preamble_with(exptime: 60)}; expose; arc; wait 300; expose 6"
  with_script(commands, () => {
    expect report_from("night.obs --limit 15m") == """
      7 science exposures in 2 blocks: 2 ready, 0 withheld. The limit is 0:15:00.

      Blocks
        Block  Status  Exposures  Total    Science  Calibration  Setup    Waits
        1      ready   1-4        0:13:49  0:06:00  0:01:30      0:01:19  0:05:00
        2      ready   5-7        0:07:19  0:04:30  0:01:30      0:01:19  0:00:00

      Overhead
                         Total    Science  Calibration  Setup    Waits
        Original script  0:18:19  0:10:30  0:01:30      0:01:19  0:05:00
        Ready blocks     0:21:08  0:10:30  0:03:00      0:02:38  0:05:00
        Added setup and calibration: 0:02:49.

      Lost timing
        Line 8: 'wait 300' isn't copied along with line 7.
        Line 9: exposure 5 followed 4 at once, but is now the first in block 2.

      """
  })
}

test "a wait that's parted on both sides gets both entries, and a settling wait is exempt"
    with scenarios {
  commands = "{preamble_with(exptime: 60)}; expose; arc; wait 200; flat; {point_b}; wait 30; "
    + "expose; point C 15:00:00 -10:00:00; expose"
  with_script(commands, () => {
    expect report_from("night.obs --limit 14m") == """
      3 science exposures in 2 blocks: 2 ready, 0 withheld. The limit is 0:14:00.

      Blocks
        Block  Status  Exposures  Total    Science  Calibration  Setup    Waits
        1      ready   1-2        0:12:09  0:03:00  0:03:00      0:02:19  0:03:50
        2      ready   3          0:06:49  0:01:30  0:03:00      0:02:19  0:00:00

      Overhead
                         Total    Science  Calibration  Setup    Waits
        Original script  0:14:39  0:04:30  0:03:00      0:03:19  0:03:50
        Ready blocks     0:18:58  0:04:30  0:06:00      0:04:38  0:03:50
        Added setup and calibration: 0:04:19.

      Lost timing
        Line 8: 'wait 200' isn't copied along with line 7.
        Line 8: 'wait 200' isn't copied along with line 9.
        Line 14: exposure 3 followed 2 after 0:01:00, but is now the first in block 2.

      """
  })
}
