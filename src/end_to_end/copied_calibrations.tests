// The calibrations that a block takes itself, and when it makes their settings.
import server/scenarios
import ../main { commands_in, report_from, with_script }
import ../samples { point_a, point_b, preamble_with }

test "flats bring their darks, from before them or else after" with scenarios {
  commands = "binning 1x1; readout slow; filter V; exptime 5; dark 3; flat 3; exptime 8; filter R; "
    + "flat 2; point NGC 253 00:47:33.1 -25:17:18; exptime 600; filter V; expose; filter R; "
    + "expose; dark; exptime 8; dark 2; exptime 5; dark 4"
  with_script(commands, () => {
    expect report_from("night.obs --limit 30m") == """
      2 science exposures in 2 blocks: 2 ready, 0 withheld. The limit is 0:30:00.

      Blocks
        Block  Status  Exposures  Total    Science  Calibration  Setup    Waits
        1      ready   1          0:25:49  0:10:30  0:14:00      0:01:19  0:00:00
        2      ready   2          0:24:51  0:10:30  0:13:02      0:01:19  0:00:00

      Overhead
                         Total    Science  Calibration  Setup    Waits
        Original script  0:41:56  0:21:00  0:18:52      0:02:04  0:00:00
        Ready blocks     0:50:40  0:21:00  0:27:02      0:02:38  0:00:00
        Added setup and calibration: 0:08:44.

      Calibrations that no block needs
        Line 20: dark 4

      Lost timing
        Line 15: exposure 2 followed 1 after 0:00:15, but is now the first in block 2.

      """
  })
}

test "a later block gets an arc alone from a sequence with science" with scenarios {
  commands =
    "{preamble_with(exptime: 60)}; inseparable; arc 2; expose; arc; end; " + "{point_b}; expose"
  with_script(commands, () => {
    expect report_from("night.obs --one-target") == """
      2 science exposures in 2 blocks: 2 ready, 0 withheld. The limit is 1:00:00.

      Blocks
        Block  Status  Exposures  Total    Science  Calibration  Setup    Waits
        1      ready   1          0:07:19  0:01:30  0:04:30      0:01:19  0:00:00
        2      ready   2          0:05:19  0:01:30  0:01:30      0:02:19  0:00:00

      Overhead
                         Total    Science  Calibration  Setup    Waits
        Original script  0:09:49  0:03:00  0:04:30      0:02:19  0:00:00
        Ready blocks     0:12:38  0:03:00  0:06:00      0:03:38  0:00:00
        Added setup and calibration: 0:02:49.

      Lost timing
        Line 12: exposure 2 followed 1 after 0:02:30, but is now the first in block 2.

      """
  })
}

test "a block doesn't put off a slew or a filter past a dark in its sequence" with scenarios {
  commands = "{preamble_with(exptime: 60)}; inseparable; dark; expose; end; {point_b}; "
    + "inseparable; expose; offset 5 0; filter R; exptime 30; dark; offset 9 0; expose; end"
  with_script(commands, () => {
    expect report_from("night.obs --one-target --out queue") == """
      3 science exposures in 2 blocks: 2 ready, 0 withheld. The limit is 1:00:00.

      Blocks
        Block  Status  Exposures  Total    Science  Calibration  Setup    Waits
        1      ready   1          0:04:19  0:01:30  0:01:30      0:01:19  0:00:00
        2      ready   2-3        0:06:39  0:02:30  0:02:30      0:01:39  0:00:00

      Overhead
                         Total    Science  Calibration  Setup    Waits
        Original script  0:09:14  0:04:00  0:02:30      0:02:44  0:00:00
        Ready blocks     0:10:58  0:04:00  0:04:00      0:02:58  0:00:00
        Added setup and calibration: 0:01:44.

      Lost timing
        Line 12: exposure 2 followed 1 after 0:01:00, but is now the first in block 2.
        Line 18: the gap since the last science exposure was 0:01:25, and is 0:01:20 in block 2.

      """

    expect commands_in("queue/block-001.obs")
      == "inseparable; point A 01:00:00 -30:00:00; filter V; binning 1x1; readout slow; "
        + "exptime 60; dark 1; expose 1; end"
    expect commands_in("queue/block-002.obs")
      == "binning 1x1; readout slow; exptime 60; dark 1; inseparable; {point_b}; "
        + "filter V; expose 1; filter R; exptime 30; dark 1; offset 9 0; expose 1; end"
  })
}

test "a line that changes nothing doesn't put off its setting past a dark" with scenarios {
  commands = "{preamble_with(exptime: 60)}; inseparable; dark; filter V; {point_a}; expose; end"
  with_script(commands, () => {
    expect report_from("night.obs --out queue") == """
      1 science exposure in 1 block: 1 ready, 0 withheld. The limit is 1:00:00.

      Blocks
        Block  Status  Exposures  Total    Science  Calibration  Setup    Waits
        1      ready   1          0:04:19  0:01:30  0:01:30      0:01:19  0:00:00

      Overhead
                         Total    Science  Calibration  Setup    Waits
        Original script  0:04:19  0:01:30  0:01:30      0:01:19  0:00:00
        Ready blocks     0:04:19  0:01:30  0:01:30      0:01:19  0:00:00
        Added setup and calibration: 0:00:00.

      """

    expect commands_in("queue/block-001.obs")
      == "inseparable; {preamble_with(exptime: 60)}; dark 1; expose 1; end"
  })
}
