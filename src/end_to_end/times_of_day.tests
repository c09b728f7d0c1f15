// No block has an `at` line, and each one is reported.
import server/scenarios
import ../main { report_from, with_script }

test "flats that start at a set time are copied to a later block without that time" with scenarios {
  commands =
    "binning 1x1; readout slow; filter V; exptime 5; inseparable; at 23:10:00; flat 3; end; "
      + "point NGC 253 00:47:33.1 -25:17:18; exptime 600; expose 4"
  with_script(commands, () => {
    expect report_from("night.obs --limit 30m --out q") == """
      4 science exposures in 2 blocks: 2 ready, 0 withheld. The limit is 0:30:00.

      Blocks
        Block  Status  Exposures  Total    Science  Calibration  Setup    Waits
        1      ready   1-2        0:24:04  0:21:00  0:01:45      0:01:19  0:00:00
        2      ready   3-4        0:24:04  0:21:00  0:01:45      0:01:19  0:00:00

      Overhead
                         Total    Science  Calibration  Setup    Waits
        Original script  0:45:04  0:42:00  0:01:45      0:01:19  0:00:00
        Ready blocks     0:48:08  0:42:00  0:03:30      0:02:38  0:00:00
        Added setup and calibration: 0:03:04.

      Lost timing
        Line 6: 'at 23:10:00' is in no block.
        Line 11: exposure 3 followed 2 at once, but is now the first in block 2.

      """

    // An `at` in the block would be reported as lost timing here.
    expect report_from("q/block-002.obs --limit 30m") == """
      2 science exposures in 1 block: 1 ready, 0 withheld. The limit is 0:30:00.

      Blocks
        Block  Status  Exposures  Total    Science  Calibration  Setup    Waits
        1      ready   1-2        0:24:04  0:21:00  0:01:45      0:01:19  0:00:00

      Overhead
                         Total    Science  Calibration  Setup    Waits
        Original script  0:24:04  0:21:00  0:01:45      0:01:19  0:00:00
        Ready blocks     0:24:04  0:21:00  0:01:45      0:01:19  0:00:00
        Added setup and calibration: 0:00:00.

      """
  })
}

test "a time of day among flats that only a later block needs is dropped and reported"
    with scenarios {
  commands =
    "binning 1x1; readout slow; filter R; exptime 5; inseparable; flat 3; at 23:10:00; flat 2; "
      + "end; point NGC 253 00:47:33.1 -25:17:18; filter V; exptime 600; expose 2; filter R; expose 2"
  with_script(commands, () => {
    expect report_from("night.obs --limit 30m --out q") == """
      4 science exposures in 2 blocks: 2 ready, 0 withheld. The limit is 0:30:00.

      Blocks
        Block  Status  Exposures  Total    Science  Calibration  Setup    Waits
        1      ready   1-2        0:22:19  0:21:00  0:00:00      0:01:19  0:00:00
        2      ready   3-4        0:25:14  0:21:00  0:02:55      0:01:19  0:00:00

      Overhead
                         Total    Science  Calibration  Setup    Waits
        Original script  0:46:44  0:42:00  0:02:55      0:01:49  0:00:00
        Ready blocks     0:47:33  0:42:00  0:02:55      0:02:38  0:00:00
        Added setup and calibration: 0:00:49.

      Calibrations that the script lacks
        No flat matches exposures 1-2.

      Lost timing
        Line 7: 'at 23:10:00' is in no block.
        Line 15: exposure 3 followed 2 after 0:00:15, but is now the first in block 2.

      """

    // An `at` in the block would be reported as lost timing here.
    expect report_from("q/block-002.obs --limit 30m") == """
      2 science exposures in 1 block: 1 ready, 0 withheld. The limit is 0:30:00.

      Blocks
        Block  Status  Exposures  Total    Science  Calibration  Setup    Waits
        1      ready   1-2        0:25:14  0:21:00  0:02:55      0:01:19  0:00:00

      Overhead
                         Total    Science  Calibration  Setup    Waits
        Original script  0:25:14  0:21:00  0:02:55      0:01:19  0:00:00
        Ready blocks     0:25:14  0:21:00  0:02:55      0:01:19  0:00:00
        Added setup and calibration: 0:00:00.

      """
  })
}

test "flats that are copied to an earlier block keep their wait, but no time of day"
    with scenarios {
  commands =
    "binning 1x1; readout slow; filter V; point NGC 253 00:47:33.1 -25:17:18; exptime 600; "
      + "expose 4; exptime 5; inseparable; at 09:40:00; flat 2; wait 20; flat 1; at 09:50:00; end"
  with_script(commands, () => {
    expect report_from("night.obs --limit 30m --out q") == """
      4 science exposures in 2 blocks: 2 ready, 0 withheld. The limit is 0:30:00.

      Blocks
        Block  Status  Exposures  Total    Science  Calibration  Setup    Waits
        1      ready   1-2        0:24:24  0:21:00  0:01:45      0:01:19  0:00:20
        2      ready   3-4        0:24:24  0:21:00  0:01:45      0:01:19  0:00:20

      Overhead
                         Total    Science  Calibration  Setup    Waits
        Original script  0:45:24  0:42:00  0:01:45      0:01:19  0:00:20
        Ready blocks     0:48:48  0:42:00  0:03:30      0:02:38  0:00:40
        Added setup and calibration: 0:03:04.

      Lost timing
        Line 6: exposure 3 followed 2 at once, but is now the first in block 2.
        Line 9: 'at 09:40:00' is in no block.
        Line 13: 'at 09:50:00' is in no block.

      """

    // An `at` in the block would be reported as lost timing here.
    expect report_from("q/block-001.obs --limit 30m") == """
      2 science exposures in 1 block: 1 ready, 0 withheld. The limit is 0:30:00.

      Blocks
        Block  Status  Exposures  Total    Science  Calibration  Setup    Waits
        1      ready   1-2        0:24:24  0:21:00  0:01:45      0:01:19  0:00:20

      Overhead
                         Total    Science  Calibration  Setup    Waits
        Original script  0:24:24  0:21:00  0:01:45      0:01:19  0:00:20
        Ready blocks     0:24:24  0:21:00  0:01:45      0:01:19  0:00:20
        Added setup and calibration: 0:00:00.

      """
  })
}
