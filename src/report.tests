import ./samples { lines_of, preamble }

fn report_of(commands: Str, shared_kinds: [Kind] = []) -> Text {
  lines = lines_of("{preamble}; {commands}")
  planner = Planner(Night(lines), timing.Overheads {}, 10m, shared_kinds)
  write(lines, planner, planner.cut())
}

test "a report with every section that the default overheads allow" {
  expect report_of("flat; expose 4; flat 2; filter R; inseparable; expose 2; expose 3; end") == """
    9 science exposures in 3 blocks: 2 ready, 1 withheld. The limit is 0:10:00.

    Blocks
      Block  Status    Exposures  Total    Science  Calibration  Setup    Waits
      1      ready     1-3        0:09:59  0:06:30  0:02:10      0:01:19  0:00:00
      2      ready     4          0:05:39  0:02:10  0:02:10      0:01:19  0:00:00
      3      WITHHELD  5-9        0:12:09  0:10:50  0:00:00      0:01:19  0:00:00

    Withheld
      Block 3 is 0:02:09 over the limit: exposures 5-9, inseparable on lines 10-13.

    Overhead
                       Total    Science  Calibration  Setup    Waits
      Original script  0:27:34  0:19:30  0:06:30      0:01:34  0:00:00
      Ready blocks     0:15:38  0:08:40  0:04:20      0:02:38  0:00:00
      Withheld blocks  0:12:09  0:10:50  0:00:00      0:01:19  0:00:00
      Added setup and calibration: 0:00:13, counting the withheld blocks.

    Calibrations that the script lacks
      No flat matches exposures 5-9.

    Calibrations that no block needs
      Line 8: flat 2

    Lost timing
      Line 7: exposure 4 followed 3 at once, but is now the first in block 2.
      Line 11: exposure 5 followed 4 after 0:04:35, but is now the first in block 3.

    """
}

test "a script without calibrations gets a warning" {
  expect report_of("expose").contains("The script takes none at all")
}

test "a script without science has no blocks" {
  report = report_of("bias 3")
  expect report.starts_with("0 science exposures in 0 blocks") and report.contains("Line 6: bias 3")
}

test "a report with calibration blocks, one of which is withheld" {
  commands = "bias 2; inseparable; flat 5; end; expose; filter R; expose"
  expect report_of(commands, [:bias, :flat]).cut_text("\n\nCalibrations that").0 == """
    2 science exposures in 2 blocks: 1 ready, 1 withheld. The limit is 0:10:00.
    7 shared frames in 2 calibration blocks: 1 ready, 1 withheld.

    Blocks
      Block  Status    Exposures  Total    Science  Calibration  Setup    Waits    Needs
      1      WITHHELD  1          0:03:29  0:02:10  0:00:00      0:01:19  0:00:00  C1-C2
      2      ready     2          0:03:29  0:02:10  0:00:00      0:01:19  0:00:00  C1

    Calibration blocks
      Block  Status    Kind  Frames  Total    Calibration  Setup    Waits
      C1     ready     bias  2       0:01:04  0:01:00      0:00:04  0:00:00
      C2     WITHHELD  flat  5       0:12:09  0:10:50      0:01:19  0:00:00

    Withheld
      Block C2 is 0:02:09 over the limit: 5 frames, inseparable on lines 7-9.
      Block 1 needs withheld C2: exposure 1, from line 10.

    Overhead
                       Total    Science  Calibration  Setup    Waits
      Original script  0:17:44  0:04:20  0:11:50      0:01:34  0:00:00
      Ready blocks     0:04:33  0:02:10  0:01:00      0:01:23  0:00:00
      Withheld blocks  0:15:38  0:02:10  0:10:50      0:02:38  0:00:00
      Added setup and calibration: 0:02:27, counting the withheld blocks.
    """
}

test "shared frames are counted even if there's no science" {
  expect report_of("bias 3", [:bias]).lines()[1]
    == "0 shared frames in 0 calibration blocks: 0 ready, 0 withheld."
}
