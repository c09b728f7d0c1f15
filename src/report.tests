import ./samples { lines_of, preamble }

fn report_of(commands: Str) -> Text {
  lines = lines_of("{preamble}; {commands}")
  planner = Planner(Night(lines), timing.Overheads {}, 10m)
  write(lines, planner, planner.cut())
}

test "a report with every section that the default overheads allow" {
  expect report_of("flat; expose 4; flat 2; filter R; inseparable; expose 2; expose 3; end") == """
    9 science exposures in 3 blocks: 2 ready, 1 withheld. The limit is 0:10:00.

    Blocks
      Block  Status    Exposures  Total    Science  Calibration  Setup    Waits
      1      ready     1-3        0:09:59  0:06:30  0:02:10      0:01:19  0:00:00
      2      ready     4          0:05:39  0:02:10  0:02:10      0:01:19  0:00:00
      3      WITHHELD  5-9        0:12:09  0:10:50  0:00:00      0:01:19  0:00:00

    Withheld
      Block 3 is 0:02:09 over the limit: exposures 5-9, inseparable on lines 10-13.

    Overhead
                       Total    Science  Calibration  Setup    Waits
      Original script  0:27:34  0:19:30  0:06:30      0:01:34  0:00:00
      Ready blocks     0:15:38  0:08:40  0:04:20      0:02:38  0:00:00
      Withheld blocks  0:12:09  0:10:50  0:00:00      0:01:19  0:00:00
      Added setup and calibration: 0:00:13, counting the withheld blocks.

    Calibrations that the script lacks
      No flat matches exposures 5-9.

    Calibrations that no block needs
      Line 8: flat 2

    Lost timing
      Line 7: exposure 4 followed 3 at once, but is now the first in block 2.
      Line 11: exposure 5 followed 4 after 0:04:35, but is now the first in block 3.

    """
}

test "a script without calibrations gets a warning" {
  expect report_of("expose").contains("The script takes none at all")
}

test "a script without science has no blocks" {
  report = report_of("bias 3")
  expect report.starts_with("0 science exposures in 0 blocks") and report.contains("Line 6: bias 3")
}
