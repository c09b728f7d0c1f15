import ./overheads_file
import ./samples { lines_of, preamble }

test "every frame is read out, and every setting is paid for at first" {
  expect costs(lines_of("{preamble}; expose 3"), Overheads {})
    == Costs { science: 390s, setup: 79s }
}

test "a setting that doesn't change costs nothing" {
  lines = lines_of("{preamble}; {preamble}; offset 0 0; offset 1 0; filter R")
  expect costs(lines, Overheads {}).total() == 79s + 5s + 15s
}

test "a line may last a day, and no longer" {
  check_lengths(lines_of("{preamble}; exptime 30; expose 1440"), Overheads {})
  expect check_lengths(
    lines_of("{preamble}; exptime 30; expose 1441"),
    Overheads {},
  ) fails Mistake { line: 7, .. }

  expect check_lengths(
    lines_of("{preamble}; exptime 86400; expose 86400000"),
    Overheads {},
  ) fails Mistake { .. }
}

test "a bias takes only its readout" {
  expect costs(lines_of("{preamble}; exptime 100; bias 2; dark 1"), Overheads {})
    == Costs { calibration: 190s, setup: 79s }
}

test "a frame takes the most specific readout time" {
  overheads = overheads_file.read("frame fast 2x2 1\nframe fast 10\nframe 100")
  lines = lines_of("{preamble}; bias; readout fast; bias 2; binning 2x2; bias 3")
  expect costs(lines, overheads).calibration == 123s
}
