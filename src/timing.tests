import ./samples { lines_of, preamble }

test "every frame is read out, and every setting is paid for at first" {
  expect costs(lines_of("{preamble}; expose 3"), Overheads {})
    == Costs { science: 390s, setup: 79s }
}

test "a setting that doesn't change costs nothing" {
  lines = lines_of("{preamble}; {preamble}; offset 0 0; offset 1 0; filter R")
  expect costs(lines, Overheads {}).total() == 79s + 5s + 15s
}

test "a line may last a day, and no longer" {
  check_lengths(lines_of("exptime 30; expose 1440"), Overheads {})
  expect check_lengths(lines_of("exptime 30; expose 1441"), Overheads {}) fails Mistake {
    line: 2,
    ..,
  }

  expect check_lengths(lines_of("exptime 86400; expose 86400000"), Overheads {}) fails Mistake {
    ..,
  }
}

test "a bias takes only its readout" {
  expect costs(lines_of("exptime 100; bias 2; dark 1"), Overheads {}) == Costs { calibration: 190s }
}
