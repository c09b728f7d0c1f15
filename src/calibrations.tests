import ./samples { night_of, point_b, preamble }

// Returns the numbers of the lines that calibrate the last science exposure.
fn calibration_lines(commands: Str) -> List<Int> {
  night = night_of("{preamble}; {commands}")
  last = night.steps.find_last_where(step => step.action is :expose(_)) else panic("there's one")
  Calibrations(night).inherited_by([last]).keys().map(index => night.steps[index].line).sorted()
}

test "the latest match before an exposure wins, or else the first after it" {
  expect calibration_lines("bias; expose; bias; expose; bias") == [8]
  expect calibration_lines("expose; bias; inseparable; bias; end") == [7]
}

test "each kind has its own settings to match" {
  all = "bias; dark; flat; arc; standard"
  expect calibration_lines("{all}; {point_b}; expose") == [6, 7, 8, 9, 10]

  // The flat brings the dark.
  expect calibration_lines("{all}; exptime 5; expose") == [6, 7, 8, 9, 10]
  expect calibration_lines("bias; dark; exptime 5; expose") == [6]
  expect calibration_lines("{all}; filter v; expose") == [6, 7]
  expect calibration_lines("{all}; binning 2x2; expose") == []
  expect calibration_lines("{all}; readout fast; expose") == []
}

test "matching lines with no science between them go together" {
  expect calibration_lines("flat; filter R; flat; filter V; exptime 2; flat; expose") == [6, 11]
}

test "an arc on the same target beats an earlier one elsewhere" {
  expect calibration_lines("arc; expose; {point_b}; expose; arc") == [10]
}

test "a sequence without science goes whole" {
  expect calibration_lines("inseparable; flat; filter R; flat; end; expose") == [6, 7, 9, 10]
}

test "a sequence with science lends just its calibration" {
  expect calibration_lines("inseparable; arc; expose; arc; end; expose") == [9]
}

test "a flat, an arc or a standard brings the latest darks before it, or else the first after it" {
  kind = each("flat", "arc", "standard")
  gap = "readout fast; expose; readout slow"
  science = "exptime 100; expose"
  expect calibration_lines("exptime 5; dark; {gap}; dark; {kind}; {gap}; dark; {science}")
    == [11, 12]
  expect calibration_lines("exptime 5; {kind}; {gap}; dark; dark; {gap}; dark; {science}")
    == [7, 11, 12]
  expect calibration_lines("exptime 5; {kind}; exptime 6; dark; {science}") == [7]
}

test "each line of a set brings its own darks" {
  expect calibration_lines(
    "exptime 1; flat; dark; exptime 2; flat; dark; exptime 3; dark; exptime 4; expose"
  ) == [7, 8, 10, 11]
}

test "a frame that only comes with its sequence brings no darks" {
  darks = "exptime 1; dark; exptime 2; dark"
  expect calibration_lines(
    "{darks}; inseparable; flat; filter R; exptime 1; flat; end; exptime 9; expose"
  ) == [7, 10, 11, 14, 15]
}

test "a flat's darks bring their whole sequence, whose other frames bring no darks" {
  sequence = "inseparable; exptime 1; dark; exptime 2; arc; end"
  expect calibration_lines("{sequence}; dark; filter R; exptime 1; flat; exptime 9; expose")
    == [6, 8, 10, 11, 15]
}
