import ./samples { night_of, preamble }

test "settings carry forward until they're changed" {
  night = night_of("{preamble}; expose 2; filter R; expose; exptime 5; expose 4")
  expect night.exposure_count == 7
  expect night.steps.map(step => (step.line, step.exposures_before)) == [(6, 0), (8, 2), (10, 3)]
  expect night.steps[0].settings.filter == "V"
  expect night.steps[1].settings == Settings { ..night.steps[0].settings, filter: "R" }
  expect night.steps[2].settings == Settings { ..night.steps[1].settings, exposure_time: 5s }
}

test "an exposure is refused if one of its settings was never set" {
  name = each("point", "filter", "binning", "readout", "exptime")
  others = preamble.replace(name, "#")
  expect night_of("{others}; expose; {preamble}") fails Mistake { line: 6, .. }
}

test "a cut is permitted anywhere but inside a sequence" {
  night = night_of(
    "{preamble}; expose 2; inseparable; expose; expose 2; end; inseparable; end; inseparable; expose 2; end; expose"
  )
  expect [1, 2, 3, 4, 5, 6, 7, 8].map(position => night.next_cut(position))
    == [1, 2, 5, 5, 5, 7, 7, 8]
}

test "the marks of sequences have to pair up" {
  expect night_of("{preamble}; inseparable; expose") fails Mistake { line: 6, .. }
  expect night_of("inseparable; end; end") fails Mistake { line: 3, .. }
  expect night_of("inseparable; inseparable; end; end") fails Mistake { line: 2, .. }
}

test "a calibration needs only the settings that it depends on" {
  detector = "binning 1x1; readout slow"
  expect night_of("{detector}; bias; exptime 5; dark; filter V; flat; arc").steps.size == 4
  expect night_of("binning 1x1; bias") fails Mistake { line: 2, .. }
  expect night_of("{detector}; dark") fails Mistake { line: 3, .. }
  expect night_of("{detector}; exptime 5; flat") fails Mistake { line: 4, .. }
  expect night_of("{detector}; exptime 5; filter V; standard") fails Mistake { line: 5, .. }
}

test "a bias doesn't inherit a pointing, but a flat does" {
  night = night_of("{preamble}; bias; flat; expose")
  expect night.steps[0].settings.pointing is none
  expect night.steps[1].settings == night.steps[2].settings
}
