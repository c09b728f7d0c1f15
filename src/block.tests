import ./samples { commands_of, night_of, point_a, point_b, preamble }

fn block_of(commands: Str, from: Int, to: Int, shared_kinds: [Kind] = []) -> Text {
  block = Block(Analysis(night_of(commands), shared_kinds), Span { from, to })
  commands_of(block.lines)
}

test "a block begins by setting everything, even in the middle of a line's exposures" {
  expect block_of("{preamble}; expose 2; offset 5 0; filter R; expose 9", 3, 7)
    == "{point_a}; offset 5 0; filter R; binning 1x1; readout slow; exptime 100; expose 4"
}

test "later exposures get just what changes" {
  expect block_of("{preamble}; expose 3; filter B; filter R; exptime 100; expose 3", 2, 4)
    == "{preamble}; expose 1; filter R; expose 1"
}

test "an offset is set again after a slew has cleared it" {
  commands = "{preamble}; expose 1; offset 5 0; expose 1; {point_b}; offset 5 0; expose 1"
  expect block_of(commands, 0, 3) == commands
}

test "a block keeps the marks of its own sequences, and not its neighbors'" {
  sequence = "inseparable; expose 2; end"
  expect block_of("{preamble}; {sequence}; {sequence}; {sequence}", 2, 4)
    == "inseparable; {preamble}; expose 2; end"
}

test "a block gets its inherited calibrations, in the script's order and with their settings" {
  commands = "binning 1x1; readout slow; bias 5; {preamble}; flat 3; expose 2; filter R; expose 2; exptime 2; flat 4"
  expect block_of(commands, 3, 4)
    == "binning 1x1; readout slow; bias 5; {point_a}; "
      + "filter R; exptime 100; expose 1; exptime 2; flat 4"
}

test "a sequence keeps all of its calibrations, and gets no second copy" {
  expect block_of("{preamble}; inseparable; arc; expose; arc; end", 0, 1)
    == "inseparable; {preamble}; arc 1; expose 1; arc 1; end"
}

test "a wait between a block's exposures is kept, after the changes that came before it" {
  commands = "{preamble}; wait 1; expose; offset 5 0; wait 2; filter R; expose; wait 3; expose"
  expect block_of(commands, 0, 2)
    == "{preamble}; wait 1; expose 1; offset 5 0; wait 2; filter R; expose 1"
}

test "a sequence keeps all of its waits, but no time of day" {
  expect block_of("{preamble}; inseparable; at 03:00:00; wait 1; expose; wait 2; end", 0, 1)
    == "inseparable; {preamble}; wait 1; expose 1; wait 2; end"
}

test "a copied sequence keeps its marks and waits, but no time of day" {
  commands = "{preamble}; inseparable; at 03:00:00; flat; wait 1; at 03:10:00; flat; end; expose 2"
  expect block_of(commands, 1, 2)
    == "inseparable; {preamble}; flat 1; wait 1; flat 1; end; expose 1"
}

test "a later block has each settling wait, with its own settings" {
  commands =
    "{preamble}; wait 1; wait 120.001; at 03:00:00; offset 5 0; wait 120; filter R; expose 2"
  expect block_of(commands, 1, 2) == "{preamble}; wait 1; offset 5 0; wait 120; filter R; expose 1"
}

test "a wait isn't for settling before the first slew, after a frame, or past another slew" {
  commands = each(
    "wait 1; {preamble}",
    "{preamble}; binning 2x2; bias; binning 1x1; wait 1",
    "{point_b}; wait 1; {preamble}",
    "{preamble}; wait 1; {preamble}",
  )

  expect block_of("{commands}; expose", 0, 1) == "{preamble}; expose 1"
}

test "an offset's wait serves the frames up to the next offset or slew, even a repeated one" {
  commands = "{preamble}; expose; offset 5 0; filter R; wait 1; wait 120.001; expose 2"
  expect block_of(commands, 2, 3)
    == "{point_a}; offset 5 0; filter R; binning 1x1; readout slow; "
      + "exptime 100; wait 1; expose 1"

  move = each("offset 5 0", "offset 9 0", point_b)
  expect not block_of("{commands}; {move}; expose", 3, 4).contains("wait")
}

test "an offset before the first slew has its settling wait too" {
  setup = "offset 5 0; filter V; binning 1x1; readout slow; exptime 100"
  expect block_of("{setup}; wait 1; flat; {point_b}; expose", 0, 1)
    == "{setup}; wait 1; flat 1; {point_b}; expose 1"
}

test "a block doesn't offset just to settle for a frame that it doesn't take" {
  commands = "{preamble}; expose; offset 5 0; wait 1; standard; offset 0 0; expose"
  expect block_of(commands, 0, 2, [:standard]) == "{preamble}; expose 1; expose 1"
}

test "a flat, an arc or a standard brings its settling wait, and a bias or a dark doesn't" {
  kind = each("flat", "arc", "standard", "bias", "dark")
  block = block_of("{preamble}; wait 1; {kind}; {point_b}; expose", 0, 1)
  expect block.contains("{kind} 1")
  expect block.contains("wait 1") == (kind is not ("bias" | "dark"))
}

test "a frame that only comes with its sequence still brings its settling wait" {
  rest = each("end; {point_b}; expose 1", "{point_b}; expose 1; end")
  commands = "{preamble}; wait 1; inseparable; readout fast; flat 1; readout slow; bias 1; {rest}"
  expect block_of(commands, 0, 1) == commands
}

test "a settling wait is copied alone from a sequence that the block doesn't take" {
  expect block_of("{preamble}; inseparable; wait 1; expose; wait 2; end; expose", 1, 2)
    == "{preamble}; wait 1; expose 1"
  expect block_of("{preamble}; inseparable; wait 1; flat; end; filter R; expose", 0, 1)
    == "{preamble}; wait 1; filter R; expose 1"
}

test "a block leaves out a shared flat and its settling wait, but not its unshared dark" {
  commands = "{preamble}; {point_b}; wait 1; exptime 5; flat; dark; {preamble}; expose"
  expect block_of(commands, 0, 1, [:flat])
    == "binning 1x1; readout slow; exptime 5; dark 1; "
      + "{point_a}; filter V; exptime 100; expose 1"
}

test "a block takes no wait from a shared sequence but its own frames' settling waits" {
  sequence = "inseparable; wait 1; flat; {point_b}; wait 2; end"
  expect block_of("{preamble}; expose; {sequence}; wait 300; expose", 0, 2, [:flat])
    == "{preamble}; expose 1; {point_b}; wait 2; wait 300; expose 1"
}

test "a sequence with science still lends a calibration of a shared kind" {
  expect block_of("{preamble}; inseparable; expose; arc; end; expose", 1, 2, [:arc])
    == "{preamble}; arc 1; expose 1"
}

test "a block doesn't slew just to settle for a frame that it doesn't take" {
  kind = each("flat", "arc", "standard")
  visit = each("wait 1; wait 2; {kind}", "inseparable; wait 1; {kind}; end")
  expect block_of("{preamble}; expose; filter R; {point_b}; {visit}; {preamble}; expose", 0, 2)
    == "{preamble}; expose 1; expose 1"
}

test "a block's bias doesn't keep the settling wait of a shared standard" {
  commands = "{preamble}; expose; {point_b}; wait 1; bias; standard; {preamble}; expose"
  expect block_of(commands, 0, 2, [:standard]) == "{preamble}; expose 1; bias 1; expose 1"
}

test "a wait between exposures is kept if it serves no frame, or isn't for settling" {
  (visit, kept) = each(
    ("wait 1", "wait 1"),
    ("wait 1; bias; dark", "wait 1"),
    ("wait 121; standard", "wait 121"),
    ("wait 1; standard; wait 2", "wait 2"),
  )

  commands = "{preamble}; expose; {point_b}; {visit}; {preamble}; expose"
  expect block_of(commands, 0, 2, Kind.all)
    == "{preamble}; expose 1; {point_b}; {kept}; {point_a}; expose 1"
}

test "a sequence keeps a settling wait that serves only a frame outside the block" {
  sequence = "inseparable; {preamble}; expose 1; {point_b}; wait 1; end"
  expect block_of("{sequence}; standard; {preamble}; expose", 0, 2, [:standard])
    == "{sequence}; {point_a}; expose 1"
}

test "a sequence's settings come before its bias or dark, if the script had them by then" {
  closed = each("bias 1", "dark 1", "bias 1; dark 1")
  user = each("expose 1", "flat 1; expose 1", "wait 200; expose 1")
  expect block_of("{preamble}; inseparable; {closed}; at 03:00:00; {user}; end", 0, 1)
    == "inseparable; {preamble}; {closed}; {user}; end"
}

test "a setting that's changed before it's used isn't brought forward, unless it's just repeated" {
  detector = "binning 1x1; readout slow; exptime 100"
  expect block_of(
    "{preamble}; offset 5 0; inseparable; dark; {point_b}; offset 5 0; expose; end",
    0,
    1,
  ) == "inseparable; filter V; {detector}; dark 1; {point_b}; offset 5 0; expose 1; end"
  expect block_of("{preamble}; inseparable; dark; {preamble}; offset 0 0; expose; end", 0, 1)
    == "inseparable; {preamble}; dark 1; expose 1; end"
}

test "a sequence of only biases and darks brings no slew or filter" {
  expect block_of("{preamble}; inseparable; bias; dark; end; expose", 0, 1)
    == "inseparable; binning 1x1; readout slow; exptime 100; bias 1; dark 1; end; "
      + "{point_a}; filter V; expose 1"
}

test "a dark that's copied alone from a sequence brings no slew or filter" {
  expect block_of("{preamble}; inseparable; dark; expose; end; {point_b}; filter R; expose", 1, 2)
    == "binning 1x1; readout slow; exptime 100; dark 1; {point_b}; filter R; expose 1"
}
