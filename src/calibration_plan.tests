import ./samples { commands_of, night_of, preamble }

fn blocks_of(commands: Str, limit: Duration) -> List<CalibrationBlock> {
  cut(Analysis(night_of("{preamble}; {commands}"), Kind.all), limit, Overheads {})
}

fn texts_of(commands: Str, limit: Duration) -> List<Text> {
  blocks_of(commands, limit).map(block => commands_of(block.lines))
}

// Lists each block's kind and number of frames. A bias takes 30 s, and its setup 4 s.
fn sizes(commands: Str, limit: Duration = 1h) -> Text {
  blocks_of(commands, limit).map(block => "{block.kind.name} {block.frame_count()}").join(", ")
}

test "each kind gets its own blocks, whatever the script's order" {
  expect sizes("standard; arc 2; flat 3; dark 4; bias 5; expose; bias; expose")
    == "bias 6, dark 4, flat 3, arc 2, standard 1"
}

test "only the frames that some exposure would bring are taken" {
  expect sizes("bias 2; expose; bias 3") == "bias 2"
  expect sizes("bias 2") == ""
  expect sizes("exptime 5; dark; inseparable; flat; filter R; flat; end; exptime 9; expose")
    == "dark 1, flat 2"
}

test "a block may take exactly the limit, and end within a line" {
  expect sizes("bias 2; bias 5; expose", 94s) == "bias 3, bias 3, bias 1"
  expect sizes("bias 2; bias 5; expose", 94s - 1ms) == "bias 2, bias 2, bias 2, bias 1"
}

test "a sequence is never cut, and is alone if it's too long" {
  expect sizes("bias 2; expose; inseparable; bias 2; end; expose; bias 2; expose", 94s)
    == "bias 2, bias 3, bias 1"
  expect sizes("bias; expose; inseparable; bias 4; end; expose; bias; expose", 94s)
    == "bias 1, bias 4, bias 1"
}

test "each block has its setup and its settling waits, and no other wait" {
  expect texts_of("wait 20; wait 121; flat; wait 5; flat 2; expose", 6m)
    == ["{preamble}; wait 20; flat 1; flat 1", "{preamble}; wait 20; flat 1"]
}

test "a sequence keeps its marks and waits, but no time of day" {
  expect texts_of("inseparable; wait 20; flat; at 03:00:00; wait 300; flat; end; expose", 1h)
    == ["inseparable; {preamble}; wait 20; flat 1; wait 300; flat 1; end"]
}

test "a shared sequence has its slew and filter before its dark" {
  expect texts_of("inseparable; dark; flat; end; expose", 1h)
    == ["inseparable; {preamble}; dark 1; flat 1; end"]
}
