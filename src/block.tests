import ./samples { night_of, preamble }
import ./syntax

fn block_of(commands: Str, from: Int, to: Int) -> Text {
  block = Block(night_of(commands), Span { from, to })
  block.lines.map(line => syntax.command_text(line.command)).join("; ")
}

test "a block begins by setting everything, even in the middle of a line's exposures" {
  expect block_of("{preamble}; expose 2; offset 5 0; filter R; expose 9", 3, 7)
    == "point A 01:00:00 -30:00:00; offset 5 0; filter R; binning 1x1; readout slow; exptime 100; expose 4"
}

test "later exposures get just what changes" {
  expect block_of("{preamble}; expose 3; filter B; filter R; exptime 100; expose 3", 2, 4)
    == "{preamble}; expose 1; filter R; expose 1"
}

test "an offset is set again after a slew has cleared it" {
  commands =
    "{preamble}; expose 1; offset 5 0; expose 1; point B 02:00:00 -30:00:00; offset 5 0; expose 1"
  expect block_of(commands, 0, 3) == commands
}

test "a block keeps the marks of its own sequences, and not its neighbors'" {
  sequence = "inseparable; expose 2; end"
  expect block_of("{preamble}; {sequence}; {sequence}; {sequence}", 2, 4)
    == "inseparable; {preamble}; expose 2; end"
}
