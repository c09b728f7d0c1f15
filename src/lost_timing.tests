import ./night { Night }
import ./samples { lines_of, point_b, preamble }
import ./script { Kind }

// Three of the preamble's exposures fit in a block.
fn losses_of(commands: Str, shared_kinds: [Kind] = []) -> List<Text> {
  lines = lines_of("{preamble}; {commands}")
  planner = Planner(Night(lines), timing.Overheads {}, 500s, shared_kinds)
  describe(lines, planner, planner.cut())
}

test "a script that fits in one block loses nothing" {
  expect losses_of("expose; wait 10; filter V; filter R; expose") == []
}

test "each cut is reported with the gap that it replaces" {
  expect losses_of("expose 4; filter R; wait 600; expose") == [
    "Line 6: exposure 4 followed 3 at once, but is now the first in block 2.",
    "Line 8: 'wait 600' is in no block.",
    "Line 9: exposure 5 followed 4 after 0:10:15, but is now the first in block 3.",
  ]
}

test "a time of day is lost, even in a sequence" {
  expect losses_of("inseparable; expose; at 03:00:00; expose; end") == [
    "Line 8: 'at 03:00:00' is in no block.",
    "Line 9: the gap since the last science exposure was at least 0:00:00, and is 0:00:00 in block 1.",
  ]
}

test "leaving out a calibration closes a gap" {
  expect losses_of("expose; filter R; flat; filter V; expose")
    == ["Line 10: the gap since the last science exposure was 0:02:40, and is 0:00:00 in block 1."]
}

test "a calibration's copy loses the wait before it, unless they're inseparable" {
  expect losses_of("bias; expose; wait 5; bias; expose 4")
    .has("Line 8: 'wait 5' isn't copied along with line 9.")
  expect not losses_of("bias; expose; inseparable; wait 5; bias; end; expose 4")
    .any(loss => loss.contains("wait"))
}

test "a wait is lost if it stays in one block, and its calibration goes only to another" {
  expect losses_of("expose; wait 5; filter R; flat; filter V; expose 2; filter R; expose")
    .has("Line 7: 'wait 5' isn't copied along with line 9.")
}

test "a wait is lost even if another wait, a time of day or a mark comes before its calibration" {
  between = each("wait 6", "at 03:00:00", "inseparable; end")
  line = 9 + between.count("; ") + 1
  expect losses_of("bias; expose; wait 5; {between}; bias; expose 4")
    .has("Line 8: 'wait 5' isn't copied along with line {line}.")
}

test "a wait is lost if the sequence after it lends its calibration, or is copied whole" {
  expect losses_of("bias; expose; wait 5; inseparable; bias; expose; end; expose 3")
    .has("Line 8: 'wait 5' isn't copied along with line 10.")
  expect losses_of("bias; expose; wait 5; inseparable; bias; end; expose 4")
    .has("Line 8: 'wait 5' isn't copied along with line 9.")
}

test "a calibration block keeps a wait from being lost, and its cuts lose nothing" {
  expect losses_of("inseparable; wait 300; bias; end; flat 9; expose", [:bias, :flat]) == []
}

test "a wait is lost if a calibration block takes the next frame without it" {
  expect losses_of("expose; wait 5; bias; expose", [:bias]) == [
    "Line 7: 'wait 5' isn't copied along with line 8.",
    "Line 9: the gap since the last science exposure was 0:00:35, and is 0:00:05 in block 1.",
  ]
}

test "a pause after a calibration is lost, whatever comes between them but a frame" {
  between = each("wait 6", "at 03:00:00", "inseparable; end", "offset 5 0")
  line = 8 + between.count("; ") + 1
  expect losses_of("expose; bias; {between}; wait 121; expose 4")
    .has("Line {line}: 'wait 121' isn't copied along with line 7.")
}

test "a pause is lost if the sequence before it lends its calibration, or is copied whole" {
  expect losses_of("inseparable; expose; bias; end; wait 5; expose 4")
    .has("Line 10: 'wait 5' isn't copied along with line 8.")
  expect losses_of("expose; inseparable; bias; end; wait 5; expose 4")
    .has("Line 10: 'wait 5' isn't copied along with line 7.")
}

test "a settling wait is no pause after a calibration, even if it serves no frame" {
  move = each("offset 5 0", point_b)
  expect not losses_of("expose; bias; {move}; wait 5; offset 0 0; expose; {preamble}; expose 3")
    .any(loss => loss.contains("wait"))
}

test "a pause that's in no block is reported only as that" {
  expect losses_of("bias; wait 5; expose") == ["Line 7: 'wait 5' is in no block."]
}
