import ./samples { night_of, point_a, point_b, preamble }
import ./wording { needs_text }

// Lists each block's number of exposures, in brackets if it's withheld. After the preamble, a
// block's setup takes 79 s and each exposure 130 s.
fn sizes(
  commands: Str,
  limit: Duration,
  shared_kinds: [Kind] = [],
  is_one_target: Bool = false,
) -> Text {
  planner = Planner(night_of("{preamble}; {commands}"), Overheads {}, limit, shared_kinds)
  planner.cut(is_one_target)
    .map(block => {
      size = block.exposures.size()
      if planner.is_ready(block) { "{size}" } else { "[{size}]" }
    })
    .join(" ")
}

test "a block may take exactly the limit" {
  expect sizes("expose 7", 469s) == "3 3 1"
  expect sizes("expose 7", 469s - 1ms) == "2 2 2 1"
}

test "a sequence moves whole to the next block" {
  expect sizes("expose 2; inseparable; expose 2; end; expose 2", 469s) == "2 3 1"
}

test "what can't fit is withheld alone" {
  expect sizes("expose; inseparable; expose 4; end; expose", 469s) == "1 [4] 1"
  expect sizes("expose; exptime 400; expose 2; exptime 1; expose 2", 469s) == "1 [1] [1] 2"
}

test "a night without science has no blocks" { expect sizes("inseparable; end", 1h) == "" }

test "calibrations count toward the limit" {
  expect sizes("flat 1; expose 4", 469s) == "2 2"
  expect sizes("flat 3; expose 1; filter R; expose 3", 469s) == "[1] 3"
}

test "a wait counts toward the limit, unless the cut falls on it" {
  expect sizes("expose; wait 130; expose 2", 469s) == "2 1"
  expect sizes("expose; wait 9000; expose 2", 469s) == "1 2"
  expect sizes("inseparable; expose; wait 9000; expose; end", 469s) == "[2]"
}

test "shared calibrations don't count toward the limit" {
  expect sizes("flat 9; expose 4", 469s, [:flat]) == "3 1"
}

test "what needs a withheld calibration block is withheld alone" {
  flats = "inseparable; flat 4; end; filter R"
  science = "expose 2; filter V; expose 2; inseparable; expose 2; end; filter R; expose 2"
  expect sizes("{flats}; {science}", 469s, [:flat]) == "2 [1] [1] [2] 2"
}

test "a block needs all that hold a line that it inherits, or the darks of its flats" {
  night = night_of("{preamble}; dark 4; flat; exptime 90; expose; filter R; wait 999; expose")
  planner = Planner(night, Overheads {}, 469s, [:dark])
  expect planner.cut().map(block => needs_text(planner.needs(block))) == ["C1-C2", "none"]
}

fn sizes_by_target(commands: Str, limit: Duration = 1h) -> Text {
  sizes(commands, limit, is_one_target: true)
}

test "a change of target ends a block only if that's asked for" {
  commands = "expose 2; {point_b}; expose; {point_a}; expose 3"
  expect sizes(commands, 1h) == "6"
  expect sizes_by_target(commands) == "2 1 3"
}

test "each target's blocks are filled until no more fits" {
  expect sizes_by_target("expose 4; {point_b}; expose 7", 469s) == "3 1 3 3 1"
  expect sizes_by_target("expose 3; {point_b}; expose 3", 469s) == "3 3"
}

test "the least difference in either coordinate makes another target" {
  coordinates = each("01:00:00.001 -30:00:00", "01:00:00 -30:00:00.001", "01:00:00 +30:00:00")
  expect sizes_by_target("expose; point A {coordinates}; expose") == "1 1"
}

test "names, spellings, offsets and calibrations elsewhere don't make another target" {
  between = each(
    "point Other 01:00:00.00 -30:00:00.0",
    "offset 600 -600",
    "{point_b}; wait 20; {point_a}",
    "{point_b}; flat; arc; standard; {point_a}",
  )

  expect sizes_by_target("expose; {between}; expose") == "2"
}

test "a sequence that changes target stays whole" {
  sequence = "inseparable; {point_a}; expose; {point_b}; expose; end"
  expect sizes_by_target(sequence) == "2"
  expect sizes_by_target(sequence, 300s) == "[2]"
}

test "a sequence that changes target is parted from both its neighbors" {
  sequence = "inseparable; {point_a}; expose; {point_b}; expose; end"
  expect sizes_by_target("expose; {sequence}; expose") == "1 2 1"
  expect sizes_by_target("expose; {sequence}; {point_a}; expose") == "1 2 1"
  expect sizes_by_target("{point_b}; expose; {sequence}; expose") == "1 2 1"
  expect sizes_by_target("{sequence}; {sequence}") == "2 2"
  expect sizes("expose; {sequence}; expose", 1h) == "4"
}

test "another sequence is parted from a neighbor just where the target changes between them" {
  sequence = "inseparable; {point_a}; expose; {point_b}; standard; {point_a}; expose; end"
  expect sizes_by_target("expose; {sequence}; expose") == "4"
  expect sizes_by_target("expose; {sequence}; {point_b}; expose") == "3 1"
  expect sizes_by_target("{point_b}; expose; {sequence}; expose") == "1 3"
}
