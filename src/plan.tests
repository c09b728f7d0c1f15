import ./samples { night_of, preamble }
import ./wording { needs_text }

// Lists each block's number of exposures, in brackets if it's withheld. After the preamble, a
// block's setup takes 79 s and each exposure 130 s.
fn sizes(commands: Str, limit: Duration, shared_kinds: [Kind] = []) -> Text {
  planner = Planner(night_of("{preamble}; {commands}"), Overheads {}, limit, shared_kinds)
  planner.cut()
    .map(block => {
      size = block.exposures.size()
      if planner.is_ready(block) { "{size}" } else { "[{size}]" }
    })
    .join(" ")
}

test "a block may take exactly the limit" {
  expect sizes("expose 7", 469s) == "3 3 1"
  expect sizes("expose 7", 469s - 1ms) == "2 2 2 1"
}

test "a sequence moves whole to the next block" {
  expect sizes("expose 2; inseparable; expose 2; end; expose 2", 469s) == "2 3 1"
}

test "what can't fit is withheld alone" {
  expect sizes("expose; inseparable; expose 4; end; expose", 469s) == "1 [4] 1"
  expect sizes("expose; exptime 400; expose 2; exptime 1; expose 2", 469s) == "1 [1] [1] 2"
}

test "a night without science has no blocks" { expect sizes("inseparable; end", 1h) == "" }

test "calibrations count toward the limit" {
  expect sizes("flat 1; expose 4", 469s) == "2 2"
  expect sizes("flat 3; expose 1; filter R; expose 3", 469s) == "[1] 3"
}

test "a wait counts toward the limit, unless the cut falls on it" {
  expect sizes("expose; wait 130; expose 2", 469s) == "2 1"
  expect sizes("expose; wait 9000; expose 2", 469s) == "1 2"
  expect sizes("inseparable; expose; wait 9000; expose; end", 469s) == "[2]"
}

test "shared calibrations don't count toward the limit" {
  expect sizes("flat 9; expose 4", 469s, [:flat]) == "3 1"
}

test "what needs a withheld calibration block is withheld alone" {
  flats = "inseparable; flat 4; end; filter R"
  science = "expose 2; filter V; expose 2; inseparable; expose 2; end; filter R; expose 2"
  expect sizes("{flats}; {science}", 469s, [:flat]) == "2 [1] [1] [2] 2"
}

test "a block needs all that hold a line that it inherits, or the darks of its flats" {
  night = night_of("{preamble}; dark 4; flat; exptime 90; expose; filter R; wait 999; expose")
  planner = Planner(night, Overheads {}, 469s, [:dark])
  expect planner.cut().map(block => needs_text(planner.needs(block))) == ["C1-C2", "none"]
}
