import ./samples { night_of, preamble }

// Lists each block's number of exposures, in brackets if it's withheld. After the preamble, a
// block's setup takes 79 s and each exposure 130 s.
fn sizes(commands: Str, limit: Duration) -> Text {
  planner = Planner(night_of("{preamble}; {commands}"), Overheads {}, limit)
  planner.cut()
    .map(block => {
      size = block.exposures.size()
      if planner.fits(block) { "{size}" } else { "[{size}]" }
    })
    .join(" ")
}

test "a block may take exactly the limit" {
  expect sizes("expose 7", 469s) == "3 3 1"
  expect sizes("expose 7", 469s - 1ms) == "2 2 2 1"
}

test "a sequence moves whole to the next block" {
  expect sizes("expose 2; inseparable; expose 2; end; expose 2", 469s) == "2 3 1"
}

test "what can't fit is withheld alone" {
  expect sizes("expose; inseparable; expose 4; end; expose", 469s) == "1 [4] 1"
  expect sizes("expose; exptime 400; expose 2; exptime 1; expose 2", 469s) == "1 [1] [1] 2"
}

test "a night without science has no blocks" { expect sizes("inseparable; end", 1h) == "" }

test "calibrations count toward the limit" {
  expect sizes("flat 1; expose 4", 469s) == "2 2"
  expect sizes("flat 3; expose 1; filter R; expose 3", 469s) == "[1] 3"
}

test "a wait counts toward the limit, unless the cut falls on it" {
  expect sizes("expose; wait 130; expose 2", 469s) == "2 1"
  expect sizes("expose; wait 9000; expose 2", 469s) == "1 2"
  expect sizes("inseparable; expose; wait 9000; expose; end", 469s) == "[2]"
}
