import ./samples { night_of, preamble }

// Lists the kind that each step is shared as, or a dash if it isn't shared.
fn kinds_of(commands: Str, kinds: [Kind]) -> Text {
  night = night_of("{preamble}; {commands}")
  sharing = Sharing(night, kinds)
  night.steps.map(step => sharing.kind_of(step)?.name else "-").join(" ")
}

test "a line outside any sequence is shared if its kind is named" {
  expect kinds_of("bias; dark; wait 5; flat; expose", [:flat, :bias]) == "bias - - flat -"
}

test "a sequence is shared whole, as the last of its kinds" {
  frames = each("arc; bias", "bias; arc")
  expect kinds_of("inseparable; wait 5; {frames}; end", [:arc, :bias]) == "arc arc arc arc arc"
}

test "a sequence isn't shared if it has science, another kind or no calibration" {
  commands = each("bias; expose", "bias; dark", "wait 5; at 03:00:00")
  expect kinds_of("inseparable; {commands}; end", [:bias]) == "- - - -"
}
