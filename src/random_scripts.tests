// Draws scripts and overheads files for the tests.
import random
import ./samples { preamble, script_text, spaces }

// "mark" begins or ends a sequence. A and C have the same coordinates.
pub const varied_commands = """
  expose 1; expose 1; expose 2; expose 5; mark; mark; wait 45; wait 0.25; at 03:00:00
  point A 01:00:00 -30:00:00; point B 02:00:00 -00:30:00; point C 01:00:00 -30:00:00
  offset 5 0; offset 0 0; filter V; filter R; binning 1x1; binning 2x2; readout slow; readout fast
  exptime 10; exptime 100; exptime 0.125; bias 2; dark 1; flat 2; arc 1; standard 1
  """

// With few changes of settings, most of the sequences have calibrations that some block needs.
pub const timed_commands = """
  expose 2; mark; mark; wait 45; at 03:00:00; at 23:10:00; filter V; filter R; bias 1; flat 1
  """

// Most of these calibrations match, so an exposure has many to choose from.
pub const calibrated_commands = """
  expose 1; expose 2; mark; wait 5; bias 1; dark 1; flat 1; flat 2; arc 1; arc 2; standard 1
  point A 01:00:00 -30:00:00; point B 02:00:00 -00:30:00; point C 01:00:00 -30:00:00
  offset 5 0; filter V; filter R; exptime 10; exptime 100
  """

// The exposure time changes often, so calibrations need other darks than the science does.
pub const dark_commands = """
  expose 1; expose 2; mark; mark; dark 1; dark 1; dark 2; flat 1; flat 1; arc 1; standard 1
  exptime 1; exptime 5; exptime 5; exptime 10; exptime 100; filter V; filter R
  readout slow; readout slow; readout fast; point B 02:00:00 -00:30:00; wait 20
  """

// Most slews are followed by waits, on either side of the limit for settling.
pub const slewing_commands = """
  expose 1; expose 4; mark; mark; bias 1; dark 1; flat 1; arc 1; standard 1; at 03:00:00
  point A 01:00:00 -30:00:00; point A 01:00:00 -30:00:00; point B 02:00:00 -00:30:00
  point B 02:00:00 -00:30:00; wait 0; wait 20; wait 20; wait 120; wait 120.001
  offset 5 0; filter V; filter R; exptime 10
  """

// Offsets and their waits come often, some of them straight after a slew or with no frame to serve.
pub const dithering_commands = """
  expose 1; expose 1; expose 4; mark; mark; bias 1; dark 1; flat 1; arc 1; standard 1; at 03:00:00
  offset 5 0; offset 5 0; offset 0 0; offset 600 0; offset 0 -9; point B 02:00:00 -00:30:00
  wait 0; wait 10; wait 10; wait 10; wait 120; wait 120.001; filter V; filter R; exptime 10
  """

// Settings are changed and repeated between biases and darks, in sequences and outside them.
pub const shuttered_commands = """
  expose 1; expose 1; mark; mark; bias 1; bias 2; dark 1; dark 1; dark 1; flat 1; wait 5; at 03:00:00
  point A 01:00:00 -30:00:00; point B 02:00:00 -00:30:00; offset 5 0; offset 0 0
  filter V; filter R; exptime 10; exptime 100; binning 1x1; binning 2x2
  """

// These calibrations fill several blocks, and many are in sequences without science.
pub const long_calibration_commands = """
  expose 1; expose 2; mark; mark; mark; bias 9; dark 1; dark 6; flat 2; flat 7; arc 4; standard 3
  point A 01:00:00 -30:00:00; point B 02:00:00 -00:30:00; wait 20; wait 20; wait 300; at 03:00:00
  offset 5 0; filter V; filter R; exptime 10; exptime 100; exptime 400
  """

// The target changes often, even inside sequences, and many slews are only for a calibration.
pub const touring_commands = """
  expose 1; expose 1; expose 2; expose 5; mark; mark; wait 20; wait 20; wait 200; offset 5 0
  point A 01:00:00 -30:00:00; point C 01:00:00 -30:00:00; point A 01:00:00 +30:00:00
  point B 02:00:00 -30:00:00; bias 1; flat 1; arc 1; standard 1; filter V; filter R; exptime 10
  """

// These are all allowed before the first `point`.
const afternoon_commands = """
  bias 2; dark 1; flat 1; arc 1; mark; wait 5; at 21:00:00
  offset 5 0; filter V; filter R; exptime 10; exptime 100; binning 1x1; binning 2x2
  """

// Half of the scripts begin with an afternoon, in which the telescope points nowhere yet.
pub fn random_script(commands: Str, size: Int, edit rng: random.Rng) -> Text {
  var lines = List<Text>()
  if rng.below(2) == 0 {
    lines.push("binning 1x1; readout slow; exptime 10; filter V")
    lines += draw(afternoon_commands, rng.below(10), edit rng)
  }

  lines.push(preamble)
  lines += draw(commands, size, edit rng)

  var is_open = false
  for edit line in lines {
    if line != "mark" { continue }
    line = if is_open { "end" } else { "inseparable" }
    is_open = not is_open
  }

  if is_open { lines.push("end") }
  script_text(lines.join("; "))
}

fn draw(commands: Str, size: Int, edit rng: random.Rng) -> List<Text> {
  text = script_text(commands)
  choices = text.lines()
  var lines = List<Text>()
  for _ in 0..size { lines.push(choices[rng.below(choices.size)]) }
  lines
}

// Returns a word that has a # anywhere but at its start, or none at all.
pub fn random_name(edit rng: random.Rng) -> Text {
  others = "V; r; 6; -; +; .; /; '; \"; \\; %; ñ; α"
  (draw(others, 1, edit rng) + draw("#; #; #; #; {others}", rng.below(6), edit rng)).join("")
}

// Ends some of the lines with a comment, and puts comments between some of them.
pub fn with_comments(lines: [Text], edit rng: random.Rng) -> Text {
  comments = ["", " #", " #a", " ## a#b #c", "\t#1", "\n#expose", "\n  # a"]
  var text = ""
  for line in lines { text.add("{line}{comments[rng.below(comments.size)]}\n") }
  text
}

// Puts other spaces between the words, and at the ends of some lines.
pub fn with_pasted_spaces(text: Str, edit rng: random.Rng) -> Text {
  choices = spaces.char_list()
  var pasted = ""
  for line in text.lines() {
    for index, word in line.words().list() + [""] {
      least = if index == 0 or word == "" { 0 } else { 1 }
      for _ in 0..least + rng.below(2) { pasted.push_char(choices[rng.below(choices.size)]) }
      pasted.add(word)
    }

    pasted.add("\n")
  }

  pasted
}

// No script has a frame for those on the last line.
const overhead_names = """
  point; offset; filter; binning; readout; frame
  frame slow; frame fast; frame slow 1x1; frame fast 2x2
  frame Slow; frame 2x2; frame slow 1x2
  """

// A third of the files are empty, which leaves the defaults.
pub fn random_overheads(edit rng: random.Rng) -> Text {
  size = if rng.below(3) == 0 { 0 } else { rng.below(12) }
  var text = ""
  for name in draw(overhead_names, size, edit rng) {
    seconds = if rng.below(5) == 0 { "0" } else { "{rng.below(70)}.{rng.below(1000)}" }
    text.add("{name} {seconds}\n")
  }

  text
}
