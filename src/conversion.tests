// Runs generated scripts, and the text of their blocks, on a plain model of a telescope that
// shares no code with the program.
import random
import ./samples { preamble, script_text }

type Frame { kind: Text, line: Int, settings: Map<Text, Text>, sequence: Int? }
type ClockWait { line: Int, time: Text }

type Telescope {
  settings: Map<Text, Text> = Map(),
  seconds: Int = 0,
  clock_waits: List<ClockWait> = [],
}

const change_seconds: Map<Text, Int> = Map.of_pairs([
  ("point", 60),
  ("offset", 5),
  ("filter", 15),
  ("binning", 2),
  ("readout", 2),
  ("exptime", 0),
])

fn number_in(text: Str) -> Int { text.to_int() else panic("not a number") }

// A frame's line is the one that its comment names, if it has one.
fn Telescope.run(edit self, text: Str) -> List<Frame> {
  var frames = List<Frame>(), sequence: Int? = none
  for index, whole in text.lines() {
    (code, comment) = whole.cut_text("  # line ")
    (name, rest) = code.cut(' ')
    value = rest else ""
    line = if comment is some(origin) { number_in(origin.cut(',').0) } else { index + 1 }
    match name {
      "#" => {}
      "at" => @clock_waits.push(ClockWait { line, time: value })
      "inseparable" => sequence = line
      "end" => sequence = none
      "wait" => @seconds += number_in(value)
      _ if change_seconds.has(name) => @change(name, value)
      else => for _ in 0..number_in(value) {
        @seconds += 30 + (if name == "bias" { 0 } else { number_in(@settings["exptime"]) })
        frames.push(Frame { kind: name, line, settings: @settings, sequence })
      }
    }
  }

  frames
}

fn Telescope.change(edit self, name: Str, value: Str) {
  @settings[name] = value
  if name == "point" { @settings["offset"] = "0 0" }
  @seconds += change_seconds[name]
}

table Calibration | must_match: Str           | depends_on: Str {
  bias            | "binning readout"         | "binning readout"
  dark            | "binning readout exptime" | "binning readout exptime"
  flat            | "binning readout filter"  | "binning readout filter exptime point offset"
  arc             | "binning readout filter"  | "binning readout filter exptime point offset"
  standard        | "binning readout filter"  | "binning readout filter exptime point offset"
}

fn agree(a: Frame, b: Frame, names: Str) -> Bool {
  names.words().all(name => a.settings.get(name) == b.settings.get(name))
}

fn inherited(night: [Frame], exposure: Frame, kind: Calibration) -> Frame? {
  matches =
    night.filter(frame => frame.kind == kind.name and agree(frame, exposure, kind.must_match))
  on_target = matches.filter(frame => kind is :arc and agree(frame, exposure, "point"))
  best = if on_target.is_empty() { matches } else { on_target }
  best.last_where(frame => frame.line < exposure.line) else best.first()
}

fn check_calibrations(night: [Frame], block: [Frame], exposure: Frame) {
  for kind in Calibration.all {
    original = inherited(night, exposure, kind) else continue
    copies = block.filter(frame => frame.line == original.line)
    expect copies.size == night.count(frame => frame.line == original.line)
    expect copies.all(frame => frame.kind == kind.name and agree(frame, original, kind.depends_on))
  }
}

fn lines_in_sequence(frames: [Frame], sequence: Int) -> List<Int> {
  frames.filter(frame => frame.sequence == sequence).map(frame => frame.line)
}

// Returns the exposures that the report lists for a block, counted from 0.
fn listed(row: Str) -> (Int, Int) {
  (first, last) = row.words().list()[2].cut('-')
  (number_in(first) - 1, number_in(last else first))
}

fn check_rules(script: Str, limit_seconds: Int, edit rng: random.Rng) {
  var telescope = Telescope {}
  night = telescope.run(script)
  science = night.filter(frame => frame.kind == "expose")
  converted = convert(script, limit_seconds * 1s, Overheads {})
  var rows =
    converted.report.lines().filter(line => line.words().get(1) is some("ready" | "WITHHELD"))
  expect converted.files.size == rows.count(row => row.contains("ready"))
  expect converted.has_withheld == rows.any(row => row.contains("WITHHELD"))

  expect converted.report.lines().filter(line => line.contains("'at ")).map(line => copy line)
    == telescope.clock_waits.map(wait => "  Line {wait.line}: 'at {wait.time}' is in no block.")

  var times_seen = List.filled(science.size, 0)
  rng.shuffle(edit rows)
  for row in rows {
    (from, to) = listed(row)
    for index in from..to { times_seen[index] += 1 }
    if row.contains("WITHHELD") {
      is_one_sequence =
        science[from].sequence is not none and science[from].sequence == science[to - 1].sequence
      expect to == from + 1 or is_one_sequence
      continue
    }

    name = "block-{row.words().list()[0].pad_start(3, '0')}.obs"
    file =
      converted.files.first_where(file => file.name == name) else panic("a ready block has no file")
    telescope = Telescope { settings: telescope.settings }
    block = telescope.run(file.text)
    expect telescope.seconds <= limit_seconds
    expect telescope.clock_waits == []
    expect block.filter(frame => frame.kind == "expose") == science[from..to]
    for exposure in science[from..to] {
      check_calibrations(night, block, exposure)
      sequence = exposure.sequence else continue
      expect lines_in_sequence(block, sequence) == lines_in_sequence(night, sequence)
    }
  }

  expect times_seen.all(times => times == 1)
}

// "mark" begins or ends a sequence.
const vocabulary = """
  expose 1; expose 1; expose 2; expose 5; mark; mark; wait 45; at 03:00:00
  point A 01:00:00 -30:00:00; point B 02:00:00 -00:30:00; offset 5 0; offset 0 0
  filter V; filter R; binning 1x1; binning 2x2; readout slow; readout fast; exptime 10; exptime 100
  bias 2; dark 1; flat 2; arc 1; standard 1
  """

// With few changes of settings, most of the sequences have calibrations that some block needs.
const timed_vocabulary = """
  expose 2; mark; mark; wait 45; at 03:00:00; at 23:10:00; filter V; filter R; bias 1; flat 1
  """

fn random_script(commands: Str, size: Int, edit rng: random.Rng) -> Text {
  text = script_text(commands)
  choices = text.lines()
  var script = script_text(preamble), is_open = false
  for _ in 0..size {
    choice = choices[rng.below(choices.size)]
    if choice == "mark" {
      script.add(if is_open { "\nend" } else { "\ninseparable" })
      is_open = not is_open
    } else {
      script.add("\n{choice}")
    }
  }

  if is_open { script + "\nend" } else { script }
}

type LimitSeconds = Int where 200 <= it <= 3000

test "blocks that run in any order keep the rules" (seed: u32, limit: LimitSeconds) {
  var rng = random.new(seed)
  size = rng.below(80)
  script = random_script(vocabulary, size, edit rng)
  check_rules(script, limit, edit rng)
}

test "scripts that are full of sequences and times of day keep the rules" (
  seed: u32,
  limit: LimitSeconds,
) {
  var rng = random.new(seed)
  size = rng.below(40)
  script = random_script(timed_vocabulary, size, edit rng)
  check_rules(script, limit, edit rng)
}

test "a damaged script is cut or refused, and never crashes the program" (
  seed: u32,
  new_byte: u8?,
) {
  var rng = random.new(seed)
  var bytes = random_script(vocabulary, 30, edit rng).into_bytes()
  index = rng.below(bytes.size)
  if new_byte is some(byte) { bytes[index] = byte } else { bytes.truncate(index) }
  script = bytes.utf8_lossy()
  _ = convert(script, 15m, Overheads {}) catch mistake {
    expect 1 <= mistake.line <= script.lines().size
  }
}
