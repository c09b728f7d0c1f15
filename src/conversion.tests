// Runs generated scripts, and the text of their blocks, on the model telescope.
import random
import ./overheads_file
import ./plain_blocks { Calibration, agrees, depends_on, inherited, is_at_new_target }
import ./plain_report { BlockRun, clock_text, times_text }
import ./plain_sharing { CalibrationRun, names_of, withheld_needs }
import ./random_scripts {
  calibrated_commands, dark_commands, dithering_commands, long_calibration_commands, random_name,
  random_overheads, random_script, shuttered_commands, slewing_commands, timed_commands,
  touring_commands, varied_commands, with_comments, with_pasted_spaces,
}
import ./samples { preamble, script_text }
import ./telescope { Event, Run, Telescope, number_in, setting_names }

fn check_calibrations(night: Run, block: Run, exposure: Event) {
  for kind in Calibration.all {
    original = inherited(night, exposure, kind) else continue
    check_copy(night, block, original, kind)
    for dark in plain_blocks.darks_for(night, original, kind) {
      check_copy(night, block, dark, :dark)
    }
  }
}

fn check_copy(night: Run, block: Run, original: Event, kind: Calibration) {
  copies = block.events.filter(frame => frame.line == original.line)
  expect copies.size == night.events.count(frame => frame.line == original.line)
  expect copies.all(frame => frame.name == kind.name and agrees(frame, original, kind.depends_on))
}

fn lines_in_sequence(run: Run, sequence: Int) -> List<Int> {
  run.events
    .filter(event => event.sequence == sequence and event.name != "at")
    .map(event => event.line)
}

// A row of the report's table of blocks. Its exposures are counted from 0.
data Row { number: Int, is_ready: Bool, from: Int, to: Int, times: Text, needs: Text }

fn read_row(line: Str) -> Row? {
  words = line.words().list()
  [number, status, exposures, ..] = words else return none
  if status is not ("ready" | "WITHHELD") { return none }
  (first, last) = exposures.cut('-')
  Row {
    number: number_in(number),
    is_ready: status == "ready",
    from: number_in(first) - 1,
    to: number_in(last else first),
    times: words[3..8].join(" "),
    needs: words[8..].join(" "),
  }
}

// Returns the entries under a title, with one space between their words.
fn section(report: Str, title: Str) -> List<Text> {
  for part in report.split_text("\n\n") {
    lines = part.lines()
    if lines[0] == title { return lines[1..].map(line => line.words().list().join(" ")) }
  }

  []
}

fn check_report(
  report: Str,
  night: Run,
  overheads: Str,
  blocks: [BlockRun],
  calibration_blocks: [CalibrationRun],
  limit: Int,
) {
  expect report.lines()[0] == plain_report.summary(night, blocks, limit)
  expect section(report, "Calibration blocks") == plain_report.calibration_table(calibration_blocks)
  expect section(report, "Withheld")
    == plain_report.withheld(night, blocks, calibration_blocks, limit)

  expect section(report, "Overhead") == plain_report.overhead(night, blocks, calibration_blocks)
  expect section(report, "Overheads that match no frame")
    == plain_report.unmatched_overheads(night, overheads)
  expect section(report, "Calibrations that the script lacks")
    == plain_report.missing_calibrations(night)
  expect section(report, "Calibrations that no block needs")
    == plain_report.unused_calibrations(night, blocks, calibration_blocks)
  expect section(report, "Lost timing")
    == plain_report.lost_timing(night, blocks, calibration_blocks)
}

fn original_of(night: Run, event: Event) -> Event {
  night.events.first_where(other => other.line == event.line)
    else panic("a block names a line that the script doesn't have")
}

// Once a sequence is under way, the block changes a setting only where the script did.
fn check_nothing_is_put_off(night: Run, block: Run) {
  for index in 1..block.events.size {
    (earlier, later) = (block.events[index - 1], block.events[index])
    if earlier.sequence is none or earlier.name is "inseparable" | "end" { continue }
    (before, after) = (original_of(night, earlier), original_of(night, later))
    for name in setting_names.words() {
      if before.changed_on.get(name) != after.changed_on.get(name) { continue }
      expect earlier.settings.get(name) == later.settings.get(name)
    }
  }
}

// The telescope is as the previous block left it.
fn run_checked(night: Run, text: Str, limit: Int, edit telescope: Telescope) -> Run {
  estimate = telescope.run_afresh(text).times
  expect text.lines()[0].ends_with("which takes {clock_text(estimate.total())}.")

  block = telescope.run(text)
  expect block.times.total() <= estimate.total() <= limit
  expect block.named("at") == []
  check_nothing_is_put_off(night, block)

  for index, event in block.events {
    original = original_of(night, event)
    expect event.name == original.name and agrees(event, original, depends_on(original))
    for wait in plain_blocks.settling_waits(night, original) {
      expect block.events[..index].count(earlier => earlier.line == wait) == 1
    }
  }

  block
}

fn text_named(files: [BlockFile], prefix: Str, number: Int) -> Text {
  files.first_where(file => file.name == "{prefix}-{number.zero_pad(3)}.obs")?.text
    else panic("a block that's ready or needed has no file")
}

// Returns the numbers of the calibration blocks that a block's text names.
fn needs_in(text: Str) -> List<Int> {
  names = text.lines()[1].strip_prefix("# Needs ") else return []
  var numbers = List<Int>()
  for run in names.trim_suffix(".").split_text(", ") {
    (first, last) = run.trim_prefix("C").cut_text("-C")
    for number in number_in(first)..=number_in(last else first) { numbers.push(number) }
  }

  numbers
}

fn check_ready_block(
  night: Run,
  row: Row,
  converted: Conversion,
  limit: Int,
  edit telescope: Telescope,
) {
  text = text_named(converted.files, "block", row.number)
  expect row.times == times_text(telescope.run_afresh(text).times)
  block = run_checked(night, text, limit, edit telescope)
  var with_needs = copy block
  for number in needs_in(text) {
    needed = text_named(converted.calibration_files, "calibration", number)
    with_needs.events += run_checked(night, needed, limit, edit telescope).events
  }

  science = night.named("expose")
  expect block.named("expose").map(frame => (frame.line, frame.settings, frame.sequence))
    == science[row.from..row.to].map(frame => (frame.line, frame.settings, frame.sequence))
  for exposure in science[row.from..row.to] {
    check_calibrations(night, with_needs, exposure)
    sequence = exposure.sequence else continue
    expect lines_in_sequence(block, sequence) == lines_in_sequence(night, sequence)
  }
}

fn check_calibration_files(files: [BlockFile], blocks: [CalibrationRun]) {
  expect files == blocks.filter(block => block.is_ready).map(block => BlockFile {
    name: "calibration-{block.number.zero_pad(3)}.obs",
    text: "# Block C{block.number} of {blocks.size}, "
      + "which takes {clock_text(block.run.times.total())}.\n{block.text}",
  })
}

fn check_rules(
  script: Str,
  overheads: Str,
  limit: Duration,
  kinds: [Calibration],
  is_one_target: Bool,
  edit rng: random.Rng,
) {
  var telescope = Telescope(overheads)
  night = telescope.run(script)
  science = night.named("expose")
  shared_kinds = kinds.filter_map(kind => Kind.from_name(kind.name))
  converted = convert(script, limit, overheads_file.read(overheads), shared_kinds, is_one_target)

  calibration_blocks = plain_sharing.calibration_blocks(night, kinds, telescope, limit.ms())
  check_calibration_files(converted.calibration_files, calibration_blocks)
  expect converted.report.lines()[1]
    == if kinds.is_empty() { "" } else { plain_report.shared_summary(calibration_blocks) }

  var rows = section(converted.report, "Blocks").filter_map(line => read_row(line))
  expect converted.files.size == rows.count(row => row.is_ready)
  expect converted.has_withheld == rows.any(row => not row.is_ready)

  expect converted.report.lines().filter(line => line.contains("'at ")).map(line => copy line)
    == night.named("at").map(wait => "  Line {wait.line}: 'at {wait.value}' is in no block.")

  blocks = rows.map(row => BlockRun {
    from: row.from,
    to: row.to,
    is_ready: row.is_ready,
    run: telescope.run_afresh(plain_blocks.text_for(night, kinds, row.from, row.to)),
  })

  check_report(converted.report, night, overheads, blocks, calibration_blocks, limit.ms())

  var times_seen = List.filled(science.size, 0)
  rng.shuffle(edit rows)
  for row in rows {
    for index in row.from..row.to { times_seen[index] += 1 }
    plain = plain_blocks.text_for(night, kinds, row.from, row.to)
    times = blocks[row.number - 1].run.times
    expect row.times == times_text(times)

    // The marks only bring settings forward, so the block would take as long without them.
    unmarked = plain_blocks.events_for(night, kinds, row.from, row.to)
      .filter(event => event.name is not ("inseparable" | "end"))
    expect telescope.run_afresh(plain_blocks.text_of(unmarked)).times == times

    needs = plain_sharing.needs(night, calibration_blocks, row.from, row.to)
    missing = withheld_needs(night, calibration_blocks, row.from, row.to)
    expect row.needs == if kinds.is_empty() { "" } else { names_of(needs) }
    expect row.is_ready == (times.total() <= limit.ms() and missing.is_empty())
    if not row.is_ready {
      expect row.to == plain_blocks.next_cut(night, row.from)
      continue
    }

    needs_line = if needs.is_empty() { "" } else { "# Needs {names_of(needs)}.\n" }
    expect text_named(converted.files, "block", row.number)
      == "# Block {row.number} of {rows.size}, which takes {clock_text(times.total())}.\n"
        + "{needs_line}{plain}"
    check_ready_block(night, row, converted, limit.ms(), edit telescope)

    if is_one_target {
      for position in row.from + 1..row.to { expect not is_at_new_target(night, position) }
      if plain_blocks.has_several_targets(science[row.from..row.to]) {
        expect row.to == plain_blocks.next_cut(night, row.from)
      }
    }

    // Short of a new target, the block is full, or what's next needs a withheld calibration block.
    if row.to == science.size or (is_one_target and is_at_new_target(night, row.to)) { continue }
    next = plain_blocks.next_cut(night, row.to)
    longer = plain_blocks.text_for(night, kinds, row.from, next)
    expect telescope.run_afresh(longer).times.total() > limit.ms()
      or withheld_needs(night, calibration_blocks, row.to, next).size > 0
  }

  expect times_seen.all(times => times == 1)
}

type LimitSeconds = Int where 200 <= it <= 3000

fn check_random_script(
  commands: Str,
  max_size: Int,
  seed: u32,
  limit: LimitSeconds,
  kinds: [Calibration] = [],
  is_one_target: Bool = false,
) {
  var rng = random.new(seed)
  size = rng.below(max_size)
  script = random_script(commands, size, edit rng)
  overheads = random_overheads(edit rng)
  check_rules(script, overheads, limit * 1s, kinds, is_one_target, edit rng)
}

test "blocks that run in any order keep the rules" (seed: u32, limit: LimitSeconds) {
  check_random_script(varied_commands, 80, seed, limit)
}

test "scripts that are full of sequences and times of day keep the rules" (
  seed: u32,
  limit: LimitSeconds,
) {
  check_random_script(timed_commands, 40, seed, limit)
}

test "scripts that are full of calibrations keep the rules" (seed: u32, limit: LimitSeconds) {
  check_random_script(calibrated_commands, 50, seed, limit)
}

test "scripts that are full of darks keep the rules" (seed: u32, limit: LimitSeconds) {
  check_random_script(dark_commands, 60, seed, limit)
}

test "scripts that are full of slews and waits keep the rules" (seed: u32, limit: LimitSeconds) {
  check_random_script(slewing_commands, 60, seed, limit)
}

test "scripts that are full of offsets and waits keep the rules" (
  seed: u32,
  limit: LimitSeconds,
  shared_kinds: Set<Calibration>,
) {
  check_random_script(dithering_commands, 60, seed, limit, shared_kinds.keys())
}

test "scripts with biases and darks in their sequences keep the rules" (
  seed: u32,
  limit: LimitSeconds,
  shared_kinds: Set<Calibration>,
) {
  check_random_script(shuttered_commands, 50, seed, limit, shared_kinds.keys())
}

test "blocks that share some kinds of calibration keep the rules" (
  seed: u32,
  limit: LimitSeconds,
  unshared: Set<Calibration>,
) {
  kinds = Calibration.all.filter(kind => not unshared.has(kind))
  commands = [varied_commands, timed_commands, calibrated_commands, dark_commands, slewing_commands]
  check_random_script(commands[seed % 5], 50, seed, limit, kinds)
}

test "long calibrations that are shared keep the rules" (
  seed: u32,
  limit: LimitSeconds,
  unshared: Calibration?,
) {
  kinds = Calibration.all.filter(kind => kind != unshared)
  check_random_script(long_calibration_commands, 50, seed, limit, kinds)
}

test "scripts that tour many targets keep the rules, with or without --one-target" (
  seed: u32,
  limit: LimitSeconds,
  shared_kinds: Set<Calibration>,
  is_one_target: Bool,
) {
  check_random_script(touring_commands, 60, seed, limit, shared_kinds.keys(), is_one_target)
}

test "other scripts keep the rules with --one-target" (
  seed: u32,
  limit: LimitSeconds,
  shared_kinds: Set<Calibration>,
) {
  commands = [varied_commands, calibrated_commands, slewing_commands, long_calibration_commands]
  check_random_script(commands[seed % 4], 50, seed, limit, shared_kinds.keys(), is_one_target: true)
}

test "a block spells every name in full, and an overhead finds its mode by it" (seed: u32) {
  var rng = random.new(seed)
  mode = random_name(edit rng)
  setup: List<Text> = [
    "point {random_name(edit rng)} {random_name(edit rng)} 01:00:00 -30:00:00",
    "filter {random_name(edit rng)}",
    "binning 1x1",
    "readout {mode}",
    "exptime 100",
  ]

  overheads = overheads_file.read(with_comments(["frame {mode} 1", "frame {mode}#2 9"], edit rng))
  converted = convert(with_comments(setup + ["expose"], edit rng), 1h, overheads)
  expect converted.files[0].text.cut_text("  # line ").0
    == "# Block 1 of 1, which takes 0:03:00.\n{setup.join("\n")}\nexpose 1"
}

test "the kind of space in a script or its overheads changes no block and no report" (seed: u32) {
  var rng = random.new(seed)
  drawn = random_script(varied_commands, 30, edit rng).replace("point B", "point NGC 253")
  script = with_comments(drawn.lines().map(line => copy line), edit rng)
  overheads = random_overheads(edit rng)
  plain = convert(script, 15m, overheads_file.read(overheads))
  pasted_overheads = overheads_file.read(with_pasted_spaces(overheads, edit rng))
  pasted = convert(with_pasted_spaces(script, edit rng), 15m, pasted_overheads)
  expect pasted.files == plain.files and pasted.report == plain.report
}

test "blocks sort by name in the script's order, even if there are a thousand" {
  converted = convert(script_text("{preamble}; expose 500; expose 500"), 209s, Overheads {})
  names = converted.files.map(file => file.name)
  expect names.size == 1000 and names.is_sorted()
  expect names[0] == "block-0001.obs" and names[999] == "block-1000.obs"
}

test "each sort of block is numbered, padded and counted apart" {
  script = script_text("{preamble}; dark 500; dark 500; expose")
  converted = convert(script, 209s, Overheads {}, [:dark])
  expect converted.files.map(file => file.name) == ["block-001.obs"]
  expect converted.files[0].text.starts_with(
    "# Block 1 of 1, which takes 0:03:29.\n# Needs C1-C1000.\npoint"
  )
  expect converted.calibration_files.size == 1000
  expect converted.calibration_files[500].name == "calibration-0501.obs"
  expect converted.calibration_files[500].text == """
    # Block C501 of 1000, which takes 0:02:14.
    binning 1x1
    readout slow
    exptime 100
    dark 1  # line 7

    """
}

test "a damaged script is cut or refused, and never crashes the program" (
  seed: u32,
  new_byte: u8?,
) {
  var rng = random.new(seed)
  var bytes = random_script(varied_commands, 30, edit rng).into_bytes()
  index = rng.below(bytes.size)
  if new_byte is some(byte) { bytes[index] = byte } else { bytes.truncate(index) }
  script = bytes.utf8_lossy()
  _ = convert(script, 15m, Overheads {}) catch mistake {
    expect 1 <= mistake.line <= script.lines().size
  }
}
