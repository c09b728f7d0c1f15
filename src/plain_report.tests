// A plain version of the report, from what the model telescope did in the night and in each block.
// It doesn't line up its tables, and shares no code with the program.
import ./plain_blocks { Calibration, exposures_text, inherited, waits_of_moves }
import ./plain_sharing { CalibrationRun, names_of, withheld_needs }
import ./telescope { Event, Run, Times }

// A science block has the exposures from `from` up to `to`.
pub data BlockRun { from: Int, to: Int, is_ready: Bool, run: Run }

pub fn clock_text(ms: Int) -> Text {
  if ms < 0 { return "-{clock_text(-ms)}" }
  seconds = ms / 1000
  var text = "{seconds / 3600}:{(seconds % 3600 / 60).zero_pad(2)}:{(seconds % 60).zero_pad(2)}"
  if ms % 1000 > 0 {
    text.add(".{(ms % 1000).zero_pad(3)}")
    while text.ends_with("0") { text.truncate(text.size - 1) }
  }

  text
}

pub fn times_text(times: Times) -> Text {
  [times.total(), times.science, times.calibration, times.setup, times.waits].map(clock_text)
    .join(" ")
}

pub fn summary(night: Run, blocks: [BlockRun], limit: Int) -> Text {
  ready = blocks.count(block => block.is_ready)
  "{night.named("expose").size.with_noun("science exposure")} in {blocks.size.with_noun("block")}: "
    + "{ready} ready, {blocks.size - ready} withheld. The limit is {clock_text(limit)}."
}

pub fn shared_summary(blocks: [CalibrationRun]) -> Text {
  frames = blocks.sum(block => block.frames().size)
  ready = blocks.count(block => block.is_ready)
  "{frames.with_noun("shared frame")} in {blocks.size.with_noun("calibration block")}: "
    + "{ready} ready, {blocks.size - ready} withheld."
}

pub fn calibration_table(blocks: [CalibrationRun]) -> List<Text> {
  if blocks.is_empty() { return [] }
  ["Block Status Kind Frames Total Calibration Setup Waits"] + blocks.map(block => {
    status = if block.is_ready { "ready" } else { "WITHHELD" }
    times = block.run.times
    "C{block.number} {status} {block.kind.name} {block.frames().size} "
      + [times.total(), times.calibration, times.setup, times.waits].map(clock_text).join(" ")
  })
}

fn origin(night: Run, frame: Event) -> Text {
  if night.named("end").first_where(end => end.sequence == frame.sequence) is some(end) {
    "inseparable on lines {end.sequence else 0}-{end.line}"
  } else {
    "from line {frame.line}"
  }
}

pub fn withheld(
  night: Run,
  blocks: [BlockRun],
  calibration_blocks: [CalibrationRun],
  limit: Int,
) -> List<Text> {
  var entries = List<Text>()
  for block in calibration_blocks {
    if block.is_ready { continue }
    excess = clock_text(block.run.times.total() - limit)
    what = "{block.frames().size.with_noun("frame")}, {origin(night, block.frames()[0])}"
    entries.push("Block C{block.number} is {excess} over the limit: {what}.")
  }

  for index, block in blocks {
    if block.is_ready { continue }
    first = night.named("expose")[block.from]
    what = "{exposures_text(block.from, block.to)}, {origin(night, first)}"
    excess = block.run.times.total() - limit
    if excess > 0 {
      entries.push("Block {index + 1} is {clock_text(excess)} over the limit: {what}.")
    }

    missing = withheld_needs(night, calibration_blocks, block.from, block.to)
    if missing.size > 0 {
      entries.push("Block {index + 1} needs withheld {names_of(missing)}: {what}.")
    }
  }

  entries
}

fn runs_of(blocks: [BlockRun], calibration_blocks: [CalibrationRun]) -> List<Run> {
  blocks.map(block => block.run) + calibration_blocks.map(block => block.run)
}

fn sum_of(runs: [Run]) -> Times {
  Times {
    science: runs.sum(run => run.times.science),
    calibration: runs.sum(run => run.times.calibration),
    setup: runs.sum(run => run.times.setup),
    waits: runs.sum(run => run.times.waits),
  }
}

pub fn overhead(
  night: Run,
  blocks: [BlockRun],
  calibration_blocks: [CalibrationRun],
) -> List<Text> {
  ready_runs = runs_of(
    blocks.filter(block => block.is_ready),
    calibration_blocks.filter(block => block.is_ready),
  )
  withheld_runs = runs_of(
    blocks.filter(block => not block.is_ready),
    calibration_blocks.filter(block => not block.is_ready),
  )
  all = sum_of(ready_runs + withheld_runs)
  added = clock_text(all.setup + all.calibration - night.times.setup - night.times.calibration)
  rows: List<Text> = [
    "Total Science Calibration Setup Waits",
    "Original script {times_text(night.times)}",
    "Ready blocks {times_text(sum_of(ready_runs))}",
  ]

  if withheld_runs.is_empty() { return rows + ["Added setup and calibration: {added}."] }
  rows + [
    "Withheld blocks {times_text(sum_of(withheld_runs))}",
    "Added setup and calibration: {added}, counting the withheld blocks.",
  ]
}

pub fn unmatched_overheads(night: Run, overheads_file: Str) -> List<Text> {
  var matched: List<Text> = ["frame"], entries = List<Text>()
  for event in night.events {
    if not event.is_frame() { continue }
    matched.push("frame {event.settings["readout"]}")
    matched.push("frame {event.settings["readout"]} {event.settings["binning"]}")
  }

  for index, line in overheads_file.lines() {
    (name, _) = line.cut_last(' ')
    if name.starts_with("frame") and not matched.has(name) {
      entries.push("Line {index + 1} of the overheads: {name}")
    }
  }

  entries
}

pub fn missing_calibrations(night: Run) -> List<Text> {
  kinds = Calibration.all.filter(kind => night.named(kind.name).size > 0)
  if kinds.is_empty() {
    return ["The script takes none at all, so its blocks have none."]
  }

  var entries = List<Text>()
  science = night.named("expose")
  for kind in kinds {
    for alike in science.chunks_by(exposure => inherited(night, exposure, kind) is none) {
      if inherited(night, alike[0], kind) is not none { continue }
      from = alike[0].exposures_before
      entries.push("No {kind.name} matches {exposures_text(from, from + alike.size)}.")
    }
  }

  entries
}

pub fn unused_calibrations(
  night: Run,
  blocks: [BlockRun],
  calibration_blocks: [CalibrationRun],
) -> List<Text> {
  runs = runs_of(blocks, calibration_blocks)
  var entries = List<Text>()
  for event in night.events {
    if Calibration.from_name(event.name) is none { continue }
    if runs.any(run => run.has_line(event.line)) { continue }
    entries.push_unique("Line {event.line}: {event.name} {event.value}")
  }

  entries
}

pub fn lost_timing(
  night: Run,
  blocks: [BlockRun],
  calibration_blocks: [CalibrationRun],
) -> List<Text> {
  runs = runs_of(blocks, calibration_blocks)
  var entries = List<(Int, Text)>()
  for event in night.events {
    if event.name == "expose" and lost_gap(night, blocks, event.exposures_before) is some(text) {
      entries.push((event.line, text))
    }

    if event.name is "at" | "wait" {
      for text in lost_wait(night, event, runs) { entries.push((event.line, text)) }
    }
  }

  // A line's cuts are listed before its changed gap.
  entries
    .sorted_by(((line, text)) => (line, text.starts_with("the gap")))
    .map(((line, text)) => "Line {line}: {text}.")
}

// Returns the time between the run's science exposure at this position and the one before it.
fn gap_text(run: Run, position: Int) -> Text {
  science = run.named("expose")
  text = clock_text(science[position].began - science[position - 1].ended)
  is_open_ended = run.named("at").any(event => event.exposures_before == position)
  if is_open_ended { "at least {text}" } else { text }
}

fn lost_gap(night: Run, blocks: [BlockRun], position: Int) -> Text? {
  if position == 0 { return none }
  index = blocks.find_where(block => block.from <= position < block.to)
    else panic("an exposure is in no block")
  before = gap_text(night, position)
  if position == blocks[index].from {
    delay = if before == "0:00:00" { "at once" } else { "after {before}" }
    return "exposure {position + 1} followed {position} {delay}, but is now the first in block {index + 1}"
  }

  after = gap_text(blocks[index].run, position - blocks[index].from)
  if after == before { return none }
  "the gap since the last science exposure was {before}, and is {after} in block {index + 1}"
}

fn lost_wait(night: Run, wait: Event, runs: [Run]) -> List<Text> {
  command = "{wait.name} {wait.value}"
  if not runs.any(run => run.has_line(wait.line)) { return ["'{command}' is in no block"] }

  frames = night.events.filter(event => event.is_frame())
  var neighbors = List<Event>()
  if frames.last_where(frame => frame.line < wait.line) is some(last)
      and not waits_of_moves(night, wait).has(wait.line) {
    neighbors.push(last)
  }

  if frames.first_where(frame => frame.line > wait.line) is some(next) { neighbors.push(next) }
  neighbors
    .filter(frame => frame.name != "expose")
    .filter(frame => runs.any(run => run.has_line(frame.line) and not run.has_line(wait.line)))
    .map(frame => "'{command}' isn't copied along with line {copied_line(night, frame)}")
}

// A sequence that's copied whole is named by its first line.
fn copied_line(night: Run, frame: Event) -> Int {
  first = frame.sequence else return frame.line
  if night.named("expose").any(event => event.sequence == first) { frame.line } else { first }
}
