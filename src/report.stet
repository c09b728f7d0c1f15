// Tells the observer what became of the script.
import unicode
import ./block { Block }
import ./lost_timing
import ./night { Night, Span, Step }
import ./plan { Planner }
import ./script { Kind, Line }
import ./settings { Binning }
import ./syntax
import ./timing { Costs, FrameLine }
import ./usage { Usage }
import ./wording { calibration_name, duration_text, exposures_text, needs_text, numbers_text }

pub fn write(original: [Line], planner: Planner, blocks: [Block]) -> Text {
  sections = [
    summary(planner, blocks) + shared_summary(planner),
    section("Blocks", block_table(planner, blocks)),
    section("Calibration blocks", calibration_table(planner)),
    section("Withheld", withheld_calibrations(planner) + withheld_blocks(planner, blocks)),
    section("Overhead", overhead(original, planner, blocks)),
    section("Overheads that match no frame", unmatched_overheads(planner).map(overhead_entry)),
    section("Calibrations that the script lacks", missing_calibrations(planner)),
    section("Calibrations that no block needs", unused_calibrations(planner, blocks)),
    section("Lost timing", lost_timing.describe(original, planner, blocks)),
  ]

  sections.filter(text => not text.is_empty()).join("\n")
}

// A section without entries is left out.
fn section(title: Str, entries: [Text]) -> Text {
  if entries.is_empty() { return "" }
  "{title}\n" + entries.map(entry => "  {entry}\n").join("")
}

fn summary(planner: Planner, blocks: [Block]) -> Text {
  exposures = planner.night().exposure_count.with_noun("science exposure")
  statuses = statuses_text(blocks.count(block => planner.is_ready(block)), blocks.size)
  limit = duration_text(planner.limit)
  "{exposures} in {blocks.size.with_noun("block")}: {statuses}. The limit is {limit}.\n"
}

fn shared_summary(planner: Planner) -> Text {
  if not planner.analysis.sharing.is_on() { return "" }
  blocks = planner.calibration_blocks
  frames = blocks.sum(block => block.frame_count()).with_noun("shared frame")
  statuses = statuses_text(blocks.count(block => planner.fits(block.lines)), blocks.size)
  "{frames} in {blocks.size.with_noun("calibration block")}: {statuses}.\n"
}

fn statuses_text(ready: Int, total: Int) -> Text {
  "{ready.with_commas()} ready, {(total - ready).with_commas()} withheld"
}

const cost_headings: List<Text> = ["Total", "Science", "Calibration", "Setup", "Waits"]

fn cost_cells(costs: Costs) -> List<Text> {
  [costs.total(), costs.science, costs.calibration, costs.setup, costs.waits].map(duration_text)
}

fn table_lines(rows: [List<Text>]) -> List<Text> {
  unicode.format_table(rows, []).lines().map(line => copy line)
}

fn status_cell(is_ready: Bool) -> Text {
  if is_ready { "ready" } else { "WITHHELD" }
}

fn block_table(planner: Planner, blocks: [Block]) -> List<Text> {
  if blocks.is_empty() { return [] }
  var rows: List<List<Text>> = [["Block", "Status", "Exposures"] + cost_headings]
  if planner.analysis.sharing.is_on() { rows[0].push("Needs") }
  for index, block in blocks {
    status = status_cell(planner.is_ready(block))
    var row = ["{index + 1}", status, numbers_text(block.exposures)]
      + cost_cells(planner.costs(block.lines))
    if planner.analysis.sharing.is_on() { row.push(needs_text(planner.needs(block))) }
    rows.push(row)
  }

  table_lines(rows)
}

fn calibration_table(planner: Planner) -> List<Text> {
  if planner.calibration_blocks.is_empty() { return [] }
  var rows: List<List<Text>> = [
    ["Block", "Status", "Kind", "Frames", "Total", "Calibration", "Setup", "Waits"],
  ]

  for index, block in planner.calibration_blocks {
    status = status_cell(planner.fits(block.lines))
    costs = planner.costs(block.lines)
    times = [costs.total(), costs.calibration, costs.setup, costs.waits].map(duration_text)
    rows.push([calibration_name(index), status, block.kind.name, "{block.frame_count()}"] + times)
  }

  table_lines(rows)
}

fn withheld_calibrations(planner: Planner) -> List<Text> {
  var entries = List<Text>()
  for index, block in planner.calibration_blocks {
    if planner.fits(block.lines) { continue }
    step = planner.night().steps[block.frames.keys()[0]]
    contents = "{block.frame_count().with_noun("frame")}, {origin(planner.night(), step)}"
    entries.push("Block {calibration_name(index)} {excess_text(planner, block.lines)}: {contents}.")
  }

  entries
}

fn withheld_blocks(planner: Planner, blocks: [Block]) -> List<Text> {
  var entries = List<Text>()
  for index, block in blocks {
    var reasons = List<Text>()
    if not planner.fits(block.lines) { reasons.push(excess_text(planner, block.lines)) }
    needs = planner.withheld_needs(block)
    if not needs.is_empty() { reasons.push("needs withheld {needs_text(needs)}") }

    for reason in reasons {
      step = planner.night().step_of_exposure(block.exposures.from)
      contents = "{exposures_text(block.exposures)}, {origin(planner.night(), step)}"
      entries.push("Block {index + 1} {reason}: {contents}.")
    }
  }

  entries
}

fn excess_text(planner: Planner, lines: [Line]) -> Text {
  "is {duration_text(planner.costs(lines).total() - planner.limit)} over the limit"
}

// A withheld block is one frame or one sequence, so its first step says where it's from.
fn origin(night: Night, step: Step) -> Text {
  sequence = step.sequence else return "from line {step.line}"
  steps = night.sequences[sequence].steps
  "inseparable on lines {night.steps[steps.from].line}-{night.steps[steps.to - 1].line}"
}

// The withheld blocks are counted too, so that both sides have the same science.
fn overhead(original: [Line], planner: Planner, blocks: [Block]) -> List<Text> {
  before = timing.costs(original, planner.overheads)
  var ready = Costs {}, withheld = Costs {}
  for block in blocks {
    edit sum = if planner.is_ready(block) { ready } else { withheld }
    sum = sum.plus(planner.costs(block.lines))
  }

  for block in planner.calibration_blocks {
    edit sum = if planner.fits(block.lines) { ready } else { withheld }
    sum = sum.plus(planner.costs(block.lines))
  }

  var rows: List<List<Text>> = [
    [""] + cost_headings,
    ["Original script"] + cost_cells(before),
    ["Ready blocks"] + cost_cells(ready),
  ]

  added = ready.plus(withheld).overhead() - before.overhead()
  var verdict = "Added setup and calibration: {duration_text(added)}"
  if withheld != Costs {} {
    rows.push(["Withheld blocks"] + cost_cells(withheld))
    verdict += ", counting the withheld blocks"
  }

  table_lines(rows) + ["{verdict}."]
}

fn unmatched_overheads(planner: Planner) -> List<FrameLine> {
  var matched = Set<(Text, Binning?)>()
  for step in planner.night().steps {
    if not step.action.takes_frames() { continue }
    mode = step.settings.readout else panic("a night refuses a frame that has no readout mode")
    matched.add((mode, none))
    matched.add((mode, step.settings.binning))
  }

  planner.overheads.frame_lines.filter(line => not matched.has((line.mode, line.binning)))
}

fn overhead_entry(line: FrameLine) -> Text {
  entry = "Line {line.number} of the overheads: frame {line.mode}"
  if line.binning is some(binning) { "{entry} {syntax.binning_text(binning)}" } else { entry }
}

// A kind that the script never takes is presumably one that the instrument doesn't need.
fn missing_calibrations(planner: Planner) -> List<Text> {
  steps = planner.night().steps
  kinds = Kind.all.filter(
    kind => steps.any(step => step.action is :calibrate(taken, _) and taken == kind)
  )
  if kinds.is_empty() {
    return ["The script takes none at all, so its blocks have none."]
  }

  kinds.flat_map(
    kind => unmatched(planner, kind).map(span => "No {kind.name} matches {exposures_text(span)}.")
  )
}

// Returns each run of science exposures that has no calibration of this kind.
fn unmatched(planner: Planner, kind: Kind) -> List<Span> {
  var runs = List<Span>()
  for index, step in planner.night().steps {
    if step.action is not :expose(_) or planner.analysis.calibrations.has_match(index, kind) {
      continue
    }

    exposures = step.exposures()
    if runs.last()?.to == exposures.from {
      runs[runs.size - 1].to = exposures.to
    } else {
      runs.push(exposures)
    }
  }

  runs
}

fn unused_calibrations(planner: Planner, blocks: [Block]) -> List<Text> {
  usage = Usage(blocks, planner.calibration_blocks)
  planner.night().steps
    .filter(step => step.action is :calibrate(_, _) and not usage.has(step))
    .map(step => "Line {step.line}: {syntax.command_text(:act(step.action))}")
}
