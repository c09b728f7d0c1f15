// Tells the observer what became of the script.
import unicode
import ./block { Block }
import ./lost_timing
import ./night { Night }
import ./plan { Planner }
import ./script { Line }
import ./timing
import ./wording { duration_text, exposures_text, numbers_text }

pub fn write(original: [Line], planner: Planner, blocks: [Block]) -> Text {
  sections = [
    summary(planner, blocks),
    block_table(planner, blocks),
    section("Withheld", withheld_blocks(planner, blocks)),
    section("Lost timing", lost_timing.describe(original, planner, blocks)),
  ]

  sections.filter(text => not text.is_empty()).join("\n")
}

// A section without entries is left out.
fn section(title: Str, entries: [Text]) -> Text {
  if entries.is_empty() { return "" }
  "{title}\n" + entries.map(entry => "  {entry}\n").join("")
}

fn summary(planner: Planner, blocks: [Block]) -> Text {
  exposures = planner.night.exposure_count.with_noun("science exposure")
  ready = blocks.count(block => planner.fits(block))
  "{exposures} in {blocks.size.with_noun("block")}: {ready.with_commas()} ready, "
    + "{(blocks.size - ready).with_commas()} withheld. The limit is {duration_text(planner.limit)}.\n"
}

fn block_table(planner: Planner, blocks: [Block]) -> Text {
  var rows: List<List<Text>> = [
    ["Block", "Status", "Exposures", "Total", "Science", "Calibration", "Setup", "Waits"],
  ]
  for index, block in blocks {
    costs = timing.costs(block.lines, planner.overheads)
    rows.push([
      "{index + 1}",
      if planner.fits(block) { "ready" } else { "WITHHELD" },
      numbers_text(block.exposures),
      duration_text(costs.total()),
      duration_text(costs.science),
      duration_text(costs.calibration),
      duration_text(costs.setup),
      duration_text(costs.waits),
    ])
  }

  unicode.format_table(rows, [:right])
}

fn withheld_blocks(planner: Planner, blocks: [Block]) -> List<Text> {
  var entries = List<Text>()
  for index, block in blocks {
    if planner.fits(block) { continue }
    excess = timing.costs(block.lines, planner.overheads).total() - planner.limit
    entries.push(
      "Block {index + 1} is {duration_text(excess)} over the limit: {origin(planner.night, block)}."
    )
  }

  entries
}

// A withheld block is one exposure or one sequence.
fn origin(night: Night, block: Block) -> Text {
  exposures = exposures_text(block.exposures)
  step = night.step_of_exposure(block.exposures.from)
  sequence = step.sequence else return "{exposures}, from line {step.line}"
  steps = night.sequences[sequence].steps
  "{exposures}, inseparable on lines {night.steps[steps.from].line}-{night.steps[steps.to - 1].line}"
}
