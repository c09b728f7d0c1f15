// Finds the timing that the script guaranteed and its blocks don't.
import ./block { Block, Usage }
import ./night { Night, Step }
import ./plan { Planner }
import ./script { Line }
import ./syntax
import ./timing { Gap }
import ./wording { duration_text }

data Loss { line: Int, text: Text }

// Returns a sentence for each loss, in the script's order.
pub fn describe(original: [Line], planner: Planner, blocks: [Block]) -> List<Text> {
  gaps = timing.gaps(original, planner.overheads)
  losses = cuts(gaps, planner, blocks)
    + changed_gaps(gaps, planner, blocks)
    + lost_waits(planner.night, blocks)
  losses.sorted_by(loss => loss.line).map(loss => "Line {loss.line}: {loss.text}.")
}

fn cuts(original_gaps: Map<Int, Gap>, planner: Planner, blocks: [Block]) -> List<Loss> {
  var losses = List<Loss>()
  for index in 1..blocks.size {
    position = blocks[index].exposures.from
    step = planner.night.step_of_exposure(position)
    gap = if step.exposures().is_split_by(position) {
      Gap {}
    } else {
      gap_before(step.line, original_gaps)
    }

    delay = if gap == Gap {} { "at once" } else { "after {gap_text(gap)}" }
    text = "exposure {position + 1} followed {position} {delay}, but is now the first in block {index + 1}"
    losses.push(Loss { line: step.line, text })
  }

  losses
}

// A gap inside a block shrinks if something in it was left out, such as an unneeded calibration.
fn changed_gaps(original_gaps: Map<Int, Gap>, planner: Planner, blocks: [Block]) -> List<Loss> {
  var losses = List<Loss>()
  for index, block in blocks {
    for line, gap in timing.gaps(block.lines, planner.overheads) {
      original = gap_before(line, original_gaps)
      if gap == original { continue }
      text = "the gap since the last science exposure was {gap_text(original)}, and is {gap_text(gap)} in block {index + 1}"
      losses.push(Loss { line, text })
    }
  }

  losses
}

fn lost_waits(night: Night, blocks: [Block]) -> List<Loss> {
  usage = Usage(blocks)
  var losses = List<Loss>(), next_frame: Size? = none
  for index, step in reverse night.steps {
    if step.action is :expose(_) | :calibrate(_, _) { next_frame = index }
    if step.action is not (:wait(_) | :wait_until(_)) { continue }
    command = syntax.command_text(:act(step.action))
    if not usage.has(step) {
      losses.push(Loss { line: step.line, text: "'{command}' is in no block" })
    } else if next_frame is some(next)
        and night.steps[next].action is :calibrate(_, _)
        and usage.has_without(night.steps[next], step) {
      losses.push(Loss {
        line: step.line,
        text: "'{command}' isn't copied along with line {copied_line(night, night.steps[next])}",
      })
    }
  }

  losses
}

// A sequence without science is copied whole, so its first line stands for its calibrations.
fn copied_line(night: Night, calibration: Step) -> Int {
  index = calibration.sequence else return calibration.line
  sequence = night.sequences[index]
  if sequence.exposures.size() == 0 {
    night.steps[sequence.steps.from].line
  } else {
    calibration.line
  }
}

fn gap_before(line: Int, gaps: Map<Int, Gap>) -> Gap {
  gaps.get(line) else panic("every expose line but the script's first has a gap")
}

fn gap_text(gap: Gap) -> Text {
  text = duration_text(gap.duration)
  if gap.waits_for_clock { "at least {text}" } else { text }
}
