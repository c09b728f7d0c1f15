// Finds the timing that the script guaranteed and its blocks don't.
import ./block { Block, Usage }
import ./night { Step }
import ./plan { Planner }
import ./script { Line }
import ./syntax
import ./timing { Gap }
import ./wording { duration_text }

data Loss { line: Int, text: Text }

// Returns a sentence for each loss, in the script's order.
pub fn describe(original: [Line], planner: Planner, blocks: [Block]) -> List<Text> {
  gaps = timing.gaps(original, planner.overheads)
  losses = cuts(gaps, planner, blocks)
    + changed_gaps(gaps, planner, blocks)
    + lost_waits(planner.night.steps, blocks)
  losses.sorted_by(loss => loss.line).map(loss => "Line {loss.line}: {loss.text}.")
}

fn cuts(original_gaps: Map<Int, Gap>, planner: Planner, blocks: [Block]) -> List<Loss> {
  var losses = List<Loss>()
  for index in 1..blocks.size {
    position = blocks[index].exposures.from
    step = planner.night.step_of_exposure(position)
    gap = if step.exposures().is_split_by(position) {
      Gap {}
    } else {
      gap_before(step.line, original_gaps)
    }

    delay = if gap == Gap {} { "at once" } else { "after {gap_text(gap)}" }
    text = "exposure {position + 1} followed {position} {delay}, but is now the first in block {index + 1}"
    losses.push(Loss { line: step.line, text })
  }

  losses
}

// A gap inside a block shrinks if something in it was left out, such as an unneeded calibration.
fn changed_gaps(original_gaps: Map<Int, Gap>, planner: Planner, blocks: [Block]) -> List<Loss> {
  var losses = List<Loss>()
  for index, block in blocks {
    for line, gap in timing.gaps(block.lines, planner.overheads) {
      original = gap_before(line, original_gaps)
      if gap == original { continue }
      text = "the gap since the last science exposure was {gap_text(original)}, and is {gap_text(gap)} in block {index + 1}"
      losses.push(Loss { line, text })
    }
  }

  losses
}

fn lost_waits(steps: [Step], blocks: [Block]) -> List<Loss> {
  usage = Usage(blocks)
  var losses = List<Loss>()
  for index, step in steps {
    if step.action is not (:wait(_) | :wait_until(_)) { continue }
    command = syntax.command_text(:act(step.action))
    if usage.of(step) == 0 {
      losses.push(Loss { line: step.line, text: "'{command}' is in no block" })
    } else if steps.get(index + 1) is some(next)
        and next.action is not :expose(_)
        and usage.of(next) > usage.of(step) {
      losses.push(Loss {
        line: step.line,
        text: "'{command}' isn't copied along with line {next.line}",
      })
    }
  }

  losses
}

fn gap_before(line: Int, gaps: Map<Int, Gap>) -> Gap {
  gaps.get(line) else panic("every expose line but the script's first has a gap")
}

fn gap_text(gap: Gap) -> Text {
  text = duration_text(gap.duration)
  if gap.waits_for_clock { "at least {text}" } else { text }
}
