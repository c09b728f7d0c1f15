// Finds the timing that the script guaranteed and its blocks don't.
import ./block { Block }
import ./calibration_block { CalibrationBlock }
import ./night { Night, Step, is_frame }
import ./plan { Planner }
import ./script { Line }
import ./settling { Settling, is_settling }
import ./syntax
import ./timing { Gap, Overheads }
import ./usage { Usage, holds, lines_of_each }
import ./wording { duration_text }

// Blocks and steps are named by their indexes.
type Loss =
  | cut(block: Size)
  | changed_gap(block: Size, line: Int, gap: Gap)
  | dropped_wait(wait: Size)
  | parted_wait(wait: Size, calibration: Size)

// Returns a sentence for each loss, in the script's order.
pub fn describe(original: [Line], planner: Planner, blocks: [Block]) -> List<Text> {
  gaps = timing.gaps(original, planner.overheads)
  find_losses(planner, blocks, gaps)
    .map(loss => explain(loss, planner.night(), blocks, gaps))
    .sorted_by(entry => entry.line)
    .map(entry => "Line {entry.line}: {entry.text}.")
}

fn find_losses(planner: Planner, blocks: [Block], original_gaps: Map<Int, Gap>) -> List<Loss> {
  spec all = lines_of_each(blocks, planner.calibration_blocks)
  claim every block: Size {
    result.count_of(:cut(block)) == if 0 < block < blocks.size { 1 } else { 0 }
  }

  claim every index, block in blocks {
    if timing.gaps(block.lines, planner.overheads) returns gaps {
      every line, gap in gaps {
        if original_gaps.get(line) != gap { result.has(:changed_gap(index, line, gap)) }
      }
    }
  }

  claim every wait: Size {
    result.count_of(:dropped_wait(wait))
      == if is_dropped(planner.night().steps, all, wait) { 1 } else { 0 }
  }

  claim every wait: Size {
    every calibration: Size {
      result.has(:parted_wait(wait, calibration))
        == is_parted(planner.night().steps, all, wait, calibration)
    }
  }

  var losses = List<Loss>()
  for block in 1..blocks.size {
    invariant every other: Size {
      losses.count_of(:cut(other)) == if 0 < other < block { 1 } else { 0 }
    }

    invariant every loss in losses { loss is :cut(_) }

    losses.push(:cut(block))
  }

  losses
    + changed_gaps(original_gaps, planner.overheads, blocks)
    + lost_waits(
      planner.night().steps,
      planner.analysis.settling,
      blocks,
      planner.calibration_blocks,
    )
}

// Every `at` is dropped, and so is a wait that no block has.
spec fn is_dropped(steps: [Step], blocks: [List<Line>], wait: Int) -> Bool {
  step = steps.get(wait) else return false
  step.action is :wait_until(_)
    or (step.action is :wait(_) and not any block in blocks { holds(block, step.line) })
}

// The wait is a pause for the calibration, and some block takes that without waiting.
spec fn is_parted(steps: [Step], blocks: [List<Line>], wait: Int, calibration: Int) -> Bool {
  0 <= wait < steps.size
    and 0 <= calibration < steps.size
    and steps[wait].action is :wait(_)
    and steps[calibration].action is :calibrate(_, _)
    and not is_dropped(steps, blocks, wait)
    and is_pause_for(steps, wait, calibration)
    and any block in blocks {
      holds(block, steps[calibration].line) and not holds(block, steps[wait].line)
    }
}

// A wait is a pause for the next frame, and for the last one too unless it's there for settling.
spec fn is_pause_for(steps: [Step], wait: Int, frame: Int) -> Bool {
  if wait < frame { return has_no_frame(steps, wait + 1, frame) }
  has_no_frame(steps, frame + 1, wait) and not is_settling(steps, wait)
}

spec fn has_no_frame(steps: [Step], from: Int, to: Int) -> Bool {
  every index, step in steps {
    if from <= index < to { not is_frame(step) }
  }
}

// A gap inside a block shrinks if something in it was left out, such as an unneeded calibration.
fn changed_gaps(original_gaps: Map<Int, Gap>, overheads: Overheads, blocks: [Block]) -> List<Loss> {
  claim every loss in result {
    loss is :changed_gap(_, line, gap) and original_gaps.get(line) != gap
  }

  claim every index, block in blocks {
    if timing.gaps(block.lines, overheads) returns gaps {
      every line, gap in gaps {
        if original_gaps.get(line) != gap { result.has(:changed_gap(index, line, gap)) }
      }
    }
  }

  var losses = List<Loss>()
  for index, block in blocks {
    for line, gap in timing.gaps(block.lines, overheads) {
      if gap != gap_before(line, original_gaps) { losses.push(:changed_gap(index, line, gap)) }
    }
  }

  losses
}

fn lost_waits(
  steps: [Step],
  settling: Settling,
  blocks: [Block],
  calibration_blocks: [CalibrationBlock],
) -> List<Loss> {
  proved require settling.is_for(steps)
  spec all = lines_of_each(blocks, calibration_blocks)
  claim every loss in result { loss is :dropped_wait(_) | :parted_wait(_, _) }
  claim every wait: Size {
    result.count_of(:dropped_wait(wait)) == if is_dropped(steps, all, wait) { 1 } else { 0 }
  }

  claim every wait: Size {
    every calibration: Size {
      result.has(:parted_wait(wait, calibration)) == is_parted(steps, all, wait, calibration)
    }
  }

  usage = Usage(blocks, calibration_blocks)
  frames = frames_among(steps)
  var losses = List<Loss>()
  for index, step in steps {
    invariant every wait: Size {
      losses.count_of(:dropped_wait(wait))
        == if wait < index and is_dropped(steps, all, wait) { 1 } else { 0 }
    }

    invariant every wait: Size {
      every calibration: Size {
        losses.has(:parted_wait(wait, calibration))
          == (wait < index and is_parted(steps, all, wait, calibration))
      }
    }

    match step.action {
      :wait_until(_) => losses.push(:dropped_wait(index))
      :wait(_) if not usage.has(step) => losses.push(:dropped_wait(index))
      :wait(_) => {
        parted = frames_paused_for(steps, settling, frames, index).filter(
          frame => steps[frame].action is :calibrate(_, _) and usage.has_without(steps[frame], step)
        )
        prove every frame: Size { parted.has(frame) == is_parted(steps, all, index, frame) }
        losses.append(parted.map(frame => Loss.parted_wait(index, frame)))
      }
      :expose(_) | :calibrate(_, _) | :begin_sequence | :end_sequence => {}
    }
  }

  losses
}

// The frames are the indexes of the steps that take any, in order.
spec fn are_frames_of(steps: [Step], frames: [Size]) -> Bool {
  (every later in 0..frames.size {
    every earlier in 0..later { frames[earlier] < frames[later] }
  })
    and every index: Size {
      frames.has(index) == (steps.get(index) is some(step) and is_frame(step))
    }
}

fn frames_among(steps: [Step]) -> List<Size> {
  claim are_frames_of(steps, result)

  var frames = List<Size>()
  for index, step in steps {
    if step.action.takes_frames() { frames.push(index) }
  }

  frames
}

// Returns the frames that a wait is a pause for, the earlier first.
fn frames_paused_for(steps: [Step], settling: Settling, frames: [Size], wait: Size) -> List<Size> {
  proved require settling.is_for(steps) and are_frames_of(steps, frames)
  proved require wait < steps.size and not is_frame(steps[wait])
  claim every frame: Size {
    result.has(frame) == (frames.has(frame) and is_pause_for(steps, wait, frame))
  }

  next = frames.partition_point(frame => frame < wait)
  var neighbors = List<Size>()
  if next > 0 and not settling.has(wait) { neighbors.push(frames[next - 1]) }
  if next < frames.size { neighbors.push(frames[next]) }
  neighbors
}

data Entry { line: Int, text: Text }

fn explain(loss: Loss, night: Night, blocks: [Block], original_gaps: Map<Int, Gap>) -> Entry {
  match loss {
    :cut(block) => {
      position = blocks[block].exposures.from
      step = night.step_of_exposure(position)
      gap = if step.exposures().is_split_by(position) {
        Gap {}
      } else {
        gap_before(step.line, original_gaps)
      }

      delay = if gap == Gap {} { "at once" } else { "after {gap_text(gap)}" }
      text = "exposure {position + 1} followed {position} {delay}, but is now the first in block {block + 1}"
      Entry { line: step.line, text }
    }
    :changed_gap(block, line, gap) => {
      original = gap_before(line, original_gaps)
      text = "the gap since the last science exposure was {gap_text(original)}, and is {gap_text(gap)} in block {block + 1}"
      Entry { line, text }
    }
    :dropped_wait(wait) => wait_entry(night.steps[wait], "is in no block")
    :parted_wait(wait, calibration) => {
      line = copied_line(night, night.steps[calibration])
      wait_entry(night.steps[wait], "isn't copied along with line {line}")
    }
  }
}

fn wait_entry(wait: Step, fate: Str) -> Entry {
  Entry { line: wait.line, text: "'{syntax.command_text(:act(wait.action))}' {fate}" }
}

// A sequence without science is copied whole, so its first line stands for its calibrations.
fn copied_line(night: Night, calibration: Step) -> Int {
  index = calibration.sequence else return calibration.line
  sequence = night.sequences[index]
  if sequence.exposures.size() == 0 {
    night.steps[sequence.steps.from].line
  } else {
    calibration.line
  }
}

fn gap_before(line: Int, gaps: Map<Int, Gap>) -> Gap {
  gaps.get(line) else panic("every expose line but the script's first has a gap")
}

fn gap_text(gap: Gap) -> Text {
  text = duration_text(gap.duration)
  if gap.waits_for_clock { "at least {text}" } else { text }
}
