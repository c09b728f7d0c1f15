// Builds the self-contained block for a span of a night's science exposures.
import ./calibrations { Calibrations }
import ./night { Night, Span, Step, exposures_of, exposures_of_join, step_has_its_exposures }
import ./script { Count, Line, exposures_taken, settings_after }
import ./settings { Settings }

pub type Block { pub readonly exposures: Span, pub readonly lines: List<Line> }
  // The queue may start a block at any hour, so one that waited for the clock would stall it.
  claim every line in @lines { line.command is not :act(:wait_until(_)) }

// Whatever state the telescope starts in, the block takes just its share of the night's exposures.
pub spec fn Block.is_faithful(self, night: Night) -> Bool {
  0 <= @exposures.from < @exposures.to <= night.exposure_count and every start: Settings {
    exposures_taken(start, @lines) == exposures_of(night.steps)[@exposures.from..@exposures.to]
  }
}

pub fn Block.new(night: Night, calibrations: Calibrations, exposures: Span) -> Block {
  require 0 <= exposures.from < exposures.to <= night.exposure_count
  claim result.exposures == exposures and result.is_faithful(night)

  Block { exposures, lines: with_setup(steps_for(night, calibrations, exposures)) }
}

// The steps keep the script's order, so a calibration stays on the same side of its exposures.
fn steps_for(night: Night, calibrations: Calibrations, exposures: Span) -> List<Step> {
  require 0 <= exposures.from < exposures.to <= night.exposure_count
  claim exposures_of(result) == exposures_of(night.steps)[exposures.from..exposures.to]

  nearby = night.steps_around(exposures)
  var science = List<Size>()
  for index in nearby.from..nearby.to {
    if night.steps[index].exposures().overlap(exposures) > 0 { science.push(index) }
  }

  needed = calibrations.needed_by(science)
  earlier = copies(night, needed.keys().filter(index => index < nearby.from))
  own = own_steps(night, exposures, needed)
  later = copies(night, needed.keys().filter(index => index >= nearby.to))

  // The copies have no science, so joining them on adds none.
  proof exposures_of_join(earlier, own)
  proof exposures_of_join(earlier + own, later)
  earlier + own + later
}

fn copies(night: Night, indexes: [Size]) -> List<Step> {
  claim exposures_of(result).size == 0

  var steps = List<Step>()
  for index in indexes.sorted() {
    step = night.steps[index]
    if step.action is :expose(_) { panic("a group of calibrations has no science") }
    steps.push(step)
  }

  steps
}

fn own_steps(night: Night, exposures: Span, needed: Set<Size>) -> List<Step> {
  require 0 <= exposures.from < exposures.to <= night.exposure_count
  claim exposures_of(result) == exposures_of(night.steps)[exposures.from..exposures.to]

  nearby = night.steps_around(exposures)
  var steps = List<Step>()
  for index in nearby.from..nearby.to {
    // So far, the block has those of its exposures that come before this step.
    invariant exposures_of(steps).size
      == exposures_of(night.steps[..index]).size.clamp(exposures.from, exposures.to)
        - exposures.from
    invariant every at in 0..exposures_of(steps).size {
      exposures_of(steps)[at] == exposures_of(night.steps)[exposures.from + at]
    }

    proof step_has_its_exposures(night.steps, index)
    if share_of(night, night.steps[index], exposures, needed.has(index)) is some(step) {
      steps.push(step)
    }
  }

  steps
}

// Returns the part of a step that falls to the block with these exposures.
fn share_of(night: Night, step: Step, exposures: Span, is_needed: Bool) -> Step? {
  is_kept = is_needed
    or (step.sequence is some(index) and night.sequences[index].exposures.overlap(exposures) > 0)
  match step.action {
    :expose(_) => Step {
      ..step,
      action: :expose(try Count.of(step.exposures().overlap(exposures))),
    }
    :calibrate(_, _) | :begin_sequence | :end_sequence => if is_kept { step } else { none }
    :wait(_) | :wait_until(_) => {
      if is_kept or exposures.is_split_by(step.exposures_before) { step } else { none }
    }
  }
}

// Puts the changes that each step needs in front of it, assuming nothing about the telescope.
// A wait for a time of day is left out, since the queue decides when a block runs.
// Each line gets the number of the script's line that it serves.
fn with_setup(steps: [Step]) -> List<Line> {
  proved require every exposure in exposures_of(steps) { exposure.is_complete() }
  claim every start: Settings { exposures_taken(start, result) == exposures_of(steps) }

  var lines = List<Line>(), known = Settings {}
  for index, step in steps {
    invariant every start: Settings { settings_after(start, lines).meets(known) }
    invariant every start: Settings {
      exposures_taken(start, lines) == exposures_of(steps[..index])
    }

    if step.action is :wait_until(_) { continue }

    while known.next_change(step.settings) is some(change) {
      invariant every start: Settings { settings_after(start, lines).meets(known) }
      invariant every start: Settings {
        exposures_taken(start, lines) == exposures_of(steps[..index])
      }

      known = known.after(change)
      lines.push(Line { number: step.line, command: :set(change) })
    }

    lines.push(Line { number: step.line, command: :act(step.action) })
  }

  lines
}

// Which blocks have each of the script's calibrations and waits.
pub type Usage { by_line: Map<Int, Set<Size>> }

pub fn Usage.new(blocks: [Block]) -> Usage {
  var by_line = Map<Int, Set<Size>>()
  for index, block in blocks {
    for line in block.lines {
      if line.command is :act(:calibrate(_, _) | :wait(_) | :wait_until(_)) {
        by_line.get_or_insert(line.number, Set()).add(index)
      }
    }
  }

  Usage { by_line }
}

pub fn Usage.has(self, step: Step) -> Bool { @by_line.has(step.line) }

// Some block has `step` but not `other`.
pub fn Usage.has_without(self, step: Step, other: Step) -> Bool {
  with_step = @by_line.get(step.line) else return false
  with_other = @by_line.get(other.line) else return true
  not with_other.has_all(with_step)
}
