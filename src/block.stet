// Builds the self-contained block for a span of a night's science exposures.
import ./calibrations { Calibrations }
import ./night { Night, Span, Step, exposures_of }
import ./script { Count, Line, exposures_taken, repeated, settings_after }
import ./settings { Settings }

pub data Block { exposures: Span, lines: List<Line> }

// Whatever state the telescope starts in, the block takes just its share of the night's exposures.
pub spec fn Block.is_faithful(self, night: Night) -> Bool {
  0 <= @exposures.from < @exposures.to <= night.exposure_count and every start: Settings {
    exposures_taken(start, @lines) == exposures_of(night.steps)[@exposures.from..@exposures.to]
  }
}

pub fn Block.new(night: Night, calibrations: Calibrations, exposures: Span) -> Block {
  require 0 <= exposures.from < exposures.to <= night.exposure_count
  claim result.exposures == exposures and result.is_faithful(night)

  Block { exposures, lines: with_setup(steps_for(night, calibrations, exposures)) }
}

// The steps keep the script's order, so a calibration stays on the same side of its exposures.
fn steps_for(night: Night, calibrations: Calibrations, exposures: Span) -> List<Step> {
  require 0 <= exposures.from < exposures.to <= night.exposure_count
  tested claim exposures_of(result) == exposures_of(night.steps)[exposures.from..exposures.to]

  first = night.steps.partition_point(step => step.exposures().to < exposures.from)
  end = night.steps.partition_point(step => step.exposures_before <= exposures.to)
  var science = List<Size>()
  for index in first..end {
    if night.steps[index].exposures().overlap(exposures) > 0 { science.push(index) }
  }

  needed = calibrations.needed_by(science)
  var steps = copies(night, needed.keys().filter(index => index < first))
  for index in first..end {
    if share_of(night, night.steps[index], exposures, needed.has(index)) is some(step) {
      steps.push(step)
    }
  }

  steps + copies(night, needed.keys().filter(index => index >= end))
}

fn copies(night: Night, indexes: [Size]) -> List<Step> {
  indexes.sorted().map(index => night.steps[index])
}

// Returns the part of a step that falls to the block with these exposures.
fn share_of(night: Night, step: Step, exposures: Span, is_needed: Bool) -> Step? {
  is_kept = is_needed
    or (step.sequence is some(index) and night.sequences[index].exposures.overlap(exposures) > 0)
  match step.action {
    :expose(_) => Step {
      ..step,
      action: :expose(try Count.of(step.exposures().overlap(exposures))),
    }
    :calibrate(_, _) | :begin_sequence | :end_sequence => if is_kept { step } else { none }
    :wait(_) => if is_kept or exposures.is_split_by(step.exposures_before) { step } else { none }
    :wait_until(_) => none  // The queue decides when a block runs.
  }
}

// Puts the changes that each step needs in front of it, assuming nothing about the telescope.
// Each line gets the number of the script's line that it serves.
fn with_setup(steps: [Step]) -> List<Line> {
  proved require every exposure in exposures_of(steps) { exposure.is_complete() }
  claim every start: Settings { exposures_taken(start, result) == exposures_of(steps) }

  var lines = List<Line>(), known = Settings {}
  for index, step in steps {
    invariant every start: Settings { settings_after(start, lines).meets(known) }
    invariant every start: Settings {
      exposures_taken(start, lines) == exposures_of(steps[..index])
    }

    while known.next_change(step.settings) is some(change) {
      invariant every start: Settings { settings_after(start, lines).meets(known) }
      invariant every start: Settings {
        exposures_taken(start, lines) == exposures_of(steps[..index])
      }

      known = known.after(change)
      lines.push(Line { number: step.line, command: :set(change) })
    }

    lines.push(Line { number: step.line, command: :act(step.action) })
  }

  lines
}

// How many blocks have each of the script's steps.
pub type Usage { by_line: Map<Int, Int> }

pub fn Usage.new(blocks: [Block]) -> Usage {
  var by_line = Map<Int, Int>()
  for block in blocks {
    for line in block.lines {
      if line.command is :act(_) { by_line.increment(line.number) }
    }
  }

  Usage { by_line }
}

pub fn Usage.of(self, step: Step) -> Int { @by_line.get(step.line) else 0 }
