// Builds the self-contained block for a span of a night's science exposures.
part proofs/block

import ./analysis { Analysis }
import ./calibrations { gives_what_is_inherited }
import ./contents {
  carry_out, contents, is_inherited, is_inherited_unshared, is_own, must_copy, portion, portions,
  takes_any, without_times_of_day,
}
import ./inheritance { inherits }
import ./night { Night, Span, Step, exposures_of, exposures_of_join, step_has_its_exposures }
import ./script {
  Count, Kind, Line, actions_performed, exposures_taken, has_open_sequence, settings_after,
}
import ./settings { Change, Settings }

pub type Block { pub readonly exposures: Span, pub readonly lines: List<Line> }
  // The queue may start a block at any hour, so one that waited for the clock would stall it.
  claim every line in @lines { line.command is not :act(:wait_until(_)) }

// Whatever state the telescope starts in, the block takes just its portion of the night's
// exposures.
pub spec fn Block.is_faithful(self, night: Night) -> Bool {
  0 <= @exposures.from < @exposures.to <= night.exposure_count and every start: Settings {
    exposures_taken(start, @lines) == exposures_of(night.steps)[@exposures.from..@exposures.to]
  }
}

// It also takes just the calibrations, waits and marks that go with them, with their settings.
pub spec fn Block.is_self_contained(self, night: Night, kinds: [Kind]) -> Bool {
  opaque
  every start: Settings {
    carry_out(actions_performed(start, @lines), contents(night, kinds, @exposures))
  }
}

pub fn Block.new(analysis: Analysis, exposures: Span) -> Block {
  require 0 <= exposures.from < exposures.to <= analysis.night.exposure_count
  claim result.exposures == exposures and result.is_faithful(analysis.night)
  claim if analysis.night.permits_block(exposures) {
    result.is_self_contained(analysis.night, analysis.sharing.kinds)
  }

  to_copy = steps_to_copy(analysis, exposures)
  Block { exposures, lines: with_setup(steps_for(analysis, exposures, to_copy)) }
}

// The steps keep the script's order, so a calibration stays on the same side of its exposures.
fn steps_for(analysis: Analysis, exposures: Span, to_copy: Set<Size>) -> List<Step> {
  require 0 <= exposures.from < exposures.to <= analysis.night.exposure_count
  claim exposures_of(result) == exposures_of(analysis.night.steps)[exposures.from..exposures.to]
  claim if analysis.night.permits_block(exposures)
      and are_steps_to_copy(analysis, exposures, to_copy) {
    result
      == portions(analysis.night, analysis.sharing.kinds, exposures, 0, analysis.night.steps.size)
  }

  night = analysis.night
  spec kinds = analysis.sharing.kinds
  nearby = night.steps_around(exposures)
  earlier = copies(night, to_copy, Span { from: 0, to: nearby.from })
  own = own_steps(analysis, exposures, nearby, to_copy)
  later = copies(night, to_copy, Span { from: nearby.to, to: night.steps.size })

  // The copies have no science, so joining them on adds none.
  proof exposures_of_join(earlier, own)
  proof exposures_of_join(earlier + own, later)

  prove if night.permits_block(exposures) and are_steps_to_copy(analysis, exposures, to_copy) {
    earlier == portions(night, kinds, exposures, 0, nearby.from)
      and later == portions(night, kinds, exposures, nearby.to, night.steps.size)
  } by {
    portions_from_afar(analysis, exposures, to_copy, 0, nearby.from)

    // The same holds for the steps after the exposures.
    portions_from_afar(analysis, exposures, to_copy, nearby.to, night.steps.size)
  }

  proof portions_join(night, kinds, exposures, 0, nearby.from, nearby.to)
  proof portions_join(night, kinds, exposures, 0, nearby.to, night.steps.size)
  earlier + own + later
}

// Returns the calibrations and settling waits that the block takes, wherever they are in the night.
// The waits are found last, since they're for every frame that it takes.
fn steps_to_copy(analysis: Analysis, exposures: Span) -> Set<Size> {
  require 0 <= exposures.from < exposures.to <= analysis.night.exposure_count
  claim if analysis.night.permits_block(exposures) {
    are_steps_to_copy(analysis, exposures, result)
  }

  night = analysis.night
  nearby = night.steps_around(exposures)
  var to_copy = inherited_calibrations(analysis, exposures)
  to_copy.retain(index => not analysis.sharing.has(night.steps[index]))
  prove every index in 0..night.steps.size {
    to_copy.has(index) == is_inherited_unshared(night, analysis.sharing.kinds, exposures, index)
  }

  var taken = to_copy.keys()
  for index in nearby.from..nearby.to {
    invariant every at: Size {
      taken.has(at)
        == (to_copy.has(at)
          or (nearby.from <= at < index and is_own(night, exposures, night.steps[at])))
    }

    step = night.steps[index]
    if step.exposures().overlap(exposures) > 0 or is_in_own_sequence(night, step, exposures) {
      taken.push(index)
    }
  }

  to_copy.add_all(analysis.settling.waits_serving(night.steps, taken))
  to_copy
}

fn is_in_own_sequence(night: Night, step: Step, exposures: Span) -> Bool {
  step.sequence is some(index) and night.sequences[index].exposures.overlap(exposures) > 0
}

pub fn inherited_calibrations(analysis: Analysis, exposures: Span) -> Set<Size> {
  require 0 <= exposures.from < exposures.to <= analysis.night.exposure_count
  claim every index: Size {
    result.has(index) == is_inherited(analysis.night, exposures, index)
  }

  night = analysis.night
  nearby = night.steps_around(exposures)
  var science = List<Size>()
  for index in nearby.from..nearby.to {
    invariant every at: Size {
      science.has(at) == (at < index and takes_any(night.steps[at], exposures))
    }

    if night.steps[index].exposures().overlap(exposures) > 0 { science.push(index) }
  }

  prove every step in science {
    every index: Size {
      analysis.calibrations.give(step, index) == inherits(night, step, index)
    }
  } by {
    gives_what_is_inherited(analysis.calibrations, night, step, index)
  }

  analysis.calibrations.inherited_by(science)
}

// Returns the steps to copy from a part of the night.
fn copies(night: Night, to_copy: Set<Size>, within: Span) -> List<Step> {
  proved require 0 <= within.from <= within.to <= night.steps.size
  claim exposures_of(result).size == 0
  claim result == picked(night.steps, to_copy, within.from, within.to)

  indexes = to_copy.keys().filter(index => within.from <= index < within.to).sorted()
  prove every index: Size {
    indexes.has(index) == (to_copy.has(index) and within.from <= index < within.to)
  }

  prove every later in 0..indexes.size {
    every earlier in 0..later { indexes[earlier] < indexes[later] }
  }

  var steps = List<Step>()
  spec var next = within.from
  for at, index in indexes {
    invariant exposures_of(steps).size == 0
    invariant next == if at == 0 { within.from } else { indexes[at - 1] + 1 }
    invariant steps == picked(night.steps, to_copy, within.from, next)

    step = night.steps[index]
    if step.action is :expose(_) { panic("a group of calibrations has no science") }
    proof none_picked(night.steps, to_copy, within.from, next, index)
    steps.push(step)
    spec next = index + 1
  }

  proof none_picked(night.steps, to_copy, within.from, next, within.to)
  steps
}

fn own_steps(analysis: Analysis, exposures: Span, nearby: Span, to_copy: Set<Size>) -> List<Step> {
  require 0 <= exposures.from < exposures.to <= analysis.night.exposure_count
  proved require 0 <= nearby.from <= nearby.to <= analysis.night.steps.size
  proved require exposures_of(analysis.night.steps[..nearby.from]).size <= exposures.from
  proved require exposures_of(analysis.night.steps[..nearby.to]).size >= exposures.to
  claim exposures_of(result) == exposures_of(analysis.night.steps)[exposures.from..exposures.to]
  claim if are_steps_to_copy(analysis, exposures, to_copy) {
    result == portions(analysis.night, analysis.sharing.kinds, exposures, nearby.from, nearby.to)
  }

  night = analysis.night
  spec kinds = analysis.sharing.kinds
  var steps = List<Step>()
  for index in nearby.from..nearby.to {
    // So far, the block has those of its exposures that come before this step.
    invariant exposures_of(steps).size
      == exposures_of(night.steps[..index]).size.clamp(exposures.from, exposures.to)
        - exposures.from
    invariant every at in 0..exposures_of(steps).size {
      exposures_of(steps)[at] == exposures_of(night.steps)[exposures.from + at]
    }

    // It has its portion of every other step so far, too.
    invariant if are_steps_to_copy(analysis, exposures, to_copy) {
      steps == portions(night, kinds, exposures, nearby.from, index)
    }

    proof step_has_its_exposures(night.steps, index)
    kept = portion_of(analysis, index, exposures, to_copy.has(index))
    prove if are_steps_to_copy(analysis, exposures, to_copy) {
      kept == portion(night, kinds, exposures, index)
    }

    if kept is some(step) { steps.push(step) }
  }

  steps
}

// Returns the part of a step that falls to the block with these exposures.
fn portion_of(analysis: Analysis, index: Size, exposures: Span, is_to_copy: Bool) -> Step? {
  night = analysis.night
  step = night.steps[index]
  is_kept = is_to_copy or is_in_own_sequence(night, step, exposures)
  match step.action {
    :expose(_) => Step {
      ..step,
      action: :expose(try Count.of(step.exposures().overlap(exposures))),
    }
    :calibrate(_, _) | :begin_sequence | :end_sequence => if is_kept { step } else { none }
    :wait(_) | :wait_until(_) => {
      is_between = exposures.is_split_by(step.exposures_before) and not analysis.sharing.has(step)

      // A wait that serves some frames is only worth its slew to a block that takes one of them.
      if is_kept or (is_between and not analysis.settling.is_serving(index)) { step } else { none }
    }
  }
}

// Puts the changes of settings for each step in front of it, assuming nothing about the telescope.
// A wait for a time of day is left out, since the queue decides when a block runs.
// Each line gets the number of the script's line that it's there for.
pub fn with_setup(steps: [Step]) -> List<Line> {
  proved require every exposure in exposures_of(steps) { exposure.is_complete() }
  claim every start: Settings { exposures_taken(start, result) == exposures_of(steps) }
  claim every start: Settings {
    carry_out(actions_performed(start, result), without_times_of_day(steps))
  }

  var lines = List<Line>(), known = Settings {}, is_in_sequence = false
  for index, step in steps {
    invariant is_in_sequence == has_open_sequence(lines)
    invariant every start: Settings { settings_after(start, lines).meets(known) }
    invariant every start: Settings {
      exposures_taken(start, lines) == exposures_of(steps[..index])
    }

    invariant every start: Settings {
      carry_out(actions_performed(start, lines), without_times_of_day(steps[..index]))
    }

    if step.action is :wait_until(_) { continue }

    while next_change_for(step, is_in_sequence, known) is some(change) {
      invariant is_in_sequence == has_open_sequence(lines)
      invariant every start: Settings { settings_after(start, lines).meets(known) }
      invariant every start: Settings {
        exposures_taken(start, lines) == exposures_of(steps[..index])
      }

      invariant every start: Settings {
        carry_out(actions_performed(start, lines), without_times_of_day(steps[..index]))
      }

      known = known.after(change)
      lines.push(Line { number: step.line, command: :set(change) })
    }

    lines.push(Line { number: step.line, command: :act(step.action) })
    if step.action is :begin_sequence { is_in_sequence = true }
    if step.action is :end_sequence { is_in_sequence = false }
  }

  lines
}

// A block has a sequence's marks only if it takes it whole. Between them, a change that was put
// off until its first use would part frames that the script kept together.
fn next_change_for(step: Step, is_in_sequence: Bool, known: Settings) -> Change? {
  if is_in_sequence
      and step.settings_ahead is some(ahead)
      and known.next_change(ahead.value) is some(change) {
    return change
  }

  known.next_change(step.settings)
}
