// What the block for a span of exposures has to hold, as README.md states it. The claims use these
// definitions, and the code in block.stet doesn't. `kinds` are the kinds that are shared.
import ./inheritance {
  brings, inherits, is_candidate, is_chosen, is_corrected_by, is_in_chosen_set, matches,
}
import ./night { Night, Span, Step }
import ./script { Kind, Performed }
import ./settling { serves_any, settles }
import ./sharing { is_shared }

// The block's steps, in the script's order.
pub spec fn contents(night: Night, kinds: [Kind], exposures: Span) -> [Step] {
  without_times_of_day(portions(night, kinds, exposures, 0, night.steps.size))
}

pub spec fn without_times_of_day(steps: [Step]) -> [Step] {
  last = steps.last() else return []
  without_times_of_day(steps[..steps.size - 1])
    + if last.action is :wait_until(_) { [] } else { [last] }
}

// What it gets of the steps from `from` up to `to`.
pub spec fn portions(night: Night, kinds: [Kind], exposures: Span, from: Int, to: Int) -> [Step] {
  decreases max(to - from, 0)

  if to <= from { return [] }
  portions(night, kinds, exposures, from, to - 1)
    + if portion(night, kinds, exposures, to - 1) is some(step) { [step] } else { [] }
}

pub spec fn portion(night: Night, kinds: [Kind], exposures: Span, index: Int) -> Step? {
  opaque
  step = try night.steps.get(index)
  if step.action is :expose(_) {
    count = common(step.exposures_before, step.exposures_after(), exposures)
    return if count > 0 { Step { ..step, action: :expose(count) } } else { none }
  }

  // A settling wait that serves any frame goes with those frames, wherever it lies.
  is_wait_between = step.action is :wait(_) | :wait_until(_)
    and exposures.from < step.exposures_before < exposures.to
    and not is_shared(night.steps, kinds, step)
    and not serves_any(night.steps, index)
  if must_copy(night, kinds, exposures, index)
      or is_own(night, exposures, step)
      or is_wait_between {
    step
  } else {
    none
  }
}

// The step takes some of these exposures, or is in a sequence that does.
pub spec fn is_own(night: Night, exposures: Span, step: Step) -> Bool {
  takes_any(step, exposures)
    or (step.sequence is some(number)
      and night.sequences.get(number) is some(sequence)
      and common(sequence.exposures.from, sequence.exposures.to, exposures) > 0)
}

// The block has to take the step, however far that is from its exposures.
pub spec fn must_copy(night: Night, kinds: [Kind], exposures: Span, index: Int) -> Bool {
  is_inherited_unshared(night, kinds, exposures, index) or any at, frame in night.steps {
    (is_own(night, exposures, frame) or is_inherited_unshared(night, kinds, exposures, at))
      and settles(night.steps, index, frame)
  }
}

// The step is inherited, and isn't left to the calibration blocks.
pub spec fn is_inherited_unshared(
  night: Night,
  kinds: [Kind],
  exposures: Span,
  index: Int,
) -> Bool {
  step = night.steps.get(index) else return false
  is_inherited(night, exposures, index) and not is_shared(night.steps, kinds, step)
}

// One of these exposures inherits the step.
pub spec fn is_inherited(night: Night, exposures: Span, index: Int) -> Bool {
  any science, step in night.steps {
    takes_any(step, exposures) and inherits(night, science, index)
  }
}

pub spec fn takes_any(step: Step, exposures: Span) -> Bool {
  common(step.exposures_before, step.exposures_after(), exposures) > 0
}

// How many of the exposures lie from `from` up to `to`, if that's positive.
spec fn common(from: Int, to: Int, exposures: Span) -> Int {
  min(to, exposures.to) - max(from, exposures.from)
}

// The actions are those of the steps, and each has all of its step's settings. Between a
// sequence's marks, a bias or a dark also has those that the rest of the sequence uses.
pub spec fn carry_out(actions: [Performed], steps: [Step]) -> Bool {
  actions.size == steps.size and every index, step in steps {
    actions[index].line == step.line
      and actions[index].action == step.action
      and actions[index].settings.meets(step.settings)
      and if actions[index].sequence is not none
          and step.action is :calibrate(:bias | :dark, _)
          and step.settings_ahead is some(ahead) {
            actions[index].settings.meets(ahead.value)
          }
  }
}

// The block has the step, or else the step is one for which it needs calibration blocks.
pub spec fn is_provided(night: Night, kinds: [Kind], exposures: Span, index: Int) -> Bool {
  step = night.steps.get(index) else return false
  contents(night, kinds, exposures).has(step)
    or (is_shared(night.steps, kinds, step) and is_inherited(night, exposures, index))
}

// However the choice among calibrations is made, no exposure goes without a kind that the script
// has a match for.
pub proof fn no_exposure_goes_uncalibrated(
  night: Night,
  kinds: [Kind],
  exposures: Span,
  science: Size,
  kind: Kind,
) {
  require science < night.steps.size and takes_any(night.steps[science], exposures)
  require any step in night.steps { matches(step, kind, night.steps[science]) }
  claim any index, step in night.steps {
    matches(step, kind, night.steps[science]) and is_provided(night, kinds, exposures, index)
  }

  chosen = chosen_match(night, science, kind)
  block_has_inherited(night, kinds, exposures, chosen)
}

// Nor does a flat, an arc or a standard that it inherits go without darks.
pub proof fn no_calibration_goes_without_darks(
  night: Night,
  kinds: [Kind],
  exposures: Span,
  science: Size,
  frame: Size,
) {
  require science < night.steps.size and takes_any(night.steps[science], exposures)
  require frame < night.steps.size and is_in_chosen_set(night, science, frame)
  require night.steps[frame].action is :calibrate(:flat | :arc | :standard, _)
  require any step in night.steps { matches(step, :dark, night.steps[frame]) }
  claim any index, step in night.steps {
    matches(step, :dark, night.steps[frame]) and is_provided(night, kinds, exposures, index)
  }

  chosen = chosen_match(night, frame, :dark)
  block_has_inherited(night, kinds, exposures, chosen)
}

// If a frame has any match of a kind that corrects it, this is one that it brings.
spec fn chosen_match(night: Night, index: Int, kind: Kind) -> Int {
  claim if night.steps.get(index) is some(frame)
      and is_corrected_by(frame, kind)
      and any step in night.steps { matches(step, kind, frame) } {
    is_chosen(night.steps, index, kind, result) and brings(night, index, result)
  }

  steps = night.steps
  frame = steps.get(index) else return 0
  steps[..index].find_last_where(step => is_candidate(steps, frame, kind, step))
    else steps.find_where(step => is_candidate(steps, frame, kind, step))
    else 0
}

proof fn block_has_inherited(night: Night, kinds: [Kind], exposures: Span, index: Int) {
  require 0 <= index < night.steps.size and night.steps[index].action is :calibrate(_, _)
  require is_inherited(night, exposures, index)
  claim is_provided(night, kinds, exposures, index)

  if is_shared(night.steps, kinds, night.steps[index]) { return }
  portions_have(night, kinds, exposures, index, night.steps.size)
  only_times_of_day_go(portions(night, kinds, exposures, 0, night.steps.size), night.steps[index])
}

// Whatever brings a frame into a block, its settling waits come before it there.
pub proof fn no_frame_is_unsettled(night: Night, kinds: [Kind], exposures: Span, wait: Size) {
  claim every at, frame in contents(night, kinds, exposures) {
    if settles(night.steps, wait, frame) {
      contents(night, kinds, exposures)[..at].has(night.steps[wait])
    }
  }

  settled_so_far(night, kinds, exposures, wait, night.steps.size)
}

proof fn settled_so_far(night: Night, kinds: [Kind], exposures: Span, wait: Size, end: Int) {
  require 0 <= end <= night.steps.size
  decreases end

  spec so_far = without_times_of_day(portions(night, kinds, exposures, 0, end))
  claim every at, frame in so_far {
    if settles(night.steps, wait, frame) { so_far[..at].has(night.steps[wait]) }
  }

  if end == 0 { return }
  settled_so_far(night, kinds, exposures, wait, end - 1)
  if portion(night, kinds, exposures, end - 1) is some(frame)
      and settles(night.steps, wait, frame) {
    prove portion(night, kinds, exposures, wait) == night.steps[wait]
    portions_have(night, kinds, exposures, wait, end - 1)
    only_times_of_day_go(portions(night, kinds, exposures, 0, end - 1), night.steps[wait])
  }
}

// Outside a sequence, a block never waits to settle for frames that it then doesn't take.
pub proof fn no_block_settles_in_vain(night: Night, kinds: [Kind], exposures: Span, wait: Size) {
  require night.permits_block(exposures)
  require portion(night, kinds, exposures, wait) is some(step) and step.sequence is none
  require any frame in night.steps { settles(night.steps, wait, frame) }
  claim any at in 0..night.steps.size {
    portion(night, kinds, exposures, at) is some(frame) and settles(night.steps, wait, frame)
  }

  prove not is_inherited(night, exposures, wait)
  prove every at, frame in night.steps {
    if frame.action is :expose(_) { not is_inherited(night, exposures, at) }
  }

  prove every at, frame in night.steps {
    if (is_own(night, exposures, frame) or is_inherited_unshared(night, kinds, exposures, at))
        and settles(night.steps, wait, frame) {
      portion(night, kinds, exposures, at) is some(taken) and settles(night.steps, wait, taken)
    }
  }
}

proof fn portions_have(night: Night, kinds: [Kind], exposures: Span, index: Int, end: Int) {
  require 0 <= index < end
  decreases end
  claim if portion(night, kinds, exposures, index) is some(step) {
    portions(night, kinds, exposures, 0, end).has(step)
  }

  if index < end - 1 { portions_have(night, kinds, exposures, index, end - 1) }
}

pub proof fn only_times_of_day_go(steps: [Step], step: Step) {
  require steps.has(step) and step.action is not :wait_until(_)
  claim without_times_of_day(steps).has(step)
}
