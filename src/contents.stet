// What the block for a span of exposures has to hold, as NOTES.md states it. The claims use these
// definitions, and the code in block.stet doesn't.
import ./inheritance { goes_with, inherits, is_candidate, is_chosen, matches }
import ./night { Night, Span, Step }
import ./script { Kind, Performed }

// The block's steps, in the script's order.
pub spec fn contents(night: Night, exposures: Span) -> [Step] {
  without_times_of_day(shares(night, exposures, 0, night.steps.size))
}

pub spec fn without_times_of_day(steps: [Step]) -> [Step] {
  last = steps.last() else return []
  without_times_of_day(steps[..steps.size - 1])
    + if last.action is :wait_until(_) { [] } else { [last] }
}

// What it gets of the steps from `from` up to `to`.
pub spec fn shares(night: Night, exposures: Span, from: Int, to: Int) -> [Step] {
  decreases max(to - from, 0)

  if to <= from { return [] }
  shares(night, exposures, from, to - 1)
    + if share(night, exposures, to - 1) is some(step) { [step] } else { [] }
}

pub spec fn share(night: Night, exposures: Span, index: Int) -> Step? {
  opaque
  step = try night.steps.get(index)
  if step.action is :expose(_) {
    count = common(step.exposures_before, step.exposures_after(), exposures)
    return if count > 0 { Step { ..step, action: :expose(count) } } else { none }
  }

  is_in_own_sequence = step.sequence is some(number)
    and night.sequences.get(number) is some(sequence)
    and common(sequence.exposures.from, sequence.exposures.to, exposures) > 0
  is_wait_between = step.action is :wait(_) | :wait_until(_)
    and exposures.from < step.exposures_before < exposures.to
  if is_inherited(night, exposures, index) or is_in_own_sequence or is_wait_between {
    step
  } else {
    none
  }
}

// One of these exposures inherits the step.
pub spec fn is_inherited(night: Night, exposures: Span, index: Int) -> Bool {
  any science, step in night.steps {
    takes_any(step, exposures) and inherits(night, science, index)
  }
}

pub spec fn takes_any(step: Step, exposures: Span) -> Bool {
  common(step.exposures_before, step.exposures_after(), exposures) > 0
}

// How many of the exposures lie from `from` up to `to`, if that's positive.
spec fn common(from: Int, to: Int, exposures: Span) -> Int {
  min(to, exposures.to) - max(from, exposures.from)
}

// The actions are those of the steps, and each has all of its step's settings.
pub spec fn carry_out(actions: [Performed], steps: [Step]) -> Bool {
  actions.size == steps.size and every index, step in steps {
    actions[index].line == step.line
      and actions[index].action == step.action
      and actions[index].settings.meets(step.settings)
  }
}

// However the choice among calibrations is made, no exposure goes without a kind that the script
// has a match for.
pub proof fn no_exposure_goes_uncalibrated(
  night: Night,
  exposures: Span,
  science: Size,
  kind: Kind,
) {
  require science < night.steps.size and takes_any(night.steps[science], exposures)
  require any step in night.steps { matches(step, kind, night.steps[science]) }
  claim any step in contents(night, exposures) { matches(step, kind, night.steps[science]) }

  steps = night.steps
  exposure = steps[science]
  chosen = steps[..science].find_last_where(step => is_candidate(steps, exposure, kind, step))
    else steps.find_where(step => is_candidate(steps, exposure, kind, step))
    else 0
  prove is_chosen(steps, science, kind, chosen)
  prove inherits(night, science, chosen)
  shares_have(night, exposures, chosen, steps.size)
  only_times_of_day_go(shares(night, exposures, 0, steps.size), steps[chosen])
}

proof fn shares_have(night: Night, exposures: Span, index: Int, end: Int) {
  require 0 <= index < end
  decreases end
  claim if share(night, exposures, index) is some(step) {
    shares(night, exposures, 0, end).has(step)
  }

  if index < end - 1 { shares_have(night, exposures, index, end - 1) }
}

proof fn only_times_of_day_go(steps: [Step], step: Step) {
  require steps.has(step) and step.action is not :wait_until(_)
  claim without_times_of_day(steps).has(step)
}
