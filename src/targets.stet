// Finds where a night's science moves on to another target.
import ./night { Night, exposures_of, step_has_its_exposures }
import ./settings { Settings }

// The science exposures on either side of this position have different coordinates.
pub spec fn changes_target(exposures: [Settings], position: Int) -> Bool {
  0 < position < exposures.size
    and exposures[position - 1].pointing?.position != exposures[position].pointing?.position
}

// The science exposures from `from` up to `to` aren't all at the same coordinates.
pub spec fn has_several_targets(exposures: [Settings], from: Int, to: Int) -> Bool {
  any position in from + 1..to { changes_target(exposures, position) }
}

pub spec fn is_permitted_change(night: Night, position: Int) -> Bool {
  changes_target(exposures_of(night.steps), position) and night.permits_cut(position)
}

// Returns the first permitted cut after `from` at which the target changes, or the night's end.
// A change inside a sequence is passed over, since a sequence is never cut.
pub fn next_change(night: Night, from: Int) -> Int {
  require 0 <= from < night.exposure_count
  claim from < result <= night.exposure_count and night.permits_cut(result)
  claim result == night.exposure_count or is_permitted_change(night, result)
  claim every skipped in from + 1..result { not is_permitted_change(night, skipped) }

  first = night.steps.partition_point(step => step.exposures().to <= from)
  proof step_has_its_exposures(night.steps, first)
  var last_target = night.steps[first].settings.pointing?.position
  for index in first + 1..night.steps.size {
    // `last_target` is that of the last exposure before this step.
    invariant from < exposures_of(night.steps[..index]).size <= night.exposure_count
    invariant last_target
      == exposures_of(night.steps)[exposures_of(night.steps[..index]).size - 1].pointing?.position
    invariant every skipped in from + 1..exposures_of(night.steps[..index]).size {
      not is_permitted_change(night, skipped)
    }

    proof step_has_its_exposures(night.steps, index)
    step = night.steps[index]
    if step.action is not :expose(_) { continue }

    // Equal coordinates were given one spelling as they were read.
    target = step.settings.pointing?.position
    if target == last_target { continue }
    if night.next_cut(step.exposures_before) == step.exposures_before {
      return step.exposures_before
    }

    last_target = target
  }

  night.exposure_count
}
