// Finds where a night's science moves on to another target.
import ./night { Night }
import ./settings { Settings }

// The science exposures on either side of this position have different coordinates.
pub spec fn changes_target(exposures: [Settings], position: Int) -> Bool {
  0 < position < exposures.size
    and exposures[position - 1].pointing?.position != exposures[position].pointing?.position
}

// Returns the first permitted cut after `from` at which the target changes, or the night's end.
// A change inside a sequence is passed over, since a sequence is never cut.
pub fn next_change(night: Night, from: Int) -> Int {
  require 0 <= from < night.exposure_count

  first = night.steps.partition_point(step => step.exposures().to <= from)
  var last_target = night.steps[first].settings.pointing?.position
  for index in first + 1..night.steps.size {
    step = night.steps[index]
    if step.action is not :expose(_) { continue }

    // Equal coordinates were given one spelling as they were read.
    target = step.settings.pointing?.position
    if target == last_target { continue }
    if night.next_cut(step.exposures_before) == step.exposures_before {
      return step.exposures_before
    }

    last_target = target
  }

  night.exposure_count
}
