// Which calibrations a science exposure inherits, as README.md and NOTES.md state it. The claims
// use these definitions, and the code in calibrations.stet doesn't. Each Int is a step's index.
import ./night { Night, Step }
import ./script { Kind }

// The step is a calibration of this kind, and has the other's settings wherever they have to match.
pub spec fn matches(step: Step, kind: Kind, other: Step) -> Bool {
  step.action is :calibrate(taken, _)
    and taken == kind
    and step.settings.binning == other.settings.binning
    and step.settings.readout == other.settings.readout
    and (kind is not :dark or step.settings.exposure_time == other.settings.exposure_time)
    and (kind is :bias | :dark or step.settings.filter == other.settings.filter)
}

// It also has the other's coordinates, if it's an arc.
pub spec fn matches_closely(step: Step, kind: Kind, other: Step) -> Bool {
  matches(step, kind, other)
    and (kind is not :arc or step.settings.pointing?.position == other.settings.pointing?.position)
}

pub spec fn is_candidate(steps: [Step], exposure: Step, kind: Kind, step: Step) -> Bool {
  if any other in steps { matches_closely(other, kind, exposure) } {
    matches_closely(step, kind, exposure)
  } else {
    matches(step, kind, exposure)
  }
}

// It's the latest candidate before the exposure, or else the first one after it.
pub spec fn is_chosen(steps: [Step], exposure: Int, kind: Kind, chosen: Int) -> Bool {
  0 <= exposure < steps.size
    and 0 <= chosen < steps.size
    and steps[exposure].action is :expose(_)
    and is_candidate(steps, steps[exposure], kind, steps[chosen])
    and every other in 0..steps.size {
      if chosen < other < exposure or (exposure <= chosen and other < chosen) {
        not is_candidate(steps, steps[exposure], kind, steps[other])
      }
    }
}

// The other step is in the calibration's set, or in its sequence if that has no science.
pub spec fn goes_with(night: Night, calibration: Step, other: Step) -> Bool {
  :calibrate(kind, _) = calibration.action else return false
  if calibration.sequence is some(index)
      and night.sequences.get(index) is some(sequence)
      and sequence.exposures.from == sequence.exposures.to {
    return other.sequence == calibration.sequence
  }

  matches_closely(other, kind, calibration)
    and other.exposures_before == calibration.exposures_before
    and other.sequence == calibration.sequence
}

pub spec fn inherits(night: Night, exposure: Int, step: Int) -> Bool {
  opaque
  0 <= step < night.steps.size and any kind in Kind.all {
    any chosen in 0..night.steps.size {
      is_chosen(night.steps, exposure, kind, chosen)
        and goes_with(night, night.steps[chosen], night.steps[step])
    }
  }
}
