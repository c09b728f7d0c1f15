// Which calibrations a science exposure inherits, as README.md states it. The claims use these
// definitions, and the code in calibrations.stet doesn't. Each Int is a step's index.
import ./night { Night, Step }
import ./script { Kind }

// The step is a calibration of this kind, and has the other's settings wherever they have to match.
pub spec fn matches(step: Step, kind: Kind, other: Step) -> Bool {
  step.action is :calibrate(taken, _)
    and taken == kind
    and step.settings.binning == other.settings.binning
    and step.settings.readout == other.settings.readout
    and (kind is not :dark or step.settings.exposure_time == other.settings.exposure_time)
    and (kind is :bias | :dark or step.settings.filter == other.settings.filter)
}

// It also has the other's coordinates, if it's an arc.
pub spec fn matches_closely(step: Step, kind: Kind, other: Step) -> Bool {
  matches(step, kind, other)
    and (kind is not :arc or step.settings.pointing?.position == other.settings.pointing?.position)
}

pub spec fn is_candidate(steps: [Step], frame: Step, kind: Kind, step: Step) -> Bool {
  if any other in steps { matches_closely(other, kind, frame) } {
    matches_closely(step, kind, frame)
  } else {
    matches(step, kind, frame)
  }
}

// Science is corrected by every kind of calibration, and a flat, an arc or a standard by darks.
pub spec fn is_corrected_by(frame: Step, kind: Kind) -> Bool {
  frame.action is :expose(_)
    or (frame.action is :calibrate(:flat | :arc | :standard, _) and kind is :dark)
}

// It's the latest candidate before the frame, or else the first one after it.
pub spec fn is_chosen(steps: [Step], frame: Int, kind: Kind, chosen: Int) -> Bool {
  0 <= frame < steps.size
    and 0 <= chosen < steps.size
    and is_corrected_by(steps[frame], kind)
    and is_candidate(steps, steps[frame], kind, steps[chosen])
    and every other in 0..steps.size {
      if chosen < other < frame or (frame <= chosen and other < chosen) {
        not is_candidate(steps, steps[frame], kind, steps[other])
      }
    }
}

pub spec fn is_in_set_of(calibration: Step, other: Step) -> Bool {
  calibration.action is :calibrate(kind, _)
    and matches_closely(other, kind, calibration)
    and other.exposures_before == calibration.exposures_before
    and other.sequence == calibration.sequence
}

// The other step is in the calibration's set, or in its sequence if that has no science.
pub spec fn is_copied_with(night: Night, calibration: Step, other: Step) -> Bool {
  if calibration.action is not :calibrate(_, _) { return false }
  if calibration.sequence is some(index)
      and night.sequences.get(index) is some(sequence)
      and sequence.exposures.from == sequence.exposures.to {
    return other.sequence == calibration.sequence
  }

  is_in_set_of(calibration, other)
}

// The step is in a set that's chosen for the exposure, and not just in that set's sequence.
pub spec fn is_in_chosen_set(night: Night, exposure: Int, step: Int) -> Bool {
  opaque
  0 <= step < night.steps.size and any kind in Kind.all {
    any chosen in 0..night.steps.size {
      is_chosen(night.steps, exposure, kind, chosen)
        and is_in_set_of(night.steps[chosen], night.steps[step])
    }
  }
}

// The step goes with a calibration that's chosen for the frame.
pub spec fn brings(night: Night, frame: Int, step: Int) -> Bool {
  opaque
  0 <= step < night.steps.size and any kind in Kind.all {
    any chosen in 0..night.steps.size {
      is_chosen(night.steps, frame, kind, chosen)
        and is_copied_with(night, night.steps[chosen], night.steps[step])
    }
  }
}

// An exposure inherits its own calibrations, and the darks of each line in their sets.
pub spec fn inherits(night: Night, exposure: Int, step: Int) -> Bool {
  opaque
  brings(night, exposure, step) or any frame in 0..night.steps.size {
    is_in_chosen_set(night, exposure, frame) and brings(night, frame, step)
  }
}
