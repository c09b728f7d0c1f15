// What a calibration block has to hold, as README.md states it. The claims use these definitions,
// and the code doesn't.
import ./contents { is_inherited, only_times_of_day_go, without_times_of_day }
import ./inheritance { brings }
import ./night { Night, Span, Step }
import ./script { Kind }
import ./settling { settles }
import ./sharing { is_shared }
import ./units { Frames }

// The step is shared, and some exposure of the night inherits it.
pub spec fn is_due(night: Night, kinds: [Kind], index: Int) -> Bool {
  opaque
  step = night.steps.get(index) else return false
  is_shared(night.steps, kinds, step)
    and is_inherited(night, Span { from: 0, to: night.exposure_count }, index)
}

// The frames are no science, and have from one to all of each of their calibration lines.
pub spec fn are_calibrations_of(night: Night, frames: Frames) -> Bool {
  every index, count in frames {
    night.steps.get(index) is some(step) and match step.action {
      :calibrate(_, all) => 1 <= count <= all
      :expose(_) => false
      else => count == 0
    }
  }
}

pub spec fn keep_sequences_whole(night: Night, frames: Frames) -> Bool {
  opaque
  every index, step in night.steps {
    every at, other in night.steps {
      if frames.has(index) and step.is_in_sequence_of(other) {
        frames.get(at) == other.action.calibration_count()
      }
    }
  }
}

// They're a single frame or a single sequence.
pub spec fn are_uncuttable(night: Night, frames: Frames) -> Bool {
  opaque
  every index, step in night.steps {
    every at, other in night.steps {
      if frames.has(index) and frames.has(at) {
        step.is_in_sequence_of(other) or (at == index and frames.get(index) == 1)
      }
    }
  }
}

// What a block with these frames gets of the steps before `end`, in the script's order.
pub spec fn portions(night: Night, frames: Frames, end: Int) -> [Step] {
  if end <= 0 { return [] }
  portions(night, frames, end - 1)
    + if portion(night, frames, end - 1) is some(step) { [step] } else { [] }
}

// It gets its own steps and their settling waits, and nothing else.
pub spec fn portion(night: Night, frames: Frames, index: Int) -> Step? {
  opaque
  step = try night.steps.get(index)
  if step.action is :calibrate(kind, all) {
    count = try frames.get(index)
    return if 1 <= count <= all { Step { ..step, action: :calibrate(kind, count) } } else { none }
  }

  is_settling = any at, frame in night.steps {
    frames.has(at) and settles(night.steps, index, frame)
  }

  if frames.has(index) or is_settling { step } else { none }
}

// A shared sequence has no science, so whatever brings one of its steps brings them all.
pub proof fn sequences_are_due_whole(night: Night, kinds: [Kind], index: Int, other: Int) {
  require 0 <= index < night.steps.size and 0 <= other < night.steps.size
  require night.steps[index].is_in_sequence_of(night.steps[other])
  claim is_due(night, kinds, index) == is_due(night, kinds, other)

  steps = night.steps
  if not is_shared(steps, kinds, steps[index]) { return }
  number = steps[index].sequence else return
  prove night.sequences[number].exposures.from == night.sequences[number].exposures.to

  prove every frame: Int { brings(night, frame, index) == brings(night, frame, other) }
}

// Wherever a calibration block begins, each of its frames comes after its settling waits.
pub proof fn no_shared_frame_is_unsettled(night: Night, frames: Frames, wait: Size, end: Int) {
  require 0 <= end <= night.steps.size
  decreases end

  spec so_far = without_times_of_day(portions(night, frames, end))
  claim every at, frame in so_far {
    if settles(night.steps, wait, frame) { so_far[..at].has(night.steps[wait]) }
  }

  if end == 0 { return }
  no_shared_frame_is_unsettled(night, frames, wait, end - 1)
  if portion(night, frames, end - 1) is some(frame) and settles(night.steps, wait, frame) {
    portions_have(night, frames, wait, end - 1)
    only_times_of_day_go(portions(night, frames, end - 1), night.steps[wait])
  }
}

proof fn portions_have(night: Night, frames: Frames, index: Int, end: Int) {
  require 0 <= index < end
  decreases end
  claim if portion(night, frames, index) is some(step) { portions(night, frames, end).has(step) }

  if index < end - 1 { portions_have(night, frames, index, end - 1) }
}
