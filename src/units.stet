// Numbers what one kind's calibration blocks have to take, so that a cut may fall at any number.
// A unit is a frame outside any sequence, or a whole sequence.
import ./calibration_contents {
  are_calibrations_of, are_uncuttable, is_due, keep_sequences_whole, sequences_are_due_whole,
}
import ./contents { is_inherited }
import ./night { Night, Span, Step }
import ./script { Kind }
import ./sharing { Sharing }

// Each of the night's steps has a span of units, which is empty if these blocks don't take it.
pub type Units { pub readonly kind: Kind, pub readonly count: Int, of_step: List<Span> }

// How many frames a block takes of each of its steps, by their indexes. A mark or a wait has 0.
pub type Frames = Map<Size, Size>

pub spec fn Units.are_for(self, night: Night) -> Bool {
  opaque
  @of_step.size == night.steps.size and are_numbered(night, @of_step, @count)
}

// The steps of a sequence have the same unit. Otherwise each step's units follow the last one's.
spec fn are_numbered(night: Night, of_step: [Span], count: Int) -> Bool {
  of_step.size <= night.steps.size and count >= 0 and every index, units in of_step {
    0 <= units.from <= units.to <= count
      and (units.from == units.to
        or (night.steps[index].action is not :expose(_)
          and units.to - units.from == unit_count(night.steps[index])))
      and every earlier in 0..index {
        if night.steps[earlier].is_in_sequence_of(night.steps[index]) {
          of_step[earlier] == units
        } else {
          of_step[earlier].to <= units.from
        }
      }
  }
}

fn unit_count(step: Step) -> Size {
  if step.sequence is none { step.action.calibration_count() } else { 1 }
}

pub spec fn Units.cover(self, index: Int) -> Bool {
  @of_step.get(index) is some(units) and units.from < units.to
}

// How many of the step's frames are in the units before this position.
pub spec fn Units.frames_before(self, night: Night, index: Int, position: Int) -> Int {
  (some(step), some(units)) = (night.steps.get(index), @of_step.get(index)) else return 0
  passed = max(min(position, units.to) - units.from, 0)
  if step.sequence is none or passed == 0 { passed } else { step.action.calibration_count() }
}

pub fn Units.new(night: Night, sharing: Sharing, inherited: Set<Size>, kind: Kind) -> Units {
  proved require sharing.is_for(night)
  proved require every index in 0..night.steps.size {
    inherited.has(index) == is_inherited(night, Span { from: 0, to: night.exposure_count }, index)
  }

  claim result.are_for(night)
  claim every index, step in night.steps {
    result.cover(index) == (is_due(night, sharing.kinds, index) and sharing.assigns(step, kind))
  }

  var of_step = List<Span>(), count = 0
  for index, step in night.steps {
    invariant of_step.size == index and are_numbered(night, of_step, count)
    invariant every at, units in of_step {
      (units.from < units.to)
        == (is_due(night, sharing.kinds, at) and sharing.assigns(night.steps[at], kind))
    }

    if step.sequence is some(sequence) and night.sequences[sequence].steps.from < index {
      prove step.is_in_sequence_of(night.steps[index - 1])
      proof sequences_are_due_whole(night, sharing.kinds, index, index - 1)
      of_step.push(of_step[index - 1])
      continue
    }

    from = count
    if sharing.kind_of(step) == kind and inherited.has(index) { count += unit_count(step) }

    of_step.push(Span { from, to: count })
  }

  Units { kind, count, of_step }
}

pub fn Units.frames_in(self, night: Night, span: Span) -> Frames {
  proved require @are_for(night) and 0 <= span.from < span.to
  claim are_calibrations_of(night, result) and keep_sequences_whole(night, result)
  claim if span.to == span.from + 1 { are_uncuttable(night, result) }
  claim every index, _ in result { @cover(index) }
  claim every index: Size {
    (result.get(index) else 0)
      == @frames_before(night, index, span.to) - @frames_before(night, index, span.from)
  }

  from = @of_step.partition_point(units => units.to <= span.from)
  to = @of_step.partition_point(units => units.from < span.to)
  var frames: Frames = Map()
  for index in from..to {
    invariant every at: Size {
      frames.get(at)
        == if from <= at < index and @cover(at) {
          @frames_before(night, at, span.to) - @frames_before(night, at, span.from)
        } else {
          none
        }
    }

    step = night.steps[index]
    overlap = @of_step[index].overlap(span)
    if overlap == 0 { continue }
    frames[index] = if step.sequence is none { overlap } else { step.action.calibration_count() }
  }

  frames
}
