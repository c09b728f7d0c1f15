// Numbers what one kind's calibration blocks have to take, so that a cut may fall at any number.
// A unit is a frame outside any sequence, or a whole sequence.
import ./night { Night, Span, Step }
import ./script { Kind }
import ./sharing { Sharing }

// Each of the night's steps has a span of units, which is empty if these blocks don't take it.
pub type Units { pub readonly kind: Kind, pub readonly count: Int, of_step: List<Span> }

// How many frames a block takes of each of its steps, by their indexes. A mark or a wait has 0.
pub type Frames = Map<Size, Size>

pub fn Units.new(night: Night, sharing: Sharing, inherited: Set<Size>, kind: Kind) -> Units {
  var of_step = List<Span>(), count = 0
  for index, step in night.steps {
    if step.sequence is some(sequence) and night.sequences[sequence].steps.from < index {
      of_step.push(of_step[index - 1])
      continue
    }

    from = count
    if sharing.kind_of(step) == kind and inherited.has(index) {
      count += if step.sequence is none { step.action.calibration_count() } else { 1 }
    }

    of_step.push(Span { from, to: count })
  }

  Units { kind, count, of_step }
}

pub fn Units.frames_in(self, steps: [Step], span: Span) -> Frames {
  from = @of_step.partition_point(units => units.to <= span.from)
  to = @of_step.partition_point(units => units.from < span.to)
  var frames: Frames = Map()
  for index in from..to {
    step = steps[index]
    overlap = @of_step[index].overlap(span)
    if overlap == 0 { continue }
    frames[index] = if step.sequence is none { overlap } else { step.action.calibration_count() }
  }

  frames
}
