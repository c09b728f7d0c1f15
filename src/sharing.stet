// Which of a night's steps go to calibration blocks, and not to the blocks that inherit them.
import ./night { Night, Step, is_frame }
import ./script { Kind }

// It's a line of one of these kinds, or it's in a sequence that has such lines and no other frame.
pub spec fn is_shared(steps: [Step], kinds: [Kind], step: Step) -> Bool {
  opaque
  if step.sequence is none { return is_of_kinds(step, kinds) }
  (any other in steps {
    other.sequence == step.sequence and is_of_kinds(other, kinds)
  })
    and every other in steps {
      if other.sequence == step.sequence and is_frame(other) { is_of_kinds(other, kinds) }
    }
}

spec fn is_of_kinds(step: Step, kinds: [Kind]) -> Bool {
  step.action is :calibrate(kind, _) and kinds.has(kind)
}

pub type Sharing { pub readonly kinds: List<Kind>, of_sequence: List<Kind?> }

pub spec fn Sharing.is_for(self, night: Night) -> Bool {
  opaque
  every step in night.steps {
    if step.sequence is some(index) {
      index < @of_sequence.size
        and (@of_sequence[index] is not none) == is_shared(night.steps, @kinds, step)
    }
  }
}

pub fn Sharing.new(night: Night, kinds: [Kind]) -> Sharing {
  claim result.kinds == kinds and result.is_for(night)

  of_sequence = night.sequences.map(
    sequence => kind_of_sequence(night.steps[sequence.steps.from..sequence.steps.to], kinds)
  )
  Sharing { kinds, of_sequence }
}

// A sequence that's shared counts as the last of its kinds.
fn kind_of_sequence(steps: [Step], kinds: [Kind]) -> Kind? {
  claim (result is not none)
    == ((any step in steps { is_of_kinds(step, kinds) }) and every step in steps {
      if is_frame(step) { is_of_kinds(step, kinds) }
    })

  var last: Kind? = none
  for step in steps {
    if step.action is :expose(_) { return none }
    :calibrate(kind, _) = step.action else continue
    if not kinds.has(kind) { return none }
    if last is some(other) and Int(other) > Int(kind) { continue }
    last = kind
  }

  last
}

pub fn Sharing.is_on(self) -> Bool { not @kinds.is_empty() }

pub spec fn Sharing.assigns(self, step: Step, kind: Kind) -> Bool {
  if step.sequence is some(index) {
    return @of_sequence.get(index) is some(some(its)) and its == kind
  }

  step.action is :calibrate(its, _) and its == kind and @kinds.has(kind)
}

// Returns the kind of block that takes the step, or none if it isn't shared.
pub fn Sharing.kind_of(self, step: Step) -> Kind? {
  if step.sequence is some(index) { return @of_sequence[index] }
  if step.action is :calibrate(kind, _) and @kinds.has(kind) { kind } else { none }
}

pub fn Sharing.has(self, step: Step) -> Bool { @kind_of(step) is not none }
