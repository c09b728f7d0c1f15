// Which of a night's steps go to calibration blocks, and not to the blocks that inherit them.
import ./night { Night, Step }
import ./script { Kind }

pub type Sharing { pub readonly kinds: List<Kind>, of_sequence: List<Kind?> }

pub fn Sharing.new(night: Night, kinds: [Kind]) -> Sharing {
  of_sequence = night.sequences.map(
    sequence => kind_of_sequence(night.steps[sequence.steps.from..sequence.steps.to], kinds)
  )
  Sharing { kinds, of_sequence }
}

// A sequence that's shared counts as the last of its kinds.
fn kind_of_sequence(steps: [Step], kinds: [Kind]) -> Kind? {
  var last: Kind? = none
  for step in steps {
    if step.action is :expose(_) { return none }
    :calibrate(kind, _) = step.action else continue
    if not kinds.has(kind) { return none }
    if last is some(other) and Int(other) > Int(kind) { continue }
    last = kind
  }

  last
}

// Returns the kind of block that takes the step, or none if it isn't shared.
pub fn Sharing.kind_of(self, step: Step) -> Kind? {
  if step.sequence is some(index) { return @of_sequence[index] }
  if step.action is :calibrate(kind, _) and @kinds.has(kind) { kind } else { none }
}

pub fn Sharing.has(self, step: Step) -> Bool { @kind_of(step) is not none }
