// Lemmas about the portions that a block gets of a night's steps.
part of block

spec fn are_steps_to_copy(analysis: Analysis, exposures: Span, indexes: Set<Size>) -> Bool {
  every index in 0..analysis.night.steps.size {
    indexes.has(index) == must_copy(analysis.night, analysis.sharing.kinds, exposures, index)
  }
}

proof fn portions_join(
  night: Night,
  kinds: [Kind],
  exposures: Span,
  from: Int,
  middle: Int,
  to: Int,
) {
  require from <= middle <= to
  decreases to - middle
  claim portions(night, kinds, exposures, from, to)
    == portions(night, kinds, exposures, from, middle)
      + portions(night, kinds, exposures, middle, to)

  if middle < to { portions_join(night, kinds, exposures, from, middle, to - 1) }
}

// The steps from `from` up to `to` whose indexes are in the set.
spec fn picked(steps: [Step], indexes: Set<Size>, from: Int, to: Int) -> [Step] {
  if to <= from or to <= 0 or to > steps.size { return [] }
  picked(steps, indexes, from, to - 1)
    + if any index in indexes { index == to - 1 } { [steps[to - 1]] } else { [] }
}

proof fn none_picked(steps: [Step], indexes: Set<Size>, from: Int, middle: Int, to: Int) {
  require 0 <= from <= middle <= to <= steps.size
  require every index in indexes { not (middle <= index < to) }
  claim picked(steps, indexes, from, to) == picked(steps, indexes, from, middle)
}

// Away from its own exposures, a block that splits no sequence gets only what it must copy.
proof fn portions_from_afar(
  analysis: Analysis,
  exposures: Span,
  to_copy: Set<Size>,
  from: Int,
  to: Int,
) {
  spec night = analysis.night
  spec kinds = analysis.sharing.kinds

  require 0 <= from <= to <= night.steps.size and night.permits_block(exposures)
  require are_steps_to_copy(analysis, exposures, to_copy)
  require every index in from..to {
    night.steps[index].exposures_after() < exposures.from
      or night.steps[index].exposures_before > exposures.to
  }

  claim portions(night, kinds, exposures, from, to) == picked(night.steps, to_copy, from, to)

  if from == to { return }
  portions_from_afar(analysis, exposures, to_copy, from, to - 1)
  last = night.steps[to - 1]
  if last.action is :expose(_) { science_is_not_inherited(night, exposures, to - 1) }
}

proof fn science_is_not_inherited(night: Night, exposures: Span, index: Int) {
  require 0 <= index < night.steps.size and night.steps[index].action is :expose(_)
  claim not is_inherited(night, exposures, index)
}
