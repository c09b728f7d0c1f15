// Finds the cuts that --one-target adds, where a night's science moves on to another target.
import ./block { Block }
import ./night { Night, Span, exposures_of, step_has_its_exposures }
import ./script { exposures_taken }
import ./settings { Settings }

// The science exposures on either side of this position have different coordinates.
pub spec fn changes_target(exposures: [Settings], position: Int) -> Bool {
  0 < position < exposures.size
    and exposures[position - 1].pointing?.position != exposures[position].pointing?.position
}

// The science exposures from `from` up to `to` aren't all at the same coordinates.
pub spec fn has_several_targets(exposures: [Settings], from: Int, to: Int) -> Bool {
  any position in from + 1..to { changes_target(exposures, position) }
}

// With --one-target, a block has to end here: a cut is permitted, and either the target changes or
// a sequence with several begins or ends.
pub spec fn is_one_target_cut(night: Night, position: Int) -> Bool {
  exposures = exposures_of(night.steps)
  night.permits_cut(position)
    and (changes_target(exposures, position) or any sequence in night.sequences {
      (position == sequence.exposures.from or position == sequence.exposures.to)
        and has_several_targets(exposures, sequence.exposures.from, sequence.exposures.to)
    })
}

// Returns the first of those cuts after `from`, or the night's end.
pub fn next_one_target_cut(night: Night, from: Int) -> Int {
  require 0 <= from < night.exposure_count
  proved require night.permits_cut(from)
  claim from < result <= night.exposure_count and night.permits_cut(result)
  claim result == night.exposure_count or is_one_target_cut(night, result)
  claim every skipped in from + 1..result { not is_one_target_cut(night, skipped) }

  // A sequence is never cut, so one that changes target is parted from both its neighbors instead.
  change = next_change(night, from)
  sequence = night.sequence_split_by(change) else return change
  if from < sequence.from { sequence.from } else { sequence.to }
}

// Returns the first position after `from` at which the target changes, or the night's end.
fn next_change(night: Night, from: Int) -> Int {
  require 0 <= from < night.exposure_count
  spec exposures = exposures_of(night.steps)
  claim from < result <= night.exposure_count
  claim result == night.exposure_count or changes_target(exposures, result)
  claim not has_several_targets(exposures, from, result)

  first = night.steps.partition_point(step => step.exposures().to <= from)
  proof step_has_its_exposures(night.steps, first)
  target = night.steps[first].settings.pointing?.position
  for index in first + 1..night.steps.size {
    // All the exposures from `from` up to this step are at the target.
    invariant from < exposures_of(night.steps[..index]).size <= night.exposure_count
    invariant every at in from..exposures_of(night.steps[..index]).size {
      exposures[at].pointing?.position == target
    }

    // Equal coordinates were given one spelling as they were read.
    proof step_has_its_exposures(night.steps, index)
    step = night.steps[index]
    if step.action is :expose(_) and step.settings.pointing?.position != target {
      return step.exposures_before
    }
  }

  night.exposure_count
}

// Wherever the target changes between two of those cuts, they hold just one sequence's science.
pub proof fn only_a_sequence_joins_targets(night: Night, exposures: Span) {
  require every position in exposures.from + 1..exposures.to {
    not is_one_target_cut(night, position)
  }

  claim if has_several_targets(exposures_of(night.steps), exposures.from, exposures.to) {
    every position in exposures.from + 1..exposures.to { not night.permits_cut(position) }
  }

  // The change is inside a sequence. There are cuts at both its ends, so it spans them all.
  prove every sequence in night.sequences {
    if has_several_targets(
      exposures_of(night.steps),
      sequence.exposures.from,
      sequence.exposures.to,
    ) {
      is_one_target_cut(night, sequence.exposures.from)
        and is_one_target_cut(night, sequence.exposures.to)
    }
  }
}

// No hour suits a block with two targets. So wherever the telescope starts, a block between two of
// those cuts takes all its science at the same coordinates, unless it can't be cut at all.
pub proof fn no_cuttable_block_mixes_targets(night: Night, block: Block, start: Settings) {
  spec span = block.exposures

  require block.is_faithful(night)
  require every position in span.from + 1..span.to { not is_one_target_cut(night, position) }
  require any position in span.from + 1..span.to { night.permits_cut(position) }

  spec taken = exposures_taken(start, block.lines)
  claim every exposure in taken { exposure.pointing?.position == taken[0].pointing?.position }

  only_a_sequence_joins_targets(night, span)
}
