// Chooses where to cut the shared calibrations that a night's exposures inherit.
import ./block { inherited_calibrations }
import ./calibration_block { CalibrationBlock }
import ./calibration_contents { are_uncuttable, is_due }
import ./calibrations { Calibrations }
import ./night { Night, Span }
import ./script { Kind }
import ./settling { Settling }
import ./sharing { Sharing }
import ./timing { Overheads, is_within }
import ./units { Units }

// Between them, the blocks take each shared frame that's inherited just once, and no other step.
pub spec fn take_each_once(blocks: [CalibrationBlock], night: Night, kinds: [Kind]) -> Bool {
  opaque
  every index, step in night.steps {
    if is_due(night, kinds, index) {
      frames_taken(blocks, index) == step.action.calibration_count()
    } else {
      every block in blocks { not block.frames.has(index) }
    }
  }
}

pub spec fn frames_taken(blocks: [CalibrationBlock], index: Size) -> Int {
  blocks.sum(block => block.takes(index))
}

// The block is self-contained, and is too long only if it can't be cut.
pub spec fn is_sound(
  block: CalibrationBlock,
  night: Night,
  limit: Duration,
  overheads: Overheads,
) -> Bool {
  block.is_self_contained(night)
    and (is_within(block.lines, limit, overheads) or are_uncuttable(night, block.frames))
}

// Returns all of the night's calibration blocks in order, including those that don't fit.
pub fn cut(
  night: Night,
  calibrations: Calibrations,
  settling: Settling,
  sharing: Sharing,
  limit: Duration,
  overheads: Overheads,
) -> List<CalibrationBlock> {
  proved require calibrations.are_for(night)
    and settling.is_for(night.steps)
    and sharing.is_for(night)
  claim take_each_once(result, night, sharing.kinds)
  claim every block in result { is_sound(block, night, limit, overheads) }
  claim if sharing.kinds.is_empty() { result.is_empty() }

  if not sharing.is_on() or night.exposure_count == 0 { return [] }
  inherited =
    inherited_calibrations(night, calibrations, Span { from: 0, to: night.exposure_count })
  var blocks = List<CalibrationBlock>()
  for done, kind in Kind.all {
    invariant every index, step in night.steps {
      if is_due(night, sharing.kinds, index)
          and any earlier in Kind.all[..done] { sharing.assigns(step, earlier) } {
        frames_taken(blocks, index) == step.action.calibration_count()
      } else {
        frames_taken(blocks, index) == 0 and every block in blocks { not block.frames.has(index) }
      }
    }

    units = Units(night, sharing, inherited, kind)
    blocks.append(cut_units(night, settling, units, limit, overheads))
  }

  blocks
}

fn cut_units(
  night: Night,
  settling: Settling,
  units: Units,
  limit: Duration,
  overheads: Overheads,
) -> List<CalibrationBlock> {
  proved require settling.is_for(night.steps) and units.are_for(night)
  claim every block in result { is_sound(block, night, limit, overheads) }
  claim every block in result {
    every index, _ in block.frames { units.cover(index) }
  }

  claim every index, step in night.steps {
    frames_taken(result, index)
      == if units.cover(index) { step.action.calibration_count() } else { 0 }
  }

  var blocks = List<CalibrationBlock>(), position = 0
  while position < units.count {
    // The blocks so far hold just the frames before `position`.
    invariant position >= 0
    invariant every index: Size {
      frames_taken(blocks, index) == units.frames_before(night, index, position)
    }

    block = longest_block(night, settling, units, position, limit, overheads)
    position = block.units.to
    blocks.push(block)
  }

  blocks
}

// Grows a block until one more unit would be over the limit, by strides as a science block does.
fn longest_block(
  night: Night,
  settling: Settling,
  units: Units,
  from: Int,
  limit: Duration,
  overheads: Overheads,
) -> CalibrationBlock {
  proved require settling.is_for(night.steps) and units.are_for(night) and from >= 0
  claim from == result.units.from < result.units.to and result.is_cut_from(night, units)
  claim is_sound(result, night, limit, overheads)

  var best = CalibrationBlock(night, settling, units, Span { from, to: from + 1 }), stride = 1
  if not timing.fits(best.lines, limit, overheads) { return best }

  while stride > 0 and best.units.to < units.count {
    to = min(best.units.to + stride, units.count)
    longer = CalibrationBlock(night, settling, units, Span { from, to })
    if timing.fits(longer.lines, limit, overheads) {
      best = longer
      stride *= 2
    } else {
      stride /= 2
    }
  }

  best
}
