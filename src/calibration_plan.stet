// Chooses where to cut the shared calibrations that a night's exposures inherit.
import ./analysis { Analysis }
import ./block { inherited_calibrations }
import ./calibration_block { CalibrationBlock }
import ./calibration_contents { are_uncuttable, is_due }
import ./filling
import ./night { Night, Span }
import ./script { Kind }
import ./timing { Overheads, is_within }
import ./units { Units }

// Between them, the blocks take each shared frame that's inherited just once, and no other step.
pub spec fn take_each_once(blocks: [CalibrationBlock], night: Night, kinds: [Kind]) -> Bool {
  opaque
  every index, step in night.steps {
    if is_due(night, kinds, index) {
      frames_taken(blocks, index) == step.action.calibration_count()
    } else {
      every block in blocks { not block.frames.has(index) }
    }
  }
}

pub spec fn frames_taken(blocks: [CalibrationBlock], index: Size) -> Int {
  blocks.sum(block => block.takes(index))
}

// The block is self-contained, and is too long only if it can't be cut.
pub spec fn is_sound(
  block: CalibrationBlock,
  night: Night,
  limit: Duration,
  overheads: Overheads,
) -> Bool {
  block.is_self_contained(night)
    and (is_within(block.lines, limit, overheads) or are_uncuttable(night, block.frames))
}

// Returns all of the night's calibration blocks in order, including those that don't fit.
pub fn cut(analysis: Analysis, limit: Duration, overheads: Overheads) -> List<CalibrationBlock> {
  claim take_each_once(result, analysis.night, analysis.sharing.kinds)
  claim every block in result { is_sound(block, analysis.night, limit, overheads) }
  claim if analysis.sharing.kinds.is_empty() { result.is_empty() }

  night = analysis.night
  if not analysis.sharing.is_on() or night.exposure_count == 0 { return [] }
  inherited = inherited_calibrations(analysis, Span { from: 0, to: night.exposure_count })
  var blocks = List<CalibrationBlock>()
  for done, kind in Kind.all {
    invariant every index, step in night.steps {
      if is_due(night, analysis.sharing.kinds, index)
          and any earlier in Kind.all[..done] { analysis.sharing.assigns(step, earlier) } {
        frames_taken(blocks, index) == step.action.calibration_count()
      } else {
        frames_taken(blocks, index) == 0 and every block in blocks { not block.frames.has(index) }
      }
    }

    units = Units(night, analysis.sharing, inherited, kind)
    blocks.append(cut_units(analysis, units, limit, overheads))
  }

  blocks
}

fn cut_units(
  analysis: Analysis,
  units: Units,
  limit: Duration,
  overheads: Overheads,
) -> List<CalibrationBlock> {
  proved require units.are_for(analysis.night)
  claim every block in result { is_sound(block, analysis.night, limit, overheads) }
  claim every block in result {
    every index, _ in block.frames { units.cover(index) }
  }

  claim every index, step in analysis.night.steps {
    frames_taken(result, index)
      == if units.cover(index) { step.action.calibration_count() } else { 0 }
  }

  var blocks = List<CalibrationBlock>(), position = 0
  while position < units.count {
    // The blocks so far hold just the frames before `position`.
    invariant position >= 0
    invariant every index: Size {
      frames_taken(blocks, index) == units.frames_before(analysis.night, index, position)
    }

    block = next_block(analysis, units, position, limit, overheads)
    position = block.units.to
    blocks.push(block)
  }

  blocks
}

// Returns the block that begins at unit `from`.
fn next_block(
  analysis: Analysis,
  units: Units,
  from: Int,
  limit: Duration,
  overheads: Overheads,
) -> CalibrationBlock {
  proved require units.are_for(analysis.night) and from >= 0
  claim from == result.units.from < result.units.to and result.is_cut_from(analysis.night, units)
  claim is_sound(result, analysis.night, limit, overheads)

  filling.longest_block(
    from,
    units.count,
    block_reaching: to => CalibrationBlock(analysis, units, Span { from, to }),
    end_of: block => block.units.to,
    is_ready: block => timing.fits(block.lines, limit, overheads),
  )
}
