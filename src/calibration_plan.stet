// Chooses where to cut the shared calibrations that a night's exposures inherit.
import ./block { inherited_steps }
import ./calibration_block { CalibrationBlock }
import ./calibrations { Calibrations }
import ./night { Night, Span, Step }
import ./script { Kind }
import ./settling { Settling }
import ./sharing { Sharing }
import ./timing { Overheads }
import ./units { Units }

// Returns all of the night's calibration blocks in order, including those that don't fit.
pub fn cut(
  night: Night,
  calibrations: Calibrations,
  settling: Settling,
  sharing: Sharing,
  limit: Duration,
  overheads: Overheads,
) -> List<CalibrationBlock> {
  if not sharing.is_on() or night.exposure_count == 0 { return [] }
  inherited = inherited_steps(night, calibrations, Span { from: 0, to: night.exposure_count })
  var blocks = List<CalibrationBlock>()
  for kind in Kind.all {
    units = Units(night, sharing, inherited, kind)
    blocks.append(cut_units(night.steps, settling, units, limit, overheads))
  }

  blocks
}

fn cut_units(
  steps: [Step],
  settling: Settling,
  units: Units,
  limit: Duration,
  overheads: Overheads,
) -> List<CalibrationBlock> {
  var blocks = List<CalibrationBlock>(), position = 0
  while position < units.count {
    block = longest_block(steps, settling, units, position, limit, overheads)
    position = block.units.to
    blocks.push(block)
  }

  blocks
}

// Grows a block until one more unit would be over the limit, by strides as a science block does.
fn longest_block(
  steps: [Step],
  settling: Settling,
  units: Units,
  from: Int,
  limit: Duration,
  overheads: Overheads,
) -> CalibrationBlock {
  var best = CalibrationBlock(steps, settling, units, Span { from, to: from + 1 }), stride = 1
  if not timing.fits(best.lines, limit, overheads) { return best }

  while stride > 0 and best.units.to < units.count {
    to = min(best.units.to + stride, units.count)
    longer = CalibrationBlock(steps, settling, units, Span { from, to })
    if timing.fits(longer.lines, limit, overheads) {
      best = longer
      stride *= 2
    } else {
      stride /= 2
    }
  }

  best
}
