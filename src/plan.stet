// Chooses where to cut a night, and which blocks to withhold.
import ./block { Block }
import ./calibrations { Calibrations }
import ./night { Night, Span }
import ./timing { Costs, Overheads }

pub data Planner { night: Night, calibrations: Calibrations, overheads: Overheads, limit: Duration }

pub fn Planner.new(take night: Night, overheads: Overheads, limit: Duration) -> Planner {
  Planner { calibrations: Calibrations(night), night, overheads, limit }
}

pub fn Planner.costs(self, block: Block) -> Costs { timing.costs(block.lines, @overheads) }

pub fn Planner.fits(self, block: Block) -> Bool { @costs(block).total() <= @limit }

// Returns all of the night's blocks in order, including those that don't fit.
pub fn Planner.cut(self) -> List<Block> {
  var blocks = List<Block>(), position = 0
  while position < @night.exposure_count {
    block = @longest_block(position)
    position = block.exposures.to
    blocks.push(block)
  }

  blocks
}

// Grows a block until the next permitted cut would be over the limit. Each candidate is built and
// timed whole, so the stride doubles and halves to keep their number small.
fn Planner.longest_block(self, from: Int) -> Block {
  var best = @block_reaching(from, from + 1), stride = 1
  if not @fits(best) { return best }

  while stride > 0 and best.exposures.to < @night.exposure_count {
    longer = @block_reaching(from, min(best.exposures.to + stride, @night.exposure_count))
    if @fits(longer) {
      best = longer
      stride *= 2
    } else {
      stride /= 2
    }
  }

  best
}

fn Planner.block_reaching(self, from: Int, position: Int) -> Block {
  Block(@night, @calibrations, Span { from, to: @night.next_cut(position) })
}
