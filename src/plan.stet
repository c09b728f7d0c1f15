// Chooses where to cut a night, and which blocks to withhold.
import ./analysis { Analysis }
import ./block { Block, inherited_calibrations }
import ./calibration_block { CalibrationBlock }
import ./calibration_contents { is_due }
import ./calibration_plan { frames_taken, is_sound, take_each_once }
import ./contents { is_inherited }
import ./filling
import ./needs { Holders, Runs, is_needed_by }
import ./night { Night, Span }
import ./script { Kind, Line }
import ./sharing { is_shared }
import ./targets { is_one_target_cut }
import ./timing { Costs, Overheads, is_within }

// The calibration blocks are cut first, since one that's withheld moves the science's cuts.
pub type Planner {
  pub readonly analysis: Analysis,
  pub readonly overheads: Overheads,
  pub readonly limit: Duration,
  pub readonly calibration_blocks: List<CalibrationBlock>,
  holders: Holders,
  withheld_holders: Holders,
}
  claim take_each_once(@calibration_blocks, @analysis.night, @analysis.sharing.kinds)
  claim every block in @calibration_blocks { is_sound(block, @analysis.night, @limit, @overheads) }
  claim every step: Size {
    every index: Int {
      @holders.list(step, index)
        == (@calibration_blocks.get(index) is some(block) and block.takes(step) > 0)
    }
  }

  claim every step: Size {
    every index: Int {
      @withheld_holders.list(step, index)
        == (@calibration_blocks.get(index) is some(block)
          and block.takes(step) > 0
          and not is_within(block.lines, @limit, @overheads))
    }
  }

pub fn Planner.new(
  take night: Night,
  overheads: Overheads,
  limit: Duration,
  shared_kinds: [Kind] = [],
) -> Planner {
  analysis = Analysis(night, shared_kinds)
  blocks = calibration_plan.cut(analysis, limit, overheads)
  is_withheld = blocks.map(block => not timing.fits(block.lines, limit, overheads))
  Planner {
    analysis,
    overheads,
    limit,
    holders: Holders(blocks, List.filled(blocks.size, true)),
    withheld_holders: Holders(blocks, is_withheld),
    calibration_blocks: blocks,
  }
}

pub fn Planner.night(self) -> read Night { @analysis.night }

pub fn Planner.costs(self, lines: [Line]) -> Costs { timing.costs(lines, @overheads) }

pub fn Planner.fits(self, lines: [Line]) -> Bool {
  claim result == is_within(lines, @limit, @overheads)

  timing.fits(lines, @limit, @overheads)
}

// The block is within the limit, and so is every calibration block that it needs.
pub spec fn can_run(
  block: Block,
  night: Night,
  calibration_blocks: [CalibrationBlock],
  limit: Duration,
  overheads: Overheads,
) -> Bool {
  opaque
  is_within(block.lines, limit, overheads) and every other in calibration_blocks {
    if is_needed_by(other, night, block.exposures) { is_within(other.lines, limit, overheads) }
  }
}

pub spec fn Planner.can_run(self, block: Block) -> Bool {
  can_run(block, @night(), @calibration_blocks, @limit, @overheads)
}

pub fn Planner.is_ready(self, block: Block) -> Bool {
  claim result == @can_run(block)

  @fits(block.lines) and @withheld_needs(block).is_empty()
}

// Returns the calibration blocks that hold any frame that the block's exposures inherit.
pub fn Planner.needs(self, block: Block) -> Runs {
  claim every index: Int {
    result.have(index)
      == (@calibration_blocks.get(index) is some(other)
        and is_needed_by(other, @night(), block.exposures))
  }

  @needs_among(@holders, block)
}

pub fn Planner.withheld_needs(self, block: Block) -> Runs {
  claim every index: Int {
    result.have(index)
      == (@calibration_blocks.get(index) is some(other)
        and is_needed_by(other, @night(), block.exposures)
        and not is_within(other.lines, @limit, @overheads))
  }

  @needs_among(@withheld_holders, block)
}

fn Planner.needs_among(self, holders: Holders, block: Block) -> Runs {
  claim every index: Int {
    result.have(index) == any step in 0..@night().steps.size {
      holders.list(step, index) and is_inherited(@night(), block.exposures, step)
    }
  }

  if holders.is_empty() { return Runs([]) }
  holders.of_any(inherited_calibrations(@analysis, block.exposures).keys())
}

// Each block begins where the one before it ends, so they hold each exposure up to `end` once.
pub spec fn tile(blocks: [Block], end: Int) -> Bool {
  end == end_of(blocks, blocks.size)
    and every index, block in blocks { block.exposures.from == end_of(blocks, index) }
}

spec fn end_of(blocks: [Block], count: Int) -> Int {
  if blocks.get(count - 1) is some(last) { last.exposures.to } else { 0 }
}

pub spec fn Planner.is_uncuttable(self, block: Block) -> Bool {
  every position in block.exposures.from + 1..block.exposures.to {
    not @night().permits_cut(position)
  }
}

// The block would be withheld if it went on to the next permitted cut.
pub spec fn Planner.is_full(self, block: Block) -> Bool {
  0 <= block.exposures.from < block.exposures.to < @night().exposure_count
    and if @block_reaching(block.exposures.from, block.exposures.to + 1) returns longer {
      not @can_run(longer)
    }
}

// A block has to end here, however much more would fit.
pub spec fn is_forced_cut(night: Night, is_one_target: Bool, position: Int) -> Bool {
  position == night.exposure_count or (is_one_target and is_one_target_cut(night, position))
}

// Returns all of the night's science blocks in order, including those that are withheld.
pub fn Planner.cut(self, is_one_target: Bool = false) -> List<Block> {
  claim tile(result, @night().exposure_count)
  claim every block in result { block.is_faithful(@night()) }
  claim every block in result { block.is_self_contained(@night(), @analysis.sharing.kinds) }
  claim every block in result { @night().permits_cut(block.exposures.to) }
  claim every block in result { @can_run(block) or @is_uncuttable(block) }
  claim every block in result {
    every position in block.exposures.from + 1..block.exposures.to {
      not is_forced_cut(@night(), is_one_target, position)
    }
  }

  claim every block in result {
    not @can_run(block)
      or @is_full(block)
      or is_forced_cut(@night(), is_one_target, block.exposures.to)
  }

  // Many blocks can come before a forced cut, so `end` is found once for them all.
  night = @night()
  var blocks = List<Block>(), position = 0, end = 0
  while position < night.exposure_count {
    // The blocks so far hold just the exposures before `position`.
    invariant 0 <= position <= night.exposure_count and tile(blocks, position)
    invariant night.permits_cut(position)

    // `end` is the first forced cut from there on.
    invariant position <= end <= night.exposure_count and night.permits_cut(end)
    invariant end == position or is_forced_cut(night, is_one_target, end)
    invariant every skipped in position + 1..end {
      not is_forced_cut(night, is_one_target, skipped)
    }

    if position == end { end = next_forced_cut(night, is_one_target, position) }
    block = @next_block(position, end)
    position = block.exposures.to
    blocks.push(block)
  }

  blocks
}

fn next_forced_cut(night: Night, is_one_target: Bool, from: Int) -> Int {
  proved require night.permits_cut(from)

  if is_one_target { targets.next_one_target_cut(night, from) } else { night.exposure_count }
}

// Returns the block that begins at `from`, and goes no further than `end`.
fn Planner.next_block(self, from: Int, end: Int) -> Block {
  require 0 <= from < end <= @night().exposure_count
  proved require @night().permits_cut(end)
  claim result.exposures.from == from
    and result.exposures.to <= end
    and result.is_faithful(@night())
  claim @night().permits_cut(result.exposures.to)
  claim if @night().permits_cut(from) {
    result.is_self_contained(@night(), @analysis.sharing.kinds)
  }

  claim @can_run(result) or @is_uncuttable(result)
  claim not @can_run(result) or @is_full(result) or result.exposures.to == end

  filling.longest_block(
    from,
    end,
    block_reaching: position => @block_reaching(from, position),
    end_of: block => block.exposures.to,
    is_ready: block => @is_ready(block),
  )
}

fn Planner.block_reaching(self, from: Int, position: Int) -> Block {
  claim result.exposures.from == from and result.exposures.to >= position
  claim every skipped in position..result.exposures.to { not @night().permits_cut(skipped) }

  Block(@analysis, Span { from, to: @night().next_cut(position) })
}

// However the calibrations are cut, a written block is never short of a shared frame: the written
// blocks that it needs take every frame of each shared line that it inherits.
pub proof fn no_written_block_lacks_a_frame(planner: Planner, block: Block, index: Size) {
  require index < planner.night().steps.size and planner.can_run(block)
  require is_shared(
    planner.night().steps,
    planner.analysis.sharing.kinds,
    planner.night().steps[index],
  )
  require is_inherited(planner.night(), block.exposures, index)

  spec written = planner.calibration_blocks.filter(
    other => is_needed_by(other, planner.night(), block.exposures)
      and is_within(other.lines, planner.limit, planner.overheads)
  )
  claim frames_taken(written, index) == planner.night().steps[index].action.calibration_count()

  prove is_due(planner.night(), planner.analysis.sharing.kinds, index)
}
