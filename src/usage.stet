// Which blocks, of either sort, have each of the script's calibrations and waits.
import ./block { Block }
import ./calibration_block { CalibrationBlock }
import ./night { Step }
import ./script { Line }

pub spec fn lines_of_each(blocks: [Block], calibration_blocks: [CalibrationBlock]) -> [List<Line>] {
  blocks.map(block => block.lines) + calibration_blocks.map(block => block.lines)
}

// A block with these lines has the calibration or the wait that's on this line of the script.
pub spec fn holds(lines: [Line], number: Int) -> Bool {
  any line in lines {
    line.number == number and line.command is :act(:calibrate(_, _) | :wait(_))
  }
}

pub type Usage { by_line: Map<Int, Set<Size>> }
  claim every _, blocks in @by_line { blocks.size > 0 }

pub spec fn Usage.lists(self, number: Int, block: Size) -> Bool {
  @by_line.get(number) is some(blocks) and blocks.has(block)
}

// It lists just what's held by the blocks before `end`.
pub spec fn Usage.is_for(self, blocks: [List<Line>], end: Int) -> Bool {
  end <= blocks.size and every number: Int {
    every index: Size {
      @lists(number, index) == (index < end and holds(blocks[index], number))
    }
  }
}

pub fn Usage.new(blocks: [Block], calibration_blocks: [CalibrationBlock]) -> Usage {
  spec all = lines_of_each(blocks, calibration_blocks)
  claim result.is_for(all, all.size)

  var usage = Usage { by_line: Map() }
  for index, block in blocks {
    invariant usage.is_for(all, index)

    usage.add(index, block.lines)
  }

  for index, block in calibration_blocks {
    invariant usage.is_for(all, blocks.size + index)

    usage.add(blocks.size + index, block.lines)
  }

  usage
}

fn Usage.add(edit self, block: Size, lines: [Line]) {
  claim every number: Int {
    every other: Size {
      @lists(number, other)
        == ((old self).lists(number, other) or (other == block and holds(lines, number)))
    }
  }

  for at, line in lines {
    invariant every number: Int {
      every other: Size {
        @lists(number, other)
          == ((old self).lists(number, other) or (other == block and holds(lines[..at], number)))
      }
    }

    if line.command is :act(:calibrate(_, _) | :wait(_)) {
      @by_line.get_or_insert(line.number, Set()).add(block)
    }
  }
}

pub fn Usage.has(self, step: Step) -> Bool {
  claim result == any block: Size { @lists(step.line, block) }

  @by_line.has(step.line)
}

// Some block has `step` but not `other`.
pub fn Usage.has_without(self, step: Step, other: Step) -> Bool {
  claim result == any block: Size { @lists(step.line, block) and not @lists(other.line, block) }

  with_step = @by_line.get(step.line) else return false
  with_other = @by_line.get(other.line) else return true
  not with_other.has_all(with_step)
}
