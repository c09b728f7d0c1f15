// The whole job, from a script's text to the texts of its blocks and its report.
import ./block { Block }
import ./night { Night, Span }
import ./plan { Planner, tile }
import ./report
import ./script { exposures_taken, is_valid, splits_a_sequence }
import ./settings { Settings }
import ./syntax
import ./timing { Overheads, has_line_over_a_day, is_within }
import ./wording { duration_text, exposures_text }

pub data BlockFile { name: Text, text: Text }

pub data Conversion {
  files: List<BlockFile>,
  report: Text,
  has_withheld: Bool,
  night: ProofOnly<Night>,
  blocks: ProofOnly<List<Block>>,  // both the ready ones and the withheld
}

pub fn convert(script: Str, limit: Duration, overheads: Overheads) -> Conversion {
  // A script is refused only if it can't be read, is invalid, or has a line that's too long.
  claim succeeds
    == (syntax.read_script(script) returns lines
      and is_valid(lines)
      and not has_line_over_a_day(lines, overheads))

  // Every science exposure is in one block, and is taken there with its original settings.
  claim if succeeds and syntax.read_script(script) returns lines {
    tile(result.blocks, exposures_taken(Settings {}, lines).size) and every block in result.blocks {
      0 <= block.exposures.from < block.exposures.to <= exposures_taken(Settings {}, lines).size
        and every start: Settings {
          exposures_taken(start, block.lines)
            == exposures_taken(Settings {}, lines)[block.exposures.from..block.exposures.to]
        }
    }
  }

  // No sequence is cut, and a block is too long only if it can't be cut.
  claim if succeeds and syntax.read_script(script) returns lines {
    every block in result.blocks {
      not splits_a_sequence(lines, block.exposures.to)
        and (is_within(block.lines, limit, overheads)
          or every position in block.exposures.from + 1..block.exposures.to {
            splits_a_sequence(lines, position)
          })
    }
  }

  // Each block has just the calibrations and waits that go with its exposures.
  claim if succeeds and syntax.read_script(script) returns lines {
    result.night.follows(lines)
      and every block in result.blocks { block.is_self_contained(result.night, []) }
  }

  // The files are the blocks that are within the limit, in order.
  claim if succeeds {
    spell_each(
      result.files,
      result.blocks.filter(block => is_within(block.lines, limit, overheads)),
    )
  }

  claim if succeeds {
    result.has_withheld
      == any block in result.blocks { not is_within(block.lines, limit, overheads) }
  }

  lines = syntax.read_script(script)
  planner = Planner(Night(lines), overheads, limit)
  timing.check_lengths(lines, overheads)
  blocks = planner.cut()
  files = block_files(planner, blocks)
  Conversion {
    has_withheld: files.size < blocks.size,
    files,
    report: report.write(lines, planner, blocks),
    night: proof_only(planner.night),
    blocks: proof_only(blocks),
  }
}

spec fn spell_each(files: [BlockFile], blocks: [Block]) -> Bool {
  files.size == blocks.size and every index, file in files { spells(file.text, blocks[index]) }
}

// A withheld block keeps its number and gets no file, so that the queue can't run it.
fn block_files(planner: Planner, blocks: [Block]) -> List<BlockFile> {
  claim result.size == blocks.count(block => planner.is_ready(block))
  claim every index, block in blocks {
    if planner.is_ready(block) { result.has(block_file(planner, blocks, index)) }
  }

  claim every file in result {
    any index, block in blocks {
      planner.is_ready(block) and file == block_file(planner, blocks, index)
    }
  }

  claim spell_each(
    result,
    blocks.filter(block => is_within(block.lines, planner.limit, planner.overheads)),
  )

  var files = List<BlockFile>()
  for index, block in blocks {
    if planner.is_ready(block) { files.push(block_file(planner, blocks, index)) }
  }

  files
}

fn block_file(planner: Planner, blocks: [Block], index: Size) -> BlockFile {
  claim spells(result.text, blocks[index])

  number = index + 1
  digits = max(3, "{blocks.size}".size)
  duration = duration_text(planner.costs(blocks[index].lines).total())
  heading = "# Block {number} of {blocks.size}, which takes {duration}.\n"
  text = heading + block_text(blocks[index])
  check_text(text, blocks[index])
  BlockFile { name: "block-{number.zero_pad(digits)}.obs", text }
}

// The text is a script with just the block's commands.
spec fn spells(text: Str, block: Block) -> Bool {
  opaque
  syntax.read_script(text) returns lines
    and lines.size == block.lines.size
    and every index, line in lines { line.command == block.lines[index].command }
}

// The telescope gets only the text, so a slip in writing it would undo all that's proved of a
// block.
fn check_text(text: Str, block: Block) {
  claim spells(text, block)

  lines = syntax.read_script(text) catch _ { panic("a block's text is a script") }
  if lines.size != block.lines.size { panic("a block's text has a line for each command") }
  for index, line in lines {
    if line.command != block.lines[index].command {
      panic("a command reads back as it was written")
    }
  }
}

// Each action gets a comment that says where it was in the original script.
fn block_text(block: Block) -> Text {
  var text = "", position = block.exposures.from
  for line in block.lines {
    text.add(syntax.command_text(line.command))
    if line.command is :act(_) { text.add("  # line {line.number}") }
    if line.command is :act(:expose(count)) {
      text.add(", {exposures_text(Span { from: position, to: position + count })}")
      position += count
    }

    text.add("\n")
  }

  text
}
