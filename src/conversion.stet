// The whole job, from a script's text to the texts of its blocks and its report.
import ./block { Block }
import ./night { Night, Span }
import ./plan { Planner }
import ./report
import ./syntax
import ./timing { Overheads }
import ./wording { duration_text, exposures_text }

pub data BlockFile { name: Text, text: Text }
pub data Conversion { files: List<BlockFile>, report: Text, has_withheld: Bool }

pub fn convert(script: Str, limit: Duration, overheads: Overheads) -> Conversion {
  lines = syntax.read_script(script)
  planner = Planner(Night(lines), overheads, limit)
  timing.check_lengths(lines, overheads)
  blocks = planner.cut()
  files = block_files(planner, blocks)
  Conversion {
    has_withheld: files.size < blocks.size,
    files,
    report: report.write(lines, planner, blocks),
  }
}

// A withheld block keeps its number and gets no file, so that the queue can't run it.
fn block_files(planner: Planner, blocks: [Block]) -> List<BlockFile> {
  claim result.size == blocks.count(block => planner.fits(block))
  claim every index, block in blocks {
    if planner.fits(block) { result.has(block_file(planner, blocks, index)) }
  }

  claim every file in result {
    any index, block in blocks {
      planner.fits(block) and file == block_file(planner, blocks, index)
    }
  }

  var files = List<BlockFile>()
  for index, block in blocks {
    if planner.fits(block) { files.push(block_file(planner, blocks, index)) }
  }

  files
}

fn block_file(planner: Planner, blocks: [Block], index: Size) -> BlockFile {
  claim spells(result.text, blocks[index])

  number = index + 1
  digits = max(3, "{blocks.size}".size)
  duration = duration_text(planner.costs(blocks[index]).total())
  heading = "# Block {number} of {blocks.size}, which takes {duration}.\n"
  text = heading + block_text(blocks[index])
  check_text(text, blocks[index])
  BlockFile { name: "block-{number.zero_pad(digits)}.obs", text }
}

// The text is a script with just the block's commands.
spec fn spells(text: Str, block: Block) -> Bool {
  opaque
  syntax.read_script(text) returns lines
    and lines.size == block.lines.size
    and every index, line in lines { line.command == block.lines[index].command }
}

// The telescope gets only the text, so a slip in writing it would undo all that's proved of a
// block.
fn check_text(text: Str, block: Block) {
  claim spells(text, block)

  lines = syntax.read_script(text) catch _ { panic("a block's text is a script") }
  if lines.size != block.lines.size { panic("a block's text has a line for each command") }
  for index, line in lines {
    if line.command != block.lines[index].command {
      panic("a command reads back as it was written")
    }
  }
}

// Each action gets a comment that says where it was in the original script.
fn block_text(block: Block) -> Text {
  var text = "", position = block.exposures.from
  for line in block.lines {
    text.add(syntax.command_text(line.command))
    if line.command is :act(_) { text.add("  # line {line.number}") }
    if line.command is :act(:expose(count)) {
      text.add(", {exposures_text(Span { from: position, to: position + count })}")
      position += count
    }

    text.add("\n")
  }

  text
}
