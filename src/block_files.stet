// Gives each ready block, of either sort, a file's name and text.
import ./block { Block }
import ./needs { Runs }
import ./night { Span }
import ./plan { Planner }
import ./script { Line }
import ./syntax
import ./timing { is_within }
import ./wording { calibration_name, duration_text, exposures_text, needs_text }

pub data BlockFile { name: Text, text: Text }

type Sort = science | calibration

// Where a block comes among the `count` blocks of its sort.
data Place { sort: Sort, index: Size, count: Int }

// Each file's text is a script with just the commands of its block.
pub spec fn spell_each(files: [BlockFile], blocks: [List<Line>]) -> Bool {
  files.size == blocks.size and every index, file in files { spells(file.text, blocks[index]) }
}

pub fn of_science(planner: Planner, blocks: [Block]) -> List<BlockFile> {
  claim spell_each(result, blocks.filter(block => planner.can_run(block)).map(block => block.lines))
  claim result.size == blocks.count(block => planner.is_ready(block))
  claim every index, block in blocks {
    if planner.is_ready(block) { result.has(science_file(planner, blocks, index)) }
  }

  claim every file in result {
    any index, block in blocks {
      planner.is_ready(block) and file == science_file(planner, blocks, index)
    }
  }

  ready_files(
    blocks,
    block => planner.is_ready(block),
    index => science_file(planner, blocks, index),
  )
}

pub fn of_calibrations(planner: Planner) -> List<BlockFile> {
  spec ready = planner.calibration_blocks.filter(
    block => is_within(block.lines, planner.limit, planner.overheads)
  )
  claim spell_each(result, ready.map(block => block.lines))

  blocks = planner.calibration_blocks
  ready_files(
    blocks,
    block => planner.fits(block.lines),
    index => {
      place = Place { sort: :calibration, index, count: blocks.size }
      block_file(planner, place, blocks[index].lines)
    },
  )
}

// A withheld block keeps its number and gets no file, so that the queue can't run it.
fn ready_files<B>(
  blocks: [B],
  is_ready: fn(B) -> Bool,
  file_at: fn(Size) -> BlockFile,
) -> List<BlockFile> {
  var files = List<BlockFile>()
  for index, block in blocks {
    if is_ready(block) { files.push(file_at(index)) }
  }

  files
}

// Only a science block has needs, and exposures to number.
fn science_file(planner: Planner, blocks: [Block], index: Size) -> BlockFile {
  claim spells(result.text, blocks[index].lines)

  block = blocks[index]
  place = Place { sort: :science, index, count: blocks.size }
  block_file(planner, place, block.lines, planner.needs(block), block.exposures.from)
}

fn block_file(
  planner: Planner,
  place: Place,
  lines: [Line],
  needs: Runs = Runs([]),
  exposures_before: Int = 0,
) -> BlockFile {
  claim spells(result.text, lines)

  duration = duration_text(planner.costs(lines).total())
  var text = "# Block {place.block_name()} of {place.count}, which takes {duration}.\n"
  if not needs.is_empty() { text.add("# Needs {needs_text(needs)}.\n") }
  text.add(block_text(lines, exposures_before))
  check_text(text, lines)
  BlockFile { name: place.file_name(), text }
}

fn Place.block_name(self) -> Text {
  match @sort {
    :science => "{@index + 1}"
    :calibration => calibration_name(@index)
  }
}

fn Place.file_name(self) -> Text {
  number = (@index + 1).zero_pad(max(3, "{@count}".size))
  match @sort {
    :science => "block-{number}.obs"
    :calibration => "calibration-{number}.obs"
  }
}

// The text is a script with just the block's commands.
spec fn spells(text: Str, block: [Line]) -> Bool {
  opaque
  syntax.read_script(text) returns lines
    and lines.size == block.size
    and every index, line in lines { line.command == block[index].command }
}

// The telescope gets only the text, so a slip in writing it would undo all that's proved of a
// block.
fn check_text(text: Str, block: [Line]) {
  claim spells(text, block)

  lines = syntax.read_script(text) catch _ { panic("a block's text is a script") }
  if lines.size != block.size { panic("a block's text has a line for each command") }
  for index, line in lines {
    if line.command != block[index].command { panic("a command reads back as it was written") }
  }
}

// Each action gets a comment that says where it was in the original script.
fn block_text(lines: [Line], exposures_before: Int) -> Text {
  var text = "", position = exposures_before
  for line in lines {
    text.add(syntax.command_text(line.command))
    if line.command is :act(_) { text.add("  # line {line.number}") }
    if line.command is :act(:expose(count)) {
      text.add(", {exposures_text(Span { from: position, to: position + count })}")
      position += count
    }

    text.add("\n")
  }

  text
}
