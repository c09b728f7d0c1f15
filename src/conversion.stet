// The whole job, from a script's text to the texts of its blocks and its report.
import ./block { Block }
import ./calibration_block { CalibrationBlock }
import ./calibration_plan { is_sound, take_each_once }
import ./night { Night, Span, exposures_of }
import ./plan { Planner, can_run, tile }
import ./report
import ./script { Kind, Line, exposures_taken, is_valid, splits_a_sequence }
import ./settings { Settings }
import ./syntax
import ./targets {
  changes_target, has_several_targets, is_one_target_cut, only_a_sequence_joins_targets,
}
import ./timing { Overheads, has_line_over_a_day, is_within }
import ./wording { calibration_name, duration_text, exposures_text, needs_text }

pub data BlockFile { name: Text, text: Text }

pub data Conversion {
  files: List<BlockFile>,
  calibration_files: List<BlockFile>,
  report: Text,
  has_withheld: Bool,
  night: ProofOnly<Night>,
  blocks: ProofOnly<List<Block>>,  // both the ready ones and the withheld
  calibration_blocks: ProofOnly<List<CalibrationBlock>>,
}

pub fn convert(
  script: Str,
  limit: Duration,
  overheads: Overheads,
  shared_kinds: [Kind] = [],
  is_one_target: Bool = false,
) -> Conversion {
  // A script is refused only if it can't be read, is invalid, or has a line that's too long.
  claim succeeds
    == (syntax.read_script(script) returns lines
      and is_valid(lines)
      and not has_line_over_a_day(lines, overheads))

  // Every science exposure is in one block, and is taken there with its original settings.
  claim if succeeds and syntax.read_script(script) returns lines {
    tile(result.blocks, exposures_taken(Settings {}, lines).size) and every block in result.blocks {
      0 <= block.exposures.from < block.exposures.to <= exposures_taken(Settings {}, lines).size
        and every start: Settings {
          exposures_taken(start, block.lines)
            == exposures_taken(Settings {}, lines)[block.exposures.from..block.exposures.to]
        }
    }
  }

  // No sequence is cut, and a block is withheld only if it can't be cut.
  claim if succeeds and syntax.read_script(script) returns lines {
    every block in result.blocks {
      not splits_a_sequence(lines, block.exposures.to)
        and (can_run(block, result.night, result.calibration_blocks, limit, overheads)
          or every position in block.exposures.from + 1..block.exposures.to {
            splits_a_sequence(lines, position)
          })
    }
  }

  // With --one-target, a block whose target changes has just one sequence's science.
  claim if succeeds and is_one_target and syntax.read_script(script) returns lines {
    every block in result.blocks {
      if has_several_targets(
        exposures_taken(Settings {}, lines),
        block.exposures.from,
        block.exposures.to,
      ) {
        every position in block.exposures.from + 1..block.exposures.to {
          splits_a_sequence(lines, position)
        }
      }
    }
  }

  // Short of a cut that those rules require, a ready block is filled until no more fits or the
  // science runs out.
  claim if succeeds
      and syntax.read_script(script) returns lines
      and Planner(result.night, overheads, limit, shared_kinds) returns planner {
    every block in result.blocks {
      not can_run(block, result.night, result.calibration_blocks, limit, overheads)
        or planner.is_full(block)
        or block.exposures.to == exposures_taken(Settings {}, lines).size
        or (is_one_target and is_one_target_cut(result.night, block.exposures.to))
    }
  }

  // Each block has just the calibrations and waits that go with its exposures.
  claim if succeeds and syntax.read_script(script) returns lines {
    result.night.is_for(lines)
      and every block in result.blocks { block.is_self_contained(result.night, shared_kinds) }
  }

  // Each shared frame that's inherited is in one calibration block, which keeps the same rules.
  claim if succeeds {
    take_each_once(result.calibration_blocks, result.night, shared_kinds)
      and every block in result.calibration_blocks {
        is_sound(block, result.night, limit, overheads)
      }
  }

  claim if succeeds and shared_kinds.is_empty() { result.calibration_blocks.size == 0 }

  // The files are the blocks that are within the limit, with all that they need, in order.
  claim if succeeds {
    spell_each(
      result.files,
      result.blocks.filter(
        block => can_run(block, result.night, result.calibration_blocks, limit, overheads)
      ),
    )
  }

  claim if succeeds {
    spell_each_calibration(
      result.calibration_files,
      result.calibration_blocks.filter(block => is_within(block.lines, limit, overheads)),
    )
  }

  claim if succeeds {
    result.has_withheld
      == ((any block in result.blocks {
        not can_run(block, result.night, result.calibration_blocks, limit, overheads)
      }) or any block in result.calibration_blocks { not is_within(block.lines, limit, overheads) })
  }

  lines = syntax.read_script(script)
  night = Night(lines)
  timing.check_lengths(lines, overheads)
  planner = Planner(night, overheads, limit, shared_kinds)
  blocks = planner.cut(is_one_target)
  prove every block in blocks {
    if is_one_target
        and has_several_targets(
          exposures_of(planner.night().steps),
          block.exposures.from,
          block.exposures.to,
        ) {
      planner.is_uncuttable(block)
    }
  } by {
    only_a_sequence_joins_targets(planner.night(), block.exposures)
  }

  files = block_files(planner, blocks)
  calibration_files = calibration_block_files(planner)
  Conversion {
    has_withheld: files.size < blocks.size
      or calibration_files.size < planner.calibration_blocks.size,
    files,
    calibration_files,
    report: report.write(lines, planner, blocks),
    night: proof_only(planner.night()),
    blocks: proof_only(blocks),
    calibration_blocks: proof_only(planner.calibration_blocks),
  }
}

spec fn spell_each(files: [BlockFile], blocks: [Block]) -> Bool {
  files.size == blocks.size
    and every index, file in files { spells(file.text, blocks[index].lines) }
}

// A withheld block keeps its number and gets no file, so that the queue can't run it.
fn block_files(planner: Planner, blocks: [Block]) -> List<BlockFile> {
  claim result.size == blocks.count(block => planner.is_ready(block))
  claim every index, block in blocks {
    if planner.is_ready(block) { result.has(block_file(planner, blocks, index)) }
  }

  claim every file in result {
    any index, block in blocks {
      planner.is_ready(block) and file == block_file(planner, blocks, index)
    }
  }

  claim spell_each(result, blocks.filter(block => planner.can_run(block)))

  var files = List<BlockFile>()
  for index, block in blocks {
    if planner.is_ready(block) { files.push(block_file(planner, blocks, index)) }
  }

  files
}

fn block_file(planner: Planner, blocks: [Block], index: Size) -> BlockFile {
  claim spells(result.text, blocks[index].lines)

  block = blocks[index]
  var text = heading(planner, "{index + 1}", blocks.size, block.lines)
  needs = planner.needs(block)
  if not needs.is_empty() { text.add("# Needs {needs_text(needs)}.\n") }
  text.add(block_text(block.lines, block.exposures.from))
  check_text(text, block.lines)
  BlockFile { name: file_name("block", index, blocks.size), text }
}

spec fn spell_each_calibration(files: [BlockFile], blocks: [CalibrationBlock]) -> Bool {
  files.size == blocks.size
    and every index, file in files { spells(file.text, blocks[index].lines) }
}

fn calibration_block_files(planner: Planner) -> List<BlockFile> {
  claim spell_each_calibration(
    result,
    planner.calibration_blocks.filter(
      block => is_within(block.lines, planner.limit, planner.overheads)
    ),
  )

  var files = List<BlockFile>()
  for index, block in planner.calibration_blocks {
    if planner.fits(block.lines) { files.push(calibration_block_file(planner, index)) }
  }

  files
}

fn calibration_block_file(planner: Planner, index: Size) -> BlockFile {
  claim spells(result.text, planner.calibration_blocks[index].lines)

  lines = planner.calibration_blocks[index].lines
  count = planner.calibration_blocks.size
  text = heading(planner, calibration_name(index), count, lines) + block_text(lines)
  check_text(text, lines)
  BlockFile { name: file_name("calibration", index, count), text }
}

fn heading(planner: Planner, name: Str, count: Int, lines: [Line]) -> Text {
  "# Block {name} of {count}, which takes {duration_text(planner.costs(lines).total())}.\n"
}

fn file_name(prefix: Str, index: Size, count: Int) -> Text {
  digits = max(3, "{count}".size)
  "{prefix}-{(index + 1).zero_pad(digits)}.obs"
}

// The text is a script with just the block's commands.
spec fn spells(text: Str, block: [Line]) -> Bool {
  opaque
  syntax.read_script(text) returns lines
    and lines.size == block.size
    and every index, line in lines { line.command == block[index].command }
}

// The telescope gets only the text, so a slip in writing it would undo all that's proved of a
// block.
fn check_text(text: Str, block: [Line]) {
  claim spells(text, block)

  lines = syntax.read_script(text) catch _ { panic("a block's text is a script") }
  if lines.size != block.size { panic("a block's text has a line for each command") }
  for index, line in lines {
    if line.command != block[index].command { panic("a command reads back as it was written") }
  }
}

// Each action gets a comment that says where it was in the original script.
fn block_text(lines: [Line], exposures_before: Int = 0) -> Text {
  var text = "", position = exposures_before
  for line in lines {
    text.add(syntax.command_text(line.command))
    if line.command is :act(_) { text.add("  # line {line.number}") }
    if line.command is :act(:expose(count)) {
      text.add(", {exposures_text(Span { from: position, to: position + count })}")
      position += count
    }

    text.add("\n")
  }

  text
}
