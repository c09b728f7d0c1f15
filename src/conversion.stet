// The whole job, from a script's text to the texts of its blocks and its report.
import ./block { Block }
import ./block_files { BlockFile, spell_each }
import ./calibration_block { CalibrationBlock }
import ./calibration_plan { is_sound, take_each_once }
import ./night { Night, exposures_of }
import ./plan { Planner, can_run, tile }
import ./report
import ./script { Kind, Line, exposures_taken, is_valid, splits_a_sequence }
import ./settings { Settings }
import ./syntax
import ./targets {
  changes_target, has_several_targets, is_one_target_cut, only_a_sequence_joins_targets,
}
import ./timing { Overheads, has_line_over_a_day, is_within }

pub data Conversion {
  files: List<BlockFile>,
  calibration_files: List<BlockFile>,
  report: Text,
  has_withheld: Bool,
  night: ProofOnly<Night>,
  blocks: ProofOnly<List<Block>>,  // both the ready ones and the withheld
  calibration_blocks: ProofOnly<List<CalibrationBlock>>,
}

pub fn convert(
  script: Str,
  limit: Duration,
  overheads: Overheads,
  shared_kinds: [Kind] = [],
  is_one_target: Bool = false,
) -> Conversion {
  // A script is refused only if it can't be read, is invalid, or has a line that's too long.
  claim succeeds
    == (syntax.read_script(script) returns lines
      and is_valid(lines)
      and not has_line_over_a_day(lines, overheads))

  // Every science exposure is in one block, and is taken there with its original settings.
  claim if succeeds and syntax.read_script(script) returns lines {
    tile(result.blocks, exposures_taken(Settings {}, lines).size) and every block in result.blocks {
      0 <= block.exposures.from < block.exposures.to <= exposures_taken(Settings {}, lines).size
        and every start: Settings {
          exposures_taken(start, block.lines)
            == exposures_taken(Settings {}, lines)[block.exposures.from..block.exposures.to]
        }
    }
  }

  // No sequence is cut, and a block is withheld only if it can't be cut.
  claim if succeeds and syntax.read_script(script) returns lines {
    every block in result.blocks {
      not splits_a_sequence(lines, block.exposures.to)
        and (can_run(block, result.night, result.calibration_blocks, limit, overheads)
          or every position in block.exposures.from + 1..block.exposures.to {
            splits_a_sequence(lines, position)
          })
    }
  }

  // With --one-target, a block whose target changes has just one sequence's science.
  claim if succeeds and is_one_target and syntax.read_script(script) returns lines {
    every block in result.blocks {
      if has_several_targets(
        exposures_taken(Settings {}, lines),
        block.exposures.from,
        block.exposures.to,
      ) {
        every position in block.exposures.from + 1..block.exposures.to {
          splits_a_sequence(lines, position)
        }
      }
    }
  }

  // Short of a cut that those rules require, a ready block is filled until no more fits or the
  // science runs out.
  claim if succeeds
      and syntax.read_script(script) returns lines
      and Planner(result.night, overheads, limit, shared_kinds) returns planner {
    every block in result.blocks {
      not can_run(block, result.night, result.calibration_blocks, limit, overheads)
        or planner.is_full(block)
        or block.exposures.to == exposures_taken(Settings {}, lines).size
        or (is_one_target and is_one_target_cut(result.night, block.exposures.to))
    }
  }

  // Each block has just the calibrations and waits that go with its exposures.
  claim if succeeds and syntax.read_script(script) returns lines {
    result.night.is_for(lines)
      and every block in result.blocks { block.is_self_contained(result.night, shared_kinds) }
  }

  // Each shared frame that's inherited is in one calibration block, which keeps the same rules.
  claim if succeeds {
    take_each_once(result.calibration_blocks, result.night, shared_kinds)
      and every block in result.calibration_blocks {
        is_sound(block, result.night, limit, overheads)
      }
  }

  claim if succeeds and shared_kinds.is_empty() { result.calibration_blocks.size == 0 }

  // The files are the blocks that are within the limit, with all that they need, in order.
  claim if succeeds {
    spell_each(
      result.files,
      result.blocks
        .filter(block => can_run(block, result.night, result.calibration_blocks, limit, overheads))
        .map(block => block.lines),
    )
  }

  claim if succeeds {
    spell_each(
      result.calibration_files,
      result.calibration_blocks
        .filter(block => is_within(block.lines, limit, overheads))
        .map(block => block.lines),
    )
  }

  claim if succeeds {
    result.has_withheld
      == ((any block in result.blocks {
        not can_run(block, result.night, result.calibration_blocks, limit, overheads)
      }) or any block in result.calibration_blocks { not is_within(block.lines, limit, overheads) })
  }

  lines = syntax.read_script(script)
  night = Night(lines)
  timing.check_lengths(lines, overheads)
  planner = Planner(night, overheads, limit, shared_kinds)
  blocks = planner.cut(is_one_target)
  prove every block in blocks {
    if is_one_target
        and has_several_targets(
          exposures_of(planner.night().steps),
          block.exposures.from,
          block.exposures.to,
        ) {
      planner.is_uncuttable(block)
    }
  } by {
    only_a_sequence_joins_targets(planner.night(), block.exposures)
  }

  files = block_files.of_science(planner, blocks)
  calibration_files = block_files.of_calibrations(planner)
  Conversion {
    has_withheld: files.size < blocks.size
      or calibration_files.size < planner.calibration_blocks.size,
    files,
    calibration_files,
    report: report.write(lines, planner, blocks),
    night: proof_only(planner.night()),
    blocks: proof_only(blocks),
    calibration_blocks: proof_only(planner.calibration_blocks),
  }
}
