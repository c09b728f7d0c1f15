// A check for each rule that a conversion has to keep.
import ./block_files { BlockFile }
import ./plain_blocks { Calibration, agrees, depends_on, next_cut, would_join_targets }
import ./plain_report { clock_text, times_text }
import ./plain_sharing { names_of, withheld_needs }
import ./telescope { Event, Run, setting_names }
import ./trial { FileRun, Queued, Row, Trial, section }

pub fn check_rules(trial: Trial) {
  check_each_exposure_is_in_one_block(trial)
  check_only_ready_blocks_are_written(trial)
  check_calibration_files(trial)
  check_each_at_is_reported_once(trial)
  check_report(trial)

  // These hold of every science block, even one that's withheld.
  for row in trial.rows {
    check_times_and_needs(trial, row)
    check_early_settings_take_no_longer(trial, row)
    check_withheld_only_if_it_must_be(trial, row)
  }

  for block in trial.queue {
    check_science_file(trial, block)
    check_exposures_are_unchanged(trial.night, block)
    check_sequences_are_whole(trial.night, block)
    check_calibrations_are_provided(trial.night, block)
    check_block_is_full(trial, block.row)
    if trial.is_one_target { check_targets_are_apart(trial.night, block.row) }

    // These hold of the calibration blocks that it needs, too.
    for file in [block.file] + block.needs {
      check_within_limit(trial, file)
      check_no_time_of_day(file.run)
      check_settings_are_original(trial.night, file.run)
      check_nothing_is_put_off(trial.night, file.run)
      check_frames_are_settled(trial.night, file.run)
    }
  }
}

fn check_each_exposure_is_in_one_block(trial: Trial) {
  var times_seen = List.filled(trial.night.named("expose").size, 0)
  for row in trial.rows {
    for index in row.from..row.to { times_seen[index] += 1 }
  }

  expect times_seen.all(times => times == 1)
}

fn check_only_ready_blocks_are_written(trial: Trial) {
  expect trial.converted.files.size == trial.rows.count(row => row.is_ready)
  expect trial.converted.has_withheld == trial.rows.any(row => not row.is_ready)
}

fn check_calibration_files(trial: Trial) {
  ready = trial.calibration_blocks.filter(block => block.is_ready)
  expect trial.converted.calibration_files == ready.map(block => BlockFile {
    name: "calibration-{block.number.zero_pad(3)}.obs",
    text: "# Block C{block.number} of {trial.calibration_blocks.size}, "
      + "which takes {clock_text(block.run.times.total())}.\n{block.text}",
  })
}

fn check_each_at_is_reported_once(trial: Trial) {
  entries = trial.converted.report.lines().filter(line => line.contains("'at "))
  waits = trial.night.named("at")
  expect entries.map(line => copy line)
    == waits.map(wait => "  Line {wait.line}: 'at {wait.value}' is in no block.")
}

// The table of science blocks is checked a row at a time, by `check_times_and_needs`.
fn check_report(trial: Trial) {
  Trial { night, blocks, calibration_blocks, limit, .. } = trial
  report = trial.converted.report
  expect report.lines()[0] == plain_report.summary(night, blocks, limit)
  expect report.lines()[1]
    == if trial.kinds.is_empty() { "" } else { plain_report.shared_summary(calibration_blocks) }
  expect section(report, "Calibration blocks") == plain_report.calibration_table(calibration_blocks)
  expect section(report, "Withheld")
    == plain_report.withheld(night, blocks, calibration_blocks, limit)
  expect section(report, "Overhead") == plain_report.overhead(night, blocks, calibration_blocks)
  expect section(report, "Overheads that match no frame")
    == plain_report.unmatched_overheads(night, trial.overheads)
  expect section(report, "Calibrations that the script lacks")
    == plain_report.missing_calibrations(night)
  expect section(report, "Calibrations that no block needs")
    == plain_report.unused_calibrations(night, blocks, calibration_blocks)
  expect section(report, "Lost timing")
    == plain_report.lost_timing(night, blocks, calibration_blocks)
}

fn check_times_and_needs(trial: Trial, row: Row) {
  needs = plain_sharing.needs(trial.night, trial.calibration_blocks, row.from, row.to)
  expect row.times == times_text(trial.blocks[row.number - 1].run.times)
  expect row.needs == if trial.kinds.is_empty() { "" } else { names_of(needs) }
}

// The marks only bring settings forward, so the block would take as long without them.
fn check_early_settings_take_no_longer(trial: Trial, row: Row) {
  unmarked = plain_blocks.events_for(trial.night, trial.kinds, row.from, row.to)
    .filter(event => event.name is not ("inseparable" | "end"))
  expect trial.telescope.run_afresh(plain_blocks.text_of(unmarked)).times
    == trial.blocks[row.number - 1].run.times
}

fn check_withheld_only_if_it_must_be(trial: Trial, row: Row) {
  fits = trial.blocks[row.number - 1].run.times.total() <= trial.limit
  missing = withheld_needs(trial.night, trial.calibration_blocks, row.from, row.to)
  expect row.is_ready == (fits and missing.is_empty())
  if not row.is_ready { expect row.to == next_cut(trial.night, row.from) }
}

fn check_science_file(trial: Trial, block: Queued) {
  row = block.row
  total = trial.blocks[row.number - 1].run.times.total()
  needs = plain_sharing.needs(trial.night, trial.calibration_blocks, row.from, row.to)
  needs_line = if needs.is_empty() { "" } else { "# Needs {names_of(needs)}.\n" }
  expect block.file.text
    == "# Block {row.number} of {trial.rows.size}, which takes {clock_text(total)}.\n"
      + "{needs_line}{plain_blocks.text_for(trial.night, trial.kinds, row.from, row.to)}"
  expect row.times == times_text(trial.telescope.run_afresh(block.file.text).times)
}

fn original_exposures(night: Run, row: Row) -> List<Event> {
  science = night.named("expose")
  science[row.from..row.to]
}

fn check_exposures_are_unchanged(night: Run, block: Queued) {
  originals = original_exposures(night, block.row)
  expect block.file.run.named("expose").map(frame => (frame.line, frame.settings, frame.sequence))
    == originals.map(frame => (frame.line, frame.settings, frame.sequence))
}

fn check_sequences_are_whole(night: Run, block: Queued) {
  for exposure in original_exposures(night, block.row) {
    sequence = exposure.sequence else continue
    expect lines_in_sequence(block.file.run, sequence) == lines_in_sequence(night, sequence)
  }
}

fn lines_in_sequence(run: Run, sequence: Int) -> List<Int> {
  run.events
    .filter(event => event.sequence == sequence and event.name != "at")
    .map(event => event.line)
}

// Each inherited calibration is in the block, or in a calibration block that it names as needed.
fn check_calibrations_are_provided(night: Run, block: Queued) {
  taken = block.file.run.events + block.needs.flat_map(file => file.run.events)
  for exposure in original_exposures(night, block.row) {
    for kind in Calibration.all {
      original = plain_blocks.inherited(night, exposure, kind) else continue
      check_copy(night, taken, original, kind)
      for dark in plain_blocks.darks_for(night, original, kind) {
        check_copy(night, taken, dark, :dark)
      }
    }
  }
}

fn check_copy(night: Run, taken: [Event], original: Event, kind: Calibration) {
  copies = taken.filter(frame => frame.line == original.line)
  expect copies.size == night.events.count(frame => frame.line == original.line)
  expect copies.all(frame => frame.name == kind.name and agrees(frame, original, kind.depends_on))
}

// Unless the block has to end here, what's next doesn't fit or needs a withheld calibration block.
fn check_block_is_full(trial: Trial, row: Row) {
  night = trial.night
  if row.to == night.named("expose").size { return }
  if trial.is_one_target and would_join_targets(night, row.to) { return }
  next = next_cut(night, row.to)
  longer = plain_blocks.text_for(night, trial.kinds, row.from, next)
  expect trial.telescope.run_afresh(longer).times.total() > trial.limit
    or withheld_needs(night, trial.calibration_blocks, row.to, next).size > 0
}

fn check_targets_are_apart(night: Run, row: Row) {
  for position in row.from + 1..row.to { expect not would_join_targets(night, position) }
  if plain_blocks.has_several_targets(original_exposures(night, row)) {
    expect row.to == next_cut(night, row.from)
  }
}

// The heading's time assumes nothing about the telescope, so no earlier block can add to it.
fn check_within_limit(trial: Trial, file: FileRun) {
  estimate = trial.telescope.run_afresh(file.text).times.total()
  expect file.text.lines()[0].ends_with("which takes {clock_text(estimate)}.")
  expect file.run.times.total() <= estimate <= trial.limit
}

fn check_no_time_of_day(block: Run) { expect block.named("at") == [] }

fn original_of(night: Run, event: Event) -> Event {
  night.events.first_where(other => other.line == event.line)
    else panic("a block names a line that the script doesn't have")
}

fn check_settings_are_original(night: Run, block: Run) {
  for event in block.events {
    original = original_of(night, event)
    expect event.name == original.name and agrees(event, original, depends_on(original))
  }
}

// Once a sequence is under way, the block changes a setting only where the script did.
fn check_nothing_is_put_off(night: Run, block: Run) {
  for index in 1..block.events.size {
    (earlier, later) = (block.events[index - 1], block.events[index])
    if earlier.sequence is none or earlier.name is "inseparable" | "end" { continue }
    (before, after) = (original_of(night, earlier), original_of(night, later))
    for name in setting_names.words() {
      if before.changed_on.get(name) != after.changed_on.get(name) { continue }
      expect earlier.settings.get(name) == later.settings.get(name)
    }
  }
}

fn check_frames_are_settled(night: Run, block: Run) {
  for index, event in block.events {
    for wait in plain_blocks.settling_waits(night, original_of(night, event)) {
      expect block.events[..index].count(earlier => earlier.line == wait) == 1
    }
  }
}
