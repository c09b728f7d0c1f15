// Converts a script, and runs it and its blocks on the model telescope, for rules.tests to check.
import random
import ./block_files { BlockFile }
import ./conversion { Conversion, convert }
import ./overheads_file
import ./plain_blocks { Calibration }
import ./plain_report { BlockRun }
import ./plain_sharing { CalibrationRun }
import ./script { Kind }
import ./telescope { Run, Telescope, number_in }

pub data Trial {
  overheads: Text,
  limit: Int,                // in milliseconds
  kinds: List<Calibration>,  // those that are shared
  is_one_target: Bool,
  telescope: Telescope,
  night: Run,  // what the telescope did for the original script

  // What the program made.
  converted: Conversion,
  rows: List<Row>,
  queue: List<Queued>,  // the ready science blocks, in the order that they ran

  // What the plain versions make. Their science blocks are cut where the rows say.
  blocks: List<BlockRun>,
  calibration_blocks: List<CalibrationRun>,
}

// A written file, and what the telescope did for it from the state that the last one left.
pub data FileRun { text: Text, run: Run }

// A ready science block, and the calibration blocks that its file names as needed.
pub data Queued { row: Row, file: FileRun, needs: List<FileRun> }

pub fn Trial.new(
  script: Str,
  overheads: Str,
  limit: Duration,
  kinds: [Calibration],
  is_one_target: Bool,
  edit rng: random.Rng,
) -> Trial {
  var telescope = Telescope(overheads)
  night = telescope.run(script)
  shared_kinds = kinds.filter_map(kind => Kind.from_name(kind.name))
  converted = convert(script, limit, overheads_file.read(overheads), shared_kinds, is_one_target)
  rows = section(converted.report, "Blocks").filter_map(line => read_row(line))
  queue = run_shuffled(converted, rows, edit telescope, edit rng)
  calibration_blocks = plain_sharing.calibration_blocks(night, kinds, telescope, limit.ms())
  blocks = rows.map(row => BlockRun {
    from: row.from,
    to: row.to,
    is_ready: row.is_ready,
    run: telescope.run_afresh(plain_blocks.text_for(night, kinds, row.from, row.to)),
  })

  Trial {
    overheads,
    limit: limit.ms(),
    kinds,
    is_one_target,
    telescope,
    night,
    converted,
    rows,
    queue,
    blocks,
    calibration_blocks,
  }
}

fn run_shuffled(
  converted: Conversion,
  rows: [Row],
  edit telescope: Telescope,
  edit rng: random.Rng,
) -> List<Queued> {
  var ready = rows.filter(row => row.is_ready), queue = List<Queued>()
  rng.shuffle(edit ready)
  for row in ready {
    file = run_file(converted.files, "block", row.number, edit telescope)
    var needs = List<FileRun>()
    for number in needs_in(file.text) {
      needs.push(run_file(converted.calibration_files, "calibration", number, edit telescope))
    }

    queue.push(Queued { row, file, needs })
  }

  queue
}

fn run_file(files: [BlockFile], prefix: Str, number: Int, edit telescope: Telescope) -> FileRun {
  found = files.first_where(file => file.name == "{prefix}-{number.zero_pad(3)}.obs")
    else panic("a block that's ready or needed has no file")
  FileRun { text: found.text, run: telescope.run(found.text) }
}

// Returns the numbers of the calibration blocks that a block's text names.
fn needs_in(text: Str) -> List<Int> {
  names = text.lines()[1].strip_prefix("# Needs ") else return []
  var numbers = List<Int>()
  for run in names.trim_suffix(".").split_text(", ") {
    (first, last) = run.trim_prefix("C").cut_text("-C")
    for number in number_in(first)..=number_in(last else first) { numbers.push(number) }
  }

  numbers
}

// A row of the report's table of blocks. Its exposures are counted from 0.
pub data Row { number: Int, is_ready: Bool, from: Int, to: Int, times: Text, needs: Text }

fn read_row(line: Str) -> Row? {
  words = line.words().list()
  [number, status, exposures, ..] = words else return none
  if status is not ("ready" | "WITHHELD") { return none }
  (first, last) = exposures.cut('-')
  Row {
    number: number_in(number),
    is_ready: status == "ready",
    from: number_in(first) - 1,
    to: number_in(last else first),
    times: words[3..8].join(" "),
    needs: words[8..].join(" "),
  }
}

// Returns the entries under a title, with one space between their words.
pub fn section(report: Str, title: Str) -> List<Text> {
  for part in report.split_text("\n\n") {
    lines = part.lines()
    if lines[0] == title { return lines[1..].map(line => line.words().list().join(" ")) }
  }

  []
}
