// blocks SCRIPT [--limit TIME] [--overheads FILE] [--share KINDS] [--one-target] [--out FOLDER]
import cli
import file_details
import file_trees
import io
import system
import ./conversion { Conversion }
import ./overheads_file
import ./permissions
import ./script { Kind, Mistake }
import ./timing { Overheads }

// Files are written only by `save`, and it's given just what `convert` returned.
claim never uses files except [io.read_text, save]

claim before save(_, saved) {
  any conversion.convert(_, _, _, _, _) returned converted {
    saved.files == converted.files
      and saved.calibration_files == converted.calibration_files
      and saved.report == converted.report
  }
}

type Limit = Duration where it > 0s, "must be more than 0"

data SharedKinds { kinds: List<Kind> }

SharedKinds is Shown {
  fn text(self) -> Text { @kinds.map(kind => kind.name).join(",") }
}

SharedKinds is FromText {
  misfit = "must be one or more of bias, dark, flat, arc and standard, as in bias,dark"

  fn read(text: Str) -> SharedKinds? {
    var kinds = List<Kind>()
    for name in text.split(',') { kinds.push_unique(try Kind.from_name(name)) }
    SharedKinds { kinds }
  }
}

// Cuts a night's telescope script into self-contained observing blocks, and prints a report.
data Options {
  script: cli.File,
  limit: Limit = 1h,     // the longest that a block may take, as in 45m
  overheads: cli.File?,  // how long the telescope takes to slew, read out and so on
  share: SharedKinds?,   // the calibrations to take once, in blocks of their own, as in bias,dark
  one_target: Bool,      // start a new block at each new target, except in an inseparable sequence
  out: cli.File?,        // a new or empty folder for the blocks; without it, nothing is written
}

Options is cli.Cli {
  script as "SCRIPT",
  limit as "-l --limit TIME",
  overheads as "--overheads FILE",
  share as "--share KINDS",
  out as "-o --out FOLDER"
}

const some_withheld: u8 = 1
const bad_input: u8 = 2
const output_failed: u8 = 3

type Failure { exit_code: u8, message: Text }

fn read(file: cli.File) -> Text {
  io.read_text(file.path()) catch e { fail Failure { exit_code: bad_input, message: "{e}" } }
}

fn mistake_in(file: cli.File, mistake: Mistake) -> Failure {
  Failure { exit_code: bad_input, message: "{file.text()}:{mistake.line}: {mistake.message}" }
}

fn read_overheads(named: cli.File?) -> Overheads {
  file = named else return Overheads {}
  overheads_file.read(read(file)) catch Mistake(mistake) { fail mistake_in(file, mistake) }
}

// The folder appears whole or not at all. One that has files is refused, since blocks that were
// left from another run would have the queue take an exposure twice.
fn save(folder: cli.File, converted: Conversion) {
  options = system.TreeOptions {
    max_total_bytes: Size.largest(),
    max_entries: Size.largest(),
    mode: 0o666,
    allow_empty_target: true,
  }

  path = file_details.resolve_link(folder.path()) catch e { fail not_created(folder, "{e}") }
  replaced = existing_folder(path) catch e { fail not_created(folder, "{e}") }
  file_trees.save_tree_with(path, options, tree => {
    for file in converted.files { tree.add_file(file.name, fill: add => add(file.text)) }
    for file in converted.calibration_files {
      tree.add_file(file.name, fill: add => add(file.text))
    }

    tree.add_file("report.txt", fill: add => add(converted.report))
  }) catch e {
    reason = if e.code == "exists" {
      "--out needs a new or empty folder of your own"
    } else {
      "{e}"
    }

    fail not_created(folder, reason)
  }

  // The blocks are saved by now, so a failure would invite a second copy of them.
  if replaced is some(empty) {
    permissions.restore(empty, path) catch e {
      io.print_error(
        "blocks: the blocks are saved, but their folder's permissions weren't kept: {e}"
      )
    }
  }
}

fn existing_folder(path: Path) -> io.Folder? {
  if io.stat(path)?.kind == :folder { io.Folder.open_to_read(path) } else { none }
}

fn not_created(folder: cli.File, reason: Str) -> Failure {
  Failure { exit_code: output_failed, message: "couldn't create {folder.text()}: {reason}" }
}

fn run(options: Options) -> u8 {
  claim before conversion.convert(
    given_text, given_limit, given_overheads, given_kinds, is_one_target,
  ) {
    given_limit == options.limit
      and given_kinds == (options.share?.kinds else [])
      and is_one_target == options.one_target
      and (any read(file) returned script {
        file.text() == options.script.text() and given_text == script
      })
      and any read_overheads(named) returned found {
        named?.text() == options.overheads?.text() and given_overheads == found
      }
  }

  claim if options.out is none { save never called }
  claim if succeeds and options.out is not none { save returned _ }
  claim if succeeds {
    any conversion.convert(_, _, _, _, _) returned converted {
      result == if converted.has_withheld { 1 } else { 0 }
    }
  }

  text = read(options.script)
  overheads = read_overheads(options.overheads)
  shared_kinds = options.share?.kinds else []
  converted = conversion.convert(
    text, options.limit, overheads, shared_kinds, options.one_target,
  ) catch mistake {
    fail mistake_in(options.script, mistake)
  }

  if options.out is some(folder) { save(folder, converted) }
  io.with_stdout(add => add(converted.report)) catch e {
    fail Failure { exit_code: output_failed, message: "couldn't print the report: {e}" }
  }

  if converted.has_withheld { some_withheld } else { 0 }
}

fn main() -> u8 {
  claim every run(_) returned exit_code { result == exit_code }

  options = cli.read<Options>("blocks") catch e { return cli.report(e) }
  run(options) catch failure {
    io.report(failure.exit_code, "blocks: {system.unquoted_line(failure.message)}")
  }
}
