// Converts whole scripts. Most are drawn at random, and are put to every check in rules.tests.
import random
import ./overheads_file
import ./plain_blocks { Calibration }
import ./random_scripts {
  calibrated_commands, dark_commands, dithering_commands, long_calibration_commands, random_name,
  random_overheads, random_script, shuttered_commands, slewing_commands, timed_commands,
  touring_commands, varied_commands, with_comments, with_pasted_spaces,
}
import ./rules { check_rules }
import ./samples { preamble, script_text }
import ./trial { Trial }

type LimitSeconds = Int where 200 <= it <= 3000

fn check_random_script(
  commands: Str,
  max_size: Int,
  seed: u32,
  limit: LimitSeconds,
  kinds: [Calibration] = [],
  is_one_target: Bool = false,
) {
  var rng = random.new(seed)
  size = rng.below(max_size)
  script = random_script(commands, size, edit rng)
  overheads = random_overheads(edit rng)
  check_rules(Trial(script, overheads, limit * 1s, kinds, is_one_target, edit rng))
}

test "blocks that run in any order keep the rules" (seed: u32, limit: LimitSeconds) {
  check_random_script(varied_commands, 80, seed, limit)
}

test "scripts that are full of sequences and times of day keep the rules" (
  seed: u32,
  limit: LimitSeconds,
) {
  check_random_script(timed_commands, 40, seed, limit)
}

test "scripts that are full of calibrations keep the rules" (seed: u32, limit: LimitSeconds) {
  check_random_script(calibrated_commands, 50, seed, limit)
}

test "scripts that are full of darks keep the rules" (seed: u32, limit: LimitSeconds) {
  check_random_script(dark_commands, 60, seed, limit)
}

test "scripts that are full of slews and waits keep the rules" (seed: u32, limit: LimitSeconds) {
  check_random_script(slewing_commands, 60, seed, limit)
}

test "scripts that are full of offsets and waits keep the rules" (
  seed: u32,
  limit: LimitSeconds,
  shared_kinds: Set<Calibration>,
) {
  check_random_script(dithering_commands, 60, seed, limit, shared_kinds.keys())
}

test "scripts with biases and darks in their sequences keep the rules" (
  seed: u32,
  limit: LimitSeconds,
  shared_kinds: Set<Calibration>,
) {
  check_random_script(shuttered_commands, 50, seed, limit, shared_kinds.keys())
}

test "blocks that share some kinds of calibration keep the rules" (
  seed: u32,
  limit: LimitSeconds,
  unshared: Set<Calibration>,
) {
  kinds = Calibration.all.filter(kind => not unshared.has(kind))
  commands = [varied_commands, timed_commands, calibrated_commands, dark_commands, slewing_commands]
  check_random_script(commands[seed % 5], 50, seed, limit, kinds)
}

test "long calibrations that are shared keep the rules" (
  seed: u32,
  limit: LimitSeconds,
  unshared: Calibration?,
) {
  kinds = Calibration.all.filter(kind => kind != unshared)
  check_random_script(long_calibration_commands, 50, seed, limit, kinds)
}

test "scripts that tour many targets keep the rules, with or without --one-target" (
  seed: u32,
  limit: LimitSeconds,
  shared_kinds: Set<Calibration>,
  is_one_target: Bool,
) {
  check_random_script(touring_commands, 60, seed, limit, shared_kinds.keys(), is_one_target)
}

test "other scripts keep the rules with --one-target" (
  seed: u32,
  limit: LimitSeconds,
  shared_kinds: Set<Calibration>,
) {
  commands = [varied_commands, calibrated_commands, slewing_commands, long_calibration_commands]
  check_random_script(commands[seed % 4], 50, seed, limit, shared_kinds.keys(), is_one_target: true)
}

test "a block spells every name in full, and an overhead finds its mode by it" (seed: u32) {
  var rng = random.new(seed)
  mode = random_name(edit rng)
  setup: List<Text> = [
    "point {random_name(edit rng)} {random_name(edit rng)} 01:00:00 -30:00:00",
    "filter {random_name(edit rng)}",
    "binning 1x1",
    "readout {mode}",
    "exptime 100",
  ]

  overheads = overheads_file.read(with_comments(["frame {mode} 1", "frame {mode}#2 9"], edit rng))
  converted = convert(with_comments(setup + ["expose"], edit rng), 1h, overheads)
  expect converted.files[0].text.cut_text("  # line ").0
    == "# Block 1 of 1, which takes 0:03:00.\n{setup.join("\n")}\nexpose 1"
}

test "the kind of space in a script or its overheads changes no block and no report" (seed: u32) {
  var rng = random.new(seed)
  drawn = random_script(varied_commands, 30, edit rng).replace("point B", "point NGC 253")
  script = with_comments(drawn.lines().map(line => copy line), edit rng)
  overheads = random_overheads(edit rng)
  plain = convert(script, 15m, overheads_file.read(overheads))
  pasted_overheads = overheads_file.read(with_pasted_spaces(overheads, edit rng))
  pasted = convert(with_pasted_spaces(script, edit rng), 15m, pasted_overheads)
  expect pasted.files == plain.files and pasted.report == plain.report
}

test "blocks sort by name in the script's order, even if there are a thousand" {
  converted = convert(script_text("{preamble}; expose 500; expose 500"), 209s, Overheads {})
  names = converted.files.map(file => file.name)
  expect names.size == 1000 and names.is_sorted()
  expect names[0] == "block-0001.obs" and names[999] == "block-1000.obs"
}

test "each sort of block is numbered, padded and counted apart" {
  script = script_text("{preamble}; dark 500; dark 500; expose")
  converted = convert(script, 209s, Overheads {}, [:dark])
  expect converted.files.map(file => file.name) == ["block-001.obs"]
  expect converted.files[0].text.starts_with(
    "# Block 1 of 1, which takes 0:03:29.\n# Needs C1-C1000.\npoint"
  )
  expect converted.calibration_files.size == 1000
  expect converted.calibration_files[500].name == "calibration-0501.obs"
  expect converted.calibration_files[500].text == """
    # Block C501 of 1000, which takes 0:02:14.
    binning 1x1
    readout slow
    exptime 100
    dark 1  # line 7

    """
}

test "a damaged script is cut or refused, and never crashes the program" (
  seed: u32,
  new_byte: u8?,
) {
  var rng = random.new(seed)
  var bytes = random_script(varied_commands, 30, edit rng).into_bytes()
  index = rng.below(bytes.size)
  if new_byte is some(byte) { bytes[index] = byte } else { bytes.truncate(index) }
  script = bytes.utf8_lossy()
  _ = convert(script, 15m, Overheads {}) catch mistake {
    expect 1 <= mistake.line <= script.lines().size
  }
}
