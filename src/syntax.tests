import ./samples { spaces }
import ./script

fn rewritten(text: Str) -> Text {
  read_script(text).map(line => command_text(line.command)).join("\n")
}

test "a command is written as it was read" {
  line = each(
    "point NGC 253 00:47:33.12 -25:17:18.123456789",
    "point Ñandú 23:59:59.999 -00:30:00",
    "point pole 00:00:00 -90:00:00",
    "offset 10.5 -0.000001",
    "filter Hα",
    "binning 1x2",
    "readout slow",
    "exptime 0.001",
    "exptime 86400",
    "expose 30",
    "bias 2",
    "dark 2",
    "flat 2",
    "arc 2",
    "standard 2",
    "wait 0.5",
    "at 03:15:00",
    "inseparable",
    "end",
  )

  expect rewritten(line) == line
}

test "equal values get one spelling" {
  expect rewritten("point M1 05:34:30.00 22:00:50.10") == "point M1 05:34:30 +22:00:50.1"
  expect rewritten("point a 00:00:00 -00:00:00.0") == "point a 00:00:00 +00:00:00"
  expect rewritten("exptime 300.0\noffset +1.50 -0\nexpose")
    == "exptime 300\noffset 1.5 0\nexpose 1"
}

test "comments and blank lines count toward line numbers" {
  lines = read_script("\u{feff}# night 1\r\n\r\n\texpose  2 # twice\r\n")
  expect lines == [Line { number: 3, command: :act(:expose(2)) }]
}

test "each character is a space, is refused as a control character, or stays in its name" {
  for code in 0..0x10000 {
    char = Char.of(u32(code)) else continue
    line = "point a{char}b 01:00:00 -30:00:00"
    if char == '\t' or spaces.char_list().has(char) {
      expect rewritten(line) == "point a b 01:00:00 -30:00:00"
    } else if char.is_unsafe_to_print() {
      expect read_script(line) fails Mistake { line: 1, .. }
    } else {
      expect rewritten(line) == line
    }
  }
}

test "a line that isn't understood is refused" {
  line = each(
    "focus 12",
    "point 00:00:00 +00:00:00",
    "point a 24:00:00 +00:00:00",
    "point a 00:60:00 +00:00:00",
    "point a 00:00:60 +00:00:00",
    "point a 00:00:00. +00:00:00",
    "point a 00:00:00 +90:00:00.1",
    "point a 00:00:00 -+10:00:00",
    "point a 12.5 -30.5",
    "offset 1",
    "offset 0.0000001 0",
    "filter",
    "filter V R",
    "binning 0x1",
    "binning 2",
    "exptime 0",
    "exptime -1",
    "exptime 1.0005",
    "exptime 86400.001",
    "inseparable expose",
    "wait -1",
    "at 24:00:00",
    "expose 0",
    "expose 1 2",
    "expose 99999999999999999999",
    "filter \u{1b}[2J",
    "# old line endings\rexpose",
  )

  expect read_script("expose\n{line}") fails Mistake { line: 2, .. }
}

test "an end with more on its line is refused" {
  expect read_script("end 2") fails Mistake { line: 1, .. }
}

fn expect_to_read_back(command: Command) {
  expect read_script("{command_text(command)}  # line 7\n") == [Line { number: 1, command }]
}

type Milliseconds = Int where 1 <= it <= 86_400_000
type Pixels = Int where it >= 1

test "every number reads back as it was written" (
  offset: Offset,
  columns: Pixels,
  rows: Pixels,
  ms: Milliseconds,
  kind: script.Kind,
  count: Count,
) {
  expect_to_read_back(:set(:offset(offset)))
  expect_to_read_back(:set(:binning(Binning { columns, rows })))
  expect_to_read_back(:set(:exposure_time(ms * 1ms)))
  expect_to_read_back(:act(:wait(ms * 1ms)))
  expect_to_read_back(:act(:wait(ms * 1ms - 1ms)))
  expect_to_read_back(:act(:expose(count)))
  expect_to_read_back(:act(:calibrate(kind, count)))
}

test "any name that's accepted reads back as it was written" (name: Text, more: Text) {
  for text in ["filter {name}", "readout {name}", "point {name} {more} 01:00:00 -30:00:00"] {
    lines = read_script(text) catch _ { continue }
    for line in lines { expect_to_read_back(line.command) }
  }
}

type Hours = Int where 0 <= it < 24
type Degrees = Int where 0 <= it < 90
type Sixtieths = Int where 0 <= it < 60
type Digit = Int where 0 <= it <= 9
type Sign = plus | minus | unsigned

test "coordinates and times of day keep every digit" (
  hours: Hours,
  degrees: Degrees,
  minutes: Sixtieths,
  seconds: Sixtieths,
  digits: List<Digit>,
  sign: Sign,
) {
  fraction = digits.map(digit => "{digit}").join("")
  significant = (digits.find_last_where(digit => digit != 0) else -1) + 1
  whole = ":{minutes.zero_pad(2)}:{seconds.zero_pad(2)}"
  given = if fraction == "" { whole } else { "{whole}.{fraction}" }
  kept = if significant == 0 { whole } else { "{whole}.{fraction[..significant]}" }
  is_south = sign is :minus and degrees + minutes + seconds + significant > 0

  time = hours.zero_pad(2)
  angle = degrees.zero_pad(2)
  prefix = match sign {
    :plus => "+"
    :minus => "-"
    :unsigned => ""
  }

  text = "at {time}{given}\npoint M 31 {time}{given} {prefix}{angle}{given}"
  expect rewritten(text)
    == "at {time}{kept}\npoint M 31 {time}{kept} {if is_south { "-" } else { "+" }}{angle}{kept}"
  for line in read_script(text) { expect_to_read_back(line.command) }
}
