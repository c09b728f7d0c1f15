// Reads and writes the text of scripts.
import unicode
import ./script { Action, Command, Count, Line, Mistake, day }
import ./settings { Arcseconds, Binning, Change, Offset, Pointing, Position }

type Seconds = Decimal(3)

const count_usage = "[COUNT], from 1 to as many as fit in a day"

table Keyword | usage: Str {
  point       | "NAME HH:MM:SS +DD:MM:SS"
  offset      | "EAST NORTH, in arcseconds to at most 6 places"
  filter      | "NAME"
  binning     | "COLUMNSxROWS, as in 2x2"
  readout     | "MODE"
  exptime     | "SECONDS, from 0.001 to 86400 to at most 3 places"
  expose      | count_usage
  bias        | count_usage
  dark        | count_usage
  flat        | count_usage
  arc         | count_usage
  standard    | count_usage
  wait        | "SECONDS, from 0 to 86400 to at most 3 places"
  at          | "HH:MM:SS"
  inseparable | "on a line of its own"
  end         | "on a line of its own"
}

pub fn read_script(text: Str) -> List<Line> {
  var lines = List<Line>()
  each_line(text, (number, first, arguments) => {
    keyword = Keyword.from_name(first)
      else fail Mistake { line: number, message: "unknown command '{first}'" }
    command = read_command(keyword, arguments)
      else fail Mistake { line: number, message: "expected {keyword.name} {keyword.usage}" }
    lines.push(Line { number, command })
  })

  lines
}

// Passes on each line's number, first word and other words, without comments and blank lines.
pub fn each_line(text: Str, handle: fn(Int, Str, [Str]) fails Mistake) {
  for index, line in text.lines() {
    number = index + 1

    // Comments are checked too, or one that ends in a lone CR would hide the commands after it.
    if line.chars.any(char => char != '\t' and char.is_unsafe_to_print()) {
      fail Mistake { line: number, message: "the line has a control character" }
    }

    // Only a word's first character can begin a comment, since V#641 is a filter's name.
    words = unicode.split_where(line, is_space).filter(word => not word.is_empty())
    end = words.find_where(word => word.starts_with("#")) else words.size
    if end > 0 { handle(number, words[0], words[1..end]) }
  }
}

// Pasted text brings spaces that look like ordinary ones, or can't be seen at all.
fn is_space(char: Char) -> Bool {
  char is '\t' | '\u{200b}' | '\u{2060}' | '\u{feff}' or unicode.category(char) is :space_separator
}

fn read_command(keyword: Keyword, arguments: [Str]) -> Command? {
  match keyword {
    :point => Command.set(:point(try read_pointing(arguments)))
    :offset => Command.set(:offset(try read_offset(arguments)))
    :filter => Command.set(:filter(try only(arguments)))
    :binning => Command.set(:binning(try read_binning(try only(arguments))))
    :readout => Command.set(:readout(try only(arguments)))
    :exptime => Command.set(:exposure_time(try read_positive_seconds(try only(arguments))))
    :expose => Command.act(:expose(try read_count(arguments)))
    :bias => Command.act(:calibrate(:bias, try read_count(arguments)))
    :dark => Command.act(:calibrate(:dark, try read_count(arguments)))
    :flat => Command.act(:calibrate(:flat, try read_count(arguments)))
    :arc => Command.act(:calibrate(:arc, try read_count(arguments)))
    :standard => Command.act(:calibrate(:standard, try read_count(arguments)))
    :wait => Command.act(:wait(try read_seconds(try only(arguments))))
    :at => Command.act(:wait_until(try read_hours(try only(arguments))))
    :inseparable => if arguments.is_empty() { Command.act(:begin_sequence) } else { none }
    :end => if arguments.is_empty() { Command.act(:end_sequence) } else { none }
  }
}

fn only(arguments: [Str]) -> Str? {
  if arguments is [argument] { argument } else { none }
}

fn read_count(arguments: [Str]) -> Count? {
  if arguments.is_empty() { return 1 }
  digits = try only(arguments)
  Count.of(try digits.to_int())
}

pub fn read_seconds(word: Str) -> Duration? {
  seconds = try Seconds.read(word)
  duration = Duration.from_ms(seconds.units)
  if 0s <= duration <= day { duration } else { none }
}

fn read_positive_seconds(word: Str) -> Duration? {
  duration = try read_seconds(word)
  if duration > 0s { duration } else { none }
}

fn read_offset(arguments: [Str]) -> Offset? {
  [east, north] = arguments else return none
  Offset { east: try Arcseconds.read(east), north: try Arcseconds.read(north) }
}

pub fn read_binning(word: Str) -> Binning? {
  (across, some(down)) = word.cut('x') else return none
  binning = Binning { columns: try across.to_int(), rows: try down.to_int() }
  if binning.columns >= 1 and binning.rows >= 1 { binning } else { none }
}

// The last two words are the coordinates, so a target's name may have several words.
fn read_pointing(arguments: [Str]) -> Pointing? {
  if arguments.size < 3 { return none }
  name_size = arguments.size - 2
  position = Position {
    right_ascension: try read_hours(arguments[name_size]),
    declination: try read_declination(arguments[name_size + 1]),
  }

  Pointing { target: arguments[..name_size].join(" "), position }
}

// Angles are returned in one spelling, so that equal angles have equal text.
fn read_hours(word: Str) -> Text? {
  hours = try read_sexagesimal(word)
  if hours < "24" { hours } else { none }
}

fn read_declination(word: Str) -> Text? {
  degrees = try read_sexagesimal(word.strip_prefix("-") else word.trim_prefix("+"))
  if degrees > "90:00:00" { return none }
  is_south = word.starts_with("-") and degrees != "00:00:00"
  if is_south { "-{degrees}" } else { "+{degrees}" }
}

// Reads NN:MM:SS, where the seconds may have a fraction. The results sort as their values do.
fn read_sexagesimal(word: Str) -> Text? {
  (whole, fraction) = word.cut('.')
  if fraction is some(digits) and not is_digits(digits) { return none }
  parts = whole.split(':').list()
  if not parts.all(part => part.size == 2 and is_digits(part)) { return none }
  [_, minutes, seconds] = parts else return none
  if minutes < "60" and seconds < "60" { word.without_trailing_zeros() } else { none }
}

fn is_digits(text: Str) -> Bool {
  not text.is_empty() and text.bytes.all(byte => byte.is_digit())
}

pub fn command_text(command: Command) -> Text {
  match command {
    :set(change) => change_text(change)
    :act(action) => action_text(action)
  }
}

fn change_text(change: Change) -> Text {
  match change {
    :point(Pointing { target, position }) =>
      "point {target} {position.right_ascension} {position.declination}"
    :offset(offset) => "offset {decimal_text(offset.east)} {decimal_text(offset.north)}"
    :filter(name) => "filter {name}"
    :binning(binning) => "binning {binning_text(binning)}"
    :readout(mode) => "readout {mode}"
    :exposure_time(duration) => "exptime {seconds_text(duration)}"
  }
}

pub fn binning_text(binning: Binning) -> Text { "{binning.columns}x{binning.rows}" }

fn action_text(action: Action) -> Text {
  match action {
    :expose(count) => "expose {count}"
    :calibrate(kind, count) => "{kind.name} {count}"
    :wait(duration) => "wait {seconds_text(duration)}"
    :wait_until(time_of_day) => "at {time_of_day}"
    :begin_sequence => "inseparable"
    :end_sequence => "end"
  }
}

fn seconds_text(duration: Duration) -> Text { decimal_text(Seconds.units(duration.ms())) }

fn decimal_text<D: Decimal>(number: D) -> Text { number.text().without_trailing_zeros() }
