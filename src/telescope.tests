// A plain model of a telescope, which runs the text of a script or a block. It shares no code with
// the program. All of its times are in milliseconds.

// One frame, one wait or one mark of a sequence.
pub data Event {
  name: Text,
  value: Text,  // what followed the name
  line: Int,    // the one that its comment names, if it has one
  settings: Map<Text, Text>,
  changed_on: Map<Text, Int>,  // the line that last changed each setting
  point: Int?,                 // the last `point` line before it
  offset: Int?,                // the last `offset` line since then
  sequence: Int?,              // the line that began it
  exposures_before: Int,
  began: Int,
  ended: Int,
}

pub fn Event.is_frame(self) -> Bool { @name is not ("at" | "wait" | "inseparable" | "end") }

pub data Times { science: Int = 0, calibration: Int = 0, setup: Int = 0, waits: Int = 0 }

pub fn Times.total(self) -> Int { @science + @calibration + @setup + @waits }

pub data Run { events: List<Event> = [], times: Times = Times {} }

pub fn Run.named(self, name: Str) -> List<Event> { @events.filter(event => event.name == name) }

pub fn Run.has_line(self, line: Int) -> Bool { @events.any(event => event.line == line) }

// An overhead's key is its line in an overheads file, without the seconds.
pub data Telescope { overheads: Map<Text, Int>, settings: Map<Text, Text> = Map() }

pub const setting_names = "point offset filter binning readout exptime"

const default_overheads = "point 60\noffset 5\nfilter 15\nbinning 2\nreadout 2\nexptime 0\nframe 30"

pub fn Telescope.new(overheads_file: Str) -> Telescope {
  var overheads = Map<Text, Int>()
  text = "{default_overheads}\n{overheads_file}"
  for line in text.lines() {
    (key, some(seconds)) = line.cut_last(' ') else continue
    overheads[key] = milliseconds_in(seconds)
  }

  Telescope { overheads }
}

pub fn number_in(text: Str) -> Int { text.to_int() else panic("not a number") }

fn milliseconds_in(seconds: Str) -> Int {
  (whole, fraction) = seconds.cut('.')
  number_in(whole) * 1000 + number_in((fraction else "").pad_end(3, '0'))
}

pub fn Telescope.run(edit self, text: Str) -> Run {
  var run = Run {}, point: Int? = none, offset: Int? = none, sequence: Int? = none, exposures = 0
  var changed_on = Map<Text, Int>()
  for index, whole in text.lines() {
    (code, comment) = whole.cut_text("  # line ")
    (name, rest) = code.cut(' ')
    value = rest else ""
    line = if comment is some(origin) { number_in(origin.cut(',').0) } else { index + 1 }
    if name == "#" { continue }
    if name == "point" {
      point = line
      offset = none
    }

    if name == "offset" { offset = line }
    if setting_names.words().has(name) {
      if @change(name, value) {
        run.times.setup += @overheads[name]
        changed_on[name] = line
        if name == "point" { changed_on["offset"] = line }
      }

      continue
    }

    if name == "inseparable" { sequence = line }
    repeats = if name is "at" | "wait" | "inseparable" | "end" { 1 } else { number_in(value) }
    for _ in 0..repeats {
      began = run.times.total()
      @spend(name, value, edit run.times)
      run.events.push(Event {
        name,
        value,
        line,
        settings: @settings,
        changed_on,
        point,
        offset,
        sequence,
        exposures_before: exposures,
        began,
        ended: run.times.total(),
      })

      if name == "expose" { exposures += 1 }
    }

    if name == "end" { sequence = none }
  }

  run
}

// Runs the text on a telescope like this one, of which nothing has been set.
pub fn Telescope.run_afresh(self, text: Str) -> Run {
  var fresh = Telescope { overheads: @overheads }
  fresh.run(text)
}

// Returns false if nothing had to move.
pub fn Telescope.change(edit self, name: Str, value: Str) -> Bool {
  before = @settings
  @settings[name] = value
  if name == "point" { @settings["offset"] = "0 0" }
  @settings != before
}

fn Telescope.spend(self, name: Str, value: Str, edit times: Times) {
  match name {
    "at" | "inseparable" | "end" => {}
    "wait" => times.waits += milliseconds_in(value)
    "expose" => times.science += milliseconds_in(@settings["exptime"]) + @readout_time()
    "bias" => times.calibration += @readout_time()
    else => times.calibration += milliseconds_in(@settings["exptime"]) + @readout_time()
  }
}

fn Telescope.readout_time(self) -> Int {
  mode = "frame {@settings["readout"]}"
  @overheads.get("{mode} {@settings["binning"]}") else @overheads.get(mode) else @overheads["frame"]
}
