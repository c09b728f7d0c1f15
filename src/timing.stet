// Estimates how long scripts and blocks take.
import ./script { Action, Command, Line, Mistake, day, settings_after }
import ./settings { Binning, Change, Settings }

// How long the telescope takes to change each setting, and to read out a frame.
pub data Overheads {
  point: Duration = 60s,
  offset: Duration = 5s,
  filter: Duration = 15s,
  binning: Duration = 2s,
  readout: Duration = 2s,
  frame: Duration = 30s,
  frame_by_mode: Map<Text, Duration> = Map(),
  frame_by_mode_and_binning: Map<(Text, Binning), Duration> = Map(),
  frame_lines: List<FrameLine> = [],
}

// A `frame` line of an overheads file that names a mode. It's kept even if another overrides it.
pub data FrameLine { number: Int, mode: Text, binning: Binning? = none }

// Where the time goes. The time for a frame includes reading it out.
pub data Costs {
  science: Duration = 0s,
  calibration: Duration = 0s,
  setup: Duration = 0s,
  waits: Duration = 0s,
}

pub fn Costs.total(self) -> Duration { @science + @calibration + @setup + @waits }

pub fn Costs.plus(self, other: Costs) -> Costs {
  Costs {
    science: @science + other.science,
    calibration: @calibration + other.calibration,
    setup: @setup + other.setup,
    waits: @waits + other.waits,
  }
}

// Waits aren't overhead, since the observer asked for them.
pub fn Costs.overhead(self) -> Duration { @calibration + @setup }

// What the lines cost on a telescope of which nothing has been set.
pub spec fn estimate(lines: [Line], overheads: Overheads) -> Costs {
  last = lines.last() else return Costs {}
  earlier = lines[..lines.size - 1]
  sum = estimate(earlier, overheads)
  time = time_for(last.command, settings_after(Settings {}, earlier), overheads)
  match last.command {
    :set(_) => Costs { ..sum, setup: sum.setup + time }
    :act(:expose(_)) => Costs { ..sum, science: sum.science + time }
    :act(:calibrate(_, _)) => Costs { ..sum, calibration: sum.calibration + time }
    :act(_) => Costs { ..sum, waits: sum.waits + time }
  }
}

pub spec fn time_for(command: Command, before: Settings, overheads: Overheads) -> Duration {
  opaque
  readout = readout_time(before, overheads)
  match command {
    :set(change) if before.after(change) == before => 0s
    :set(:point(_)) => overheads.point
    :set(:offset(_)) => overheads.offset
    :set(:filter(_)) => overheads.filter
    :set(:binning(_)) => overheads.binning
    :set(:readout(_)) => overheads.readout
    :act(:calibrate(:bias, count)) => readout * count
    :act(:expose(count) | :calibrate(_, count)) =>
      ((before.exposure_time else 0s) + readout) * count
    :act(:wait(duration)) => duration
    :set(:exposure_time(_)) | :act(:wait_until(_) | :begin_sequence | :end_sequence) => 0s
  }
}

spec fn readout_time(settings: Settings, overheads: Overheads) -> Duration {
  (some(mode), some(binning)) = (settings.readout, settings.binning) else return overheads.frame
  if overheads.frame_by_mode_and_binning.get((mode, binning)) is some(time) { return time }
  overheads.frame_by_mode.get(mode) else overheads.frame
}

pub spec fn is_within(lines: [Line], limit: Duration, overheads: Overheads) -> Bool {
  opaque
  sum = estimate(lines, overheads)
  sum.science + sum.calibration + sum.setup + sum.waits <= limit
}

pub spec fn has_line_over_a_day(lines: [Line], overheads: Overheads) -> Bool {
  any index, line in lines {
    time_for(line.command, settings_after(Settings {}, lines[..index]), overheads) > 24h
  }
}

pub fn costs(lines: [Line], overheads: Overheads) -> Costs {
  claim result == estimate(lines, overheads)

  var sum = Costs {}
  for index, duration in durations(lines, overheads) {
    match lines[index].command {
      :set(_) => sum.setup += duration
      :act(:expose(_)) => sum.science += duration
      :act(:calibrate(_, _)) => sum.calibration += duration
      :act(:wait(_) | :wait_until(_)) => sum.waits += duration
      :act(:begin_sequence | :end_sequence) => {}
    }
  }

  sum
}

pub fn fits(lines: [Line], limit: Duration, overheads: Overheads) -> Bool {
  claim result == is_within(lines, limit, overheads)

  costs(lines, overheads).total() <= limit
}

// The time from the end of one science exposure to the start of the next.
pub data Gap { duration: Duration = 0s, waits_for_clock: Bool = false }

// Returns the gap before each expose line but the first, by the line's number.
pub fn gaps(lines: [Line], overheads: Overheads) -> Map<Int, Gap> {
  var by_line = Map<Int, Gap>(), open: Gap? = none
  for index, duration in durations(lines, overheads) {
    line = lines[index]
    if line.command is :act(:expose(_)) {
      if open is some(gap) { by_line[line.number] = gap }
      open = Gap {}
    } else if edit open is some(gap) {
      gap.duration += duration
      if line.command is :act(:wait_until(_)) { gap.waits_for_clock = true }
    }
  }

  by_line
}

// Refuses a line that can't be part of one night, such as one with a mistyped count.
pub fn check_lengths(lines: [Line], overheads: Overheads) {
  claim fails == has_line_over_a_day(lines, overheads)

  if durations(lines, overheads).find_where(duration => duration > day) is some(index) {
    fail Mistake { line: lines[index].number, message: "this line would take more than a day" }
  }
}

// Returns each line's duration. Nothing is assumed about how the telescope starts, so the first
// change of each setting is always paid for.
fn durations(lines: [Line], overheads: Overheads) -> List<Duration> {
  claim result.size == lines.size and every index, line in lines {
    result[index] == time_for(line.command, settings_after(Settings {}, lines[..index]), overheads)
  }

  var times = List<Duration>(), current = Settings {}
  for index, line in lines {
    invariant current == settings_after(Settings {}, lines[..index]) and times.size == index
    invariant every at in 0..index {
      times[at] == time_for(lines[at].command, settings_after(Settings {}, lines[..at]), overheads)
    }

    match line.command {
      :set(change) => {
        next = current.after(change)
        times.push(if next == current { 0s } else { overheads.change_time(change) })
        current = next
      }
      :act(action) => times.push(overheads.action_time(action, current))
    }
  }

  times
}

fn Overheads.change_time(self, change: Change) -> Duration {
  match change {
    :point(_) => @point
    :offset(_) => @offset
    :filter(_) => @filter
    :binning(_) => @binning
    :readout(_) => @readout
    :exposure_time(_) => 0s
  }
}

fn Overheads.action_time(self, action: Action, current: Settings) -> Duration {
  match action {
    :calibrate(:bias, count) => @frame_time(current) * count
    :expose(count) | :calibrate(_, count) => (exposure_time(current) + @frame_time(current)) * count
    :wait(duration) => duration
    :wait_until(_) => 0s  // This depends on when the night began, so the least is counted.
    :begin_sequence | :end_sequence => 0s
  }
}

fn Overheads.frame_time(self, current: Settings) -> Duration {
  (some(mode), some(binning)) = (current.readout, current.binning)
    else panic("a night refuses a frame whose detector isn't set up")
  @frame_by_mode_and_binning.get((mode, binning)) else @frame_by_mode.get(mode) else @frame
}

fn exposure_time(current: Settings) -> Duration {
  current.exposure_time else panic("a night refuses a timed frame that has no exposure time")
}
