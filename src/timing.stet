// Estimates how long scripts and blocks take.
import ./script { Action, Line, Mistake, day }
import ./settings { Binning, Change, Settings }

// How long the telescope takes to change each setting, and to read out a frame.
pub data Overheads {
  point: Duration = 60s,
  offset: Duration = 5s,
  filter: Duration = 15s,
  binning: Duration = 2s,
  readout: Duration = 2s,
  frame: Duration = 30s,
  frame_by_mode: Map<Text, Duration> = Map(),
  frame_by_mode_and_binning: Map<(Text, Binning), Duration> = Map(),
}

// Where the time goes. The time for a frame includes reading it out.
pub data Costs {
  science: Duration = 0s,
  calibration: Duration = 0s,
  setup: Duration = 0s,
  waits: Duration = 0s,
}

pub fn Costs.total(self) -> Duration { @science + @calibration + @setup + @waits }

pub fn Costs.plus(self, other: Costs) -> Costs {
  Costs {
    science: @science + other.science,
    calibration: @calibration + other.calibration,
    setup: @setup + other.setup,
    waits: @waits + other.waits,
  }
}

// Waits aren't overhead, since the observer asked for them.
pub fn Costs.overhead(self) -> Duration { @calibration + @setup }

pub fn costs(lines: [Line], overheads: Overheads) -> Costs {
  var sum = Costs {}
  for index, duration in durations(lines, overheads) {
    match lines[index].command {
      :set(_) => sum.setup += duration
      :act(:expose(_)) => sum.science += duration
      :act(:calibrate(_, _)) => sum.calibration += duration
      :act(:wait(_) | :wait_until(_)) => sum.waits += duration
      :act(:begin_sequence | :end_sequence) => {}
    }
  }

  sum
}

// The time from the end of one science exposure to the start of the next.
pub data Gap { duration: Duration = 0s, waits_for_clock: Bool = false }

// Returns the gap before each expose line but the first, by the line's number.
pub fn gaps(lines: [Line], overheads: Overheads) -> Map<Int, Gap> {
  var by_line = Map<Int, Gap>(), open: Gap? = none
  for index, duration in durations(lines, overheads) {
    line = lines[index]
    if line.command is :act(:expose(_)) {
      if open is some(gap) { by_line[line.number] = gap }
      open = Gap {}
    } else if edit open is some(gap) {
      gap.duration += duration
      if line.command is :act(:wait_until(_)) { gap.waits_for_clock = true }
    }
  }

  by_line
}

// Refuses a line that can't be part of one night, such as one with a mistyped count.
pub fn check_lengths(lines: [Line], overheads: Overheads) {
  if durations(lines, overheads).find_where(duration => duration > day) is some(index) {
    fail Mistake { line: lines[index].number, message: "this line would take more than a day" }
  }
}

// Returns each line's duration. Nothing is assumed about how the telescope starts, so the first
// change of each setting is always paid for.
fn durations(lines: [Line], overheads: Overheads) -> List<Duration> {
  var times = List<Duration>(), current = Settings {}
  for line in lines {
    match line.command {
      :set(change) => {
        next = current.after(change)
        times.push(if next == current { 0s } else { overheads.change_time(change) })
        current = next
      }
      :act(action) => times.push(overheads.action_time(action, current))
    }
  }

  times
}

fn Overheads.change_time(self, change: Change) -> Duration {
  match change {
    :point(_) => @point
    :offset(_) => @offset
    :filter(_) => @filter
    :binning(_) => @binning
    :readout(_) => @readout
    :exposure_time(_) => 0s
  }
}

fn Overheads.action_time(self, action: Action, current: Settings) -> Duration {
  match action {
    :calibrate(:bias, count) => @frame_time(current) * count
    :expose(count) | :calibrate(_, count) => (exposure_time(current) + @frame_time(current)) * count
    :wait(duration) => duration
    :wait_until(_) => 0s  // This depends on when the night began, so the least is counted.
    :begin_sequence | :end_sequence => 0s
  }
}

fn Overheads.frame_time(self, current: Settings) -> Duration {
  (some(mode), some(binning)) = (current.readout, current.binning)
    else panic("a night refuses a frame whose detector isn't set up")
  @frame_by_mode_and_binning.get((mode, binning)) else @frame_by_mode.get(mode) else @frame
}

fn exposure_time(current: Settings) -> Duration {
  current.exposure_time else panic("a night refuses a timed frame that has no exposure time")
}
