// The commands of a script. A block is a short script in the same language.
import ./settings { Change, Settings }

// A script covers one night, so none of its lines lasts longer than a day.
pub const day = 24h

// A day holds this many frames of a millisecond, which is the shortest exposure time.
pub type Count = Int where 1 <= it <= 86_400_000

// The kinds of calibration exposure.
pub type Kind = bias | dark | flat | arc | standard

pub type Action =
  | expose(Count)
  | calibrate(Kind, Count)
  | wait(Duration)
  | wait_until(time_of_day: Text)
  | begin_sequence
  | end_sequence

pub type Command = set(Change) | act(Action)
pub data Line { number: Int, command: Command }

// Something wrong with a line of an input file.
pub data Mistake { line: Int, message: Text }

pub fn Action.exposure_count(self) -> Size {
  if self is :expose(count) { count } else { 0 }
}

// The state that a telescope is left in, if it starts in `start` and runs the lines.
pub spec fn settings_after(start: Settings, lines: [Line]) -> Settings {
  last = lines.last() else return start
  before = settings_after(start, lines[..lines.size - 1])
  if last.command is :set(change) { before.after(change) } else { before }
}

// The settings of each science exposure that it takes on the way, in order.
pub spec fn exposures_taken(start: Settings, lines: [Line]) -> [Settings] {
  last = lines.last() else return []
  earlier = lines[..lines.size - 1]
  :act(action) = last.command else return exposures_taken(start, earlier)
  exposures_taken(start, earlier)
    + repeated(settings_after(start, earlier), action.exposure_count())
}

// A cut after this many science exposures would part two that are marked as inseparable.
pub spec fn splits_a_sequence(lines: [Line], position: Int) -> Bool {
  last = lines.last() else return false
  earlier = lines[..lines.size - 1]
  splits_a_sequence(earlier, position)
    or (last.command is :act(:end_sequence)
      and exposures_before_sequence(earlier)
        < position
        < exposures_taken(Settings {}, earlier).size)
}

// How many science exposures come before the last sequence that the lines begin.
pub spec fn exposures_before_sequence(lines: [Line]) -> Int {
  last = lines.last() else return 0
  earlier = lines[..lines.size - 1]
  if last.command is :act(:begin_sequence) {
    exposures_taken(Settings {}, earlier).size
  } else {
    exposures_before_sequence(earlier)
  }
}

pub spec fn repeated(item: Settings, count: Int) -> [Settings] {
  claim result.size == max(count, 0)
  claim every index in 0..result.size { result[index] == item }

  if count <= 0 { [] } else { repeated(item, count - 1) + [item] }
}
