// The commands of a script. A block is a short script in the same language.
import ./settings { Change, Name, Settings }

// A script covers one night, so none of its lines lasts longer than a day.
pub const day = 24h

// A day holds this many frames of a millisecond, which is the shortest exposure time.
pub type Count = Int where 1 <= it <= 86_400_000

// The kinds of calibration exposure, in the order that calibration blocks are numbered.
pub type Kind = bias | dark | flat | arc | standard

pub type Action =
  | expose(Count)
  | calibrate(Kind, Count)
  | wait(Duration)
  | wait_until(time_of_day: Text)
  | begin_sequence
  | end_sequence

pub type Command = set(Change) | act(Action)
pub data Line { number: Int, command: Command }

// Something wrong with a line of an input file.
pub data Mistake { line: Int, message: Text }

pub fn Action.exposure_count(self) -> Size {
  if self is :expose(count) { count } else { 0 }
}

pub fn Action.calibration_count(self) -> Size {
  if self is :calibrate(_, count) { count } else { 0 }
}

pub fn Action.takes_frames(self) -> Bool { self is :expose(_) | :calibrate(_, _) }

// The setting makes a difference to the action.
pub fn Action.uses(self, name: Name) -> Bool {
  claim every all: Settings { @depends_on(all).has(name) == (result and all.has(name)) }

  match self {
    :expose(_) | :calibrate(:flat | :arc | :standard, _) => true
    :calibrate(:dark, _) => name is :binning | :readout | :exptime
    :calibrate(:bias, _) => name is :binning | :readout
    :wait(_) => true  // It may be there to let a slew settle, so the slew has to come first.
    :wait_until(_) | :begin_sequence | :end_sequence => false
  }
}

// A frame can't be taken until the settings that it uses are made. But a lamp works anywhere, so a
// flat or an arc may come before the first pointing.
pub fn Action.requires(self, name: Name) -> Bool {
  if self is :calibrate(:flat | :arc, _) and name is :point | :offset { return false }
  @takes_frames() and @uses(name)
}

// The state that a telescope is left in, if it starts in `start` and runs the lines.
pub spec fn settings_after(start: Settings, lines: [Line]) -> Settings {
  last = lines.last() else return start
  before = settings_after(start, lines[..lines.size - 1])
  if last.command is :set(change) { before.after(change) } else { before }
}

// The settings of each science exposure that it takes on the way, in order.
pub spec fn exposures_taken(start: Settings, lines: [Line]) -> [Settings] {
  last = lines.last() else return []
  earlier = lines[..lines.size - 1]
  :act(action) = last.command else return exposures_taken(start, earlier)
  exposures_taken(start, earlier)
    + repeated(settings_after(start, earlier), action.exposure_count())
}

// An action, with the state that the telescope was in when it ran.
pub spec data Performed {
  line: Int,
  action: Action,
  settings: Settings,
  points_before: Int,
  moves_before: Int,
  sequence: Int?,  // the inseparable sequence that it begins, ends or is in, counted from 0
}

// Every action that it performs on the way, in order.
pub spec fn actions_performed(start: Settings, lines: [Line]) -> [Performed] {
  last = lines.last() else return []
  earlier = lines[..lines.size - 1]
  :act(action) = last.command else return actions_performed(start, earlier)
  is_in_sequence = action is :begin_sequence or has_open_sequence(earlier)
  actions_performed(start, earlier) + [
    Performed {
      line: last.number,
      action,
      settings: settings_after(start, earlier),
      points_before: points_in(earlier),
      moves_before: moves_in(earlier),
      sequence: if is_in_sequence { sequence_extents(earlier).size } else { none },
    },
  ]
}

// How many `point` lines there are, even if some of them name the same target.
pub spec fn points_in(lines: [Line]) -> Int { lines.count(line => line.command is :set(:point(_))) }

// How many `point` and `offset` lines there are, even if some of them move nothing.
pub spec fn moves_in(lines: [Line]) -> Int {
  lines.count(line => line.command is :set(:point(_) | :offset(_)))
}

// The settings that make a difference to an action.
pub spec fn Action.depends_on(self, all: Settings) -> Settings {
  match self {
    :expose(_) | :calibrate(:flat | :arc | :standard, _) | :wait(_) => all
    :calibrate(:dark, _) => Settings { ..all, pointing: none, offset: none, filter: none }
    :calibrate(:bias, _) => Settings { binning: all.binning, readout: all.readout }
    :wait_until(_) | :begin_sequence | :end_sequence => Settings {}
  }
}

pub spec fn has_open_sequence(lines: [Line]) -> Bool {
  last = lines.last() else return false
  if last.command is :act(:end_sequence) { return false }
  last.command is :act(:begin_sequence) or has_open_sequence(lines[..lines.size - 1])
}

// How many science exposures come before a sequence's beginning, and before its end.
pub spec data Extent { from: Int, to: Int }

pub spec fn sequence_extents(lines: [Line]) -> [Extent] {
  last = lines.last() else return []
  earlier = lines[..lines.size - 1]
  if last.command is not :act(:end_sequence) { return sequence_extents(earlier) }
  sequence_extents(earlier) + [
    Extent {
      from: exposures_before_sequence(earlier),
      to: exposures_taken(Settings {}, earlier).size,
    },
  ]
}

// The marks of sequences pair up, and no frame depends on a setting that was never set.
pub spec fn is_valid(lines: [Line]) -> Bool {
  not has_open_sequence(lines) and every index, line in lines { may_follow(lines[..index], line) }
}

pub spec fn may_follow(earlier: [Line], line: Line) -> Bool {
  match line.command {
    :act(:begin_sequence) => not has_open_sequence(earlier)
    :act(:end_sequence) => has_open_sequence(earlier)
    :act(action) => action.can_run_with(settings_after(Settings {}, earlier))
    :set(_) => true
  }
}

pub spec fn Action.can_run_with(self, all: Settings) -> Bool {
  has_detector = all.binning is not none and all.readout is not none
  is_timed = has_detector and all.exposure_time is not none
  match self {
    :expose(_) | :calibrate(:standard, _) => all.is_complete()
    :calibrate(:flat | :arc, _) => is_timed and all.filter is not none
    :calibrate(:dark, _) => is_timed
    :calibrate(:bias, _) => has_detector
    :wait(_) | :wait_until(_) | :begin_sequence | :end_sequence => true
  }
}

// A cut after this many science exposures would part two that are marked as inseparable.
pub spec fn splits_a_sequence(lines: [Line], position: Int) -> Bool {
  last = lines.last() else return false
  earlier = lines[..lines.size - 1]
  splits_a_sequence(earlier, position)
    or (last.command is :act(:end_sequence)
      and exposures_before_sequence(earlier)
        < position
        < exposures_taken(Settings {}, earlier).size)
}

// How many science exposures come before the last sequence that the lines begin.
pub spec fn exposures_before_sequence(lines: [Line]) -> Int {
  last = lines.last() else return 0
  earlier = lines[..lines.size - 1]
  if last.command is :act(:begin_sequence) {
    exposures_taken(Settings {}, earlier).size
  } else {
    exposures_before_sequence(earlier)
  }
}

pub spec fn repeated(item: Settings, count: Int) -> [Settings] {
  claim result.size == max(count, 0)
  claim every index in 0..result.size { result[index] == item }

  if count <= 0 { [] } else { repeated(item, count - 1) + [item] }
}
