// Follows a script from top to bottom, and gives each action the settings that it inherits.
part proofs/night

import ./lookahead { Lookahead, settings_ahead }
import ./script {
  Action, Command, Extent, Line, Mistake, Performed, actions_performed, exposures_before_sequence,
  exposures_taken, has_open_sequence, is_valid, may_follow, moves_in, points_in, repeated,
  sequence_extents, settings_after, splits_a_sequence,
}
import ./settings { Name, Settings }

// Positions from `from` up to `to`, which is left out. Exposures are counted from 0 here, and from
// 1 in what the user reads.
pub data Span { from: Int, to: Int }

pub fn Span.size(self) -> Int { @to - @from }

pub fn Span.is_split_by(self, position: Int) -> Bool { @from < position < @to }

pub fn Span.overlap(self, other: Span) -> Int {
  max(min(@to, other.to) - max(@from, other.from), 0)
}

pub data Step {
  line: Int,
  action: Action,
  settings: Settings,

  // A bias or a dark in a sequence also has these, in a block that takes the sequence whole.
  // They're Frozen so that they add only a pointer to a step, since every block that's tried copies
  // its steps, and few steps have any.
  settings_ahead: Frozen<Settings>?,
  exposures_before: Int,
  points_before: Int,  // the same for all the steps from one `point` line to the next
  moves_before: Int,   // and from one `point` or `offset` line to the next of either
  sequence: Size?,     // the inseparable sequence that it begins, ends or is in
}

pub data Sequence { steps: Span, exposures: Span }

pub fn Step.exposures(self) -> Span {
  Span { from: @exposures_before, to: @exposures_before + @action.exposure_count() }
}

pub type Night {
  pub readonly steps: List<Step>,
  pub readonly sequences: List<Sequence>,
  pub readonly exposure_count: Int,
}
  claim @exposure_count == exposures_of(@steps).size
  claim is_numbered(@steps)
  claim are_in_order(@sequences, @exposure_count)
  claim every exposure in exposures_of(@steps) { exposure.is_complete() }
  claim every step in @steps { step.is_within(@sequences) }
  claim are_counted_in_order(@steps, @exposure_count)
  claim span_their_steps(@sequences, @steps)

// The settings of each science exposure of the steps, in order.
pub spec fn exposures_of(steps: [Step]) -> [Settings] {
  last = steps.last() else return []
  exposures_of(steps[..steps.size - 1]) + repeated(last.settings, last.action.exposure_count())
}

pub spec fn is_numbered(steps: [Step]) -> Bool {
  every index, step in steps { step.exposures_before == exposures_of(steps[..index]).size }
}

pub spec fn are_counted_in_order(steps: [Step], end: Int) -> Bool {
  every later in 0..steps.size {
    steps[later].exposures_before >= 0
      and steps[later].exposures_after() <= end
      and every earlier in 0..later {
        steps[earlier].exposures_after() <= steps[later].exposures_before
      }
  }
}

pub spec fn Step.exposures_after(self) -> Int { @exposures_before + @action.exposure_count() }

pub spec fn are_in_order(sequences: [Sequence], end: Int) -> Bool {
  every later in 0..sequences.size {
    0 <= sequences[later].exposures.from <= sequences[later].exposures.to <= end
      and every earlier in 0..later {
        sequences[earlier].exposures.to <= sequences[later].exposures.from
      }
  }
}

pub spec fn Step.is_within(self, sequences: [Sequence]) -> Bool {
  index = @sequence else return true
  index < sequences.size
    and sequences[index].exposures.from <= @exposures_before
    and @exposures_after() <= sequences[index].exposures.to
}

// The claims use this and not `takes_frames`, so that they don't share a slip with the code.
pub spec fn is_frame(step: Step) -> Bool { step.action is :expose(_) | :calibrate(_, _) }

pub spec fn Step.is_in_sequence_of(self, other: Step) -> Bool {
  @sequence is not none and @sequence == other.sequence
}

// Each sequence spans just its own steps, and has exposures only if one of those takes them.
pub spec fn span_their_steps(sequences: [Sequence], steps: [Step]) -> Bool {
  opaque
  every number, sequence in sequences {
    0 <= sequence.steps.from < sequence.steps.to <= steps.size
      and (sequence.exposures.from == sequence.exposures.to or has_science(steps, number))
      and every index, step in steps {
        (step.sequence == number) == (sequence.steps.from <= index < sequence.steps.to)
      }
  }
}

spec fn has_science(steps: [Step], sequence: Int) -> Bool {
  any step in steps { step.sequence == sequence and step.action is :expose(_) }
}

// The steps are the script's actions, each with the original settings that it depends on.
pub spec fn Night.is_for(self, lines: [Line]) -> Bool {
  opaque
  record_actions(@steps, actions_performed(Settings {}, lines))
    and record_extents(@sequences, sequence_extents(lines))
    and look_ahead(@steps, lines, lines.size)
}

// Each bias or dark of a sequence, before line `end`, has what the rest of the sequence uses.
spec fn look_ahead(steps: [Step], lines: [Line], end: Int) -> Bool {
  every index, line in lines {
    if index < end
        and line.command is :act(:calibrate(:bias | :dark, _))
        and has_open_sequence(lines[..index]) {
      steps.get(actions_performed(Settings {}, lines[..index]).size) is some(step)
        and step.settings_ahead is some(ahead)
        and ahead.value == settings_ahead(lines, index)
    }
  }
}

spec fn record_actions(steps: [Step], actions: [Performed]) -> Bool {
  steps.size == actions.size and every index, step in steps {
    step.line == actions[index].line
      and step.action == actions[index].action
      and step.settings == step.action.depends_on(actions[index].settings)
      and step.points_before == actions[index].points_before
      and step.moves_before == actions[index].moves_before
      and step.sequence == actions[index].sequence
  }
}

spec fn record_extents(sequences: [Sequence], extents: [Extent]) -> Bool {
  sequences.size == extents.size and every index, sequence in sequences {
    sequence.exposures.from == extents[index].from and sequence.exposures.to == extents[index].to
  }
}

pub spec fn splits_any(sequences: [Sequence], position: Int) -> Bool {
  any sequence in sequences { sequence.exposures.from < position < sequence.exposures.to }
}

pub spec fn Night.permits_cut(self, position: Int) -> Bool { not splits_any(@sequences, position) }

pub spec fn Night.permits_block(self, exposures: Span) -> Bool {
  @permits_cut(exposures.from) and @permits_cut(exposures.to)
}

pub proof fn exposures_of_join(first: [Step], second: [Step]) {
  claim exposures_of(first + second) == exposures_of(first) + exposures_of(second)
}

pub proof fn step_has_its_exposures(steps: [Step], index: Int) {
  require 0 <= index < steps.size
  claim exposures_of(steps[..index + 1]).size
    == exposures_of(steps[..index]).size + steps[index].action.exposure_count()
  claim exposures_of(steps[..index + 1]).size <= exposures_of(steps).size
  claim every at in exposures_of(steps[..index]).size..exposures_of(steps[..index + 1]).size {
    exposures_of(steps)[at] == steps[index].settings
  }
}

pub fn Night.new(lines: [Line]) -> Night {
  claim succeeds == is_valid(lines)
  claim if succeeds { result.is_for(lines) }
  claim if succeeds {
    exposures_of(result.steps) == exposures_taken(Settings {}, lines)
  }

  claim if succeeds {
    every position: Int {
      result.permits_cut(position) == not splits_a_sequence(lines, position)
    }
  }

  ahead = Lookahead(lines)
  var steps = List<Step>(), progress = Progress {}, marks = Marks {}
  for index, line in lines {
    invariant progress.is_after(lines[..index])
    invariant are_steps_of(steps, lines[..index])
    invariant marks.are_for(steps, lines[..index])
    invariant look_ahead(steps, lines, index)
    invariant every at in 0..index { may_follow(lines[..at], lines[at]) }

    if line.command is :act(action) {
      sequence = marks.place(line, steps, progress.exposures)
      steps.push(Step {
        line: line.number,
        action,
        settings: settings_for(line.number, action, progress.settings),
        settings_ahead: if sequence is none { none } else { ahead.at(index, progress.settings) },
        exposures_before: progress.exposures,
        points_before: progress.points,
        moves_before: progress.moves,
        sequence,
      })
    }

    progress.advance(line.command)
  }

  marks.check_all_ended(steps)
  Night { steps, sequences: marks.sequences, exposure_count: progress.exposures }
}

// What the lines so far have set, and how many exposures, `point` lines and moves they have.
data Progress {
  settings: Settings = Settings {},
  exposures: Int = 0,
  points: Int = 0,
  moves: Int = 0,
}

fn Progress.advance(edit self, command: Command) {
  match command {
    :set(change) => {
      @settings = @settings.after(change)
      if change is :point(_) { @points += 1 }
      if change is :point(_) | :offset(_) { @moves += 1 }
    }
    :act(action) => @exposures += action.exposure_count()
  }
}

// Pairs each `inseparable` line with its `end`.
data Marks {
  sequences: List<Sequence> = [],  // those that have ended
  open: Size? = none,              // the first step of one that hasn't
}

// Takes the action after these steps, and returns the sequence that it begins, ends or is in.
fn Marks.place(edit self, line: Line, steps: [Step], exposures_before: Int) -> Size? {
  number = @sequences.size
  match line.command {
    :act(:begin_sequence) => {
      if @open is not none {
        fail Mistake { line: line.number, message: "sequences can't be nested" }
      }

      @open = steps.size
    }
    :act(:end_sequence) => {
      first = @open.take()
        else fail Mistake { line: line.number, message: "there's no sequence to end" }
      @sequences.push(Sequence {
        steps: Span { from: first, to: steps.size + 1 },
        exposures: Span { from: steps[first].exposures_before, to: exposures_before },
      })
    }
    else => if @open is none { return none }
  }

  number
}

fn Marks.check_all_ended(self, steps: [Step]) {
  if @open is some(first) {
    fail Mistake { line: steps[first].line, message: "this sequence has no 'end'" }
  }
}

// Returns the settings that an action depends on. One that was never set is refused, since in the
// queue it would be whatever the previous block left.
fn settings_for(line: Int, action: Action, current: Settings) -> Settings {
  claim if succeeds and action is :expose(_) { result == current and result.is_complete() }
  claim succeeds == action.can_run_with(current)
  claim if succeeds { result == action.depends_on(current) }

  if Name.all.first_where(name => action.requires(name) and not current.has(name)) is some(unset) {
    fail Mistake { line, message: "no '{unset.name}' line comes before this exposure" }
  }

  current.only(name => action.uses(name))
}

pub fn Night.step_of_exposure(self, exposure: Int) -> read Step {
  @steps[@steps.partition_point(step => step.exposures().to <= exposure)]
}

// Returns the steps that take these exposures, with all that lies between them and their neighbors.
pub fn Night.steps_around(self, exposures: Span) -> Span {
  require 0 <= exposures.from < exposures.to <= @exposure_count
  claim 0 <= result.from <= result.to <= @steps.size
  claim exposures_of(@steps[..result.from]).size <= exposures.from
  claim exposures_of(@steps[..result.to]).size >= exposures.to
  claim every index in 0..result.from { @steps[index].exposures_after() < exposures.from }
  claim every index in result.to..@steps.size { @steps[index].exposures_before > exposures.to }

  from = @steps.partition_point(step => step.exposures().to < exposures.from)
  size = @steps[from..].partition_point(step => step.exposures_before <= exposures.to)
  Span { from, to: from + size }
}

// Returns the first permitted cut that has at least `position` exposures before it.
pub fn Night.next_cut(self, position: Int) -> Int {
  require position <= @exposure_count
  claim position <= result <= @exposure_count and @permits_cut(result)
  claim every skipped in position..result { not @permits_cut(skipped) }

  @sequence_split_by(position)?.to else position
}

// Returns the exposures of the sequence that a cut at this position would part.
pub fn Night.sequence_split_by(self, position: Int) -> Span? {
  claim (result is none) == @permits_cut(position)
  claim if result is some(span) {
    span.from < position < span.to and any sequence in @sequences { sequence.exposures == span }
  }

  index = @sequences.partition_point(sequence => sequence.exposures.to <= position)
  sequence = try @sequences.get(index)
  if sequence.exposures.from < position { sequence.exposures } else { none }
}
