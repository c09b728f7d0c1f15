// What holds partway through a script, for the proof of `Night.new`. `lines` are those read so far.
part of night

spec fn Progress.is_after(self, lines: [Line]) -> Bool {
  @settings == settings_after(Settings {}, lines)
    and @exposures == exposures_taken(Settings {}, lines).size
    and @points == points_in(lines)
    and @moves == moves_in(lines)
}

spec fn are_steps_of(steps: [Step], lines: [Line]) -> Bool {
  record_actions(steps, actions_performed(Settings {}, lines))
    and exposures_of(steps) == exposures_taken(Settings {}, lines)
    and is_numbered(steps)
}

spec fn Marks.are_for(self, steps: [Step], lines: [Line]) -> Bool {
  @have_ended_sequences(steps, lines) and @have_open_sequence(steps, lines)
}

// Each sequence that has ended has its extent and spans its steps, which lie within that extent.
spec fn Marks.have_ended_sequences(self, steps: [Step], lines: [Line]) -> Bool {
  record_extents(@sequences, sequence_extents(lines))
    and are_in_order(@sequences, exposures_of(steps).size)
    and span_their_steps(@sequences, steps)
    and every step in steps {
      step.is_within(@sequences) or step.sequence == @sequences.size
    }
}

// If a sequence is open, it comes after those, and has all the steps since its first.
spec fn Marks.have_open_sequence(self, steps: [Step], lines: [Line]) -> Bool {
  from = exposures_before_sequence(lines)
  to = exposures_of(steps).size
  (@open is not none) == has_open_sequence(lines)
    and (if @open is some(first) {
      first < steps.size
        and steps[first].exposures_before == from
        and from <= to
        and are_in_order(@sequences, from)
        and (from == to or has_science(steps, @sequences.size))
    })
    and every at, step in steps {
      (step.sequence == @sequences.size) == (@open is some(first) and first <= at)
        and if step.sequence == @sequences.size {
          from <= step.exposures_before and step.exposures_after() <= to
        }
    }
}
