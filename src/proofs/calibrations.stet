// What the tables of calibrations hold, for the proofs that fill and read them.
part of calibrations

// Each calibration's group has just the steps that go with it.
spec fn Groups.are_for(self, night: Night, grouping: Grouping) -> Bool {
  @of_step.size == night.steps.size and every index, step in night.steps {
    if step.action is :calibrate(_, _) {
      @of_step[index] is some(group) and group < @members.size and every other: Size {
        @members[group].has(other)
          == (other < night.steps.size and are_grouped(night, grouping, step, night.steps[other]))
      }
    }
  }
}

spec fn are_grouped(night: Night, grouping: Grouping, calibration: Step, other: Step) -> Bool {
  match grouping {
    :sets => is_in_set_of(calibration, other)
    :copies => is_copied_with(night, calibration, other)
  }
}

spec fn Groups.has(self, group: Size, step: Size) -> Bool {
  group < @members.size and @members[group].has(step)
}

// What `group_key` returns, with a value for any step.
spec fn key_of(night: Night, grouping: Grouping, step: Step) -> GroupKey? {
  if grouping is :copies
      and step.sequence is some(index)
      and night.sequences.get(index) is some(sequence)
      and sequence.exposures.from == sequence.exposures.to {
    return :whole_sequence(index)
  }

  :calibrate(kind, _) = step.action else return none
  :batch(closest_purpose(kind, step.settings), step.exposures_before, step.sequence)
}

spec fn is_good_for(step: Step, purpose: Purpose) -> Bool {
  opaque
  step.action is :calibrate(kind, _)
    and (purpose == general_purpose(kind, step.settings)
      or purpose == closest_purpose(kind, step.settings))
}

// For each purpose, the offers list in order just the steps before `end` that are good for it.
spec fn are_offers_of(steps: [Step], end: Int, offers: Offers) -> Bool {
  (every purpose, listed in offers {
    listed.size > 0
      and (every at in listed {
        at < end and at < steps.size and is_good_for(steps[at], purpose)
      })
      and every later in 0..listed.size {
        every earlier in 0..later { listed[earlier] < listed[later] }
      }
  })
    and every purpose: Purpose {
      every at in 0..steps.size {
        if at < end and is_good_for(steps[at], purpose) {
          offers.get(purpose) is some(listed) and listed.has(at)
        }
      }
    }
}

// The choices are just the calibrations that are chosen for the frame.
spec fn are_choices_for(steps: [Step], frame: Int, choices: [Choice]) -> Bool {
  opaque
  (every choice in choices { is_chosen(steps, frame, choice.kind, choice.step) })
    and every kind in Kind.all {
      every chosen in 0..steps.size {
        if is_chosen(steps, frame, kind, chosen) {
          any choice in choices { choice.kind == kind and choice.step == chosen }
        }
      }
    }
}

// One of the step's choices is in this group.
spec fn Calibrations.chooses_from(self, groups: Groups, step: Size, group: Size) -> Bool {
  step < @choices.size and any choice in @choices[step] {
    groups.of_step.get(choice.step) is some(some(its)) and its == group
  }
}

// The other step is in one of the groups that this step chooses from.
spec fn Calibrations.reach(self, groups: Groups, step: Size, other: Size) -> Bool {
  any group in 0..groups.members.size {
    @chooses_from(groups, step, group) and groups.has(group, other)
  }
}

proof fn reaches_what_is_brought(
  calibrations: Calibrations,
  night: Night,
  frame: Size,
  other: Size,
) {
  require calibrations.are_for(night)
  claim calibrations.reach(calibrations.copies, frame, other) == brings(night, frame, other)
}
