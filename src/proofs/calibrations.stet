// What the tables of calibrations hold, for the proofs that fill and read them.
part of calibrations

// Each calibration's group has just the steps that go with it.
spec fn Groups.are_for(self, night: Night) -> Bool {
  @of_step.size == night.steps.size and every index, step in night.steps {
    if step.action is :calibrate(_, _) {
      @of_step[index] is some(group) and group < @members.size and every other: Size {
        @members[group].has(other)
          == (other < night.steps.size and goes_with(night, step, night.steps[other]))
      }
    }
  }
}

spec fn Groups.has(self, group: Size, step: Size) -> Bool {
  group < @members.size and @members[group].has(step)
}

// What `group_key` returns, with a value for any step.
spec fn key_of(night: Night, step: Step) -> GroupKey? {
  if step.sequence is some(index)
      and night.sequences.get(index) is some(sequence)
      and sequence.exposures.from == sequence.exposures.to {
    return :whole_sequence(index)
  }

  :calibrate(kind, _) = step.action else return none
  :batch(closest_purpose(kind, step.settings), step.exposures_before, step.sequence)
}

spec fn serves(step: Step, purpose: Purpose) -> Bool {
  opaque
  step.action is :calibrate(kind, _)
    and (purpose == general_purpose(kind, step.settings)
      or purpose == closest_purpose(kind, step.settings))
}

// For each purpose, the offers list in order just the steps before `end` that serve it.
spec fn are_offers_of(steps: [Step], end: Int, offers: Offers) -> Bool {
  (every purpose, listed in offers {
    listed.size > 0
      and (every at in listed { at < end and at < steps.size and serves(steps[at], purpose) })
      and every later in 0..listed.size {
        every earlier in 0..later { listed[earlier] < listed[later] }
      }
  })
    and every purpose: Purpose {
      every at in 0..steps.size {
        if at < end and serves(steps[at], purpose) {
          offers.get(purpose) is some(listed) and listed.has(at)
        }
      }
    }
}

// The needs are just the calibrations that are chosen for the exposure.
spec fn are_needs_of(steps: [Step], exposure: Int, needs: [Need]) -> Bool {
  opaque
  (every need in needs { is_chosen(steps, exposure, need.kind, need.step) })
    and every kind in Kind.all {
      every chosen in 0..steps.size {
        if is_chosen(steps, exposure, kind, chosen) {
          any need in needs { need.kind == kind and need.step == chosen }
        }
      }
    }
}

// One of the step's needs is in this group.
spec fn Calibrations.uses(self, step: Size, group: Size) -> Bool {
  step < @needs.size and any need in @needs[step] {
    @groups.of_step.get(need.step) is some(some(its)) and its == group
  }
}
