// Works out which of a script's calibrations each science exposure used to inherit.
part proofs/calibrations

import ./inheritance {
  brings, is_copied_with, inherits, is_candidate, is_chosen, is_corrected_by, is_in_chosen_set,
  is_in_set_of, matches, matches_closely,
}
import ./night { Night, Step, exposures_of, step_has_its_exposures }
import ./script { Kind }
import ./settings { Position, Settings }

// Steps are named by their indexes in the night. Each step has a list of choices.
pub type Calibrations { sets: Groups, copies: Groups, choices: List<List<Choice>> }

// A copy is a set of calibrations, or the set's whole sequence if that has no science.
type Grouping = sets | copies

data Groups { members: List<List<Size>>, of_step: List<Size?> }

// The calibration of one kind that's chosen to correct a frame.
data Choice { kind: Kind, step: Size }

// What a calibration is good for. An exposure can use one whose purpose is the same as its own.
data Purpose { kind: Kind, settings: Settings, position: Position? = none }

type GroupKey =
  | whole_sequence(Size)
  | batch(purpose: Purpose, exposures_before: Int, sequence: Size?)

// These are the calibrations of this night.
pub spec fn Calibrations.are_for(self, night: Night) -> Bool {
  opaque
  @sets.are_for(night, :sets)
    and @copies.are_for(night, :copies)
    and @choices.size == night.steps.size
    and every index, choices in @choices { are_choices_for(night.steps, index, choices) }
}

pub fn Calibrations.new(night: Night) -> Calibrations {
  claim result.are_for(night)

  // Every science exposure has a pointing, so an arc that has none is never on its target.
  prove every index, step in night.steps {
    step.action is not :expose(_) or step.settings.pointing is not none
  } by {
    step_has_its_exposures(night.steps, index)
  }

  offers = find_offers(night.steps)
  choices = List.filled_by(night.steps.size, index => choices_for(night.steps, index, offers))

  // What `choices_for` claims holds for each step.
  prove every index in 0..choices.size { are_choices_for(night.steps, index, choices[index]) }
  Calibrations { sets: find_groups(night, :sets), copies: find_groups(night, :copies), choices }
}

// Returns the indexes of the steps that calibrate any of these steps.
pub fn Calibrations.inherited_by(self, steps: [Size]) -> Set<Size> {
  claim every index: Size {
    result.has(index) == any step in steps { @give(step, index) }
  }

  // A frame that only comes along with its sequence is in none of these sets, so it gets no darks.
  inherited = @chosen_for(steps, @sets)
  @chosen_for(steps + inherited.keys(), @copies)
}

// Returns all of each group that has a calibration that's chosen for one of these steps.
fn Calibrations.chosen_for(self, steps: [Size], groups: Groups) -> Set<Size> {
  claim every index: Size {
    result.has(index) == any step in steps { @reach(groups, step, index) }
  }

  var used = Set<Size>(), members = Set<Size>()
  for done, step in steps {
    invariant every group: Size {
      used.has(group) == any earlier in steps[..done] { @chooses_from(groups, earlier, group) }
    }

    for at, choice in @choices[step] {
      invariant every group: Size {
        used.has(group)
          == ((any earlier in steps[..done] { @chooses_from(groups, earlier, group) })
            or any earlier in @choices[step][..at] {
              groups.of_step.get(earlier.step) is some(some(its)) and its == group
            })
      }

      used.add(groups.of_step[choice.step] else panic("every calibration is in a group"))
    }
  }

  for group in used {
    invariant every index: Size {
      members.has(index) == any done in used { not _rest.has(done) and groups.has(done, index) }
    }

    members.extend(groups.members[group])
  }

  members
}

// The other step is copied for this step, or for a frame in one of its sets.
pub spec fn Calibrations.give(self, step: Size, other: Size) -> Bool {
  @reach(@copies, step, other)
    or any frame: Size { @reach(@sets, step, frame) and @reach(@copies, frame, other) }
}

pub proof fn gives_what_is_inherited(
  calibrations: Calibrations,
  night: Night,
  step: Size,
  other: Size,
) {
  require calibrations.are_for(night)
  claim calibrations.give(step, other) == inherits(night, step, other)

  prove every frame: Size {
    calibrations.reach(calibrations.sets, step, frame) == is_in_chosen_set(night, step, frame)
  }

  prove every frame: Size {
    calibrations.reach(calibrations.copies, frame, other) == brings(night, frame, other)
  } by {
    reaches_what_is_brought(calibrations, night, frame, other)
  }
}

pub fn Calibrations.has_match(self, step: Size, kind: Kind) -> Bool {
  claim every night: Night {
    if @are_for(night) {
      result == any chosen in 0..night.steps.size { is_chosen(night.steps, step, kind, chosen) }
    }
  }

  @choices[step].any(choice => choice.kind == kind)
}

fn find_groups(night: Night, grouping: Grouping) -> Groups {
  claim result.are_for(night, grouping)

  var members = List<List<Size>>(), of_step = List<Size?>(), numbers = Map<GroupKey, Size>()
  for index, step in night.steps {
    invariant of_step.size == index
    invariant every _, group in numbers { group < members.size }
    invariant every key, group in numbers {
      every other, other_group in numbers {
        if group == other_group { key == other }
      }
    }

    invariant every at in 0..index {
      if key_of(night, grouping, night.steps[at]) is some(key) {
        numbers.has(key) and of_step[at] == numbers.get(key)
      } else {
        of_step[at] is none
      }
    }

    invariant every group in 0..members.size {
      every at: Size {
        members[group].has(at) == (at < index and of_step[at] == group)
      }
    }

    key = group_key(night, grouping, step) else {
      of_step.push(none)
      continue
    }

    group = numbers.get_or_insert(key, members.size)
    if group == members.size { members.push([]) }
    members[group].push(index)
    of_step.push(group)
  }

  prove every step in night.steps {
    every other in night.steps {
      if step.action is :calibrate(_, _) {
        key_of(night, grouping, step) is not none
          and (key_of(night, grouping, step) == key_of(night, grouping, other))
            == are_grouped(night, grouping, step, other)
      }
    }
  }

  Groups { members, of_step }
}

// A sequence without science is only ever copied whole. Otherwise, lines with one purpose and no
// science between them belong together, as twilight flats of different lengths do.
fn group_key(night: Night, grouping: Grouping, step: Step) -> GroupKey? {
  claim result == key_of(night, grouping, step)

  if grouping is :copies
      and step.sequence is some(sequence)
      and night.sequences[sequence].exposures.size() == 0 {
    return :whole_sequence(sequence)
  }

  :calibrate(kind, _) = step.action else return none
  :batch(closest_purpose(kind, step.settings), step.exposures_before, step.sequence)
}

fn general_purpose(kind: Kind, settings: Settings) -> Purpose {
  Purpose { kind, settings: must_match(kind, settings) }
}

// An instrument flexes as it moves, so the best arc is one that was taken on the same target.
fn closest_purpose(kind: Kind, settings: Settings) -> Purpose {
  position = if kind is :arc { settings.pointing?.position } else { none }
  Purpose { kind, settings: must_match(kind, settings), position }
}

fn must_match(kind: Kind, settings: Settings) -> Settings {
  detector = Settings { binning: settings.binning, readout: settings.readout }
  match kind {
    :bias => detector
    :dark => Settings { ..detector, exposure_time: settings.exposure_time }
    :flat | :arc | :standard => Settings { ..detector, filter: settings.filter }
  }
}

// The steps that are good for each purpose, in order.
type Offers = Map<Purpose, List<Size>>

fn find_offers(steps: [Step]) -> Offers {
  claim are_offers_of(steps, steps.size, result)

  var offers: Offers = Map()
  for index, step in steps {
    invariant are_offers_of(steps, index, offers)

    :calibrate(kind, _) = step.action else continue
    general = general_purpose(kind, step.settings)
    closest = closest_purpose(kind, step.settings)
    prove every purpose: Purpose {
      is_good_for(step, purpose) == (purpose == general or purpose == closest)
    }

    if closest != general { offers.get_or_insert(closest, []).push(index) }
    offers.get_or_insert(general, []).push(index)
  }

  offers
}

fn choices_for(steps: [Step], index: Size, offers: Offers) -> List<Choice> {
  proved require index < steps.size and are_offers_of(steps, steps.size, offers)
  proved require steps[index].action is not :expose(_) or steps[index].settings.pointing is not none
  claim are_choices_for(steps, index, result)

  kinds: List<Kind> = match steps[index].action {
    :expose(_) => Kind.all
    :calibrate(:flat | :arc | :standard, _) => [:dark]
    else => []
  }

  kinds.filter_map(kind => choose(steps, index, kind, offers))
}

// Chooses the latest match before the step, or else the first one after it.
fn choose(steps: [Step], index: Size, kind: Kind, offers: Offers) -> Choice? {
  proved require index < steps.size and are_offers_of(steps, steps.size, offers)
  proved require is_corrected_by(steps[index], kind)
  proved require kind is not :arc or steps[index].settings.pointing is not none
  claim if result is some(choice) {
    choice.kind == kind and is_chosen(steps, index, kind, choice.step)
  }

  claim every chosen in 0..steps.size {
    if is_chosen(steps, index, kind, chosen) { result is some(choice) and choice.step == chosen }
  }

  settings = steps[index].settings
  prove every step in steps {
    is_good_for(step, closest_purpose(kind, settings)) == matches_closely(step, kind, steps[index])
  }

  prove every step in steps {
    is_good_for(step, general_purpose(kind, settings)) == matches(step, kind, steps[index])
  }

  closest = closest_purpose(kind, settings)
  purpose = if offers.has(closest) { closest } else { general_purpose(kind, settings) }
  candidates = try offers.get(purpose)
  prove every at in 0..steps.size {
    candidates.has(at) == is_candidate(steps, steps[index], kind, steps[at])
  }

  earlier = candidates.partition_point(step => step < index)
  Choice { kind, step: if earlier > 0 { candidates[earlier - 1] } else { candidates[0] } }
}
