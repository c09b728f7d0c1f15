// Works out which of a script's calibrations each science exposure used to inherit.
import ./night { Night, Step }
import ./script { Kind }
import ./settings { Position, Settings }

// A group is the steps that are copied together, as indexes into the night's steps.
pub type Calibrations { groups: List<List<Size>>, needs: List<List<Need>> }

data Need { kind: Kind, group: Size }

// What a calibration is good for. An exposure can use one whose purpose is the same as its own.
data Purpose { kind: Kind, settings: Settings, position: Position? = none }
data Offer { step: Size, group: Size }

type GroupKey =
  | whole_sequence(Size)
  | batch(purpose: Purpose, exposures_before: Int, sequence: Size?)

pub fn Calibrations.new(night: Night) -> Calibrations {
  var groups = List<List<Size>>(), numbers = Map<GroupKey, Size>()
  var offers = Map<Purpose, List<Offer>>()
  for index, step in night.steps {
    key = group_key(night, step) else continue
    group = numbers.get_or_insert(key, groups.size)
    if group == groups.size { groups.push([]) }
    groups[group].push(index)

    :calibrate(kind, _) = step.action else continue
    for purpose in purposes(kind, step.settings) {
      offers.get_or_insert(purpose, []).push(Offer { step: index, group })
    }
  }

  needs = List.filled_by(night.steps.size, index => needs_of(index, night.steps[index], offers))
  Calibrations { groups, needs }
}

// Returns the indexes of the steps that calibrate any of these steps.
pub fn Calibrations.needed_by(self, steps: [Size]) -> Set<Size> {
  var groups = Set<Size>(), needed = Set<Size>()
  for step in steps {
    for need in @needs[step] { groups.add(need.group) }
  }

  for group in groups { needed.extend(@groups[group]) }
  needed
}

pub fn Calibrations.has_match(self, step: Size, kind: Kind) -> Bool {
  @needs[step].any(need => need.kind == kind)
}

// A sequence without science is only ever copied whole. Otherwise, lines with one purpose and no
// science between them belong together, as twilight flats of different lengths do.
fn group_key(night: Night, step: Step) -> GroupKey? {
  if step.sequence is some(sequence) and night.sequences[sequence].exposures.size() == 0 {
    return :whole_sequence(sequence)
  }

  :calibrate(kind, _) = step.action else return none
  :batch(purposes(kind, step.settings)[0], step.exposures_before, step.sequence)
}

// Returns the closest match first.
fn purposes(kind: Kind, settings: Settings) -> List<Purpose> {
  general = Purpose { kind, settings: must_match(kind, settings) }

  // An instrument flexes as it moves, so the best arc is one that was taken on the same target.
  if kind is :arc and settings.pointing is some(pointing) {
    return [Purpose { ..general, position: pointing.position }, general]
  }

  [general]
}

fn must_match(kind: Kind, settings: Settings) -> Settings {
  detector = Settings { binning: settings.binning, readout: settings.readout }
  match kind {
    :bias => detector
    :dark => Settings { ..detector, exposure_time: settings.exposure_time }
    :flat | :arc | :standard => Settings { ..detector, filter: settings.filter }
  }
}

fn needs_of(index: Int, step: Step, offers: Map<Purpose, List<Offer>>) -> List<Need> {
  if step.action is not :expose(_) { return [] }
  Kind.all.filter_map(kind => find_need(kind, index, step.settings, offers))
}

// Chooses the latest match before the step, or else the first one after it.
fn find_need(
  kind: Kind,
  index: Int,
  settings: Settings,
  offers: Map<Purpose, List<Offer>>,
) -> Need? {
  for purpose in purposes(kind, settings) {
    matches = offers.get(purpose) else continue
    earlier = matches.partition_point(offer => offer.step < index)
    chosen = if earlier > 0 { matches[earlier - 1] } else { matches[0] }
    return Need { kind, group: chosen.group }
  }

  none
}
