// The telescope's settings, which carry forward from one line of a script to the next.

// The coordinates stay as text, so that no digit is ever rounded.
pub data Position { right_ascension: Text, declination: Text }
pub data Pointing { target: Text, position: Position }

// An offset is measured from the pointing, and not from the previous offset.
pub type Arcseconds = Decimal(6)
pub data Offset { east: Arcseconds = 0, north: Arcseconds = 0 }

pub data Binning { columns: Int, rows: Int }

// A setting is none until a line sets it.
pub data Settings {
  pointing: Pointing? = none,
  offset: Offset? = none,
  filter: Text? = none,
  binning: Binning? = none,
  readout: Text? = none,
  exposure_time: Duration? = none,
}

pub type Change =
  | point(Pointing)
  | offset(Offset)
  | filter(Text)
  | binning(Binning)
  | readout(Text)
  | exposure_time(Duration)

pub fn Settings.after(self, change: Change) -> Settings {
  match change {
    :point(pointing) => Settings { ..self, pointing, offset: Offset {} }
    :offset(offset) => Settings { ..self, offset }
    :filter(filter) => Settings { ..self, filter }
    :binning(binning) => Settings { ..self, binning }
    :readout(readout) => Settings { ..self, readout }
    :exposure_time(exposure_time) => Settings { ..self, exposure_time }
  }
}

// Returns a change that brings these settings closer to `wanted`, or none if they meet it.
pub fn Settings.next_change(self, wanted: Settings) -> Change? {
  claim (result is none) == @meets(wanted)

  // The pointing comes first, because it clears the offset.
  if unmet(@pointing, wanted.pointing) is some(pointing) { return :point(pointing) }
  if unmet(@offset, wanted.offset) is some(offset) { return :offset(offset) }
  if unmet(@filter, wanted.filter) is some(filter) { return :filter(filter) }
  if unmet(@binning, wanted.binning) is some(binning) { return :binning(binning) }
  if unmet(@readout, wanted.readout) is some(readout) { return :readout(readout) }
  if unmet(@exposure_time, wanted.exposure_time) is some(time) { return :exposure_time(time) }
  none
}

fn unmet<T: Equal + Copy>(current: T?, wanted: T?) -> T? {
  if current == wanted { none } else { wanted }
}

// These settings agree with every one that `wanted` has.
pub spec fn Settings.meets(self, wanted: Settings) -> Bool {
  (wanted.pointing is none or @pointing == wanted.pointing)
    and (wanted.offset is none or @offset == wanted.offset)
    and (wanted.filter is none or @filter == wanted.filter)
    and (wanted.binning is none or @binning == wanted.binning)
    and (wanted.readout is none or @readout == wanted.readout)
    and (wanted.exposure_time is none or @exposure_time == wanted.exposure_time)
}

// Each is named for the command that sets it.
pub type Name = point | offset | filter | binning | readout | exptime

pub fn Settings.has(self, name: Name) -> Bool {
  match name {
    :point => @pointing is not none
    :offset => @offset is not none
    :filter => @filter is not none
    :binning => @binning is not none
    :readout => @readout is not none
    :exptime => @exposure_time is not none
  }
}

pub fn Settings.only(self, is_kept: fn(Name) -> Bool) -> Settings {
  Settings {
    pointing: if is_kept(:point) { @pointing } else { none },
    offset: if is_kept(:offset) { @offset } else { none },
    filter: if is_kept(:filter) { @filter } else { none },
    binning: if is_kept(:binning) { @binning } else { none },
    readout: if is_kept(:readout) { @readout } else { none },
    exposure_time: if is_kept(:exptime) { @exposure_time } else { none },
  }
}

pub fn Change.sets(self, name: Name) -> Bool {
  match self {
    :point(_) => name is :point | :offset
    :offset(_) => name is :offset
    :filter(_) => name is :filter
    :binning(_) => name is :binning
    :readout(_) => name is :readout
    :exposure_time(_) => name is :exptime
  }
}

pub spec fn Settings.is_complete(self) -> Bool {
  @pointing is not none
    and @offset is not none
    and @filter is not none
    and @binning is not none
    and @readout is not none
    and @exposure_time is not none
}

test "a new pointing clears the offset, and keeps the filter" {
  position = Position { right_ascension: "00:47:33", declination: "-25:17:18" }
  pointing = Pointing { target: "NGC 253", position }
  before = Settings { filter: "V", offset: Offset { east: 10 } }
  expect before.after(:point(pointing)) == Settings { pointing, offset: Offset {}, filter: "V" }
}
