// A slow and plain version of what goes into a block, written from README.md and NOTES.md. It
// works on what the model telescope did in the original night, and shares no code with the program.
import ./telescope { Event, Run, Telescope, setting_names }

pub table Calibration | must_match: Str           | depends_on: Str {
  bias                | "binning readout"         | "binning readout"
  dark                | "binning readout exptime" | "binning readout exptime"
  flat                | "binning readout filter"  | setting_names
  arc                 | "binning readout filter"  | setting_names
  standard            | "binning readout filter"  | setting_names
}

// The event has each of these settings that the original had.
pub fn agrees(event: Event, original: Event, names: Str) -> Bool {
  names.words().all(
    name => not original.settings.has(name)
      or event.settings.get(name) == original.settings.get(name)
  )
}

pub fn depends_on(event: Event) -> Str {
  if Calibration.from_name(event.name) is some(kind) { return kind.depends_on }
  if event.name is "expose" | "wait" { setting_names } else { "" }
}

fn coordinates(event: Event) -> Str? { event.settings.get("point")?.cut(' ').1 }

// Returns a frame from the set of this kind that the exposure inherits.
pub fn inherited(night: Run, exposure: Event, kind: Calibration) -> Event? {
  matches = night.named(kind.name).filter(frame => agrees(frame, exposure, kind.must_match))
  on_target = matches.filter(frame => kind is :arc and coordinates(frame) == coordinates(exposure))
  best = if on_target.is_empty() { matches } else { on_target }
  best.last_where(frame => frame.line < exposure.line) else best.first()
}

fn set_of(night: Run, frame: Event, kind: Calibration) -> List<Event> {
  night.named(kind.name).filter(
    other => agrees(other, frame, kind.must_match)
      and (kind is not :arc or coordinates(other) == coordinates(frame))
      and other.exposures_before == frame.exposures_before
      and other.sequence == frame.sequence
  )
}

// Returns the lines that go wherever this frame does.
fn lines_with(night: Run, frame: Event, kind: Calibration) -> List<Int> {
  sequence =
    night.events.filter(event => frame.sequence is not none and event.sequence == frame.sequence)
  if sequence.size > 0 and not sequence.any(event => event.name == "expose") {
    return sequence.map(event => event.line)
  }

  set_of(night, frame, kind).map(other => other.line)
}

// Returns a frame from each set of darks that this frame's set brings.
pub fn darks_for(night: Run, frame: Event, kind: Calibration) -> List<Event> {
  if kind is :bias | :dark { return [] }
  set_of(night, frame, kind).filter_map(member => inherited(night, member, :dark))
}

// Returns the lines of the waits of at most 120 s that come before the first frame.
fn first_short_waits(events: [Event]) -> List<Int> {
  var lines = List<Int>()
  for event in events {
    if event.is_frame() { break }
    if event.name == "wait" and event.ended - event.began <= 120_000 { lines.push(event.line) }
  }

  lines
}

// Returns the lines of the settling waits of the event's `point` and `offset` lines.
pub fn waits_of_moves(night: Run, event: Event) -> List<Int> {
  of_point = night.events.filter(other => other.point is not none and other.point == event.point)
  of_offset =
    night.events.filter(other => other.offset is not none and other.offset == event.offset)
  first_short_waits(of_point) + first_short_waits(of_offset)
}

// Returns the lines of the settling waits that have to come before this event.
pub fn settling_waits(night: Run, frame: Event) -> List<Int> {
  if frame.name is "expose" | "flat" | "arc" | "standard" {
    waits_of_moves(night, frame)
  } else {
    []
  }
}

// The wait is a settling wait of some frames, and none of those is taken.
fn serves_only_others(night: Run, wait: Event, taken: [Event]) -> Bool {
  served = night.events.filter(
    frame => frame.point == wait.point and settling_waits(night, frame).has(wait.line)
  )
  served.size > 0 and not served.any(frame => taken.has(frame))
}

// Returns the kind of calibration block that the event belongs in, if these kinds are shared.
pub fn shared_as(night: Run, kinds: [Calibration], event: Event) -> Calibration? {
  var names = List<Text>()
  for other in night.events {
    is_together =
      other.line == event.line or (event.sequence is not none and other.sequence == event.sequence)
    if is_together and other.is_frame() { names.push_unique(other.name) }
  }

  if not names.all(name => kinds.any(kind => kind.name == name)) { return none }
  Calibration.all.last_where(kind => names.has(kind.name))
}

fn science_between(night: Run, from: Int, to: Int) -> List<Event> {
  night.named("expose").filter(frame => from <= frame.exposures_before < to)
}

pub fn inherited_lines(night: Run, from: Int, to: Int) -> Set<Int> {
  var needed = Set<Int>()
  for exposure in science_between(night, from, to) {
    for kind in Calibration.all {
      frame = inherited(night, exposure, kind) else continue
      needed.extend(lines_with(night, frame, kind))
      for dark in darks_for(night, frame, kind) { needed.extend(lines_with(night, dark, :dark)) }
    }
  }

  needed
}

// Returns the events of the block that has the exposures from `from` up to `to`.
pub fn events_for(night: Run, kinds: [Calibration], from: Int, to: Int) -> List<Event> {
  science = science_between(night, from, to)
  needed = inherited_lines(night, from, to)
  wanted = night.events.filter(event => match event.name {
    "expose" => from <= event.exposures_before < to
    "at" => false
    else => needed.has(event.line)
      or (event.sequence is not none and science.any(frame => frame.sequence == event.sequence))
  })

  taken = wanted.filter(event => shared_as(night, kinds, event) is none)
  between = night.named("wait").filter(
    wait => from < wait.exposures_before < to
      and not taken.has(wait)
      and shared_as(night, kinds, wait) is none
      and not serves_only_others(night, wait, taken)
  )
  with_settling_waits(night, taken + between)
}

pub fn with_settling_waits(night: Run, taken: [Event]) -> List<Event> {
  waits = taken.flat_map(frame => settling_waits(night, frame))
  added = night.events.filter(event => waits.has(event.line) and not taken.has(event))
  (taken + added).sorted_by(event => event.line)
}

// Returns the text of that block, without its heading.
pub fn text_for(night: Run, kinds: [Calibration], from: Int, to: Int) -> Text {
  text_of(events_for(night, kinds, from, to))
}

pub fn text_of(events: [Event]) -> Text {
  var text = "", telescope = Telescope(""), is_open = false
  for same_line in events.chunks_by(event => event.line) {
    event = same_line[0]
    if event.name is "inseparable" | "end" { is_open = event.name == "inseparable" }
    for name in setting_names.words() {
      is_early = is_open and event.name is "bias" | "dark" and is_used_later(events, event, name)
      if not is_early and not depends_on(event).words().has(name) { continue }
      value = event.settings.get(name) else continue
      if telescope.settings.get(name) == value { continue }
      _ = telescope.change(name, value)
      text.add("{name} {value}\n")
    }

    text.add("{action_text(event, same_line.size)}\n")
  }

  text
}

// A later frame or wait of the frame's sequence uses the setting before it's changed.
fn is_used_later(events: [Event], frame: Event, name: Str) -> Bool {
  events.any(
    later => later.sequence == frame.sequence
      and later.line > frame.line
      and depends_on(later).words().has(name)
      and later.changed_on.get(name) == frame.changed_on.get(name)
  )
}

fn action_text(event: Event, count: Int) -> Text {
  origin = "  # line {event.line}"
  first = event.exposures_before
  match event.name {
    "inseparable" | "end" => "{event.name}{origin}"
    "expose" => "expose {count}{origin}, {exposures_text(first, first + count)}"
    "wait" => "wait {event.value}{origin}"
    else => "{event.name} {count}{origin}"
  }
}

pub fn exposures_text(from: Int, to: Int) -> Text {
  if to == from + 1 { "exposure {to}" } else { "exposures {from + 1}-{to}" }
}

// Returns the first position after `position` at which a block may end.
pub fn next_cut(night: Run, position: Int) -> Int {
  science = night.named("expose")
  sequence = science[position].sequence else return position + 1
  position + science[position..].count(frame => frame.sequence == sequence)
}

pub fn has_several_targets(science: [Event]) -> Bool {
  science.any(frame => coordinates(frame) != coordinates(science[0]))
}

// A block may end at this position, and would have several targets if it went on. The change of
// target is either here, or inside a sequence that begins or ends here.
pub fn would_join_targets(night: Run, position: Int) -> Bool {
  science = night.named("expose")
  sides = science[position - 1..position + 1]
  next_cut(night, position - 1) == position
    and has_several_targets(science.filter(frame => sides.any(side => is_with(frame, side))))
}

fn is_with(frame: Event, other: Event) -> Bool {
  frame.exposures_before == other.exposures_before
    or (frame.sequence is not none and frame.sequence == other.sequence)
}
