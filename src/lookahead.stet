// Finds the settings that a sequence goes on to use, so that a block can make them in time.
// Lines are named by their indexes.
import ./script { Line, settings_after }
import ./settings { Name, Settings }

// Those of the settings in force at this line that are used ahead.
pub spec fn settings_ahead(lines: [Line], index: Int) -> Settings {
  opaque
  if not (0 <= index <= lines.size) { return Settings {} }
  all = settings_after(Settings {}, lines[..index])
  Settings {
    pointing: if is_used_ahead(lines, index, :point) { all.pointing } else { none },
    offset: if is_used_ahead(lines, index, :offset) { all.offset } else { none },
    filter: if is_used_ahead(lines, index, :filter) { all.filter } else { none },
    binning: if is_used_ahead(lines, index, :binning) { all.binning } else { none },
    readout: if is_used_ahead(lines, index, :readout) { all.readout } else { none },
    exposure_time: if is_used_ahead(lines, index, :exptime) { all.exposure_time } else { none },
  }
}

// This line or a later one uses the setting, before it's set anew and before a sequence ends.
pub spec fn is_used_ahead(lines: [Line], index: Int, name: Name) -> Bool {
  decreases max(lines.size - index, 0)

  line = lines.get(index) else return false
  match line.command {
    :set(change) if change.sets(name) and is_change_at(lines, index) => false
    :act(:end_sequence) => false
    :act(action) if action.uses(name) => true
    else => is_used_ahead(lines, index + 1, name)
  }
}

// A line that repeats a setting takes no time, so the setting still dates from before it.
spec fn is_change_at(lines: [Line], index: Int) -> Bool {
  opaque
  0 <= index < lines.size
    and settings_after(Settings {}, lines[..index + 1])
      != settings_after(Settings {}, lines[..index])
}

// The names of the settings that are used ahead of each bias or dark line.
pub type Lookahead { by_line: Map<Size, List<Name>> }

pub spec fn Lookahead.is_for(self, lines: [Line]) -> Bool { are_listed(lines, 0, @by_line) }

pub fn Lookahead.new(lines: [Line]) -> Lookahead {
  claim result.is_for(lines)

  is_change = changes_anything(lines)
  var by_line = Map<Size, List<Name>>(), used = List<Name>()
  for index, line in reverse lines {
    invariant every name: Name { used.has(name) == is_used_ahead(lines, index, name) }

    match line.command {
      :set(change) => if is_change[index] { used.retain(name => not change.sets(name)) }
      :act(:end_sequence) => used.clear()
      :act(action) => for name in Name.all {
        if action.uses(name) { used.push_unique(name) }
      }
    }

    if line.command is :act(:calibrate(:bias | :dark, _)) { by_line[index] = used }
  }

  Lookahead { by_line }
}

// Returns those of the current settings that are used ahead, if this is a bias or dark line.
pub fn Lookahead.at(self, index: Size, current: Settings) -> Frozen<Settings>? {
  names = try @by_line.get(index)
  Frozen.of(current.only(name => names.has(name)))
}

spec fn are_listed(lines: [Line], from: Int, by_line: Map<Size, List<Name>>) -> Bool {
  every index, line in lines {
    if index >= from and line.command is :act(:calibrate(:bias | :dark, _)) {
      by_line.get(index) is some(names)
        and every name: Name { names.has(name) == is_used_ahead(lines, index, name) }
    }
  }
}

fn changes_anything(lines: [Line]) -> List<Bool> {
  claim result.size == lines.size
  claim every index in 0..lines.size { result[index] == is_change_at(lines, index) }

  var is_change = List<Bool>(), current = Settings {}
  for index, line in lines {
    invariant current == settings_after(Settings {}, lines[..index]) and is_change.size == index
    invariant every at in 0..index { is_change[at] == is_change_at(lines, at) }

    if line.command is :set(change) {
      next = current.after(change)
      is_change.push(next != current)
      current = next
    } else {
      is_change.push(false)
    }
  }

  is_change
}
