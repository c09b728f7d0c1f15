// Finds the settings that a sequence goes on to use, so that a block can make them in time.
// Lines are named by their indexes.
import ./script { Action, Line }
import ./settings { Name, Settings }

// Returns, for each bias or dark line, the settings that it or a later action uses before they
// change or a sequence ends.
pub fn names_used_ahead(lines: [Line]) -> Map<Size, List<Name>> {
  is_change = changes_anything(lines)
  var by_line = Map<Size, List<Name>>(), used = List<Name>()
  for index, line in reverse lines {
    match line.command {
      :set(change) => if is_change[index] { used.retain(name => not change.sets(name)) }
      :act(:end_sequence) => used.clear()
      :act(action) => used = Name.all.filter(name => used.has(name) or uses(action, name))
    }

    if line.command is :act(:calibrate(:bias | :dark, _)) { by_line[index] = used }
  }

  by_line
}

// A line that repeats a setting takes no time, so the setting still dates from before it.
fn changes_anything(lines: [Line]) -> List<Bool> {
  var is_change = List<Bool>(), current = Settings {}
  for line in lines {
    if line.command is :set(change) {
      next = current.after(change)
      is_change.push(next != current)
      current = next
    } else {
      is_change.push(false)
    }
  }

  is_change
}

fn uses(action: Action, name: Name) -> Bool {
  match action {
    :expose(_) | :calibrate(:flat | :arc | :standard, _) | :wait(_) => true
    :calibrate(:dark, _) => name is :binning | :readout | :exptime
    :calibrate(:bias, _) => name is :binning | :readout
    :wait_until(_) | :begin_sequence | :end_sequence => false
  }
}
