// Reads an observatory's own overheads, from lines such as `point 45` and `frame fast 2x2 3.5`.
import ./script { Mistake }
import ./syntax
import ./timing { FrameLine, Overheads }

const usage =
  "expected point, offset, filter, binning, readout or frame [MODE [BINNING]], and then seconds"

// Whatever the text leaves out keeps its default.
pub fn read(text: Str) -> Overheads {
  var overheads = Overheads {}
  syntax.each_line(text, (line, name, arguments) => {
    if not set(edit overheads, line, name, arguments) { fail Mistake { line, message: usage } }
  })

  overheads
}

// Returns false if the line isn't understood.
fn set(edit overheads: Overheads, number: Int, name: Str, arguments: [Str]) -> Bool {
  seconds = arguments.last() else return false
  duration = syntax.read_seconds(seconds) else return false
  match (name, arguments) {
    ("point", [_]) => overheads.point = duration
    ("offset", [_]) => overheads.offset = duration
    ("filter", [_]) => overheads.filter = duration
    ("binning", [_]) => overheads.binning = duration
    ("readout", [_]) => overheads.readout = duration
    ("frame", [_]) => overheads.frame = duration
    ("frame", [mode, _]) => {
      overheads.frame_by_mode[mode] = duration
      overheads.frame_lines.push(FrameLine { number, mode })
    }
    ("frame", [mode, word, _]) => {
      binning = syntax.read_binning(word) else return false
      overheads.frame_by_mode_and_binning[(mode, binning)] = duration
      overheads.frame_lines.push(FrameLine { number, mode, binning })
    }
    else => return false
  }

  true
}

test "each line replaces one default" {
  expect read("# seconds\npoint 1\noffset 0\nfilter 3\nbinning 4\nreadout 5.5")
    == Overheads { point: 1s, offset: 0s, filter: 3s, binning: 4s, readout: 5.5s }
}

test "a line that isn't understood is refused" {
  line =
    each("slew 5", "point", "point -1", "point 86401", "point a 5", "frame fast", "frame fast 2 5")
  expect read(line) fails Mistake { line: 1, .. }
}
