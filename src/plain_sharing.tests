// A slow and plain version of the calibration blocks, written from README.md. It shares no code
// with the program. Blocks are numbered from 1.
import ./plain_blocks { Calibration, inherited_lines, shared_as, text_of, with_settling_waits }
import ./telescope { Event, Run, Telescope }

pub data CalibrationRun { number: Int, kind: Calibration, text: Text, is_ready: Bool, run: Run }

pub fn CalibrationRun.frames(self) -> List<Event> { @run.events.filter(event => event.is_frame()) }

// Returns the frames and the whole sequences that this kind's blocks take.
fn pieces_of(night: Run, kinds: [Calibration], kind: Calibration) -> List<List<Event>> {
  needed = inherited_lines(night, 0, night.named("expose").size)
  var pieces = List<List<Event>>()
  for event in night.events {
    if not needed.has(event.line) or shared_as(night, kinds, event) != kind { continue }
    if event.sequence is none or event.name == "inseparable" { pieces.push([]) }
    if event.name != "at" { pieces[pieces.size - 1].push(event) }
  }

  pieces
}

fn text_for(night: Run, taken: [Event]) -> Text { text_of(with_settling_waits(night, taken)) }

fn fits(night: Run, taken: [Event], telescope: Telescope, limit: Int) -> Bool {
  telescope.run_afresh(text_for(night, taken)).times.total() <= limit
}

pub fn calibration_blocks(
  night: Run,
  kinds: [Calibration],
  telescope: Telescope,
  limit: Int,
) -> List<CalibrationRun> {
  var blocks = List<CalibrationRun>()
  for kind in Calibration.all.filter(named => kinds.has(named)) {
    var filled = List<List<Event>>(), is_open = false
    for piece in pieces_of(night, kinds, kind) {
      fits_alone = fits(night, piece, telescope, limit)
      if is_open and fits_alone and fits(night, filled[filled.size - 1] + piece, telescope, limit) {
        filled[filled.size - 1].extend(piece)
      } else {
        filled.push(piece)
        is_open = fits_alone
      }
    }

    for taken in filled {
      text = text_for(night, taken)
      run = telescope.run_afresh(text)
      is_ready = run.times.total() <= limit
      blocks.push(CalibrationRun { number: blocks.size + 1, kind, text, is_ready, run })
    }
  }

  blocks
}

// Returns the numbers of the blocks that the exposures from `from` up to `to` need.
pub fn needs(night: Run, blocks: [CalibrationRun], from: Int, to: Int) -> List<Int> {
  lines = inherited_lines(night, from, to)
  blocks
    .filter(block => block.frames().any(frame => lines.has(frame.line)))
    .map(block => block.number)
}

pub fn withheld_needs(night: Run, blocks: [CalibrationRun], from: Int, to: Int) -> List<Int> {
  needs(night, blocks, from, to).filter(number => not blocks[number - 1].is_ready)
}

pub fn names_of(numbers: [Int]) -> Text {
  var text = ""
  for number in numbers {
    if not numbers.has(number - 1) {
      text.add(", C{number}")
    } else if not numbers.has(number + 1) {
      text.add("-C{number}")
    }
  }

  text.strip_prefix(", ") else "none"
}
