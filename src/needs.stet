// Finds the calibration blocks that hold some steps. Blocks and steps are named by their indexes.
import ./calibration_block { CalibrationBlock }
import ./night { Span }

// Some blocks, in order. They're kept as runs, since one line can fill any number of blocks.
pub type Runs { pub readonly spans: List<Span> = [] }

pub fn Runs.new(spans: [Span]) -> Runs {
  var runs = Runs {}
  for span in spans.sorted_by(span => span.from) { runs.add(span) }
  runs
}

fn Runs.add(edit self, span: Span) {
  if @spans.last() is some(last) and last.from <= span.from <= last.to {
    @spans[@spans.size - 1].to = max(last.to, span.to)
  } else {
    @spans.push(span)
  }
}

pub fn Runs.is_empty(self) -> Bool { @spans.is_empty() }

// Which of some chosen blocks have frames of each step.
pub type Holders { by_step: Map<Size, Runs> }

pub fn Holders.new(blocks: [CalibrationBlock], is_chosen: fn(CalibrationBlock) -> Bool) -> Holders {
  var holders = Holders { by_step: Map() }
  for index, block in blocks {
    if is_chosen(block) { holders.add(index, block) }
  }

  holders
}

fn Holders.add(edit self, index: Size, block: CalibrationBlock) {
  for step, count in block.frames {
    if count > 0 {
      @by_step.get_or_insert(step, Runs {}).add(Span { from: index, to: index + 1 })
    }
  }
}

pub fn Holders.is_empty(self) -> Bool { @by_step.is_empty() }

pub fn Holders.of_any(self, steps: [Size]) -> Runs {
  var spans = List<Span>()
  for step in steps {
    if @by_step.get(step) is some(runs) { spans.extend(runs.spans) }
  }

  Runs(spans)
}
