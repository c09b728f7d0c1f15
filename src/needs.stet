// Finds the calibration blocks that hold some steps. Blocks and steps are named by their indexes.
import ./calibration_block { CalibrationBlock }
import ./contents { is_inherited }
import ./night { Night, Span }

// The calibration block holds a frame that these exposures inherit.
pub spec fn is_needed_by(block: CalibrationBlock, night: Night, exposures: Span) -> Bool {
  any step in 0..night.steps.size {
    block.takes(step) > 0 and is_inherited(night, exposures, step)
  }
}

// Some blocks, in order. They're kept as runs, since one line can fill any number of blocks.
pub type Runs { pub readonly spans: List<Span> = [] }
  claim every span in @spans { span.from < span.to }

pub spec fn Runs.have(self, block: Int) -> Bool { cover(@spans, block) }

spec fn cover(spans: [Span], block: Int) -> Bool {
  any span in spans { span.from <= block < span.to }
}

pub fn Runs.new(spans: [Span]) -> Runs {
  require every span in spans { span.from < span.to }
  claim every block: Int { result.have(block) == cover(spans, block) }

  sorted = spans.sorted_by(span => span.from)
  var runs = Runs {}
  for done, span in sorted {
    invariant every block: Int { runs.have(block) == cover(sorted[..done], block) }

    runs.add(span)
  }

  runs
}

fn Runs.add(edit self, span: Span) {
  require span.from < span.to
  claim every block: Int {
    @have(block) == ((old self).have(block) or span.from <= block < span.to)
  }

  if @spans.last() is some(last) and last.from <= span.from <= last.to {
    @spans[@spans.size - 1].to = max(last.to, span.to)
  } else {
    @spans.push(span)
  }
}

pub fn Runs.is_empty(self) -> Bool {
  claim result == not any block: Int { @have(block) }

  prove if @spans.first() is some(first) { @have(first.from) }
  @spans.is_empty()
}

// Which of some chosen blocks have frames of each step.
pub type Holders { by_step: Map<Size, Runs> }

pub spec fn Holders.list(self, step: Size, block: Int) -> Bool {
  @by_step.get(step) is some(runs) and runs.have(block)
}

pub fn Holders.new(blocks: [CalibrationBlock], is_chosen: [Bool]) -> Holders {
  require is_chosen.size == blocks.size
  claim every step: Size {
    every index: Int {
      result.list(step, index)
        == (blocks.get(index) is some(block) and block.takes(step) > 0 and is_chosen[index])
    }
  }

  var holders = Holders { by_step: Map() }
  for index, block in blocks {
    if is_chosen[index] { holders.add(index, block) }
  }

  holders
}

fn Holders.add(edit self, index: Size, block: CalibrationBlock) {
  claim every step: Size {
    every at: Int {
      @list(step, at) == ((old self).list(step, at) or (at == index and block.takes(step) > 0))
    }
  }

  for step, count in block.frames {
    invariant every other: Size {
      every at: Int {
        @list(other, at)
          == ((old self).list(other, at)
            or (at == index and block.takes(other) > 0 and not _rest.has(other)))
      }
    }

    if count > 0 {
      @by_step.get_or_insert(step, Runs {}).add(Span { from: index, to: index + 1 })
    }
  }
}

pub fn Holders.is_empty(self) -> Bool { @by_step.is_empty() }

pub fn Holders.of_any(self, steps: [Size]) -> Runs {
  claim every block: Int {
    result.have(block) == any step in steps { @list(step, block) }
  }

  var spans = List<Span>()
  for done, step in steps {
    invariant every block: Int {
      cover(spans, block) == any earlier in steps[..done] { @list(earlier, block) }
    }

    if @by_step.get(step) is some(runs) { spans.extend(runs.spans) }
  }

  Runs(spans)
}
