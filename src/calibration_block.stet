// Builds a self-contained block of shared calibrations.
import ./analysis { Analysis }
import ./block { with_setup }
import ./calibration_contents {
  are_calibrations_of, are_uncuttable, keep_sequences_whole, portion, portions,
}
import ./contents { carry_out, without_times_of_day }
import ./night { Night, Span, Step, exposures_of }
import ./script { Kind, Line, actions_performed, exposures_taken }
import ./settings { Settings }
import ./units { Frames, Units }

pub type CalibrationBlock {
  pub readonly kind: Kind,
  pub readonly units: Span,
  pub readonly frames: Frames,
  pub readonly lines: List<Line>,
}
  claim every line in @lines { line.command is not :act(:wait_until(_)) }

// How many frames it takes of the step with this index.
pub spec fn CalibrationBlock.takes(self, index: Size) -> Int { @frames.get(index) else 0 }

// Whatever state the telescope starts in, the block takes just its frames, with their settings,
// their settling waits and their whole sequences. It takes no science.
pub spec fn CalibrationBlock.is_self_contained(self, night: Night) -> Bool {
  opaque
  steps = without_times_of_day(portions(night, @frames, night.steps.size))
  are_calibrations_of(night, @frames)
    and keep_sequences_whole(night, @frames)
    and every start: Settings {
      carry_out(actions_performed(start, @lines), steps)
        and exposures_taken(start, @lines).size == 0
    }
}

// Its frames are just those in its span of these units.
pub spec fn CalibrationBlock.is_cut_from(self, night: Night, all: Units) -> Bool {
  (every index, _ in @frames { all.cover(index) }) and every index: Size {
    @takes(index)
      == all.frames_before(night, index, @units.to) - all.frames_before(night, index, @units.from)
  }
}

pub fn CalibrationBlock.new(analysis: Analysis, units: Units, span: Span) -> CalibrationBlock {
  proved require units.are_for(analysis.night) and 0 <= span.from < span.to
  claim result.units == span
    and result.is_cut_from(analysis.night, units)
    and result.is_self_contained(analysis.night)
  claim if span.to == span.from + 1 { are_uncuttable(analysis.night, result.frames) }

  frames = units.frames_in(analysis.night, span)
  lines = with_setup(steps_for(analysis, frames))
  CalibrationBlock { kind: units.kind, units: span, frames, lines }
}

pub fn CalibrationBlock.frame_count(self) -> Int { @frames.values().sum() }

fn steps_for(analysis: Analysis, frames: Frames) -> List<Step> {
  proved require are_calibrations_of(analysis.night, frames)
  claim exposures_of(result).size == 0
  claim result == portions(analysis.night, frames, analysis.night.steps.size)

  night = analysis.night
  var to_copy = analysis.settling.waits_serving(night.steps, frames.keys())
  to_copy.extend(frames.keys())
  indexes = to_copy.keys().sorted()
  prove every index: Size {
    to_copy.has(index) == (portion(night, frames, index) is not none)
  }

  prove every index: Size {
    indexes.has(index) == (portion(night, frames, index) is not none)
  }

  var steps = List<Step>()
  spec var next = 0
  for index in indexes {
    invariant steps == portions(night, frames, next)

    proof none_between(night, frames, next, index)
    steps.push(portion_of(night, frames, index))
    spec next = index + 1
  }

  proof none_between(night, frames, next, night.steps.size)
  steps
}

proof fn none_between(night: Night, frames: Frames, from: Int, to: Int) {
  require 0 <= from <= to
  require every index in from..to { portion(night, frames, index) is none }
  claim portions(night, frames, to) == portions(night, frames, from)
}

fn portion_of(night: Night, frames: Frames, index: Size) -> Step {
  claim if portion(night, frames, index) is some(wanted) { result == wanted }

  step = night.steps[index]
  :calibrate(kind, _) = step.action else return step
  Step { ..step, action: :calibrate(kind, frames[index]) }
}
