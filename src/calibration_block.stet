// Builds a self-contained block of shared calibrations.
import ./block { with_setup }
import ./night { Span, Step }
import ./script { Kind, Line }
import ./settling { Settling }
import ./units { Frames, Units }

pub type CalibrationBlock {
  pub readonly kind: Kind,
  pub readonly units: Span,
  pub readonly frames: Frames,
  pub readonly lines: List<Line>,
}

pub fn CalibrationBlock.new(
  steps: [Step],
  settling: Settling,
  units: Units,
  span: Span,
) -> CalibrationBlock {
  frames = units.frames_in(steps, span)
  lines = with_setup(steps_for(steps, settling, frames))
  CalibrationBlock { kind: units.kind, units: span, frames, lines }
}

pub fn CalibrationBlock.frame_count(self) -> Int { @frames.values().sum() }

fn steps_for(steps: [Step], settling: Settling, frames: Frames) -> List<Step> {
  var needed = settling.needed_by(steps, frames.keys())
  needed.extend(frames.keys())
  needed.keys().sorted().map(index => portion_of(steps, frames, index))
}

fn portion_of(steps: [Step], frames: Frames, index: Size) -> Step {
  step = steps[index]
  :calibrate(kind, _) = step.action else return step
  Step { ..step, action: :calibrate(kind, frames[index]) }
}
