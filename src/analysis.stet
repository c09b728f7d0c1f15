// A night, with all that's worked out about it before any block is built.
import ./calibrations { Calibrations }
import ./night { Night }
import ./script { Kind }
import ./settling { Settling }
import ./sharing { Sharing }

pub type Analysis {
  pub readonly night: Night,
  pub readonly calibrations: Calibrations,
  pub readonly settling: Settling,
  pub readonly sharing: Sharing,
}
  claim @calibrations.are_for(@night)
  claim @settling.is_for(@night.steps)
  claim @sharing.is_for(@night)

pub fn Analysis.new(take night: Night, shared_kinds: [Kind]) -> Analysis {
  calibrations = Calibrations(night)
  settling = Settling(night.steps)
  sharing = Sharing(night, shared_kinds)
  Analysis { night, calibrations, settling, sharing }
}
