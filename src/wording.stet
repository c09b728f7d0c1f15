// Phrases that the report and the blocks' comments share.
import ./night { Span }

// Writes H:MM:SS, with a fraction only if there is one.
pub fn duration_text(duration: Duration) -> Text {
  sign = if duration < 0s { "-" } else { "" }
  ms = duration.abs().ms()
  seconds = "{(ms / 1000 % 60).zero_pad(2)}.{(ms % 1000).zero_pad(3)}".without_trailing_zeros()
  "{sign}{ms / 3_600_000}:{(ms / 60_000 % 60).zero_pad(2)}:{seconds}"
}

expect duration_text(0s) == "0:00:00"
expect duration_text(25h + 10m + 20s) == "25:10:20"
expect duration_text(-50ms) == "-0:00:00.05"

pub fn numbers_text(exposures: Span) -> Text {
  if exposures.size() == 1 { "{exposures.to}" } else { "{exposures.from + 1}-{exposures.to}" }
}

pub fn exposures_text(exposures: Span) -> Text {
  noun = if exposures.size() == 1 { "exposure" } else { "exposures" }
  "{noun} {numbers_text(exposures)}"
}

expect exposures_text(Span { from: 0, to: 1 }) == "exposure 1"
expect exposures_text(Span { from: 3, to: 6 }) == "exposures 4-6"
