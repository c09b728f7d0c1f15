// Phrases that the report and the blocks' comments share.
import ./needs { Runs }
import ./night { Span }

// Writes H:MM:SS, with a fraction only if there is one.
pub fn duration_text(duration: Duration) -> Text {
  sign = if duration < 0s { "-" } else { "" }
  ms = duration.abs().ms()
  seconds = "{(ms / 1000 % 60).zero_pad(2)}.{(ms % 1000).zero_pad(3)}".without_trailing_zeros()
  "{sign}{ms / 3_600_000}:{(ms / 60_000 % 60).zero_pad(2)}:{seconds}"
}

expect duration_text(0s) == "0:00:00"
expect duration_text(25h + 10m + 20s) == "25:10:20"
expect duration_text(-50ms) == "-0:00:00.05"

pub fn numbers_text(exposures: Span) -> Text {
  if exposures.size() == 1 { "{exposures.to}" } else { "{exposures.from + 1}-{exposures.to}" }
}

pub fn exposures_text(exposures: Span) -> Text {
  noun = if exposures.size() == 1 { "exposure" } else { "exposures" }
  "{noun} {numbers_text(exposures)}"
}

expect exposures_text(Span { from: 0, to: 1 }) == "exposure 1"
expect exposures_text(Span { from: 3, to: 6 }) == "exposures 4-6"

pub fn calibration_name(index: Int) -> Text { "C{index + 1}" }

pub fn needs_text(needs: Runs) -> Text {
  if needs.is_empty() { "none" } else { needs.spans.map(run_text).join(", ") }
}

fn run_text(blocks: Span) -> Text {
  first = calibration_name(blocks.from)
  if blocks.size() == 1 { first } else { "{first}-{calibration_name(blocks.to - 1)}" }
}

test "needs are listed in order, with their runs joined" {
  spans = [(5, 6), (1, 2), (0, 3), (3, 4)].map(((from, to)) => Span { from, to })
  expect needs_text(Runs(spans)) == "C1-C4, C6"
  expect needs_text(Runs([])) == "none"
}
