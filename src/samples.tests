// Scripts for the tests of several modules.
import ./night { Night }
import ./script { Line }
import ./syntax

// With this in front, a test's own lines start at line 6.
pub const preamble = "point A 01:00:00 -30:00:00; filter V; binning 1x1; readout slow; exptime 100"

// Tests write a script on one line, with semicolons between its commands.
pub fn script_text(commands: Str) -> Text { commands.replace("; ", "\n") }

pub fn lines_of(commands: Str) -> List<Line> { syntax.read_script(script_text(commands)) }

pub fn night_of(commands: Str) -> Night { Night(lines_of(commands)) }
