// Scripts for the tests of several modules.
import ./night { Night }
import ./script { Line }
import ./syntax

pub const point_a = "point A 01:00:00 -30:00:00"
pub const point_b = "point B 02:00:00 -30:00:00"

// This makes every setting. With it in front, a test's own lines start at line 6.
pub fn preamble_with(exptime: Int) -> Text {
  "{point_a}; filter V; binning 1x1; readout slow; exptime {exptime}"
}

pub const preamble = preamble_with(exptime: 100)

// Unicode's category Zs, and then the three spaces that have no width.
pub const spaces = " \u{a0}\u{1680}\u{2000}\u{2001}\u{2002}\u{2003}\u{2004}\u{2005}\u{2006}\u{2007}"
  + "\u{2008}\u{2009}\u{200a}\u{202f}\u{205f}\u{3000}\u{200b}\u{2060}\u{feff}"

// Tests write a script on one line, with semicolons between its commands.
pub fn script_text(commands: Str) -> Text { commands.replace("; ", "\n") }

pub fn lines_of(commands: Str) -> List<Line> { syntax.read_script(script_text(commands)) }

// Spells out a block's lines in the same way.
pub fn commands_of(lines: [Line]) -> Text {
  lines.map(line => syntax.command_text(line.command)).join("; ")
}

pub fn night_of(commands: Str) -> Night { Night(lines_of(commands)) }
