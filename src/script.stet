// The commands of a script. A block is a short script in the same language.
import ./settings { Change }

// A script covers one night, so none of its lines lasts longer than a day.
pub const day = 24h

// A day holds this many frames of a millisecond, which is the shortest exposure time.
pub type Count = Int where 1 <= it <= 86_400_000

pub type Action = | expose(Count)
pub type Command = set(Change) | act(Action)
pub data Line { number: Int, command: Command }

// Something wrong with a line of an input file.
pub data Mistake { line: Int, message: Text }
