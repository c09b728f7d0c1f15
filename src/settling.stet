// The waits that let the telescope settle after a slew or an offset.
// Steps are named by their indexes.
import ./night { Step, is_frame }

// A longer wait is there for something else, such as a target that has yet to rise.
const longest_settling_wait = 120s

// A line that sets the pointing, by its steps' `points_before`, or one that sets the offset, by
// their `moves_before`. A `point` line is both, since it clears the offset. But its `offset` move
// never has a wait: any that could settle it settles the `point` move too, which is tried first.
type Move = point(Int) | offset(Int)

// The step comes after the move's line, and before the next one that undoes it.
spec fn is_under(step: Step, move: Move) -> Bool {
  match move {
    :point(number) => number > 0 and step.points_before == number
    :offset(number) => number > 0 and step.moves_before == number
  }
}

// The step is a short wait that follows the move, with no frame between them.
spec fn is_short_wait_after(steps: [Step], index: Int, move: Move) -> Bool {
  step = steps.get(index) else return false
  step.action is :wait(duration)
    and duration <= 120s
    and is_under(step, move)
    and every earlier in 0..index {
      if is_under(steps[earlier], move) { not is_frame(steps[earlier]) }
    }
}

// The move that the step is a settling wait of. If it could be either, it's the `point` move.
spec fn settled_move(steps: [Step], index: Int) -> Move? {
  step = try steps.get(index)
  point = Move.point(step.points_before)
  offset = Move.offset(step.moves_before)
  if is_short_wait_after(steps, index, point) { return point }
  if is_short_wait_after(steps, index, offset) { offset } else { none }
}

pub spec fn is_settling(steps: [Step], index: Int) -> Bool {
  settled_move(steps, index) is not none
}

// The wait serves the frame: it's a settling wait of the frame's `point` or `offset` line.
pub spec fn settles(steps: [Step], wait: Int, frame: Step) -> Bool {
  sees_light(frame) and settled_move(steps, wait) is some(move) and is_under(frame, move)
}

// The step is a settling wait, and its line has a frame that it serves.
pub spec fn serves_any(steps: [Step], wait: Int) -> Bool {
  any frame in steps { settles(steps, wait, frame) }
}

spec fn sees_light(frame: Step) -> Bool {
  frame.action is :expose(_) | :calibrate(:flat | :arc | :standard, _)
}

pub type Settling {
  waits: Map<Move, List<Size>>,  // those of each line that has any
  all: Set<Size>,                // those of every line
  serving: Set<Size>,            // those that serve any frame
}

pub spec fn Settling.is_for(self, steps: [Step]) -> Bool {
  opaque
  are_waits_of(steps, steps.size, @waits)
    and (every wait: Size { @all.has(wait) == is_settling(steps, wait) })
    and every wait: Size { @serving.has(wait) == serves_any(steps, wait) }
}

spec fn are_waits_of(steps: [Step], end: Int, waits: Map<Move, List<Size>>) -> Bool {
  every move: Move {
    every index: Size {
      (waits.get(move) is some(listed) and listed.has(index))
        == (index < end and settled_move(steps, index) == move)
    }
  }
}

pub fn Settling.new(steps: [Step]) -> Settling {
  claim result.is_for(steps)

  var waits = Map<Move, List<Size>>(), all = Set<Size>(), with_frames = Set<Move>()
  for index, step in steps {
    invariant are_waits_of(steps, index, waits)
    invariant every wait: Size { all.has(wait) == (wait < index and is_settling(steps, wait)) }
    invariant every move: Move {
      with_frames.has(move)
        == any earlier in 0..index { is_under(steps[earlier], move) and is_frame(steps[earlier]) }
    }

    if step.action.takes_frames() { with_frames.extend(moves_of(step)) }
    :wait(duration) = step.action else continue
    if duration > longest_settling_wait { continue }
    if moves_of(step).first_where(move => not with_frames.has(move)) is some(move) {
      waits.get_or_insert(move, []).push(index)
      all.add(index)
    }
  }

  Settling {
    serving: waits_for(steps, waits, List.filled_by(steps.size, index => index)),
    waits,
    all,
  }
}

// Returns the moves that put the telescope where it is for this step, the `point` move first.
fn moves_of(step: Step) -> List<Move> {
  claim every move: Move { result.has(move) == is_under(step, move) }

  var moves = List<Move>()
  if step.points_before > 0 { moves.push(:point(step.points_before)) }
  if step.moves_before > 0 { moves.push(:offset(step.moves_before)) }
  moves
}

pub fn Settling.has(self, step: Size) -> Bool { @all.has(step) }

pub fn Settling.is_serving(self, step: Size) -> Bool { @serving.has(step) }

// Returns the settling waits that serve any of the taken steps.
pub fn Settling.waits_serving(self, steps: [Step], taken: [Size]) -> Set<Size> {
  proved require @is_for(steps)
  claim every wait: Size {
    result.has(wait) == any index in taken {
      steps.get(index) is some(frame) and settles(steps, wait, frame)
    }
  }

  waits_for(steps, @waits, taken)
}

fn waits_for(steps: [Step], waits: Map<Move, List<Size>>, taken: [Size]) -> Set<Size> {
  proved require are_waits_of(steps, steps.size, waits)
  claim every wait: Size {
    result.has(wait) == any index in taken {
      steps.get(index) is some(frame) and settles(steps, wait, frame)
    }
  }

  // The shutter stays closed for a bias or a dark, so the telescope needn't be still.
  var moves = Set<Move>(), serving = Set<Size>()
  for done, index in taken {
    invariant every move: Move {
      moves.has(move) == any earlier in taken[..done] {
        steps.get(earlier) is some(frame) and sees_light(frame) and is_under(frame, move)
      }
    }

    if steps[index].action is :expose(_) | :calibrate(:flat | :arc | :standard, _) {
      moves.extend(moves_of(steps[index]))
    }
  }

  for move in moves {
    invariant every wait: Size {
      serving.has(wait)
        == (settled_move(steps, wait) is some(its) and moves.has(its) and not _rest.has(its))
    }

    if waits.get(move) is some(listed) { serving.extend(listed) }
  }

  serving
}
