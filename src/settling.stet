// The waits that let the telescope settle after a slew. Steps are named by their indexes.
import ./night { Step }

// A longer wait is there for something else, such as a target that has yet to rise.
const longest_settling_wait = 120s

// The step is a short wait after a `point` line, with no frame and no other `point` between them.
pub spec fn is_settling(steps: [Step], index: Int) -> Bool {
  step = steps.get(index) else return false
  step.action is :wait(duration)
    and duration <= 120s
    and step.points_before > 0
    and every earlier in 0..index {
      if steps[earlier].points_before == step.points_before {
        steps[earlier].action is not (:expose(_) | :calibrate(_, _))
      }
    }
}

// The wait is a settling wait of the frame's `point` line, and the frame is one that needs it.
pub spec fn settles(steps: [Step], wait: Int, frame: Step) -> Bool {
  sees_light(frame)
    and is_settling(steps, wait)
    and steps[wait].points_before == frame.points_before
}

// The step is a settling wait, and its `point` line has a frame that needs it.
pub spec fn serves_any(steps: [Step], wait: Int) -> Bool {
  any frame in steps { settles(steps, wait, frame) }
}

spec fn sees_light(frame: Step) -> Bool {
  frame.action is :expose(_) | :calibrate(:flat | :arc | :standard, _)
}

pub type Settling {
  waits: Map<Int, List<Size>>,  // those of each `point` line that has any, by their `points_before`
  serving: Set<Size>,           // those that serve any frame
}

pub spec fn Settling.is_for(self, steps: [Step]) -> Bool {
  opaque
  are_waits_of(steps, steps.size, @waits)
    and every wait: Size { @serving.has(wait) == serves_any(steps, wait) }
}

spec fn are_waits_of(steps: [Step], end: Int, waits: Map<Int, List<Size>>) -> Bool {
  every point: Int {
    every index: Size {
      (waits.get(point) is some(listed) and listed.has(index))
        == (index < end and is_settling(steps, index) and steps[index].points_before == point)
    }
  }
}

pub fn Settling.new(steps: [Step]) -> Settling {
  claim result.is_for(steps)

  var waits = Map<Int, List<Size>>(), points_with_frames = Set<Int>()
  for index, step in steps {
    invariant are_waits_of(steps, index, waits)
    invariant every point: Int {
      points_with_frames.has(point) == any earlier in 0..index {
        steps[earlier].points_before == point
          and steps[earlier].action is :expose(_) | :calibrate(_, _)
      }
    }

    point = step.points_before
    if step.action is :expose(_) | :calibrate(_, _) { points_with_frames.add(point) }
    :wait(duration) = step.action else continue
    if duration <= longest_settling_wait and point > 0 and not points_with_frames.has(point) {
      waits.get_or_insert(point, []).push(index)
    }
  }

  Settling { serving: waits_for(steps, waits, List.filled_by(steps.size, index => index)), waits }
}

pub fn Settling.is_serving(self, step: Size) -> Bool { @serving.has(step) }

// Returns the waits that a block needs if it takes these steps.
pub fn Settling.needed_by(self, steps: [Step], taken: [Size]) -> Set<Size> {
  proved require @is_for(steps)
  claim every wait: Size {
    result.has(wait) == any index in taken {
      steps.get(index) is some(frame) and settles(steps, wait, frame)
    }
  }

  waits_for(steps, @waits, taken)
}

fn waits_for(steps: [Step], waits: Map<Int, List<Size>>, taken: [Size]) -> Set<Size> {
  proved require are_waits_of(steps, steps.size, waits)
  claim every wait: Size {
    result.has(wait) == any index in taken {
      steps.get(index) is some(frame) and settles(steps, wait, frame)
    }
  }

  // The shutter stays closed for a bias or a dark, so the telescope needn't be still.
  var points = Set<Int>(), needed = Set<Size>()
  for done, index in taken {
    invariant every point: Int {
      points.has(point) == any earlier in taken[..done] {
        steps.get(earlier) is some(frame) and sees_light(frame) and frame.points_before == point
      }
    }

    if steps[index].action is :expose(_) | :calibrate(:flat | :arc | :standard, _) {
      points.add(steps[index].points_before)
    }
  }

  for point in points {
    invariant every wait: Size {
      needed.has(wait)
        == (is_settling(steps, wait)
          and points.has(steps[wait].points_before)
          and not _rest.has(steps[wait].points_before))
    }

    if waits.get(point) is some(listed) { needed.extend(listed) }
  }

  needed
}
