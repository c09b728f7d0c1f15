// The waits that let the telescope settle after a slew. Steps are named by their indexes.
import ./night { Step }

// The step is a short wait after a `point` line, with no frame and no other `point` between them.
pub spec fn is_settling(steps: [Step], index: Int) -> Bool {
  step = steps.get(index) else return false
  step.action is :wait(duration)
    and duration <= 120s
    and step.points_before > 0
    and every earlier in 0..index {
      if steps[earlier].points_before == step.points_before {
        steps[earlier].action is not (:expose(_) | :calibrate(_, _))
      }
    }
}

// The frame is one that light reaches, and the wait is a settling wait of its `point` line.
pub spec fn settles(steps: [Step], wait: Int, frame: Step) -> Bool {
  frame.action is :expose(_) | :calibrate(:flat | :arc | :standard, _)
    and is_settling(steps, wait)
    and steps[wait].points_before == frame.points_before
}
