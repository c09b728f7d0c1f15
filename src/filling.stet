// Finds how much fits in a block, of either sort.

type Stride = Int where it >= 1

// Grows a block from position `from` until it reaches `end`, or the next permitted cut would get it
// withheld. If even the shortest block isn't ready, that one is returned. `block_reaching` builds
// the shortest block from `from` that gets as far as a position.
pub fn longest_block<B>(
  from: Int,
  end: Int,
  block_reaching: fn(Int) -> B,
  end_of: fn(B) -> Int,
  is_ready: fn(B) -> Bool,
) -> B {
  var best = block_reaching(from + 1), stride: Stride = 1
  if not is_ready(best) { return best }

  // Each candidate is built and timed whole, so the stride doubles and halves to keep them few.
  while end_of(best) < end {
    longer = block_reaching(min(end_of(best) + stride, end))
    if is_ready(longer) {
      best = longer
      stride *= 2
    } else if stride > 1 {
      stride /= 2
    } else {
      break  // Even the very next cut is too far.
    }
  }

  best
}
