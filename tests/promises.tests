// Draws top rates that a counter's real traffic keeps, often with nothing to spare.

import random { Rng }
import reconciler { Counter, TopRate }

// `totals` has how many items had really passed the counter, at each time that any counter is read,
// in order. One counter in five gets no rate.
pub fn draw_rate(edit rng: Rng, counter: Counter, totals: [(Moment, Int)]) -> TopRate? {
  if rng.below(5) == 0 { return none }
  (first, last) = (totals[0], totals[totals.size - 1])
  per = (1 + rng.below(3)) * 1s
  percent = [100, 101, 120, 200, 1000][rng.below(5)]
  items = 1 + (last.1 - first.1) * percent * per.ms() / (100 * (last.0 - first.0).ms())

  // A bucket that drains at the rate has to hold the burst. This is in items times milliseconds.
  var level = 0, highest = 0
  for i in 1..totals.size {
    came = (totals[i].1 - totals[i - 1].1) * per.ms()
    level = max(level + came - items * (totals[i].0 - totals[i - 1].0).ms(), 0)
    highest = max(highest, level)
  }

  TopRate { counter, items, per, burst: highest / per.ms() }
}
