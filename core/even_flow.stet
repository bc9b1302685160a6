// The search by top rates takes each counter at every other's readings, which is slow for a wide
// group. Most groups show nothing, and this can often tell so in one pass.

import ./balance { Balance, Term }
import ./series { Count, Series }

// Amounts have this many bits after the point, which leaves room in an i128 for totals below 2^80.
const fraction_bits = 40

// Whether the balance holds from any of the moments to any other, if in each step the least came in
// and the most went out, at an even pace. That's within every counter's bounds, so no period can
// then show a loss. The moments have to be in order, and include all of the balance's readings.
pub fn holds_with_even_flow(balance: Balance, readings: [Series], moments: [Moment]) -> Bool {
  (first, last) = (moments[0], moments[moments.size - 1])
  var turns = List.filled(moments.size, i128(0)), total: i128 = 0, margin: i128 = 0
  for term in balance.terms {
    series = readings[term.counter]
    var from = first, slope: i128 = 0
    for step in 0..=series.points.size {
      to = series.points.get(step)?.at else last
      if from == to { continue }
      amount = i128(term.factor) * items_in(step, to - from, term, series)
      total += amount.abs()
      if total >= 1 << 80 { return false }

      onward = (amount << fraction_bits) / (to - from).micros()
      turns[moments.partition_point(moment => moment < from)] += onward - slope
      (from, slope) = (to, onward)
    }

    // A whole step's allowance was rounded up, so an even pace can be up to an item beyond that of
    // a part, at each end of a period. The slopes are rounded too.
    margin += ((2 * i128(term.factor).abs()) << fraction_bits) + (last - first).micros()
  }

  var pace: i128 = 0, rise: i128 = 0
  for i in 1..moments.size {
    pace += turns[i - 1]
    rise = max(rise + pace * (moments[i] - moments[i - 1]).micros(), 0)
    if (rise + margin) >> fraction_bits > balance.capacity { return false }
  }

  true
}

// Any amount will do for an outflow that has no upper limit.
fn items_in(number: Size, length: Duration, term: Term, series: Series) -> Int {
  step = series.step_at(number)
  if term.factor > 0 or step.is_exact { return step.known }
  rate = series.rate else return Int.max_value()
  Count.of(rate.allowance(length)) else Int.max_value()
}
