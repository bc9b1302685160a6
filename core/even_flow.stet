// The search by top rates takes each counter at every other's readings, which is slow for a wide
// group. Most groups show nothing, and this can often tell so in one pass. So do most lanes at a
// wide merge, and most of that pass is done once for all of them.

import ./balance { Balance, Term }
import ./series { Count, Series }

// Amounts have this many bits after the point, which leaves room in an i128 for totals below 2^80.
const fraction_bits = 40

// A common flow is passed over this many moments at a time, where it's only falling.
const stretch_size = 32

// How fast some terms add up from each moment to the next, if in each step the least came in and
// the most went out, at an even pace. That's within every counter's bounds, give or take the
// margin.
type EvenFlow { paces: List<i128>, margin: i128 }

// Whether the balance holds with an even flow from any of the moments to any other. No period can
// then show a loss. The moments have to be in order, and include all of the balance's readings.
pub fn holds_with_even_flow(balance: Balance, all_series: [Series], moments: [Moment]) -> Bool {
  flow = EvenFlow.of(balance.terms, [], all_series, moments) else return false
  var rise: i128 = 0
  for i in 1..moments.size {
    rise = max(rise + flow.paces[i - 1] * (moments[i] - moments[i - 1]).micros(), 0)
    if (rise + flow.margin) >> fraction_bits > balance.capacity { return false }
  }

  true
}

// The flow of the terms, less that of some others. Returns none if its amounts are too large.
fn EvenFlow.of(terms: [Term], less: [Term], all_series: [Series], moments: [Moment]) -> EvenFlow? {
  (first, last) = (moments[0], moments[moments.size - 1])
  var paces = List.filled(moments.size, i128(0)), total: i128 = 0, margin: i128 = 0
  for i, term in terms + less {
    series = all_series[term.counter]
    factor = i128(if i < terms.size { term.factor } else { -term.factor })
    var from = first, slope: i128 = 0, is_tight = false
    for step in 0..=series.points.size {
      to = series.points.get(step)?.at else last
      if from == to { continue }
      items = items_in(step, to - from, term, series)
      if series.rate is some(rate) and items >= rate.allowance(to - from) { is_tight = true }
      total += (factor * items).abs()
      if total >= 1 << 80 { return none }

      onward = ((factor * items) << fraction_bits) / (to - from).micros()
      paces[moments.partition_point(moment => moment < from)] += onward - slope
      (from, slope) = (to, onward)
    }

    // A whole step's allowance was rounded up, so if a step uses all of it, an even pace can be up
    // to an item beyond that of a part, at each end of a period. The slopes are rounded too.
    if is_tight { margin += (2 * factor.abs()) << fraction_bits }
    margin += (last - first).micros()
  }

  for i in 1..paces.size { paces[i] += paces[i - 1] }
  EvenFlow { paces, margin }
}

// Any amount will do for an outflow that has no upper limit. One that has a rate stays just short
// of its allowance, so as to need no margin.
fn items_in(number: Size, length: Duration, term: Term, series: Series) -> Int {
  step = series.step_at(number)
  if term.factor > 0 or step.is_exact { return step.known }
  rate = series.rate else return Int.max_value()
  Count.of(rate.allowance(length) - 1) else Int.max_value()
}

// The even flow of some terms that many balances have.
pub type CommonFlow { moments: List<Moment>, flow: EvenFlow, stretches: List<Stretch> }

data Stretch { rise: i128, steepest: i128 }

// The moments have to be in order, include all of the terms' readings, and span every balance's.
pub fn CommonFlow.of(
  terms: [Term],
  all_series: [Series],
  take moments: List<Moment>,
) -> CommonFlow? {
  flow = try EvenFlow.of(terms, [], all_series, moments)
  stretches = List.filled_by((moments.size - 1) / stretch_size, number => {
    var stretch = Stretch { rise: 0, steepest: flow.paces[number * stretch_size] }
    for i in number * stretch_size..(number + 1) * stretch_size {
      stretch.rise += flow.paces[i] * (moments[i + 1] - moments[i]).micros()
      stretch.steepest = max(stretch.steepest, flow.paces[i])
    }

    stretch
  })

  CommonFlow { moments, flow, stretches }
}

// Whether a balance holds with an even flow, if it also has the common terms but for the `crossed`.
// `moments` has to have the readings of its own terms and of those, in order.
pub fn CommonFlow.holds_with(
  self,
  balance: Balance,
  crossed: [Term],
  all_series: [Series],
  moments: [Moment],
) -> Bool {
  var times = @moments.first_items(1) + moments + @moments.last_items(1)
  times.dedup()
  own = EvenFlow.of(balance.terms, crossed, all_series, times) else return false
  var rise: i128 = 0, now = times[0], i = 0
  for k, until in times[1..] {
    while now < until {
      from = now
      if i % stretch_size == 0
          and now == @moments[i]
          and @stretches.get(i / stretch_size) is some(stretch)
          and @moments[i + stretch_size] <= until
          and stretch.steepest + own.paces[k] <= 0 {
        i += stretch_size
        now = @moments[i]
        rise += stretch.rise
      } else {
        now = min(@moments[i + 1], until)
        rise += @flow.paces[i] * (now - from).micros()
        if now == @moments[i + 1] { i += 1 }
      }

      rise = max(rise + own.paces[k] * (now - from).micros(), 0)
      if (rise + @flow.margin + own.margin) >> fraction_bits > balance.capacity { return false }
    }
  }

  true
}
