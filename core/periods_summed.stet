// Many laws may have a long list of counters in common, as the lanes at a wide merge do. This adds
// those up once, so that each law is searched at the cost of its own readings. None of the counters
// may have a top rate.

part of periods

pub type CounterSum { inflows: List<Tally>, outflows: Frozen<Outflows> }

// The worth of all that some counters are known to have passed, by each of their readings. They can
// only be added up if they're read together, as one stage's counters usually are.
data Tally { moments: List<Moment>, totals: List<i128>, counters: Int = 0 }

// An outflow's step counts against a period that holds any of it, so the most that can have left is
// what had begun by the period's end, less what had ended by its start. Both are negative. For each
// end, an earlier start than the first would take in an outflow that has no upper limit.
type Outflows {
  moments: List<Moment>,
  begun: List<i128>,
  ended: List<i128>,
  first_starts: List<Size>,
}

// The terms' counters all have to have readings, and one has to be an outflow.
pub fn CounterSum.of(terms: [Term], all_series: [Series]) -> CounterSum {
  var tallies = Map<List<Moment>, Tally>()
  for term in terms.filter(each => each.factor > 0) {
    points = all_series[term.counter].points
    moments = moments_of(points)
    tallies
      .get_or_insert_by(moments, () => Tally { moments, totals: List.filled(moments.size, 0) })
      .add(points, term.factor)
  }

  CounterSum {
    inflows: tallies.values(),
    outflows: Frozen.of(Outflows(terms.filter(each => each.factor < 0), all_series)),
  }
}

// The same sum without some of its inflows.
pub fn CounterSum.without(self, terms: [Term], all_series: [Series]) -> CounterSum {
  var inflows = @inflows
  for term in terms {
    points = all_series[term.counter].points
    moments = moments_of(points)
    position = inflows.find_where(tally => tally.moments == moments) else panic("it's in the sum")
    inflows[position].add(points, -term.factor)
  }

  inflows.retain(tally => tally.counters > 0)
  CounterSum { inflows, outflows: @outflows }
}

fn moments_of(points: [Point]) -> List<Moment> { points.map(point => point.at) }

// A negative factor takes a counter out again.
fn Tally.add(edit self, points: [Point], factor: Int) {
  @counters += factor.sign()
  for i, point in points { @totals[i] += i128(factor) * point.counted }
}

fn Outflows.new(terms: [Term], all_series: [Series]) -> Outflows {
  moments = reading_moments(terms, all_series)
  var begun = List.filled(moments.size, i128(0)), ended = List.filled(moments.size, i128(0))
  var first_starts = List<Size>.filled(moments.size, 0)
  for Change { due, last_start, amount } in changes_of(terms, all_series, moments) {
    if amount is some(worth) {
      begun[due] += worth
      ended[last_start + 1] += worth
    } else {
      first_starts[due] = max(first_starts[due], last_start + 1)
    }
  }

  for i in 1..moments.size {
    begun[i] += begun[i - 1]
    ended[i] += ended[i - 1]
    first_starts[i] = max(first_starts[i], first_starts[i - 1])
  }

  Outflows { moments, begun, ended, first_starts }
}

// The position of the first moment from this one on, or of the last if they're all earlier.
fn Outflows.next(self, at: Moment) -> Size {
  min(@moments.partition_point(moment => moment < at), @moments.size - 1)
}

// The same, looking back.
fn Outflows.previous(self, at: Moment) -> Size {
  max(@moments.partition_point(moment => moment <= at) - 1, 0)
}

// Any amount may have left before the first reading, or after the last.
fn Outflows.first_start(self, end: Moment) -> Moment {
  next = @next(end)
  if @moments[next] < end { end } else { @moments[@first_starts[next]] }
}

// The least that its terms can add up to, or none if an outflow has no upper limit.
pub fn CounterSum.least_net(self, period: Period) -> i128? {
  left = @outflows
  if period.from < left.first_start(period.to) { return none }
  came = @inflows.sum(tally => {
    first = tally.moments.partition_point(moment => moment < period.from)
    last = tally.moments.partition_point(moment => moment <= period.to) - 1
    if first < last { tally.totals[last] - tally.totals[first] } else { 0 }
  })

  came + left.begun[left.next(period.to)] - left.ended[left.previous(period.from)]
}

// What `short_periods` would give, if the balance had the sum's terms too.
pub fn CounterSum.short_periods(self, balance: Balance, all_series: [Series]) -> ShortPeriods {
  if balance.has_way_out(all_series) { return ShortPeriods {} }

  moments = @moments_with(balance.terms, all_series)
  var changes = changes_of(balance.terms, all_series, moments) + @outflows.changes(moments)
  for tally in @inflows {
    positions = tally.moments.map(at => moments.partition_point(moment => moment < at))
    for i in 1..positions.size {
      amount = tally.totals[i] - tally.totals[i - 1]
      changes.push(Change { due: positions[i], last_start: positions[i - 1], amount })
    }
  }

  searched(balance, moments, changes, [])
}

// A period shows the most if it starts and ends at readings of inflows. Of the sum's others, only
// the nearest on each side matter, and only to how far a period grows.
fn CounterSum.moments_with(self, terms: [Term], all_series: [Series]) -> List<Moment> {
  left = @outflows.moments
  var moments = reading_moments(terms, all_series) + @inflows.flat_map(tally => tally.moments)
  for at in copy moments {
    before = left.partition_point(moment => moment < at)
    moments.extend(left[..before].last_items(1))
    moments.extend(left[before..].first_items(2))
  }

  moments.sort_by_int(moment => moment.micros())
  moments.dedup()
  moments
}

// What the outflows do to the scores, if periods can only start and end at these moments.
fn Outflows.changes(self, moments: [Moment]) -> List<Change> {
  var changes = List<Change>()
  for due in 1..moments.size {
    (start, end) = (moments[due - 1], moments[due])
    (ended, before) = (@ended[@previous(start)], @begun[@next(start)])

    // The newest start gets all that overlaps it, and the others only what has begun since.
    changes.push(Change { due, last_start: due - 1, amount: @begun[@next(end)] - ended })
    if due > 1 {
      changes.push(Change { due, last_start: due - 2, amount: ended - before })
    }

    first_start = @first_start(end)
    ruled_out = moments[..due].partition_point(moment => moment < first_start)
    if ruled_out > 0 {
      changes.push(Change { due, last_start: ruled_out - 1, amount: none })
    }
  }

  changes
}
