// Finds the periods in which a balance falls short, in one pass over its readings.
//
// A period starts and ends at a reading of one of the balance's counters. The pass takes each such
// moment as an end, and keeps a score for every earlier moment as a start. A score is the least
// that the balance's terms can add up to from that start to the current end.

part periods_summed, periods_rated

import ./allowances { Rate, Step }
import ./balance { Balance, Term }
import ./even_flow { holds_with_even_flow }
import ./scores { Scores }
import ./series { Count, Period, Point, Series }

// What a step between two readings does to the scores, once the end reaches the moment `due`. It
// adds `amount` for the starts up to `last_start`, or rules them out if the amount is none.
data Change { due: Size, last_start: Size, amount: i128? }

// A grown period, by the positions of its moments. `reach` is the length of the shortest period
// that showed the loss, which is how closely the readings can place it.
data Grown { start: Size, end: Size, excess: i128, reach: Duration }

// Periods that each show a loss, in order.
pub data ShortPeriods {
  // Any period that shows a loss holds one of these. They may overlap.
  shortest: List<Period> = [],

  // Any period that shows a loss overlaps one of these, and they don't overlap each other. Each
  // begins as a shortest one, and grows for as long as it finds more within its reach. A steady
  // leak can still make many, which incidents.stet joins.
  grown: List<Period> = [],
}

pub fn short_periods(balance: Balance, all_series: [Series]) -> ShortPeriods {
  if balance.has_way_out(all_series) { return ShortPeriods {} }

  moments = reading_moments(balance.terms, all_series)
  rated = rated_terms(balance.terms, all_series, moments)
  if not rated.is_empty() and holds_with_even_flow(balance, all_series, moments) {
    return ShortPeriods {}
  }

  searched(balance, moments, changes_of(balance.terms, all_series, moments), rated)
}

fn searched(
  balance: Balance,
  moments: [Moment],
  take changes: List<Change>,
  take rated: List<RatedTerm>,
) -> ShortPeriods {
  changes.sort_by_int(change => change.due)
  var search = Search { moments, capacity: balance.capacity, scores: Scores(moments.size) }
  if rated.is_empty() {
    for i, change in changes {
      search.apply(change)
      if changes.get(i + 1)?.due != change.due {
        search.try_end(change.due, search.scores.last_above(balance.capacity))
      }
    }
  } else {
    search.try_every_end(changes, rated)
  }

  grown = search.grown.map(each => Period { from: moments[each.start], to: moments[each.end] })
  ShortPeriods { shortest: search.shortest, grown }
}

// The moments of the terms' readings and any `others`, in order.
pub fn reading_moments(terms: [Term], all_series: [Series], others: [Moment] = []) -> List<Moment> {
  var moments = copy others
  for term in terms {
    for point in all_series[term.counter].points { moments.push(point.at) }
  }

  moments.sort_by_int(moment => moment.micros())
  moments.dedup()
  moments
}

// An inflow's step counts for a period that holds all of it. An outflow's step counts against a
// period that holds any of it. This leaves out the counters that have top rates.
fn changes_of(terms: [Term], all_series: [Series], moments: [Moment]) -> List<Change> {
  var changes = List<Change>()
  for term in terms {
    if all_series[term.counter].rate is not none { continue }
    points = all_series[term.counter].points
    positions = points.map(point => moments.partition_point(moment => moment < point.at))
    for i in 1..points.size {
      amount = i128(term.factor) * (points[i].counted - points[i - 1].counted)
      changes.push(
        if term.factor > 0 {
          Change { due: positions[i], last_start: positions[i - 1], amount }
        } else {
          is_exact = points[i].breaks == points[i - 1].breaks
          outflow(positions[i - 1], positions[i], if is_exact { amount } else { none })
        }
      )
    }

    // Any amount may have left before an outflow's first reading, or after its last.
    if term.factor < 0 {
      (first, last) = (positions[0], positions[positions.size - 1])
      if first > 0 { changes.push(outflow(0, first, none)) }
      if last < moments.size - 1 { changes.push(outflow(last, moments.size - 1, none)) }
    }
  }

  changes
}

fn outflow(from: Size, to: Size, amount: i128?) -> Change {
  Change { due: from + 1, last_start: to - 1, amount }
}

type Search {
  moments: [Moment],
  capacity: i128,
  scores: Scores,

  // An earlier start would take in an outflow that has no upper limit.
  first_start: Size = 0,

  // Counters with top rates add to the starts from here on together, once for each end.
  first_recent: Size = 0,
  shortest: List<Period> = [],
  grown: List<Grown> = [],
}

fn Search.apply(edit self, change: Change) {
  if change.amount is some(amount) {
    if amount != 0 { @scores.add_up_to(change.last_start, amount) }
  } else {
    @first_start = max(@first_start, change.last_start + 1)
  }
}

// By how much the period from `start` to the current end exceeds what the buffers can explain.
fn Search.excess(self, start: Size) -> i128 { @scores.get(start) - @capacity }

// `latest` is the last start whose score is above the capacity.
inline fn Search.try_end(edit self, end: Size, latest: Size?) {
  if latest is some(start)
      and start >= @first_start
      and @shortest.last_items(1).all(last => last.from < @moments[start]) {
    @shortest.push(Period { from: @moments[start], to: @moments[end] })
  }

  earliest = max(@first_start, @grown.last()?.end else 0)
  if latest is some(start) and start >= earliest {
    if not @extend_last(start, end, @excess(start)) {
      @grown.push(@grown_back(start, end, earliest))
    }
  } else {
    _ = @extend_last(end - 1, end, 1)
  }
}

// Extends the last period to `end`, if `from` is within its reach and it gains at least `gain`.
fn Search.extend_last(edit self, from: Size, end: Size, gain: i128) -> Bool {
  last = @grown.last() else return false
  if last.start < @first_start or @moments[from] - @moments[last.end] >= last.reach { return false }
  excess = @excess(last.start)
  if excess < last.excess + gain { return false }
  @grown[@grown.size - 1] = Grown { ..last, end, excess }
  true
}

// Moves a new period's start back for as long as that shows more within its reach.
fn Search.grown_back(self, start: Size, end: Size, earliest: Size) -> Grown {
  var best = Grown { start, end, excess: @excess(start), reach: @moments[end] - @moments[start] }
  for earlier in reverse earliest..start {
    if @moments[best.start] - @moments[earlier + 1] >= best.reach { break }
    excess = @excess(earlier)
    if excess > best.excess { best = Grown { ..best, start: earlier, excess } }
  }

  best
}
