// Searches the lanes at a wide merge without reading their tail's counters again for each.

import ./balance { Balance, Term }
import ./even_flow { CommonFlow }
import ./incidents { Law }
import ./lanes { Lane }
import ./periods { CounterSum, reading_moments }
import ./series { Series }

// Sharing costs about as much as searching two counters does.
const fewest_shared = 3

// What has been worked out for the latest tail's counted terms. Lanes that share those come one
// after another, and keeping this for every tail could take far more memory than the readings do.
pub type Sharing {
  // The first and last readings of all.
  ends: List<Moment>,
  terms: List<Term> = [],
  flow: CommonFlow? = none,
  sum: CounterSum? = none,
}

pub fn Sharing.new(all_series: [Series]) -> Sharing {
  moments = all_series
    .flat_map(series => series.points.first_items(1) + series.points.last_items(1))
    .map(point => point.at)
    .sorted()
  Sharing { ends: moments.first_items(1) + moments.last_items(1) }
}

// The law by which to search a lane, or none if it's seen at once to show nothing.
pub fn Sharing.law_of(edit self, lane: Lane, all_series: [Series]) -> Law? {
  (own, crossed, terms) = (lane.law.balance, lane.law.crossed, lane.tail.counted)
  if own.has_way_out(all_series) { return none }
  if terms.size < fewest_shared { return Law { balance: whole_balance(lane) } }

  if terms != @terms {
    @terms = terms
    @flow = CommonFlow.of(terms, all_series, reading_moments(terms, all_series, @ends))
    @sum = none
  }

  if @flow is some(flow)
      and flow.holds_with(
        own,
        crossed,
        all_series,
        reading_moments(own.terms + crossed, all_series),
      ) {
    return none
  }

  has_rates = (own.terms + terms).any(term => all_series[term.counter].rate is not none)
  if has_rates or terms.all(term => term.factor > 0) { return Law { balance: whole_balance(lane) } }

  if @sum is none { @sum = CounterSum.of(terms, all_series) }
  Law { balance: own, sum: @sum?.without(crossed, all_series) }
}

// A lane's law with its tail's terms.
pub fn whole_balance(lane: Lane) -> Balance {
  common = lane.tail.counted.filter(term => not lane.law.crossed.has(term))
  Balance { ..lane.law.balance, terms: lane.law.balance.terms + common }
}
