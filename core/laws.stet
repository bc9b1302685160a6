// The law by which a group or a lane is searched. Usually that's just a balance. But the lanes at a
// wide merge may have thousands of terms in common, so each of their laws keeps only its own terms,
// and a link to the rest. Only this module sees that, and every answer is for the whole law.

part laws_cache, laws_tail

import ./balance { Balance, Shortfall, Term, Worth }
import ./crossings { crossings }
import ./even_flow { CommonFlow }
import ./joining { exact_join }
import ./periods { CounterSum, ShortPeriods, reading_moments, short_periods }
import ./routes { Routes }
import ./series { Period, Series }

// With no link, `own` is the whole law. With one, it's all but the tail's counted terms.
pub type Law { own: Balance, link: Link? = none }

type Link {
  tail: Frozen<Tail>,

  // The tail's counted terms that cancel out of the law, since the lane leads through them.
  crossed: List<Term>,

  // The other counted terms, added up. This only saves time, and a `TailCache` fills it in.
  sum: CounterSum? = none,
}

pub fn Law.of(take balance: Balance) -> Law { Law { own: balance } }

// The whole law as one balance, which takes as long as copying all of its terms.
pub fn Law.balance(self) -> Balance {
  link = @link else return @own
  Balance { ..@own, terms: @own.terms + link.terms() }
}

fn Link.terms(self) -> List<Term> { @tail.counted.filter(term => not @crossed.has(term)) }

pub fn Law.short_periods(self, all_series: [Series]) -> ShortPeriods {
  link = @link else return short_periods(@own, all_series)
  sum = link.sum else return short_periods(@balance(), all_series)
  sum.short_periods(@own, all_series)
}

pub fn Law.shortfall(self, all_series: [Series], period: Period) -> Shortfall? {
  link = @link else return @own.shortfall(all_series, period)
  sum = link.sum else return @balance().shortfall(all_series, period)
  @own.shortfall_beside(try sum.least_net(period), all_series, period)
}

// A linked law has no upper bound, since any amount may have come by the merge's other connections.
pub fn Law.most_lost(self, all_series: [Series], period: Period) -> i128? {
  if @link is none { @own.most_lost(all_series, period) } else { none }
}

// Whether the series of each counter in the law passes the test.
pub fn Law.all_counters(self, all_series: [Series], test: fn(Series) -> Bool) -> Bool {
  if not @own.terms.all(term => test(all_series[term.counter])) { return false }
  link = @link else return true
  link.terms().all(term => test(all_series[term.counter]))
}

// A way out has no readings, so it's never among a link's terms.
pub fn Law.has_way_out(self, all_series: [Series]) -> Bool { @own.has_way_out(all_series) }

// Those of some counters that are inflows of the law. They all have to have readings.
pub fn Law.inflows_among(self, counters: [Size]) -> Set<Size> {
  own = Set.of(@own.terms.filter(term => term.factor > 0).map(term => term.counter))
  link = @link else return own.intersection(Set.of(counters))
  crossed = Set.of(link.crossed.map(term => term.counter))
  Set.of(counters.filter(counter => {
    own.has(counter) or (link.tail.takes_in(counter) and not crossed.has(counter))
  }))
}
