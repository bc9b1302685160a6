// The conservation law of a place: what came in, less what went out, is what its buffer gained.

part balance_proof

import ./series { Period, Series }

// Ratios are fractions, so a balance is kept in a unit small enough that each of its items is worth
// a whole number. This limit leaves room in an i128 for millions of counters at their largest.
pub type Worth = Int where 1 <= it <= 1 << 40

pub fn multiplied(worth: Worth, by: Int) -> Worth? { Worth.of(try worth.checked_mul(by)) }

// `factor` is the worth of each item that passes the counter, and is negative for an outflow.
pub data Term { counter: Size, factor: Int }

// If nothing is lost or duplicated, the terms add up to within `capacity` of zero over any period.
// An item in the place is worth from `smallest` to `largest`, depending on how often it was copied.
pub data Balance { terms: List<Term>, capacity: i128, smallest: Worth = 1, largest: Worth = 1 }
  where capacity >= 0, smallest <= largest

// How many items are missing. `at_most` is none if the readings set no upper limit.
pub data Shortfall { at_least: i128, at_most: i128? }

// The balance whose losses are this one's duplications.
pub fn Balance.reversed(self) -> Balance { Balance { ..self, terms: times(@terms, -1) } }

fn times(terms: [Term], weight: Int) -> List<Term> {
  claim is_multiple(result, terms, weight)

  terms.map(term => Term { ..term, factor: term.factor * weight })
}

// The same law in a smaller unit. Returns none if an item's worth would be too large.
pub fn Balance.scaled(self, weight: Worth) -> Balance? {
  largest = try Worth.of(try @largest.checked_mul(weight))
  Balance {
    terms: times(@terms, weight),
    capacity: @capacity * weight,
    smallest: @smallest * weight,
    largest,
  }
}

// The law of several places together, with one term for each counter that doesn't cancel out.
pub fn Balance.sum(parts: [Balance]) -> Balance {
  require not parts.is_empty()

  claim result.capacity == parts.sum(part => part.capacity)
  claim every part in parts {
    result.smallest <= part.smallest and part.largest <= result.largest
  }

  claim every traffic: [Int] {
    net(result.terms, traffic) == parts.sum(part => net(part.terms, traffic))
  }

  var terms = List<Term>(), capacity: i128 = 0
  var smallest = parts[0].smallest, largest = parts[0].largest
  for i, part in parts {
    invariant every traffic: [Int] {
      net(terms, traffic) == parts[..i].sum(each => net(each.terms, traffic))
    }

    terms.extend(part.terms)
    capacity += part.capacity
    smallest = min(smallest, part.smallest)
    largest = max(largest, part.largest)
  }

  Balance { terms: collected(terms.sorted_by(term => term.counter)), capacity, smallest, largest }
}

// Adds up the terms of each counter, which have to be next to each other, and drops any zero.
fn collected(terms: [Term]) -> List<Term> {
  claim every traffic: [Int] { net(result, traffic) == net(terms, traffic) }

  var sums = List<Term>()
  for i, term in terms {
    invariant every traffic: [Int] { net(sums, traffic) == net(terms[..i], traffic) }

    var factor = term.factor
    if sums.last() is some(last) and last.counter == term.counter {
      factor += last.factor
      _ = sums.pop()
    }

    if factor != 0 { sums.push(Term { counter: term.counter, factor }) }
  }

  sums
}

// The loss that the readings show in a period, or none if they can be explained without one.
pub fn Balance.shortfall(self, all_series: [Series], period: Period) -> Shortfall? {
  least = try least_net(@terms, all_series, period)
  if least <= @capacity { return none }

  // The fewest were lost if the buffer filled up.
  Shortfall {
    at_least: items_worth(least - @capacity, @largest),
    at_most: @most_lost(all_series, period),
  }
}

// The same, if the law has other terms too, which add up to at least `others` and have no limit.
pub fn Balance.shortfall_beside(
  self,
  others: i128,
  all_series: [Series],
  period: Period,
) -> Shortfall? {
  excess = others + try least_net(@terms, all_series, period) - @capacity
  if excess <= 0 {
    none
  } else {
    Shortfall { at_least: items_worth(excess, @largest), at_most: none }
  }
}

// Any amount may have left by an outflow that nobody counted, so the law can show no loss.
pub fn Balance.has_way_out(self, all_series: [Series]) -> Bool {
  @terms.any(term => term.factor < 0 and not all_series[term.counter].is_counted())
}

// The upper bound for any period, whether or not it shows a loss, or none if the readings set none.
// It's a net amount, so a duplication can make it negative.
pub fn Balance.most_lost(self, all_series: [Series], period: Period) -> i128? {
  // The most were lost if the buffer drained.
  items_worth(@capacity - try least_net(times(@terms, -1), all_series, period), @smallest)
}

// The least that the terms can add up to, or none if an outflow has no upper limit.
fn least_net(terms: [Term], all_series: [Series], period: Period) -> i128? {
  claim if result is some(least) {
    every real: [Int] {
      if is_possible(real, all_series, period) { least <= net(terms, real) }
    }
  }

  var total: i128 = 0
  for term in terms {
    traffic = all_series[term.counter].during(period)
    items = if term.factor >= 0 { traffic.at_least } else { try traffic.at_most }
    total += i128(term.factor) * items
  }

  total
}

// How many items it takes to make up an amount.
fn items_worth(amount: i128, each_item: Worth) -> i128 {
  (amount + each_item - 1).floor_div(each_item)
}
