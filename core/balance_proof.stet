// Proves that a shortfall is real and lies within its bounds, for a place or for a sum of places.
// Here `traffic` is the number of items that really passed each counter in the period.

part of balance

pub spec fn net(terms: [Term], traffic: [Int]) -> Int {
  terms.sum(term => term.factor * (traffic.get(term.counter) else 0))
}

// Whether each counter's traffic is within the bounds that its readings set.
pub spec fn is_possible(traffic: [Int], all_series: [Series], period: Period) -> Bool {
  traffic.size == all_series.size and every counter in 0..all_series.size {
    all_series[counter].during(period).allows(traffic[counter])
  }
}

// Whether the traffic can come about with this many items lost and duplicated, each of any worth,
// and with any change in what's buffered.
pub spec fn Balance.explains(self, traffic: [Int], lost: Int, duplicated: Int) -> Bool {
  lost >= 0
    and duplicated >= 0
    and net(@terms, traffic) <= @capacity + lost * @largest - duplicated * @smallest
    and net(@terms, traffic) >= -@capacity + lost * @smallest - duplicated * @largest
}

pub spec fn is_multiple(product: [Term], terms: [Term], weight: Int) -> Bool {
  product.size == terms.size and every i in 0..terms.size {
    product[i].counter == terms[i].counter and product[i].factor == terms[i].factor * weight
  }
}

// However the readings came about, at least one item was lost, and no fewer than `at_least`. No
// more than `at_most` were lost, unless a duplication made up for some of them. The amounts are
// given part by part, so that their totals have no limit.
pub proof fn shortfall_is_real(
  balance: Balance,
  all_series: [Series],
  period: Period,
  traffic: [Int],
  lost: [Int],
  duplicated: [Int],
) {
  require is_possible(traffic, all_series, period),
    balance.explains(traffic, lost.sum(), duplicated.sum())

  claim if balance.shortfall(all_series, period) is some(size) {
    1 <= size.at_least <= lost.sum()
      and if size.at_most is some(most) and duplicated.sum() == 0 { lost.sum() <= most }
  }
}

// The upper bound holds for a period that shows no loss too.
pub proof fn most_lost_holds(
  balance: Balance,
  all_series: [Series],
  period: Period,
  traffic: [Int],
  lost: Int,
) {
  require is_possible(traffic, all_series, period), balance.explains(traffic, lost, 0)

  claim if balance.most_lost(all_series, period) is some(most) { lost <= most }
}

pub proof fn reversing_swaps_the_faults(
  balance: Balance,
  traffic: [Int],
  lost: Int,
  duplicated: Int,
) {
  require balance.explains(traffic, lost, duplicated)

  claim balance.reversed().explains(traffic, duplicated, lost)
}

pub proof fn scaling_keeps_the_faults(
  balance: Balance,
  weight: Worth,
  traffic: [Int],
  lost: Int,
  duplicated: Int,
) {
  require balance.explains(traffic, lost, duplicated)

  claim if balance.scaled(weight) is some(scaled) { scaled.explains(traffic, lost, duplicated) }

  net_of_multiple(times(balance.terms, weight), balance.terms, weight, traffic)
}

// What a group lost or duplicated is the total of what its parts did.
pub proof fn summing_adds_the_faults(
  parts: [Balance],
  traffic: [Int],
  lost: [Int],
  duplicated: [Int],
) {
  require parts.size > 0, lost.size == parts.size, duplicated.size == parts.size
  require every i in 0..parts.size { parts[i].explains(traffic, lost[i], duplicated[i]) }

  claim Balance.sum(parts).explains(traffic, lost.sum(), duplicated.sum())

  whole = Balance.sum(parts)
  faults_add_up(parts, traffic, lost, duplicated, whole.smallest, whole.largest)
}

proof fn faults_add_up(
  parts: [Balance],
  traffic: [Int],
  lost: [Int],
  duplicated: [Int],
  smallest: Int,
  largest: Int,
) {
  require lost.size == parts.size, duplicated.size == parts.size
  require every i in 0..parts.size { parts[i].explains(traffic, lost[i], duplicated[i]) }
  require every part in parts { smallest <= part.smallest and part.largest <= largest }

  spec total = parts.sum(part => net(part.terms, traffic))
  spec capacity = parts.sum(part => part.capacity)

  claim lost.sum() >= 0 and duplicated.sum() >= 0
  claim total <= capacity + lost.sum() * largest - duplicated.sum() * smallest
  claim total >= -capacity + lost.sum() * smallest - duplicated.sum() * largest

  if parts.size > 0 {
    last = parts.size - 1
    faults_add_up(parts[..last], traffic, lost[..last], duplicated[..last], smallest, largest)
  }
}

proof fn net_of_multiple(product: [Term], terms: [Term], weight: Int, traffic: [Int]) {
  require is_multiple(product, terms, weight)

  claim net(product, traffic) == weight * net(terms, traffic)

  if terms.size > 0 {
    net_of_multiple(product[..terms.size - 1], terms[..terms.size - 1], weight, traffic)
  }
}
