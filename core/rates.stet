// Checks the top rates in a description, and gives each to its counter's series.

import ./allowances { Rate }
import ./description { Counter, TopRate }
import ./layout { Layout }
import ./problem { Problem }
import ./series { Series }

pub fn check_rates(layout: Layout, rates: [TopRate]) fails Problem {
  var rated = Set<Counter>()
  for rate in rates {
    counter = rate.counter
    if layout.position_of(counter) is none { fail :unknown_counter(counter) }
    if not rated.add(counter) { fail :repeated_rate(counter) }
    if rate.items < 1 or rate.per <= 0s or rate.burst < 0 { fail :invalid_rate(counter) }
  }
}

// The rates have to have been checked.
pub fn apply_rates(edit readings: List<Series>, layout: Layout, rates: [TopRate]) {
  for top in rates {
    position = layout.position_of(top.counter) else panic("the pipeline has the counter")
    readings[position].limit_to(Rate { items: top.items, per: top.per, burst: top.burst })
  }
}
