// Checks the top rates in a description.

import ./description { Counter, TopRate }
import ./layout { Layout }
import ./problem { Problem }

pub fn check_rates(layout: Layout, rates: [TopRate]) fails Problem {
  var rated = Set<Counter>()
  for rate in rates {
    counter = rate.counter
    if layout.position_of(counter) is none { fail :unknown_counter(counter) }
    if not rated.add(counter) { fail :repeated_rate(counter) }
    if rate.items < 1 or rate.per <= 0s or rate.burst < 0 { fail :invalid_rate(counter) }
  }
}
