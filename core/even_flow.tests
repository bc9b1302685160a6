import random
import ./balance { Term }
import ./periods { reading_moments }
import ./samples { place, rated, read_at, seconds }

fn holds(balance: Balance, all_series: [Series]) -> Bool {
  moments = all_series.flat_map(series => series.points.map(point => point.at))
  holds_with_even_flow(balance, all_series, Set.of(moments).keys().sorted())
}

test "steady traffic that's read at different times holds, unless more is lost than can be buffered" {
  came = read_at([(0, 0), (10, 100), (20, 200)])
  expect holds(place(0, 1, 5), [came, read_at([(0, 0), (7, 70), (20, 200)])])
  expect not holds(place(0, 1, 5), [came, read_at([(0, 0), (7, 70), (20, 194)])])
}

test "an outflow that starts late, restarts or stops early may have passed its allowance then" {
  came = read_at([(0, 0), (10, 100), (20, 200), (30, 300)])
  went = read_at([(3, 30), (13, 130), (23, 5), (27, 45)])
  expect holds(place(0, 1, 5), [came, went]) and holds(place(0, 1, 5), [came, rated(went, 10)])
  expect not holds(place(0, 1, 5), [came, rated(read_at([(3, 0), (30, 0)]), 10)])
}

test "a loss that only shows because an allowance is rounded isn't ruled out" {
  all_series = [rated(read_at([(0, 0), (3, 2)]), 1, 2s), read_at([(0, 0), (2, 2), (3, 2)])]
  expect place(0, 1, 0).shortfall(all_series, seconds(2, 3)) is not none
  expect not holds(place(0, 1, 0), all_series)
}

// Finds the smallest capacity with which some counters hold, and tries every period with that.
test "no period shows a loss if the balance holds" (seed: u32) {
  var rng = random.new(seed)
  scale = 1 << rng.below(56)
  all_series = List.filled_by(1 + rng.below(3), _ => {
    times = rng.sample(List.filled_by(12, second => second), 2 + rng.below(5)).sorted()
    items = scale * (1 + rng.below(6))
    restart = rng.below(24)
    series = read_at(times.map(second => {
      (second, (items * if second < restart { second } else { second - restart }).ceil_div(5))
    }))

    if rng.below(4) == 0 { series } else { rated(series, items, 5s, rng.below(2)) }
  })

  terms = List.filled_by(all_series.size, counter => Term {
    counter,
    factor: (1 + rng.below(3)) * if rng.below(2) == 0 { -1 } else { 1 },
  })

  var capacity: i128 = (1 << 70) - 1
  expect holds(Balance { terms, capacity }, all_series)
  for bit in reverse 0..70 {
    smaller = capacity - (i128(1) << bit)
    if holds(Balance { terms, capacity: smaller }, all_series) { capacity = smaller }
  }

  for to in 1..12 {
    for from in 0..to {
      expect Balance { terms, capacity }.shortfall(all_series, seconds(from, to)) is none
    }
  }
}

// The smallest capacity with which something holds.
fn least_capacity(holds_with: fn(i128) -> Bool) -> i128 {
  var capacity: i128 = (1 << 20) - 1
  for bit in reverse 0..20 {
    if holds_with(capacity - (i128(1) << bit)) { capacity -= i128(1) << bit }
  }

  capacity
}

test "a common flow needs the same capacity, give or take rounding" (seed: u32) {
  // The common counters are read often enough to fill several stretches between the others'
  // readings.
  var rng = random.new(seed)
  all_series = List.filled_by(5, counter => {
    count = if counter < 2 { 2 + rng.below(4) } else { 2 + rng.below(200) }
    (pace, stall) = (rng.below(10), rng.below(400))
    times = rng.sample(List.filled_by(400, second => second), count).sorted()
    read_at(times.map(second => (second, pace * (second - (second - stall).clamp(0, 30)))))
  })

  terms =
    List.filled_by(5, counter => Term { counter, factor: if rng.below(2) == 0 { -1 } else { 1 } })
  (own, common) = (terms[..2], terms[2..])
  crossed = common.filter(term => term.factor > 0 and rng.below(4) == 0)
  moments = reading_moments(terms, all_series)
  flow = CommonFlow.of(
    common,
    all_series,
    reading_moments(common, all_series, moments.first_items(1) + moments.last_items(1)),
  ) else panic("the amounts are small")

  times = reading_moments(own + crossed, all_series)
  reusing = least_capacity(
    capacity => flow.holds_with(Balance { terms: own, capacity }, crossed, all_series, times)
  )
  plain = least_capacity(
    capacity => holds(
      Balance { terms: terms.filter(term => not crossed.has(term)), capacity },
      all_series,
    )
  )
  expect plain <= reusing <= plain + 1
}
