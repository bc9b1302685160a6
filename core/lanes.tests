// Lanes keep what they can in a common tail, which must make no difference. So each one's law is
// compared with joining all of its nodes, in the pipelines that tests/ simulates.

import random
import ../tests/world { Setup, run }
import ./cells { cells_of }
import ./findings { node_balances }
import ./laws { TailCache }
import ./periods { ShortPeriods, short_periods }
import ./rates { apply_rates }
import ./readings { to_series }
import ./report { Fault }
import ./samples { seconds }
import ./series { Period }

// Any amount may have come by an uncounted inflow, so it doesn't matter which of those a law has.
fn without_open_inflows(law: Balance, all_series: [Series]) -> Balance {
  terms = law.terms.filter(term => term.factor < 0 or all_series[term.counter].is_counted())
  expect terms.size < law.terms.size
  Balance { ..law, terms: terms.sorted_by(term => term.counter) }
}

fn check_answers(law: Law, plain: Balance, period: Period, all_series: [Series]) {
  expect law.shortfall(all_series, period) == plain.shortfall(all_series, period)
  expect law.most_lost(all_series, period) == plain.most_lost(all_series, period)
  expect law.all_counters(
    all_series,
    series => not series.is_counted() or series.is_unbroken(period),
  )
    == plain.terms
      .map(term => all_series[term.counter])
      .all(series => not series.is_counted() or series.is_unbroken(period))
}

// Whether a counter with readings leads from its own nodes into its tail.
fn Lane.crosses_into_tail(self, nodes: [Balance], all_series: [Series]) -> Bool {
  after = @tail_nodes().flat_map(node => nodes[node].terms).map(term => term.counter)
  @own
    .flat_map(node => nodes[node].terms)
    .any(term => after.has(term.counter) and all_series[term.counter].is_counted())
}

// Returns the lanes, each with whether it crosses a counter into its tail.
fn check_lanes(seed: Int, fault: Fault) -> List<(Lane, Bool)> {
  var rng = random.new(seed)
  var world = run(seed, Setup { faults: [:loss, :duplication], has_rates: rng.below(4) == 0 })

  // Real faults seldom outweigh a whole merge's traffic, so some counters count double or triple.
  // Others aren't read, which makes the lanes longer.
  factors = Map.of(world.meters.keys(), counter => (counter, rng.below(4)))
  world.readings.retain(reading => factors[reading.counter] > 0)
  for edit reading in world.readings { reading.value *= factors[reading.counter] }
  for edit rate in world.rates { rate.items *= max(factors[rate.counter], 1) }

  layout = Layout(world.stages, world.connections)
  var all_series = to_series(layout, world.readings, world.outlasting)
  apply_rates(edit all_series, layout, world.rates)
  nodes = node_balances(layout, fault)
  cells = cells_of(nodes, all_series) else panic("the ratios are small")
  lanes = lanes_of(layout, nodes, cells, all_series)
  var cache = TailCache(all_series)
  for lane in lanes.all {
    plain =
      join(lane.nodes().map(node => nodes[node]), all_series) else panic("the ratios are small")
    expect without_open_inflows(lane.law.balance(), all_series)
      == without_open_inflows(plain, all_series)

    prepared = cache.prepare(lane.law, all_series)
    periods = short_periods(plain, all_series)
    expect (prepared?.short_periods(all_series) else ShortPeriods {}) == periods
    expect lane.law.short_periods(all_series) == periods
    for period in periods.grown + [seconds(10, 20)] {
      check_answers(lane.law, plain, period, all_series)
      if prepared is some(law) { check_answers(law, plain, period, all_series) }
    }
  }

  lanes.all.map(lane => (lane, lane.crosses_into_tail(nodes, all_series)))
}

test "a lane's law is that of all of its nodes, and shows the same periods" (
  seed: u32,
  fault: Fault,
) {
  _ = check_lanes(seed, fault)
}

test "the random pipelines do have lanes of each kind" {
  lanes = List.filled_by(200, seed => check_lanes(seed, :loss)).flat_map(each => each)
  expect lanes.count(((lane, _)) => lane.tail is none) >= 10
  expect lanes.count(((lane, _)) => not lane.own.is_empty() and lane.tail_nodes().size > 1) >= 10
  expect lanes.count(((_, does_cross)) => does_cross) >= 10
}
