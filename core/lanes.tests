// Lanes share what they can, which must make no difference. So each is compared with joining all of
// its nodes, in the pipelines that tests/ simulates.

import random
import ../tests/world { Setup, run }
import ./cells { cells_of }
import ./findings { node_balances }
import ./periods { ShortPeriods, short_periods }
import ./rates { apply_rates }
import ./readings { to_series }
import ./report { Fault }
import ./sharing { Sharing, whole_balance }

// Any amount may have come by an uncounted inflow, so it doesn't matter which of those a law has.
fn without_open_inflows(law: Balance, all_series: [Series]) -> Balance {
  terms = law.terms.filter(term => term.factor < 0 or all_series[term.counter].is_counted())
  expect terms.size < law.terms.size
  Balance { ..law, terms: terms.sorted_by(term => term.counter) }
}

// Returns the lanes.
fn check_lanes(seed: Int, fault: Fault) -> List<Lane> {
  var rng = random.new(seed)
  var world = run(seed, Setup { faults: [:loss, :duplication], has_rates: rng.below(4) == 0 })

  // Real faults seldom outweigh a whole merge's traffic, so some counters count double or triple.
  // Others aren't read, which makes the lanes longer.
  factors = Map.of(world.meters.keys(), counter => (counter, rng.below(4)))
  world.readings.retain(reading => factors[reading.counter] > 0)
  for edit reading in world.readings { reading.value *= factors[reading.counter] }
  for edit rate in world.rates { rate.items *= max(factors[rate.counter], 1) }

  layout = Layout(world.stages, world.connections)
  var all_series = to_series(layout, world.readings, world.outlasting)
  apply_rates(edit all_series, layout, world.rates)
  nodes = node_balances(layout, fault)
  cells = cells_of(nodes, all_series) else panic("the ratios are small")
  lanes = lanes_of(layout, nodes, cells, all_series) else panic("the ratios are small")
  var sharing = Sharing(all_series)
  for lane in lanes.all {
    plain =
      join(lane.nodes().map(node => nodes[node]), all_series) else panic("the ratios are small")
    expect without_open_inflows(whole_balance(lane), all_series)
      == without_open_inflows(plain, all_series)
    expect (sharing.law_of(lane, all_series)?.short_periods(all_series) else ShortPeriods {})
      == short_periods(plain, all_series)
  }

  lanes.all
}

test "a lane's law is that of all of its nodes, and shows the same periods" (
  seed: u32,
  fault: Fault,
) {
  _ = check_lanes(seed, fault)
}

test "the random pipelines do have lanes of each kind" {
  lanes = List.filled_by(200, seed => check_lanes(seed, :loss)).flat_map(each => each)
  expect lanes.count(lane => lane.tail.nodes.is_empty()) >= 10
  expect lanes.count(lane => not lane.own.is_empty() and lane.tail.nodes.size > 1) >= 10
  expect lanes.count(lane => not lane.law.crossed.is_empty()) >= 10
}
