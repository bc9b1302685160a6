// One steady leak, in pipelines with ratios, discards, splits, broadcasts and merges.

import random { Rng }
import reconciler { Fault, Finding, Period, Reading }
import ./flows { Flow, draw_flow, ticks_per_minute }
import ./logbook { Logbook }
import ./regions { enclosed, spots_of }

fn draw_leaky_flow(edit rng: Rng, one_in: Int) -> Flow {
  var flow = draw_flow(edit rng, 1 + rng.below(4))
  flow.leaks.push(flow.draw_leak(edit rng, Fault.all[rng.below(2)], one_in))
  flow
}

// NOTES.md lets findings in the same places stay apart if they rest on different counters, and no
// one period shows enough to stand for them all. README.md's limits have a rare exception, which
// `check_steady_leak(38014)` draws.
fn check_apart(same: [Finding], flow: Flow, readings: [Reading]) {
  expect Set.of(same.map(each => each.evidence.map(traffic => traffic.counter))).size == same.size

  // These may be different branches.
  for stage in flow.stages {
    if stage.fan_out is :broadcast and same[0].places.has(:exit(stage.name)) { return }
  }

  (starts, ends) =
    (same.map(each => each.period.from).sorted(), same.map(each => each.period.to).sorted())
  sizes = same.map(each => each.at_least).sorted()
  last = same.size - 1
  enough = if starts[last] < ends[0] { sizes[last] } else { sizes.sum() }
  for finding in same {
    region = enclosed(finding, spots_of(flow.stages, flow.connections)) else continue
    size = region.size(finding.fault, Logbook(readings, rates: flow.rates), Period {
      from: starts[0],
      to: ends[last],
    })

    expect (size?.0 else 0) < enough
  }
}

// Returns whether the leak was reported more than once in some places.
fn check_steady_leak(seed: Int, has_rates: Bool = false) -> Bool {
  var rng = random.new(seed), is_repeated = false
  var flow = draw_leaky_flow(edit rng, 5 + rng.below(1 << rng.below(9)))
  readings = flow.draw_readings(edit rng, 10 + rng.below(50), has_offsets: true)
  if has_rates { flow.add_rates(edit rng, readings) }
  leak = flow.leaks[0]
  for places, same in flow.report(readings).findings.group_by(finding => finding.places) {
    expect places.has(leak.place)
    for finding in same {
      real = leak.during(finding.period)
      expect finding.fault == leak.fault
        and 1 <= finding.at_least <= real <= (finding.at_most else real)
    }

    if same.size > 1 {
      check_apart(same, flow, readings)
      is_repeated = true
    }
  }

  is_repeated
}

test "a steady leak is reported once in any places, within its bounds" (seed: u32) {
  _ = check_steady_leak(seed)
}

test "a steady leak is reported once in any places with top rates too" (seed: u32) {
  _ = check_steady_leak(seed, has_rates: true)
}

test "findings that are let stay apart are rare" {
  expect List.filled_by(1000, seed => check_steady_leak(seed)).count(is_repeated => is_repeated)
    <= 1
}

test "a large steady leak is found, and not again by a wider group if its bounds have room" (
  seed: u32,
) {
  var rng = random.new(seed)
  flow = draw_leaky_flow(edit rng, 3)
  found = flow.report(flow.draw_readings(edit rng, 100, has_offsets: false)).findings
  expect not found.is_empty()
  all = spots_of(flow.stages, flow.connections)
  regions = found.filter_map(finding => enclosed(finding, all))
  for finding in found {
    if (finding.at_most else 0) < flow.leaks[0].per_tick * 100 * ticks_per_minute { continue }
    inner = enclosed(finding, all) else continue
    expect regions.count(region => inner.spots.all(spot => region.spots.has(spot))) == 1
  }
}
