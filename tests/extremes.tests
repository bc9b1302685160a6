// The proofs are about calls that return. This looks for one that doesn't, with the largest and
// smallest of everything.

import random { Rng }
import reconciler { Connection, Pipeline, Ratio, Reading, Stage, TopRate }
import ./world { Setup, run }

const most = Int.max_value()

fn pick(edit rng: Rng, values: [Int]) -> Int { values[rng.below(values.size)] }

// Returns how many findings there were, or none if the input was refused.
fn reconcile_extremes(seed: Int, has_rates: Bool = false) -> Int? {
  var rng = random.new(seed)
  world = run(seed, Setup { faults: [] })
  stages = world.stages.map(stage => {
    sides = List.filled_by(2, _ => pick(edit rng, [1, 1, 1, 1, 1, 1, 3, 1 << 20, 1 << 40]))
    buffer = pick(edit rng, [sides[0], sides[0], most])
    Stage { ..stage, buffer, ratio: Ratio { inputs: sides[0], outputs: sides[1] } }
  })

  connections =
    world.connections.map(link => Connection { ..link, buffer: pick(edit rng, [0, 1, most]) })

  // These are the ends of time, and two moments that are as close as can be.
  far = Moment.from_seconds(500_000_000_000) - Moment.epoch()
  times = [Moment.epoch() - far, Moment.epoch(), Moment.epoch() + 1us, Moment.epoch() + far]
  var readings = List<Reading>()
  for counter, _ in world.meters {
    // A fall leaves a whole stage in doubt, so most counters only rise.
    var values = times.map(_ => pick(edit rng, [0, 0, 1, 1 << 40, most / 3, most / 3]))
    if rng.below(4) > 0 { values.sort() }
    for i, at in times {
      if rng.below(4) > 0 {
        readings.push(Reading { counter, at, value: values[i], restarted: rng.below(40) == 0 })
      }
    }
  }

  rates = world.meters.keys().filter(_ => has_rates).map(counter => TopRate {
    counter,
    items: pick(edit rng, [1, 5, 1 << 40, most]),
    per: [1us, 1us, 1s, far * 2][rng.below(4)],
    burst: pick(edit rng, [0, most / 3, most / 2, most]),
  })

  report = Pipeline(stages, connections, rates: rates)
      .reconcile(readings, 10_000) catch :ratios_too_large {
    return none
  }

  for finding in report.findings {
    expect 1 <= finding.at_least <= (finding.at_most else finding.at_least)
  }

  expect not "{report}".is_empty()
  report.findings.size
}

test "extreme input gives a report, or is refused for its ratios" (seed: u32) {
  _ = reconcile_extremes(seed, each(false, true))
}

test "most extreme input does give findings" {
  has_rates = each(false, true)
  expect List
      .filled_by(40, seed => reconcile_extremes(seed, has_rates))
      .count(found => (found else 0) > 0)
    >= 20
}
