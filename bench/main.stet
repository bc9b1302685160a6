// Times a reconciliation. Usage: bench chain|pool STAGES READINGS_PER_COUNTER MAX_WORK [rated]
//
// Each counter is read once a minute at an offset of its own, and the middle stage leaks. With
// `rated`, each has a top rate of about twice its traffic.

import reconciler { Connection, Counter, Pipeline, Reading, Stage, TopRate }

const items_per_second = 100

fn scrape(edit readings: List<Reading>, counter: Counter, count: Int, per_second: Int) {
  offset = readings.size / count * 7919 % 60_000
  for i in 0..count {
    ms = 60_000 * i + offset
    readings.push(Reading { counter, at: Moment.from_ms(ms), value: ms * per_second / 1000 })
  }
}

// Adds a stage that discards nothing but counts it, and its readings.
fn add_stage(
  edit readings: List<Reading>,
  name: Str,
  count: Int,
  inflow: Int,
  outflow: Int,
) -> Stage {
  scrape(edit readings, :received(name), count, inflow)
  scrape(edit readings, :emitted(name), count, outflow)
  scrape(edit readings, :discarded(name), count, 0)
  Stage { name, buffer: 100 }
}

fn top_rate(readings: [Reading]) -> TopRate {
  (first, second) = (readings[0], readings[1])
  TopRate { counter: first.counter, items: 1 + 2 * (second.value - first.value), per: 1m }
}

fn main() -> u8 {
  args = Env.args()
  [shape, size_text, count_text, work_text, ..] = args else return 2
  size = size_text.to_int() else return 2
  count = count_text.to_int() else return 2
  max_work = work_text.to_int() else return 2

  var stages = List<Stage>(), connections = List<Connection>(), readings = List<Reading>()
  if shape == "pool" {
    total = size * items_per_second
    stages.push(add_stage(edit readings, "first", count, total, total))
    stages.push(add_stage(edit readings, "last", count, total - 10, total - 10))
  }

  for i in 0..size {
    inflow = items_per_second - if shape == "chain" and i > size / 2 { 10 } else { 0 }
    stages.push(
      add_stage(edit readings, "{i}", count, inflow, inflow - if i == size / 2 { 10 } else { 0 })
    )
    if shape == "pool" {
      connections.push(Connection { from: "first", to: "{i}", buffer: 100 })
      connections.push(Connection { from: "{i}", to: "last", buffer: 100 })
    } else if i > 0 {
      connections.push(Connection { from: "{i - 1}", to: "{i}", buffer: 100 })
    }
  }

  rates = if args[4..] is ["rated"] { readings.chunks(count).map(top_rate) } else { [] }
  start = Clock.monotonic()
  report = Pipeline(stages, connections, rates: rates).reconcile(readings, max_work)
  Console.print("{report}")
  Log.line("{readings.size} readings took {Clock.monotonic() - start}")
  0
}
