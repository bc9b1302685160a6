// Times a day of a broker, with `max_work: 0`. Usage: broker PRODUCERS [OPTION…]
//
// There are as many consumers, and each of both passes 100 items a second. The kth is read k
// seconds after the minute. It prints the milliseconds, the number of findings and the total lost.
//
//   read       The broker has readings too.
//   delivered  So does each connection into it but the first two, on the minute.
//   broadcast  Every consumer gets every item.
//   outage     The consumers get nothing for the last half of the day.
//   jitter     Each reading is up to a second late.
//   rated      Each counter has a top rate of twice its traffic.

import random { Rng }
import reconciler { Connection, Counter, Pipeline, Reading, Stage, TopRate }

const minutes = 1440

data Scraper { has_jitter: Bool, rng: Rng, readings: List<Reading> = [], rates: List<TopRate> = [] }

// The counters pass `per_second` until the minute `stop`.
fn Scraper.read(
  edit self,
  counters: [Counter],
  offset: Int,
  per_second: Int,
  stop: Int = minutes + 1,
) {
  for counter in counters {
    @rates.push(TopRate { counter, items: 2 * per_second, per: 1s })
  }

  for minute in 0..=minutes {
    ms = 60_000 * minute + 1000 * (offset % 60) + if @has_jitter { @rng.below(1000) } else { 0 }
    value = min(ms, 60_000 * stop) * per_second / 1000
    for counter in counters {
      @readings.push(Reading { counter, at: Moment.from_ms(ms), value })
    }
  }
}

fn own_counters(name: Str) -> List<Counter> { [:received(name), :emitted(name)] }

fn main() -> u8 {
  args = Env.args()
  count = args.first()?.to_int() else return 2
  options = Set.of(args.map(arg => "{arg}"))
  is_broadcast = options.has("broadcast")

  var scraper = Scraper { has_jitter: options.has("jitter"), rng: random.new(0) }
  var stages: List<Stage> = [
    Stage {
      name: "q",
      buffer: 500,
      may_discard: false,
      fan_out: if is_broadcast { :broadcast } else { :split },
    },
  ]
  var connections = List<Connection>()
  for k in 0..count {
    (producer, consumer) = ("producer {k}", "consumer {k}")
    stages.extend([producer, consumer].map(name => Stage { name, buffer: 0, may_discard: false }))
    connections.push(Connection { from: producer, to: "q", buffer: 500 })
    connections.push(Connection { from: "q", to: consumer, buffer: 500 })
    scraper.read(own_counters(producer), k, 100)
    stop = if options.has("outage") { minutes / 2 } else { minutes + 1 }
    scraper.read(own_counters(consumer), k, if is_broadcast { 100 * count } else { 100 }, stop)
    if options.has("delivered") and k >= 2 { scraper.read([:delivered(producer, "q")], 0, 100) }
  }

  if options.has("read") { scraper.read(own_counters("q"), 0, 100 * count) }
  rates = if options.has("rated") { scraper.rates } else { [] }
  start = Clock.monotonic()
  report = Pipeline(stages, connections, rates: rates).reconcile(scraper.readings, max_work: 0)
  Console.print("{(Clock.monotonic() - start).ms()} {report.findings.size} {report.total_lost}")
  0
}
