// Reconciles an hour of a log pipeline's counters. Lines are collected and parsed, and then both
// indexed and archived in batches of 50. Two things go wrong: the parser restarts at 09:20 and
// drops four minutes of lines, and at 09:40 the archive writes 60 batches twice.

import reconciler { Connection, Counter, Pipeline, Ratio, Reading, Stage }

const nine_o_clock = Moment.from_seconds(1_799_398_800)
const lines_per_second = 20

fn log_pipeline() -> Pipeline {
  stages = [
    Stage { name: "collect", buffer: 100, may_discard: false },
    Stage { name: "parse", buffer: 100, fan_out: :broadcast, may_discard: false },
    Stage { name: "index", buffer: 200 },
    Stage { name: "archive", buffer: 100, ratio: Ratio { inputs: 50 }, may_discard: false },
  ]
  connections = [
    Connection { from: "collect", to: "parse", buffer: 500 },
    Connection { from: "parse", to: "index", buffer: 500 },
    Connection { from: "parse", to: "archive", buffer: 500 },
  ]
  Pipeline(stages, connections)
}

// These make up the counters' values, by the second. A real program would get them from its
// metrics.
fn collected(second: Int) -> Int { lines_per_second * second }
fn parsed(second: Int) -> Int { collected(second - (second - 1200).clamp(0, 240)) }

fn parser_counter(second: Int) -> Int {
  parsed(second) - if second > 1200 { parsed(1200) } else { 0 }
}

fn batches(second: Int) -> Int {
  parsed(second) / 50 + if second > 2400 { 60 } else { 0 }
}

// Reads a counter every minute, starting `offset` seconds after nine.
fn scrape(counter: Counter, offset: Int, value: fn(Int) -> Int) -> List<Reading> {
  List.filled_by(60, i => {
    second = 60 * i + offset
    Reading { counter, at: nine_o_clock + second * 1s, value: value(second) }
  })
}

fn main() {
  readings = scrape(:received("collect"), 0, collected)
    + scrape(:emitted("collect"), 0, collected)
    + scrape(:received("parse"), 10, parser_counter)
    + scrape(:emitted("parse"), 10, parser_counter)
    + scrape(:received("index"), 20, parsed)
    + scrape(:emitted("index"), 20, parsed)
    + scrape(:received("archive"), 30, parsed)
    + scrape(:emitted("archive"), 30, batches)

  Console.print("{log_pipeline().reconcile(readings)}")
}
