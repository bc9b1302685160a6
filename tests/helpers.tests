// Shorthand for the tests of this folder, in which time is counted in seconds unless a helper says
// otherwise.

import reconciler { Connection, Counter, Fault, Pipeline, Reading, Report, Stage }

pub fn stage(name: Str, buffer: Int = 0) -> Stage { Stage { name, buffer, may_discard: false } }

pub fn connection(from: Str, to: Str, buffer: Int = 0) -> Connection {
  Connection { from, to, buffer }
}

// Stages in a row, with this buffer limit on each connection.
pub fn chain(stages: [Stage], buffer: Int = 0) -> Pipeline {
  Pipeline(
    stages,
    List.filled_by(stages.size - 1, i => connection(stages[i].name, stages[i + 1].name, buffer)),
  )
}

// A counter that was read every `step` seconds, beginning at the second `start`.
pub fn read(counter: Counter, values: [Int], step: Int = 10, start: Int = 0) -> List<Reading> {
  List.filled_by(values.size, i => Reading {
    counter,
    at: Moment.from_seconds(start + step * i),
    value: values[i],
  })
}

// The same for a stage whose two counters were read together, and agreed.
pub fn read_stage(name: Str, values: [Int], step: Int = 10, start: Int = 0) -> List<Reading> {
  read(:received(name), values, step, start) + read(:emitted(name), values, step, start)
}

// A counter that was read at 0 s and at 60 s.
pub fn in_a_minute(
  counter: Counter,
  first: Int,
  last: Int,
  is_marked: Bool = false,
) -> List<Reading> {
  [
    Reading { counter, at: Moment.epoch(), value: first },
    Reading { counter, at: Moment.from_seconds(60), value: last, restarted: is_marked },
  ]
}

// A stage whose two counters both went from 0 at 0 s to this value at 60 s.
pub fn stage_in_a_minute(name: Str, items: Int) -> List<Reading> {
  read_stage(name, [0, items], step: 60)
}

// A stage whose two counters agree, and are read together at these times, which may be uneven. Both
// `times` and `value` count time in this `unit`.
pub fn scraped(
  name: Str,
  times: [Int],
  value: fn(Int) -> Int,
  unit: Duration = 1ms,
) -> List<Reading> {
  var readings = List<Reading>()
  for time in times {
    reading = Reading {
      counter: :received(name),
      at: Moment.epoch() + time * unit,
      value: value(time),
    }

    readings.extend([reading, Reading { ..reading, counter: :emitted(name) }])
  }

  readings
}

// The readings of a counter that passes this many items in each minute.
pub fn steadily(per_minute: Int, minutes: Int, start: Int = 0) -> List<Int> {
  List.filled_by(minutes + 1, i => per_minute * (60 * i + start) / 60)
}

pub fn total(report: Report, fault: Fault) -> i128 {
  if fault is :loss { report.total_lost } else { report.total_duplicated }
}

pub fn in_seconds(at: Moment) -> Text { "{at.seconds()}" }

// Each finding in a line, such as "loss 5..9 at a, a -> b in 10..20". `clock` writes the times.
pub fn findings(report: Report, clock: fn(Moment) -> Text = in_seconds) -> List<Text> {
  report.findings.map(finding => {
    size = "{finding.at_least}..{finding.at_most.map(most => "{most}") else ""}"
    places = finding.places.map(place => "{place}").join(", ")
    "{finding.fault.name} {size} at {places} in {clock(finding.period.from)}..{clock(finding.period.to)}"
  })
}

// Each piece of advice in a line, such as "emitted(a) unread in 0..20 at a".
pub fn advice(pipeline: Pipeline, readings: [Reading]) -> List<Text> {
  pipeline.reconcile(readings).advice.map(each => {
    reason = match each.reason {
      :hides(fault) => "hides {fault.name}"
      :merges_places => "merges"
      :restarted(period) => "restarted in {period.from.seconds()}..{period.to.seconds()}"
      :unread(period) => "unread in {period.from.seconds()}..{period.to.seconds()}"
      :rate_too_low(period, items) =>
        "passed {items} in {period.from.seconds()}..{period.to.seconds()}"
    }

    "{each.counter} {reason} at {each.places.map(place => "{place}").join(", ")}"
  })
}
