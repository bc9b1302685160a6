// Shorthand for the tests of this folder, in which time is counted in seconds.

import reconciler { Connection, Counter, Pipeline, Reading, Report, Stage }

pub fn stage(name: Str, buffer: Int = 0) -> Stage { Stage { name, buffer, may_discard: false } }

pub fn connection(from: Str, to: Str, buffer: Int = 0) -> Connection {
  Connection { from, to, buffer }
}

// Stages in a row, with this buffer limit on each connection.
pub fn chain(stages: [Stage], buffer: Int = 0) -> Pipeline {
  Pipeline(
    stages,
    List.filled_by(stages.size - 1, i => connection(stages[i].name, stages[i + 1].name, buffer)),
  )
}

// A counter that was read every 10 s, beginning at the second `start`.
pub fn read(counter: Counter, values: [Int], start: Int = 0) -> List<Reading> {
  List.filled_by(values.size, i => Reading {
    counter,
    at: Moment.from_seconds(start + 10 * i),
    value: values[i],
  })
}

// A stage whose two counters were read together, and agreed.
pub fn passed(name: Str, values: [Int]) -> List<Reading> {
  read(:received(name), values) + read(:emitted(name), values)
}

// Each finding in a line, such as "loss 5..9 at a, a -> b in 10..20".
pub fn findings(report: Report) -> List<Text> {
  report.findings.map(finding => {
    size = "{finding.at_least}..{finding.at_most.map(most => "{most}") else ""}"
    places = finding.places.map(place => "{place}").join(", ")
    "{finding.fault.name} {size} at {places} in {finding.period.from.seconds()}..{finding.period.to.seconds()}"
  })
}
