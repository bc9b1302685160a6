// Broadcasts whose branches broadcast again. Unless a test says otherwise, connections have buffers
// of 500, and stages have none.

import reconciler { Connection, Pipeline, Reading, Report, Stage, default_max_work }
import ./helpers { both, connection, stage, steadily }

// Stages and connections from upstream down, with their readings.
data Tree {
  minutes: Int = 1,
  stages: List<Stage> = [],
  connections: List<Connection> = [],
  readings: List<Reading> = [],
}

// A stage with no `per_minute` isn't read.
fn Tree.add(edit self, name: Str, feeder: Text?, per_minute: Int?) {
  @stages.push(Stage { ..stage(name), fan_out: :broadcast })
  if feeder is some(from) { @connections.push(connection(from, name, 500)) }
  if per_minute is some(items) { @readings.append(both(name, steadily(items, @minutes))) }
}

fn Tree.report(self, is_reversed: Bool, max_work: Size) -> Report {
  stages = if is_reversed { @stages.reversed() } else { @stages }
  Pipeline(stages, @connections).reconcile(@readings, max_work)
}

// Each relay has nine subscribers, and only the first relay is read. The last gets half.
fn relays(count: Int, minutes: Int) -> Tree {
  var tree = Tree { minutes }
  for i in 0..count {
    tree.add("s{i}", if i > 0 { "s{i - 1}" } else { none }, if i == 0 { 60_000 } else { none })
    for k in 0..9 {
      tree.add("s{i}.{k}", "s{i}", if i == count - 1 { 30_000 } else { 60_000 })
    }
  }

  tree
}

test "a loss at the end of a chain of broadcasts is reported in either order of the stages" {
  set_time_limit(120s)
  report = relays(8, 1440).report(each(false, true), each(0, default_max_work))
  expect not report.findings.is_empty()
  expect report.findings.all(
    each => each.fault is :loss and each.places.has(:connection("s6", "s7"))
  )
  expect 5_397_750 <= report.total_lost <= 43_200_000
}
