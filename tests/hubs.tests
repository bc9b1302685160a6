// A hub that its spokes merge into, to show a loss, or that splits among them, to show a
// duplication.

import reconciler { Connection, Counter, Fault, Pipeline, Report, Stage }
import ./helpers { connection, in_a_minute, stage, stage_in_a_minute }

// What a stage passed to the hub or got from it in a minute, and what the connection's counter at
// the hub shows, if it has readings.
pub data Spoke { items: u8, buffer: u8, counted: u8? = none }
pub type Spokes = List<Spoke> where 2 <= it.size <= 5

// The two ends of a spoke's connection. A spoke's name is its position.
pub fn spoke_ends(position: Size, fault: Fault) -> (Text, Text) {
  if fault is :loss { ("{position}", "hub") } else { ("hub", "{position}") }
}

pub fn hub_report(spokes: [Spoke], passing_hub: Int, fault: Fault) -> Report {
  var stages: List<Stage> = [stage("hub")], connections = List<Connection>()
  var readings = stage_in_a_minute("hub", passing_hub)
  for i, spoke in spokes {
    (from, to) = spoke_ends(i, fault)
    stages.push(stage("{i}"))
    connections.push(connection(from, to, spoke.buffer))
    readings.append(stage_in_a_minute("{i}", spoke.items))
    if spoke.counted is some(items) {
      counter = if fault is :loss { Counter.delivered(from, to) } else { Counter.sent(from, to) }
      readings.append(in_a_minute(counter, 0, items))
    }
  }

  Pipeline(stages, connections).reconcile(readings)
}
