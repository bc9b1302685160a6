// Large descriptions, which have to finish within a test's usual time limit.

import reconciler { Connection, Pipeline, Reading, Stage }
import ./helpers { connection, findings, passed, stage }

test "a thousand pipelines with retries take no longer than their readings need" {
  var stages = List<Stage>(), connections = List<Connection>(), readings = List<Reading>()
  for i in 0..1000 {
    (source, work, sink) = ("source {i}", "work {i}", "sink {i}")
    stages.extend([Stage { name: source, buffer: 0 }, stage(work), stage(sink)])
    connections.extend([connection(source, work), connection(work, work), connection(work, sink)])
    readings.append(passed(source, [0, 100]) + passed(work, [0, 150]))
    readings.append(passed(sink, [0, if i == 7 { 90 } else { 100 }]))
  }

  expect findings(Pipeline(stages, connections).reconcile(readings, max_work: 0))
    == ["loss 10..10 at source 7 -> work 7, work 7 -> work 7, work 7 -> sink 7 in 0..10"]
}
