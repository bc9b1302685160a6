// Large descriptions and reports, which have to finish within a test's usual time limit.

import reconciler { Connection, Pipeline, Reading, Stage }
import ./helpers { chain, connection, findings, passed, stage }

test "a thousand pipelines with retries take no longer than their readings need" {
  var stages = List<Stage>(), connections = List<Connection>(), readings = List<Reading>()
  for i in 0..1000 {
    (source, work, sink) = ("source {i}", "work {i}", "sink {i}")
    stages.extend([Stage { name: source, buffer: 0 }, stage(work), stage(sink)])
    connections.extend([connection(source, work), connection(work, work), connection(work, sink)])
    readings.append(passed(source, [0, 100]) + passed(work, [0, 150]))
    readings.append(passed(sink, [0, if i == 7 { 90 } else { 100 }]))
  }

  expect findings(Pipeline(stages, connections).reconcile(readings, max_work: 0))
    == ["loss 10..10 at source 7 -> work 7, work 7 -> work 7, work 7 -> sink 7 in 0..10"]
}

test "thousands of findings in one place add up" {
  // Every other step loses from 1 to 1,000 items, in no order of size.
  lost = List.filled_by(10_000, i => if i % 2 == 0 { 1 + i * 7919 % 1000 } else { 0 })
  var arrived: List<Int> = [0]
  for i, items in lost { arrived.push(arrived[i] + 1000 - items) }

  readings = passed("a", List.filled_by(arrived.size, i => 1000 * i)) + passed("b", arrived)
  report = chain([stage("a"), stage("b")]).reconcile(readings)
  expect report.findings.size == 5000 and report.total_lost == lost.sum()
}
