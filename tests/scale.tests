// Large descriptions and reports, which have to finish within a test's usual time limit.

import reconciler { Connection, Pipeline, Reading, Stage }
import ./helpers { chain, connection, findings, read_stage, stage, steadily }

test "a thousand pipelines with retries take no longer than their readings need" {
  var stages = List<Stage>(), connections = List<Connection>(), readings = List<Reading>()
  for i in 0..1000 {
    (source, work, sink) = ("source {i}", "work {i}", "sink {i}")
    stages.extend([Stage { name: source, buffer: 0 }, stage(work), stage(sink)])
    connections.extend([connection(source, work), connection(work, work), connection(work, sink)])
    readings.append(read_stage(source, [0, 100]) + read_stage(work, [0, 150]))
    readings.append(read_stage(sink, [0, if i == 7 { 90 } else { 100 }]))
  }

  expect findings(Pipeline(stages, connections).reconcile(readings, max_work: 0))
    == ["loss 10..10 at source 7 -> work 7, work 7 -> work 7, work 7 -> sink 7 in 0..10"]
}

test "thousands of findings in one place add up" {
  // Every other step loses from 1 to 1,000 items, in no order of size.
  lost = List.filled_by(10_000, i => if i % 2 == 0 { 1 + i * 7919 % 1000 } else { 0 })
  var arrived: List<Int> = [0]
  for i, items in lost { arrived.push(arrived[i] + 1000 - items) }

  readings = read_stage("a", List.filled_by(arrived.size, i => 1000 * i)) + read_stage("b", arrived)
  report = chain([stage("a"), stage("b")]).reconcile(readings)
  expect report.findings.size == 5000 and report.total_lost == lost.sum()
}

test "a broker with no readings shows a consumer that gets nothing" {
  var stages: List<Stage> = [stage("q", 500)], connections = List<Connection>()
  var readings = List<Reading>()
  for k in 0..100 {
    (producer, consumer) = ("producer {k}", "consumer {k}")
    stages.extend([stage(producer), stage(consumer)])
    connections.extend([connection(producer, "q", 500), connection("q", consumer, 500)])
    readings.append(read_stage(producer, steadily(6000, 1440), step: 60, start: k % 60))
    readings.append(
      read_stage(consumer, steadily(if k == 0 { 0 } else { 6000 }, 1440), step: 60, start: k % 60)
    )
  }

  found = Pipeline(stages, connections).reconcile(readings, max_work: 0).findings
  expect found.map(each => (each.at_least, each.at_most)) == [(7_357_500, 9_898_500)]
}
