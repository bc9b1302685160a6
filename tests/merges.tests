// What one connection shows at a merge or a split, where no counter tells it from the others.

import reconciler { Connection, Counter, Fault, Pipeline, Place, Reading, Stage }
import ./helpers { connection, findings, in_a_minute, passed, passes, read, stage }

fn merge(idle_buffer: Int = 1_000_000) -> Pipeline {
  Pipeline(
    [stage("live"), stage("backfill"), stage("store")],
    [connection("live", "store", 500), connection("backfill", "store", idle_buffer)],
  )
}

fn merged(stored: Int) -> List<Reading> {
  passes("live", 600_000) + passes("backfill", 0) + passes("store", stored)
}

fn split(idle_buffer: Int = 1_000_000) -> Pipeline {
  Pipeline(
    [stage("route"), stage("dead"), stage("store")],
    [connection("route", "store", 500), connection("route", "dead", idle_buffer)],
  )
}

fn routed(items: Int, stored: Int) -> List<Reading> {
  passes("route", items) + passes("dead", 0) + passes("store", stored)
}

test "an idle queue doesn't hide a loss that the connection beside it shows" {
  max_work = each(0, 1_000_000)
  expect findings(merge().reconcile(merged(100_000), max_work))
    == ["loss 499500.. at live -> store, the entry of store in 0..60"]
  expect findings(merge().reconcile(merged(599_499), max_work))
    == ["loss 1.. at live -> store, the entry of store in 0..60"]
  expect merge().reconcile(merged(599_500), max_work).findings.is_empty()
}

test "an idle queue doesn't hide a duplication that the connection beside it shows" {
  expect findings(split().reconcile(routed(100_000, 600_000)))
    == ["duplication 499500.. at the exit of route, route -> store in 0..60"]
  expect split().reconcile(routed(599_500, 600_000)).findings.is_empty()
}

test "a connection adds no finding where the whole merge shows as much" {
  workers = List.filled_by(20, i => stage("{i}"))
  pipeline =
    Pipeline(workers + [stage("store")], workers.map(each => connection(each.name, "store", 10)))
  report =
    pipeline.reconcile(workers.flat_map(each => passes(each.name, 1000)) + passes("store", 0))
  expect report.findings.map(each => (each.at_least, each.at_most)) == [(19_800, 20_200)]
  expect report.advice.is_empty()
}

test "a connection has a finding beside the whole merge's if it shows more" {
  expect findings(merge(0).reconcile(merged(100_000)))
    == ["loss 499500..500500 at live -> store, backfill -> store in 0..60"]
  expect findings(merge(400_000).reconcile(merged(100_000))) == [
    "loss 99500..900500 at live -> store, backfill -> store in 0..60",
    "loss 499500.. at live -> store, the entry of store in 0..60",
  ]
}

test "an idle queue doesn't hide a loss after the busy connection's own counter" {
  readings = merged(100_000) + in_a_minute(:delivered("live", "store"), 0, 600_000)
  expect findings(merge().reconcile(readings)) == ["loss 500000.. at the entry of store in 0..60"]
}

test "a connection's own counter doesn't hide its loss by stopping early" {
  counter = each(Counter.sent("live", "store"), :delivered("live", "store"))
  expect findings(merge().reconcile(merged(100_000) + read(counter, [0, 0])))
    == ["loss 499500.. at live -> store, the entry of store in 0..60"]
}

test "the whole merge's finding doesn't hide what a connection shows at another time" {
  readings = passed("live", [0, 1000, 1000, 1000, 3000])
    + passed("backfill", [0, 9_000_000, 9_000_000, 9_000_000, 9_000_000])
    + passed("store", [0, 0, 0, 0, 0])
  expect findings(merge().reconcile(readings)) == [
    "loss 8000500..10001500 at live -> store, backfill -> store in 0..10",
    "loss 1500.. at live -> store, the entry of store in 30..40",
  ]
}

test "bursts that the whole merge keeps apart aren't reported again as one" {
  readings = passed("live", [0, 9000, 9000, 9000, 18_000])
    + passed("backfill", [0, 0, 0, 0, 0])
    + passed("store", [0, 0, 0, 0, 0])
  expect findings(merge(0).reconcile(readings)) == [
    "loss 8500..9500 at live -> store, backfill -> store in 0..10",
    "loss 8500..9500 at live -> store, backfill -> store in 30..40",
  ]
}

data Feeder { items: u8, buffer: u8 }
type Feeders = List<Feeder> where 2 <= it.size <= 5

test "a merge or a split has its own finding, and one for each connection that shows more" (
  feeders: Feeders,
  passing_hub: u8,
  fault: Fault,
) {
  var stages: List<Stage> = [stage("hub")], connections = List<Connection>()
  var readings = passes("hub", passing_hub)
  for i, feeder in feeders {
    (from, to) = if fault is :loss { ("{i}", "hub") } else { ("hub", "{i}") }
    stages.push(stage("{i}"))
    connections.push(connection(from, to, feeder.buffer))
    readings.append(passes("{i}", feeder.items))
  }

  places = connections.map(link => Place.connection(link.from, link.to))
  whole = feeders.sum(feeder => Int(feeder.items) - feeder.buffer) - passing_hub
  var expected = List<(List<Place>, i128)>()
  if whole > 0 { expected.push((places, whole)) }
  for i, feeder in feeders {
    shown = Int(feeder.items) - feeder.buffer - passing_hub
    if shown > max(whole, 0) { expected.push(([places[i]], shown)) }
  }

  found = Pipeline(stages, connections).reconcile(readings).findings
  expect found
      .filter(each => each.fault == fault)
      .map(each => (each.places.filter(place => place is :connection(_, _)), each.at_least))
    == expected
}
