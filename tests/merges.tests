// What one connection shows at a merge or a split, where no counter tells it from the others.

import random
import reconciler { Counter, Fault, Pipeline, Place, Ratio, Reading, Report, Stage }
import ./flows { draw_tide, draw_ticks }
import ./helpers {
  advice, connection, findings, in_a_minute, read, read_stage, scraped, stage, stage_in_a_minute,
}
import ./hubs { Spoke, Spokes, hub_report, spoke_ends }
import ./logbook { overlap }

fn merge(idle_buffer: Int = 1_000_000) -> Pipeline {
  Pipeline(
    [stage("live"), stage("backfill"), stage("store")],
    [connection("live", "store", 500), connection("backfill", "store", idle_buffer)],
  )
}

fn merged(stored: Int) -> List<Reading> {
  stage_in_a_minute("live", 600_000)
    + stage_in_a_minute("backfill", 0)
    + stage_in_a_minute("store", stored)
}

fn split(idle_buffer: Int = 1_000_000) -> Pipeline {
  Pipeline(
    [stage("route"), stage("dead"), stage("store")],
    [connection("route", "store", 500), connection("route", "dead", idle_buffer)],
  )
}

fn routed(items: Int, stored: Int) -> List<Reading> {
  stage_in_a_minute("route", items)
    + stage_in_a_minute("dead", 0)
    + stage_in_a_minute("store", stored)
}

test "an idle queue doesn't hide a loss that the connection beside it shows" {
  max_work = each(0, 1_000_000)
  expect findings(merge().reconcile(merged(100_000), max_work))
    == ["loss 499500.. at live -> store, the entry of store in 0..60"]
  expect findings(merge().reconcile(merged(599_499), max_work))
    == ["loss 1.. at live -> store, the entry of store in 0..60"]
  expect merge().reconcile(merged(599_500), max_work).findings.is_empty()
}

test "an idle queue doesn't hide a duplication that the connection beside it shows" {
  expect findings(split().reconcile(routed(100_000, 600_000)))
    == ["duplication 499500.. at the exit of route, route -> store in 0..60"]
  expect split().reconcile(routed(599_500, 600_000)).findings.is_empty()
}

test "a connection adds no finding where the whole merge shows as much" {
  workers = List.filled_by(20, i => stage("{i}"))
  pipeline =
    Pipeline(workers + [stage("store")], workers.map(each => connection(each.name, "store", 10)))
  report = pipeline.reconcile(
    workers.flat_map(each => stage_in_a_minute(each.name, 1000)) + stage_in_a_minute("store", 0)
  )
  expect report.findings.map(each => (each.at_least, each.at_most)) == [(19_800, 20_200)]
  expect report.advice.is_empty()
}

test "a connection has a finding beside the whole merge's if it shows more" {
  expect findings(merge(0).reconcile(merged(100_000)))
    == ["loss 499500..500500 at live -> store, backfill -> store in 0..60"]
  expect findings(merge(400_000).reconcile(merged(100_000))) == [
    "loss 99500..900500 at live -> store, backfill -> store in 0..60",
    "loss 499500.. at live -> store, the entry of store in 0..60",
  ]
}

test "an idle queue doesn't hide a loss after the busy connection's own counter" {
  readings = merged(100_000) + in_a_minute(:delivered("live", "store"), 0, 600_000)
  expect findings(merge().reconcile(readings)) == ["loss 500000.. at the entry of store in 0..60"]
}

test "a connection's own counter doesn't hide its loss by stopping early" {
  counter = each(Counter.sent("live", "store"), :delivered("live", "store"))
  expect findings(merge().reconcile(merged(100_000) + read(counter, [0, 0])))
    == ["loss 499500.. at live -> store, the entry of store in 0..60"]
}

test "the whole merge's finding doesn't hide what a connection shows at another time" {
  readings = read_stage("live", [0, 1000, 1000, 1000, 3000])
    + read_stage("backfill", [0, 9_000_000, 9_000_000, 9_000_000, 9_000_000])
    + read_stage("store", [0, 0, 0, 0, 0])
  expect findings(merge().reconcile(readings)) == [
    "loss 8000500..10001500 at live -> store, backfill -> store in 0..10",
    "loss 1500.. at live -> store, the entry of store in 30..40",
  ]
}

test "bursts that the whole merge keeps apart aren't reported again as one" {
  readings = read_stage("live", [0, 9000, 9000, 9000, 18_000])
    + read_stage("backfill", [0, 0, 0, 0, 0])
    + read_stage("store", [0, 0, 0, 0, 0])
  expect findings(merge(0).reconcile(readings)) == [
    "loss 8500..9500 at live -> store, backfill -> store in 0..10",
    "loss 8500..9500 at live -> store, backfill -> store in 30..40",
  ]
}

test "a counter with an uncounted route around it still tests its connection" {
  pipeline = Pipeline(
    [stage("a"), stage("b"), stage("z")],
    [connection("a", "b"), connection("a", "z", 1_000_000), connection("b", "z", 5)],
  )
  report = pipeline.reconcile(in_a_minute(:emitted("b"), 0, 100) + stage_in_a_minute("z", 10))
  expect findings(report) == ["loss 85.. at b -> z, the entry of z in 0..60"]
  expect not report.advice.any(
    each => each.reason == :hides(:loss) and each.places.has(:connection("b", "z"))
  )
}

test "a counter is advised on a queue that could hold what the connection beside it loses" {
  expect advice(merge(), merged(100_000))
    == ["delivered(backfill -> store) merges at live -> store, backfill -> store"]

  readings = routed(600_000, 100_000)
  asked: List<Text> = ["sent(route -> dead) merges at route -> store, route -> dead"]
  expect split().reconcile(readings).findings.is_empty()
  expect advice(split(), readings) == asked and advice(split(5001), readings) == asked
  expect advice(split(5000), readings).is_empty()

  counted = readings + in_a_minute(:sent("route", "dead"), 0, 0)
  expect findings(split().reconcile(counted))
    == ["loss 499500..500500 at the exit of route, route -> store in 0..60"]
  expect advice(split(), counted).is_empty()
}

test "the largest buffers are compared without overflow" {
  most = Int.max_value()
  pipeline = Pipeline(
    [stage("live"), stage("backfill"), stage("store")],
    [connection("live", "store", most / 2), connection("backfill", "store", most)],
  )
  expect advice(pipeline, merged(0)).is_empty()
}

// Stage a feeds h, beside an idle stage with a large queue.
fn beside_idle(a: Stage, h: Stage, readings: [Reading]) -> List<Text> {
  links = [connection("a", "h", 500), connection("idle", "h", 1_000_000)]
  findings(
    Pipeline([a, stage("idle"), h], links).reconcile(readings + stage_in_a_minute("idle", 0))
  )
}

test "a connection's test takes in the copies that are made before the merge" {
  (passing_h, expected) = each<(Int, List<Text>)>(
    (9000, ["loss 6834.. at a, a -> h, the entry of h in 0..60"]),
    (29_499, ["loss 1.. at a, a -> h, the entry of h in 0..60"]),
    (29_500, []),
  )
  copier = Stage { ..stage("a"), ratio: Ratio { outputs: 3 } }
  readings = in_a_minute(:received("a"), 0, 10_000) + stage_in_a_minute("h", passing_h)
  expect beside_idle(copier, stage("h"), readings) == expected
}

test "a connection's test takes in the batches that are made after the merge" {
  (batches, expected) = each<(Int, List<Text>)>(
    (1000, ["loss 4940.. at a -> h, the entry of h, h in 0..60"]),
    (5940, []),
  )
  batcher = Stage { ..stage("h", 100), ratio: Ratio { inputs: 10 } }
  readings = stage_in_a_minute("a", 60_000) + in_a_minute(:emitted("h"), 0, batches)
  expect beside_idle(stage("a"), batcher, readings) == expected
}

// Stages a, b and idle feed h for a loss, and are fed by it for a duplication.
fn beside_deliveries(fault: Fault, passing_h: Int, max_work: Size) -> Report {
  links = [("a", 500), ("b", 500), ("idle", 1_000_000)].map(((name, buffer)) => {
    if fault is :loss { connection(name, "h", buffer) } else { connection("h", name, buffer) }
  })

  counter = if fault is :loss { Counter.delivered("a", "h") } else { Counter.sent("h", "a") }
  readings = stage_in_a_minute("a", 60_000)
    + stage_in_a_minute("b", 50_000)
    + stage_in_a_minute("idle", 0)
    + stage_in_a_minute("h", passing_h)
  Pipeline(["a", "b", "idle", "h"].map(name => stage(name)), links)
    .reconcile(readings + in_a_minute(counter, 0, 60_000), max_work)
}

test "what one connection is known to have delivered can't have come by another" {
  (fault, junction, places) = each(
    (Fault.loss, "the entry of h", "b -> h, the entry of h"),
    (Fault.duplication, "the exit of h", "the exit of h, h -> b"),
  )
  max_work = each(0, 1_000_000)
  report = beside_deliveries(fault, 10_000, max_work)
  expect findings(report)
    == ["{fault.name} 50000.. at {junction} in 0..60", "{fault.name} 99500.. at {places} in 0..60"]
  expect report.total_lost + report.total_duplicated == 99_500
  expect findings(beside_deliveries(fault, 60_000, max_work))
    == ["{fault.name} 49500.. at {places} in 0..60"]
  expect findings(beside_deliveries(fault, 109_499, max_work))
    == ["{fault.name} 1.. at {places} in 0..60"]
  expect beside_deliveries(fault, 109_500, max_work).findings.is_empty()
}

test "a merge or a split has its own finding, and one for each connection that shows more" (
  drawn: Spokes,
  passing_hub: u8,
  fault: Fault,
) {
  spokes = drawn.map(spoke => Spoke { ..spoke, counted: none })
  places = List.filled_by(spokes.size, i => {
    (from, to) = spoke_ends(i, fault)
    Place.connection(from, to)
  })

  whole = spokes.sum(spoke => Int(spoke.items) - spoke.buffer) - passing_hub
  var expected = List<(List<Place>, i128)>()
  if whole > 0 { expected.push((places, whole)) }
  for i, spoke in spokes {
    shown = Int(spoke.items) - spoke.buffer - passing_hub
    if shown > max(whole, 0) { expected.push(([places[i]], shown)) }
  }

  found = hub_report(spokes, passing_hub, fault).findings
  expect found
      .filter(each => each.fault == fault)
      .map(each => (each.places.filter(place => place is :connection(_, _)), each.at_least))
    == expected
}

// Returns how many findings the whole merge has, and how many the busy connection has.
fn check_steady_leak(seed: Int) -> (Int, Int) {
  var rng = random.new(seed)
  (tide, side_rate, leak) = (draw_tide(edit rng, 500), rng.below(20), 1 + rng.below(80))

  // Time is counted in ticks of 10 ms.
  ticks = List.filled_by(3, _ => draw_ticks(edit rng, 40, has_offsets: true))
  readings = scraped("live", ticks[0], tick => 1000 + 100 * tick, unit: 10ms)
    + scraped("backfill", ticks[1], tick => side_rate * tick, unit: 10ms)
    + scraped(
      "store",
      ticks[2],
      tick => 1000 + (100 + side_rate - leak) * tick - tide.level(tick),
      unit: 10ms,
    )
  found = merge(rng.below(1 << rng.below(26))).reconcile(readings).findings
  wholes = found.filter(each => each.places.has(:connection("backfill", "store")))
  alone = found.filter(each => not wholes.has(each))
  expect wholes.size <= 1 and alone.size <= 1
  for finding in found {
    real = leak * (finding.period.to - finding.period.from).ms() / 10
    expect finding.fault is :loss and finding.at_least <= real <= (finding.at_most else real)
  }

  for own in alone {
    expect not wholes.any(
      whole => overlap(whole.period, own.period) and whole.at_least >= own.at_least
    )
  }

  (wholes.size, alone.size)
}

test "a steady leak at a merge is one finding on its connection, if that shows more" (seed: u32) {
  _ = check_steady_leak(seed)
}

test "the drawn leaks are shown by the whole merge, by the connection, and by both" {
  counts = List.filled_by(200, check_steady_leak)
  for kind in [(1, 0), (0, 1), (1, 1)] { expect counts.count(each => each == kind) >= 3 }
}
