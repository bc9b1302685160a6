// A total's two floors, which keep a small finding from standing in for a large loss. It's at least
// half of what any group shows, and at least the sum of any findings whose periods don't overlap.

import random
import reconciler { Counter, Fault, Period, Pipeline, Place, Reading, Report, Stage, TopRate }
import ./flows { draw_flow, ticks_per_minute }
import ./helpers {
  chain, connection, findings, in_a_minute, read, read_stage, stage, stage_in_a_minute, steadily,
  total,
}
import ./logbook { keeper, overlap }
import ./regions { enclosed, spots_of }

const day = 1440

// A day of a counter that restarts 30 s before each hour.
fn restarting(per_minute: Int) -> List<Int> {
  List.filled_by(day + 1, i => per_minute * (i % 60) + if i < 60 { 0 } else { per_minute / 2 })
}

// The pipeline is a -> b -> c for a loss. Turned around, it has the same fault as a duplication.
fn in_a_row(fault: Fault, readings: [Reading], rates: [TopRate] = []) -> Report {
  names = if fault is :loss { ["a", "b", "c"] } else { ["c", "b", "a"] }
  links = [connection(names[0], names[1], 500), connection(names[1], names[2], 500)]
  Pipeline(names.map(name => stage(name)), links, rates: rates).reconcile(readings)
}

fn sizes(report: Report) -> List<(i128, i128?)> {
  report.findings.map(each => (each.at_least, each.at_most))
}

test "a small leak doesn't hide a large one beside it" {
  fault = each(Fault.all)
  readings = read_stage("a", steadily(60_000, day), step: 60)
    + read_stage("b", steadily(59_950, day, 30), step: 60, start: 30)
    + read_stage("c", restarting(59_050), step: 60)
  report = in_a_row(fault, readings)
  leaky: Place = if fault is :loss { :connection("b", "c") } else { :connection("c", "b") }
  (wider, own) = (
    report.findings.filter(each => each.places.has(leaky)),
    report.findings.filter(each => not each.places.has(leaky)),
  )
  expect own.map(each => each.at_least) == [11_500]
  expect wider.map(each => (each.at_least, each.places.size)) == List.filled(24, (55_050, 3))
  expect total(report, fault) == 1_321_200
}

test "an ordinary leak doesn't gain a wider finding" {
  readings = read_stage("a", steadily(60_000, day), step: 60)
    + read_stage("b", steadily(59_100, day, 30), step: 60, start: 30)
    + read_stage("c", steadily(59_100, day), step: 60)
  expect sizes(in_a_row(each(Fault.all), readings)) == [(1_235_500, 1_354_700)]
}

// The connection after a steadily loses this many items from 00:10 to 00:20.
fn losing(items: Int) -> Report {
  arrived = List.filled_by(62, i => 30_000 * i - items * (i - 20).clamp(0, 20) / 20)
  readings = read_stage("a", steadily(60_000, 30), step: 60)
    + read_stage("b", List.filled_by(31, i => arrived[2 * i + 1]), step: 60, start: 30)
    + read_stage("c", List.filled_by(31, i => arrived[2 * i]), step: 60)
  in_a_row(:loss, readings)
}

test "losing one more item doesn't shrink the total" {
  expect sizes(losing(60_500)) == [(59_500, 61_500)] and losing(60_500).total_lost == 59_500
  expect sizes(losing(60_501)).sorted_by(size => size.0) == [(1, 114_950), (59_501, 61_501)]
  expect losing(60_501).total_lost == 59_501
}

// With no buffers, a and c show 1,200 lost. Stage b is read only at the start and at the end.
fn with_b_read_twice(b_last: Int) -> Report {
  readings = read_stage("a", steadily(1000, 6), step: 60)
    + read_stage("b", [0], step: 60)
    + read_stage("b", [b_last], step: 60, start: 360)
    + read_stage("c", [0, 600, 300, 900, 300, 900, 300], step: 60)
  chain([stage("a"), stage("b"), stage("c")]).reconcile(readings)
}

test "a total of exactly half needs no wider finding, but one item less does" {
  half = with_b_read_twice(5400)
  expect findings(half) == ["loss 600..600 at a -> b in 0..360"] and half.total_lost == 600

  less = with_b_read_twice(5401)
  expect findings(less) == [
    "loss 599..599 at a -> b in 0..360",
    "loss 400..400 at a -> b, b, b -> c in 0..60",
    "loss 400..400 at a -> b, b, b -> c in 120..180",
    "loss 400..400 at a -> b, b, b -> c in 240..300",
  ]
  expect less.total_lost == 1200
}

test "a true top rate doesn't shrink the total" {
  counters = [Counter.received("b"), :emitted("b")]
  readings = stage_in_a_minute("a", 60_000)
    + counters.flat_map(counter => in_a_minute(counter, 90_000, 5000))
    + stage_in_a_minute("c", 10_000)
  rates = counters.map(counter => TopRate { counter, items: 990, per: 1s })
  fault = each(Fault.all)
  expect total(in_a_row(fault, readings), fault) == 49_000
  expect total(in_a_row(fault, readings, rates), fault) == 49_000
}

test "reading a pool's workers doesn't shrink the total" {
  workers = List.filled_by(10, k => stage("{k}", 100))
  pipeline = Pipeline(
    [stage("in", 100)] + workers + [stage("out", 100)],
    workers.flat_map(
      each => [connection("in", each.name, 100), connection(each.name, "out", 100)][..]
    ),
  )
  ends = read_stage("in", steadily(60 * 1016, 59), step: 60)
    + read_stage("out", steadily(60_000, 59), step: 60)
  own = List.filled_by(
    10,
    k => read_stage("{k}", steadily(6000, 59, 7 * k % 60), step: 60, start: 7 * k % 60),
  )
  expect pipeline.reconcile(ends).total_lost == 53_640
  expect 26_820 <= pipeline.reconcile(ends + own.flat_map(each => each)).total_lost <= 56_640
}

test "one long finding doesn't keep many short ones out of the total" {
  pipeline = Pipeline(
    [Stage { ..stage("a"), fan_out: :broadcast }, stage("b"), stage("c")],
    [connection("a", "b", 500), connection("a", "c", 500)],
  )
  report = pipeline.reconcile(
    read(:received("a"), steadily(60_000, day), step: 60)
      + read_stage("b", steadily(59_860, day), step: 60)
      + read_stage("c", restarting(57_000), step: 60)
  )
  expect report.findings.map(each => each.at_least).sorted()
    == List<i128>.filled(24, 176_500) + [i128(201_100)]
  expect report.total_lost == 4_236_000
}

// Several leaks, which may start and stop, and stages that may restart. Returns whether a finding
// is listed though one inside it has room for it.
fn check_half(seed: Int, has_rates: Bool) -> Bool {
  var rng = random.new(seed), flow = draw_flow(edit rng, 3 + rng.below(2))
  (fault, end) = (Fault.all[rng.below(2)], 40 * ticks_per_minute)
  for _ in 0..1 + rng.below(3) {
    var leak = flow.draw_leak(edit rng, fault, 5 + rng.below(1 << rng.below(7)))
    if rng.below(3) == 0 { leak.from = rng.below(end / 2) }
    if rng.below(3) == 0 { leak.to = end - rng.below(end / 2) }
    flow.leaks.push(leak)
  }

  var readings = flow.draw_readings(edit rng, 40, has_offsets: true)
  if has_rates { flow.add_rates(edit rng, readings) }
  for each in flow.stages {
    if rng.below(4) == 0 { flow.restart(edit readings, each.name, rng.below(end)) }
  }

  // A stage in the middle that's seldom read gives its findings wide bounds.
  (seldom, step) = (flow.stages[1].name, 1 + rng.below(8))
  readings.retain(
    each => keeper(each.counter) != seldom or (each.at.seconds() + 30) / 60 % step == 0
  )

  report = flow.report(readings)
  expect report.is_exhaustive
  expect total(report, fault)
    <= flow.leaks.sum(leak => leak.during(Period { from: Moment.epoch(), to: Moment.epoch() + 1h }))

  // With no readings inside it, a group has the findings that it shows.
  all = spots_of(flow.stages, flow.connections)
  for unread in flow.stages {
    others = Set.of(flow.stages.map(each => each.name).filter(_ => rng.below(3) == 0))
    fewer = readings.filter(
      each => keeper(each.counter) != unread.name and not others.has(keeper(each.counter))
    )
    closed = flow.report(fewer).findings.filter(each => {
      enclosed(each, all) is some(region)
        and region.edge.keys().all(counter => fewer.any(reading => reading.counter == counter))
    })

    for _, same in closed.group_by(each => each.evidence.map(traffic => traffic.counter)) {
      expect same.sum(each => each.at_least) <= 2 * total(report, fault)
    }
  }

  report.findings.any(wider => report.findings.any(inner => {
    inner.places.size < wider.places.size
      and inner.places.all(place => wider.places.has(place))
      and overlap(inner.period, wider.period)
      and (inner.at_most else 0) >= wider.at_least > 2 * inner.at_least
  }))
}

test "a total is at least half of what any group shows, and no more than went wrong" (seed: u32) {
  for i in 0..4 { _ = check_half(4 * Int(seed) + i, has_rates: i == 0) }
}

test "the drawn leaks do need wider findings for their totals" {
  expect List.filled_by(400, seed => check_half(seed, false)).count(is_needed => is_needed) >= 5
}

test "a wider group's part of a leak becomes one finding with the rest, once that's needed" {
  // The last 12 minutes would be the group's only finding, since b isn't read then.
  readings = read_stage("a", steadily(60_000, 100), step: 60)
    + read_stage("b", steadily(59_300, 88, 30), step: 60, start: 30)
    + read_stage("c", steadily(59_300, 100), step: 60)
  expect findings(in_a_row(:loss, readings)) == [
    "loss 69000..71000 at a -> b, b, b -> c in 0..6000",
    "loss 1100..120700 at a -> b in 60..5280",
  ]
}

test "a wider group in the same places becomes one finding with the narrower" {
  readings = read_stage("a", steadily(60_000, 100), step: 60)
    + read(:sent("a", "b"), steadily(60_000, 99, 30), step: 60, start: 30)
    + read_stage("b", steadily(59_300, 100), step: 60)
  expect findings(in_a_row(:loss, readings)) == ["loss 69500..70500 at a -> b in 0..6000"]
}
