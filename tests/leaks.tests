// Leaks that last for many readings. Here time is counted in milliseconds.

import random
import reconciler { Counter, Pipeline, Reading, Report, TopRate, Traffic }
import ./helpers { chain, connection, findings, scraped, stage }

const minute = 60_000

fn on_time(k: Int) -> Int { k * minute }

fn wobbling(k: Int) -> Int {
  k * minute + if k % 6 < 3 { -50 } else { 50 }
}

fn wobbling_late_first(k: Int) -> Int { 2 * on_time(k) - wobbling(k) }

fn flowing(per_second: Int, ms: Int) -> Int { 1000 + per_second * ms / 1000 }

// What a burst that takes the first 50 s after the minute `k` has come to.
fn burst(items: Int, k: Int, ms: Int) -> Int { items * (ms - k * minute).clamp(0, 50_000) / 50_000 }

// A time around each minute up to `last`.
fn up_to(last: Int, time: fn(Int) -> Int) -> List<Int> { List.filled_by(last + 1, time) }

// Stage a passes 1,000 items a second to b, and is read on the minute.
fn report_on(last: Int, b_time: fn(Int) -> Int, b_value: fn(Int) -> Int) -> Report {
  readings = scraped("a", up_to(last, on_time), ms => flowing(1000, ms))
    + scraped("b", up_to(last, b_time), b_value)
  chain([stage("a", 100), stage("b", 100)], 500).reconcile(readings)
}

// Such as "2m" or "1500ms".
fn clock(at: Moment) -> Text {
  if at.ms() % minute == 0 { "{at.ms() / minute}m" } else { "{at.ms()}ms" }
}

test "a steady leak is one finding though the readings wobble, with the whole period's evidence" {
  report = report_on(11, wobbling, ms => flowing(980, ms))
  expect findings(report, clock) == ["loss 12602..131202 at a -> b in 0m..11m"]
  expect report.findings[0].evidence == [
    Traffic { counter: :emitted("a"), at_least: 660_000, at_most: 660_000 },
    Traffic { counter: :received("b"), at_least: 529_298, at_most: 646_898 },
  ]
}

test "a day of steady loss is one finding" {
  expect findings(report_on(1439, wobbling, ms => flowing(980, ms)), clock)
    == ["loss 1726202..1844802 at a -> b in 0m..1439m"]
}

test "a day of steady duplication is one finding" {
  expect findings(report_on(1439, wobbling_late_first, ms => flowing(1020, ms)), clock)
    == ["duplication 1726198..1847198 at a -> b in 50ms..{1439 * minute - 50}ms"]
}

test "a slow leak is one finding though the queue fills and drains" {
  queued = [0, 500, 400, 300, 200, 100]
  expect findings(
    report_on(19, on_time, ms => flowing(999, ms) - (queued.get(ms / minute) else 0)),
    clock,
  ) == ["loss 640..1640 at a -> b in 0m..19m"]
}

test "bursts with a quiet minute between them stay apart" {
  report =
    report_on(59, on_time, ms => flowing(1000, ms) - burst(50_000, 10, ms) - burst(50_000, 12, ms))
  expect findings(report, clock)
    == ["loss 49500..50500 at a -> b in 10m..11m", "loss 49500..50500 at a -> b in 12m..13m"]
}

test "bursts that are far apart stay apart though the readings wobble" {
  report =
    report_on(59, wobbling, ms => flowing(1000, ms) - burst(50_000, 8, ms) - burst(50_000, 38, ms))
  expect findings(report, clock)
    == ["loss 49400..60500 at a -> b in 8m..9m", "loss 49400..60500 at a -> b in 38m..39m"]
}

test "a restart of the outflow parts a leak" {
  restart = 1_830_000
  report = report_on(59, on_time, ms => if ms < restart {
    flowing(980, ms)
  } else {
    980 * (ms - restart) / 1000
  })

  expect findings(report, clock)
    == ["loss 35500..36500 at a -> b in 0m..30m", "loss 33100..34100 at a -> b in 31m..59m"]
}

test "a day of wobble alone is no finding" {
  expect report_on(1439, wobbling, ms => flowing(1000, ms)).findings.is_empty()
}

// The leak is in a -> b, and b is read too late in the first minutes to show it there. But c isn't.
fn report_with_c(b_last: Int) -> Report {
  readings = scraped("a", up_to(59, on_time), ms => flowing(1000, ms))
    + scraped(
      "b",
      up_to(b_last, k => if k < 6 { on_time(k) + 50 } else { wobbling(k) }),
      ms => flowing(980, ms),
    )
    + scraped("c", up_to(59, wobbling), ms => flowing(980, ms))
  chain([stage("a", 100), stage("b", 100), stage("c", 100)], 500).reconcile(readings)
}

test "a wider group that sees a leak sooner doesn't report it again" {
  expect findings(report_with_c(59), clock) == ["loss 63002..181602 at a -> b in 6m..59m"]
}

test "a wider group goes on reporting a leak when the counters inside it stop" {
  expect findings(report_with_c(23), clock) == [
    "loss 19802..138402 at a -> b in 6m..23m",
    "loss 40802..160602 at a -> b, b, b -> c in 24m..59m",
  ]
}

// Stages a and c are read on the minute, so their group sees the leak in one piece. The wobble of b
// leaves room for 118,600 more items in the bounds of a -> b.
fn report_beside_leak(b_last: Int, b_value: fn(Int) -> Int, c_value: fn(Int) -> Int) -> Report {
  readings = scraped("a", up_to(59, on_time), ms => flowing(1000, ms))
    + scraped("b", up_to(b_last, wobbling), b_value)
    + scraped("c", up_to(59, on_time), c_value)
  chain([stage("a", 100), stage("b", 100), stage("c", 100)], 500).reconcile(readings)
}

test "the rest of a leak is reported when the counters inside it stop, however wide its bounds" {
  expect findings(report_beside_leak(23, ms => flowing(980, ms), ms => flowing(980, ms)), clock)
    == [
      "loss 27002..145602 at a -> b in 0m..23m",
      "loss 40900..43100 at a -> b, b, b -> c in 24m..59m",
    ]
}

test "a burst at a restart isn't hidden by the bounds of the leak around it" {
  restart = 30 * minute + 55_000
  report = report_beside_leak(
    59,
    ms => if ms < restart { flowing(980, ms) } else { 980 * (ms - restart) / 1000 },
    ms => flowing(980, ms) - burst(40_000, 30, ms),
  )
  expect findings(report, clock) == [
    "loss 34202..152802 at a -> b in 0m..29m",
    "loss 41300..43500 at a -> b, b, b -> c in 29m..31m",
    "loss 33002..151602 at a -> b in 31m..59m",
  ]
}

// Stages a and b have no buffers, and their four counters have this top rate, if any.
fn rated_report(readings: [Reading], per_second: Int? = 2000) -> Report {
  counters: List<Counter> = [:received("a"), :emitted("a"), :received("b"), :emitted("b")]
  rates = counters.filter_map(counter => TopRate { counter, items: try per_second, per: 1s })
  Pipeline([stage("a"), stage("b")], [connection("a", "b", 500)], rates: rates).reconcile(readings)
}

fn read_a_second_later(last: Int, b_value: fn(Int) -> Int) -> List<Reading> {
  scraped("a", up_to(last, on_time), ms => flowing(1000, ms))
    + scraped("b", up_to(last, k => on_time(k) + 1000), b_value)
}

test "rates find nothing in an hour of sound readings that are a second apart" {
  expect rated_report(read_a_second_later(60, ms => flowing(1000, ms))).findings.is_empty()
}

test "rates show a small burst in an hour of readings that are a second apart" {
  readings =
    read_a_second_later(60, ms => flowing(1000, ms) - if ms > 1_830_000 { 5000 } else { 0 })
  expect rated_report(readings, none).findings.is_empty()
  expect findings(rated_report(readings), clock) == ["loss 2500..7500 at a -> b in 1801000ms..31m"]
}

test "a day of steady loss that's read up to 2 s late is one finding, with rates or without" {
  var rng = random.new(each(0..5))
  offset = each(0, 1000)
  late = List.filled_by(2, _ => List.filled_by(1441, _ => rng.below(2001)))
  readings = scraped("a", up_to(1440, k => on_time(k) + late[0][k]), ms => flowing(1000, ms))
    + scraped("b", up_to(1440, k => on_time(k) + offset + late[1][k]), ms => flowing(980, ms))
  for rate in [some(2000), none] {
    expect rated_report(readings, rate).findings.map(finding => finding.places)
      == [[:connection("a", "b")]]
  }
}

test "rates show a day's 1% leak between hourly restarts" {
  hour = 60 * minute
  readings = read_a_second_later(1440, ms => 990 * ((ms + hour / 2) % hour) / 1000)
  expect rated_report(readings, none).findings.is_empty()
  found = rated_report(readings).findings
  expect found.size == 25 and found.all(finding => finding.places == [:connection("a", "b")])
}
