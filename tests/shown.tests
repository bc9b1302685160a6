// NOTES.md's rule 4 from end to end: if the counters around a region show a fault in some period,
// a finding inside that region overlaps the period.

import random { Rng }
import reconciler { Counter, Fault, Finding, Period, Place, Report }
import ./flows { Leak, draw_flow, ticks_per_minute }
import ./logbook { Logbook, keeper, overlap }
import ./regions { Region, Spot, enclosed, spots_of }
import ./world { Setup, run }

// Grows a region from any spot, and returns it each time that no counter at its edge is missing
// between it and a neighbor.
fn draw_regions(edit rng: Rng, all: [Spot], logbook: Logbook) -> List<Region> {
  var region = Region.of(all[rng.below(all.size)]), regions = List<Region>()
  loop {
    open = region.edge.keys().filter(counter => not region.beyond(counter, all).is_empty())
    missing = open.filter(counter => logbook.steps(counter).is_empty())
    if not region.is_regular() { return regions }
    if missing.is_empty() { regions.push(region) }
    counter = rng.choice(missing) else rng.choice(open) else return regions
    region.cross(counter, rng.choice(region.beyond(counter, all)) else panic("it's open"))
  }
}

// The periods that show a fault, and hold no shorter one that does.
fn shortest_shown(region: Region, fault: Fault, logbook: Logbook) -> List<Period> {
  steps = region.edge.keys().flat_map(counter => logbook.steps(counter))
  moments = Set.of(steps.flat_map(step => [step.period.from, step.period.to])).keys().sorted()
  var periods = List<Period>()
  for i, to in moments {
    for from in reverse moments[..i] {
      if periods.last() is some(last) and from <= last.from { break }
      period = Period { from, to }
      if region.size(fault, logbook, period) is not none { periods.push(period) }
    }
  }

  periods
}

// Whether a counter was read without a restart in a period, give or take its leeway.
fn kept_running(counter: Counter, period: Period, logbook: Logbook) -> Bool {
  steps = logbook.steps(counter)
  longest = logbook.leeway(counter) else return false
  steps.all(step => step.is_exact or not overlap(step.period, period))
    and steps[0].period.from - longest <= period.from
    and period.to <= steps[steps.size - 1].period.to + longest
}

fn is_faster(amount: i128, time: Period, other_amount: i128, other_time: Period) -> Bool {
  amount * (other_time.to - other_time.from).ms() > other_amount * (time.to - time.from).ms()
}

// Whether a finding may have gone on until this period, and come to `amount` in it.
fn may_reach(finding: Finding, period: Period, amount: Int, all: [Spot], logbook: Logbook) -> Bool {
  most = finding.at_most else return false
  if is_faster(amount, period, most, finding.period) { return false }
  both = Period {
    from: min(finding.period.from, period.from),
    to: max(finding.period.to, period.to),
  }

  if not finding.evidence.all(each => kept_running(each.counter, both, logbook)) { return false }

  own = enclosed(finding, all) else return true
  if (own.at_most(finding.fault, logbook, period) else amount) < amount { return false }
  (from, to) = (min(finding.period.to, period.to), max(finding.period.from, period.from))
  if from == to { return true }
  gap = Period { from, to }
  own.at_most(finding.fault, logbook, gap) is some(between)
    and not is_faster(finding.at_least, finding.period, between, gap)
}

// Returns how many periods showed a fault in a region, when no single place in it had a finding.
fn check_told(edit rng: Rng, all: [Spot], logbook: Logbook, report: Report) -> Int {
  if not report.is_exhaustive { return 0 }
  var count = 0
  for region in draw_regions(edit rng, all, logbook) + draw_regions(edit rng, all, logbook) {
    for fault in Fault.all {
      count += check_region(region, fault, all, logbook, report, [])
    }
  }

  count
}

// A finding that has any of the places in `also` tells of the region's faults too.
fn check_region(
  region: Region,
  fault: Fault,
  all: [Spot],
  logbook: Logbook,
  report: Report,
  also: [Place],
) -> Int {
  found = report.findings.filter(each => each.fault == fault)
  inside = found.filter(each => region.has_all(each.places))
  telling = inside + found.filter(each => also.any(place => each.places.has(place)))
  var count = 0
  for period in shortest_shown(region, fault, logbook) {
    then = telling.filter(finding => overlap(finding.period, period))
    if not then.any(finding => finding.places.size == 1) { count += 1 }

    // The one exception in NOTES.md is the start or the end of a leak that's reported inside.
    (amount, _) = region.size(fault, logbook, period) else panic("the period shows it")
    has_room = amount <= inside.sum(finding => finding.at_most else finding.at_least)
    expect not then.is_empty()
      or (has_room and inside.any(finding => may_reach(finding, period, amount, all, logbook)))
  }

  count
}

fn check_world(seed: Int, has_rates: Bool = false) -> Int {
  world = run(seed, Setup { faults: [:loss, :loss, :duplication], has_rates })
  var rng = random.stream(seed, 1)
  logbook = world.logbook()
  check_told(edit rng, spots_of(world.stages, world.connections), logbook, world.report())
}

test "whatever a region shows in a random pipeline is reported inside it, at that time" (
  seed: u32,
) {
  _ = check_world(seed)
}

// One connection with the merge or the split that it has at `near`, and what's counted of the
// others there. It reaches along plain routes to the nearest counters, with and without its own at
// the far end.
fn alone(link: Spot, near: Counter, far: Counter, all: [Spot], logbook: Logbook) -> List<Region> {
  var region = Region.of(link), regions = List<Region>()
  [junction] = region.beyond(near, all) else return []
  if junction.terms.size == 2 { return [] }
  region.cross(near, junction)
  others = region.edge.keys().filter(counter => counter != far and not counter.is_of_stage())
  region.edge.retain(
    (counter, _) => not others.has(counter) or not logbook.steps(counter).is_empty()
  )
  loop {
    open = region.edge.keys().filter(counter => {
      not others.has(counter)
        and region.beyond(counter, all) is [next]
        and (next.place is :stage(_) or next.terms.size == 2)
    })

    missing = open.filter(counter => logbook.steps(counter).is_empty())
    if not region.is_regular() { return regions }
    is_counted =
      region.edge.keys().all(each => each is :discarded(_) or not logbook.steps(each).is_empty())
    if is_counted { regions.push(region) }
    counter = missing.first() else open.first_where(each => each == far) else return regions
    region.cross(counter, region.beyond(counter, all)[0])
  }
}

// Returns how many periods showed a fault on one connection.
fn check_connections(seed: Int, has_rates: Bool = false) -> Int {
  var world = run(seed, Setup { faults: [:loss, :loss, :duplication], has_rates })
  var rng = random.stream(seed, 1)
  for edit link in world.connections {
    if rng.below(3) == 0 { link.buffer = 1_000_000 }
  }

  // Real faults seldom outweigh a whole merge's traffic, so some counters count double or triple.
  factors = Map.of(world.meters.keys(), counter => (counter, 1 + rng.below(3)))
  for edit reading in world.readings { reading.value *= factors[reading.counter] }
  for edit rate in world.rates {
    rate.items *= factors[rate.counter]
    rate.burst *= factors[rate.counter]
  }

  report = world.report()
  if not report.is_exhaustive { return 0 }
  all = spots_of(world.stages, world.connections)
  logbook = world.logbook()
  var count = 0
  for link in all {
    :connection(from, to) = link.place else continue
    (sent, delivered) = (Counter.sent(from, to), Counter.delivered(from, to))
    for region in alone(link, delivered, sent, all, logbook) {
      count += check_region(region, :loss, all, logbook, report, [link.place, :entry(to)])
    }

    for region in alone(link, sent, delivered, all, logbook) {
      count += check_region(region, :duplication, all, logbook, report, [link.place, :exit(from)])
    }
  }

  count
}

test "what one connection shows at a merge or a split is reported, whatever the other buffers" (
  seed: u32,
) {
  _ = check_connections(seed)
}

test "a connection's fault isn't left to a narrower finding that was itself left out" {
  _ = check_connections(2030)
}

test "the random pipelines do have faults that one connection shows" {
  has_rates = each(false, true)
  expect List.filled_by(100, seed => check_connections(seed, has_rates)).count(n => n > 0) >= 8
}

const minutes = 20

// A leak may stop, and a burst comes during it or after it. At that time, a stage beside the burst
// may restart or stop being read.
fn check_burst(seed: Int, has_rates: Bool = false) -> Int {
  var rng = random.new(seed), flow = draw_flow(edit rng, 2 + rng.below(2))
  fault = Fault.all[rng.below(2)]
  start = (3 + rng.below(minutes - 6)) * ticks_per_minute + rng.below(1000)
  leak_end = [start - ticks_per_minute, start, 2 * minutes * ticks_per_minute][rng.below(3)]
  flow.leaks = [
    Leak { ..flow.draw_leak(edit rng, fault, 4 + rng.below(20)), to: leak_end },
    Leak {
      ..flow.draw_leak(edit rng, fault, 2),
      from: start,
      to: start + 1 + rng.below(3 * ticks_per_minute),
    },
  ]

  var readings = flow.draw_readings(edit rng, minutes, has_offsets: true)
  if has_rates { flow.add_rates(edit rng, readings) }
  stage = match flow.leaks[1].place {
    :connection(from, to) => if rng.below(2) == 0 { from } else { to }
    :stage(name) | :entry(name) | :exit(name) => name
  }

  match rng.below(3) {
    0 => flow.restart(edit readings, stage, start)
    1 => readings.retain(each => keeper(each.counter) != stage or each.at.ms() < 10 * start)
    else => {}
  }

  report = flow.report(readings)
  for finding in report.findings {
    real = flow.leaks
      .filter(leak => finding.places.has(leak.place))
      .sum(leak => leak.during(finding.period))
    expect finding.fault == fault and 1 <= finding.at_least <= real <= (finding.at_most else real)
  }

  check_told(
    edit rng,
    spots_of(flow.stages, flow.connections),
    Logbook(readings, rates: flow.rates),
    report,
  )
}

test "a burst during or beside a leak elsewhere is reported at its time" (seed: u32) {
  _ = check_burst(seed)
}

test "whatever a region shows with its top rates is reported" (seed: u32) {
  _ = check_world(seed, has_rates: true)
}

test "whatever one connection shows with its top rates is reported" (seed: u32) {
  _ = check_connections(seed, has_rates: true)
}

test "a burst during or beside a leak is reported at its time with top rates too" (seed: u32) {
  _ = check_burst(seed, has_rates: true)
}

test "a leak's start isn't left to a finding that a rate carries on after its counter stopped" {
  _ = check_burst(1157, has_rates: true)
}

test "the draws do have faults that only several places together show" {
  has_rates = each(false, true)
  expect List.filled_by(30, seed => check_world(seed, has_rates)).count(n => n > 0) >= 8
  expect List.filled_by(60, seed => check_burst(seed, has_rates)).count(n => n > 0) >= 8
}
