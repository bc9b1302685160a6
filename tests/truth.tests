// Compares reports with what really happened in random pipelines.

import random
import reconciler { Fault, Finding, Period, Pipeline, Place, Report }
import ./helpers { total }
import ./logbook { overlap }
import ./world { Setup, World, last_second, run }

fn happened(world: World, fault: Fault, places: [Place], period: Period) -> Int {
  world.mishaps.count(mishap => {
    mishap.fault == fault and places.has(mishap.place) and period.from < mishap.at <= period.to
  })
}

fn opposite(fault: Fault) -> Fault {
  if fault is :loss { :duplication } else { :loss }
}

// Returns the number of findings.
fn check_sizes(world: World) -> Int {
  report = world.report()
  for finding in report.findings {
    real = happened(world, finding.fault, finding.places, finding.period)
    expect 1 <= finding.at_least <= real
    if finding.at_most is some(most) {
      expect finding.at_least <= most
      expect real <= most
        or happened(world, opposite(finding.fault), finding.places, finding.period) > 0
    }
  }

  for fault in Fault.all { check_total(world, report, fault) }
  report.findings.size
}

fn check_total(world: World, report: Report, fault: Fault) {
  in_all = total(report, fault)
  expect in_all <= world.mishaps.count(mishap => mishap.fault == fault)

  own = report.findings.filter(finding => finding.fault == fault)
  expect own.all(finding => finding.at_least <= in_all)

  // Only a finding that overlaps another may be left out.
  apart = own.filter(finding => own.count(other => may_overlap(finding, other)) == 1)
  expect apart.sum(finding => finding.at_least) <= in_all <= own.sum(finding => finding.at_least)
}

fn may_overlap(a: Finding, b: Finding) -> Bool {
  overlap(a.period, b.period) and Set.of(with_ends(a.places)).has_any(Set.of(with_ends(b.places)))
}

// A finding doesn't say whether it has the exit and the entry at the ends of its connections.
fn with_ends(places: [Place]) -> List<Place> {
  places.flat_map(place => if place is :connection(from, to) {
    [place, Place.exit(from), Place.entry(to)][..]
  } else {
    [place][..]
  })
}

test "a sound pipeline has no findings, however it's read and restarted" (seed: u32) {
  expect run(seed, Setup { faults: [] }).report().findings.is_empty()
}

test "what really went wrong is within each finding's bounds, and the totals" (
  seed: u32,
  faults: List<Fault>,
) {
  _ = check_sizes(run(seed, Setup { faults }))
}

test "a sound pipeline that keeps its top rates has no findings, and no advice on them" (
  seed: u32,
) {
  report = run(seed, Setup { faults: [], has_rates: true }).report()
  expect report.findings.is_empty()
  expect not report.advice.any(each => each.reason is :rate_too_low(_, _))
}

test "what really went wrong is within the bounds that top rates give" (
  seed: u32,
  faults: List<Fault>,
) {
  _ = check_sizes(run(seed, Setup { faults, has_rates: true }))
}

test "the drawn rates do change the findings" {
  worlds = List.filled_by(20, seed => run(seed, Setup { faults: [:loss], has_rates: true }))
  expect worlds.count(world => world.report() != World { ..world, rates: [] }.report()) >= 5
}

test "the random pipelines do give findings to check" {
  faults: List<Fault> = [each(Fault.all)]
  expect List.filled_by(20, seed => check_sizes(run(seed, Setup { faults }))).count(n => n > 0) >= 8
}

test "the random pipelines do give totals that leave a finding out" {
  reports = List.filled_by(40, seed => run(seed, Setup { faults: [:loss] }).report())
  expect reports.count(report => report.total_lost < report.findings.sum(each => each.at_least))
    >= 3
}

test "a fault that a place's buffer can't hide is reported there" (seed: u32, fault: Fault) {
  world = run(seed, Setup { faults: [fault], is_watched: true })

  // This is about single places, which are tested whatever the limit.
  found = Pipeline(world.stages, world.connections).reconcile(world.readings, max_work: 0).findings
  whole = Period { from: Moment.epoch(), to: Moment.from_seconds(last_second) }

  // A buffer can hide its limit twice over: by draining, and by being taken to have filled.
  hidden = world.stages.map(s => (Place.stage(s.name), 2 * s.buffer * s.ratio.outputs))
    + world.connections.map(c => (Place.connection(c.from, c.to), 2 * c.buffer))
  for (place, most) in hidden {
    if happened(world, fault, [place], whole) > most {
      expect found.any(finding => finding.fault == fault and finding.places == [place])
    }
  }
}

test "the order of the readings makes no difference, and nor do repeats" (seed: u32) {
  var world = run(seed, Setup { faults: [:loss, :loss, :duplication] }), rng = random.new(seed)
  in_order = world.report()
  world.readings.append(rng.sample(world.readings, world.readings.size / 4))
  rng.shuffle(edit world.readings)
  expect world.report() == in_order
}

test "findings are in order of time, and places in the order of the description" (seed: u32) {
  world = run(seed, Setup { faults: [:loss, :duplication] })
  described = world.stages.flat_map(stage => {
    own: List<Place> = [:entry(stage.name), :stage(stage.name), :exit(stage.name)]
    own + world.connections
      .filter(link => link.from == stage.name)
      .map(link => Place.connection(link.from, link.to))
  })

  report = world.report()
  expect report.findings.map(finding => finding.period.from).is_sorted()
  for places in report.findings.map(each => each.places) + report.advice.map(each => each.places) {
    expect places == described.filter(place => places.has(place))
  }
}
