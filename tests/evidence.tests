// Checks what a finding says beside its size, in random pipelines.

import reconciler { Counter, Finding, Place }
import ./logbook { Logbook }
import ./regions { enclosed, spots_of }
import ./world { Setup, World, run }

// Each test runs without top rates, and with them.
fn draw_world(seed: Int, has_rates: Bool) -> World {
  run(seed, Setup { faults: [:loss, :loss, :duplication], has_rates })
}

test "the evidence is what the readings say of that period, and holds the real traffic" (
  seed: u32,
) {
  world = draw_world(seed, each(false, true))
  logbook = world.logbook()
  for finding in world.report().findings {
    period = finding.period
    expect not finding.evidence.is_empty()
    for traffic in finding.evidence {
      expect traffic == logbook.traffic(traffic.counter, period)
      expect finding.evidence.count(other => other.counter == traffic.counter) == 1

      meter = world.meters.get(traffic.counter) else panic("the pipeline has no such counter")
      real = meter.passages.count(at => period.from < at <= period.to)
      expect traffic.at_least <= real <= (traffic.at_most else real)
    }
  }
}

// Returns how many of the findings the model has a law for, and how many there are.
fn check_laws(seed: Int, has_rates: Bool) -> (Int, Int) {
  world = draw_world(seed, has_rates)
  logbook = world.logbook()
  all = spots_of(world.stages, world.connections)
  found = world.report().findings
  var checked = 0
  for finding in found {
    region = enclosed(finding, all) else continue
    checked += 1
    expect Set.of(region.edge.keys()) == Set.of(finding.evidence.map(each => each.counter))
    expect region.spots.all(
      spot => spot.place is :entry(_) | :exit(_) or finding.places.has(spot.place)
    )
    (at_least, at_most) =
      region.size(finding.fault, logbook, finding.period) else panic("it isn't shown")
    expect finding.at_least == at_least and finding.at_most == at_most.map(most => i128(most))
  }

  (checked, found.size)
}

test "the evidence surrounds a finding's places, and gives exactly its size" (seed: u32) {
  _ = check_laws(seed, each(false, true))
}

test "the model has a law for nearly every finding" {
  has_rates = each(false, true)
  counts = List.filled_by(30, seed => check_laws(seed, has_rates))
  expect 10 * counts.sum(each => each.0) >= 9 * counts.sum(each => each.1) > 0
}

// The place that a counter belongs to, if it could tell that place from its neighbor. A
// connection's counter can only do that at a split or a merge.
fn place_told_apart(world: World, counter: Counter) -> Place? {
  match counter {
    :received(stage) | :emitted(stage) => :stage(stage)
    :discarded(_) => none
    :sent(from, to) => {
      is_split = world.stages.any(stage => stage.name == from and stage.fan_out is :split)
      is_shared = world.connections.count(each => each.from == from) > 1
      if is_split and is_shared { :connection(from, to) } else { none }
    }
    :delivered(from, to) => {
      is_shared = world.connections.count(each => each.to == to) > 1
      if is_shared { :connection(from, to) } else { none }
    }
  }
}

// Returns how many counters the finding names.
fn check_would_narrow(world: World, logbook: Logbook, finding: Finding) -> Int {
  for counter, _ in world.meters {
    traffic = logbook.traffic(counter, finding.period)
    could_help = traffic.at_most != traffic.at_least
      and place_told_apart(world, counter) is some(place)
      and finding.places.has(place)

    // One that the finding rests on is at the edge of its places, unless ratios meet there.
    is_inside = not finding.evidence.any(each => each.counter == counter)
    times_named = finding.would_narrow.count(each => each == counter)
    expect times_named <= if could_help { 1 } else { 0 }
    expect times_named == 1 or not (could_help and is_inside)
  }

  finding.would_narrow.size
}

fn count_would_narrow(seed: Int, has_rates: Bool) -> Int {
  world = draw_world(seed, has_rates)
  logbook = world.logbook()
  world.report().findings.sum(finding => check_would_narrow(world, logbook, finding))
}

test "a finding names the inexact counters between its places, and no others" (seed: u32) {
  _ = count_would_narrow(seed, each(false, true))
}

test "the random pipelines do give counters to name" {
  has_rates = each(false, true)
  expect List.filled_by(30, seed => count_would_narrow(seed, has_rates)).count(n => n > 0) >= 5
}
