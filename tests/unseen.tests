// NOTES.md's rule 5 from the user's side: no place goes unchecked without the advice saying so.

import graph
import reconciler { Counter, Fault, Pipeline, Place }
import ./helpers { read }
import ./regions { Spot, spots_of }
import ./world { Setup, run }

// Where items can get to from a counter. For a duplication, it's where they can have come from.
fn reached_from(start: Counter, fault: Fault, spots: [Spot]) -> Set<Place> {
  sign = if fault is :loss { 1 } else { -1 }
  var places = Set<Place>()
  _ = graph.reachable([start], counter => {
    entered = spots.filter(spot => spot.terms.any(term => term.0 == counter and sign * term.1 > 0))
    places.extend(entered.map(spot => spot.place))
    entered.flat_map(spot => spot.terms.filter(term => sign * term.1 < 0)).map(term => term.0)
  })

  places
}

// Returns how many places were seen and how many weren't.
fn check_unseen(seed: Int, fault: Fault) -> (Int, Int) {
  world = run(seed, Setup { faults: [] })
  pipeline = Pipeline(world.stages, world.connections)
  all = spots_of(world.stages, world.connections)
  counted = world.meters.keys().filter(counter => world.meters[counter].rarity > 0)

  var hidden = Set<Place>(), seen = Set<Place>()
  for each in pipeline.reconcile(counted.flat_map(counter => read(counter, [0, 0]))).advice {
    if each.reason == :hides(fault) { hidden.extend(each.places) }
  }

  // No fault is plainer than a flood of items at one counter, and none at any other.
  for flooded in counted {
    readings = counted.flat_map(each => read(each, [0, if each == flooded { 1 << 40 } else { 0 }]))
    reached = reached_from(flooded, fault, all)
    for finding in pipeline.reconcile(readings).findings.filter(each => each.fault == fault) {
      seen.extend(finding.places.filter(place => reached.has(place)))
      expect not finding.places.all(place => hidden.has(place))
    }
  }

  // NOTES.md has this exception.
  for stage in world.stages {
    if stage.fan_out is :split or counted.has(:emitted(stage.name)) { continue }
    if reached_from(:emitted(stage.name), :loss, all).has(:stage(stage.name)) { return (0, 0) }
  }

  for spot in all {
    expect spot.place is :entry(_) | :exit(_) or seen.has(spot.place) or hidden.has(spot.place)
  }

  (seen.size, hidden.size)
}

test "a fault in each place can be reported, or the advice says that it can't be seen" (
  seed: u32,
  fault: Fault,
) {
  set_time_limit(120s)
  _ = check_unseen(seed, fault)
}

test "on a loop too, the advice allows for what one connection can show, and no more" {
  _ = check_unseen(2603, :loss)
  _ = check_unseen(5951, :loss)
  _ = check_unseen(4135, :duplication)
  _ = check_unseen(4864, :duplication)
}

test "the random pipelines do have places of both kinds" {
  counts = List.filled_by(20, seed => check_unseen(seed, :loss))
  expect counts.count(((seen, hidden)) => seen > 0 and hidden > 0) >= 5
}
