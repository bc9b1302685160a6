// A plain model of the conservation laws of places and of connected regions. It shares no code with
// the package.

import reconciler { Connection, Counter, Fault, Finding, Period, Place, Stage }
import ./logbook { Logbook }

// `terms` says what an item is worth at each counter, and is negative for those that it leaves by.
pub data Spot { place: Place, terms: List<(Counter, Int)>, capacity: Int = 0 }

pub fn spots_of(stages: [Stage], connections: [Connection]) -> List<Spot> {
  var spots = List<Spot>()
  for link in connections {
    terms: List<(Counter, Int)> = [
      (:sent(link.from, link.to), 1),
      (:delivered(link.from, link.to), -1),
    ]
    spots.push(Spot { place: :connection(link.from, link.to), terms, capacity: link.buffer })
  }

  for stage in stages {
    (name, ratio) = (stage.name, stage.ratio)
    var terms: List<(Counter, Int)> = [
      (:received(name), ratio.outputs),
      (:emitted(name), -ratio.inputs),
    ]
    if stage.may_discard { terms.push((:discarded(name), -ratio.outputs)) }
    spots.push(Spot { place: :stage(name), terms, capacity: stage.buffer * ratio.outputs })

    arriving = connections
      .filter(link => link.to == name)
      .map(link => (Counter.delivered(link.from, name), 1))
    if not arriving.is_empty() {
      spots.push(Spot { place: :entry(name), terms: arriving + [(Counter.received(name), -1)] })
    }

    leaving =
      connections.filter(link => link.from == name).map(link => (Counter.sent(name, link.to), -1))
    for shared in leaving.chunks(if stage.fan_out is :split { max(leaving.size, 1) } else { 1 }) {
      spots.push(Spot { place: :exit(name), terms: shared + [(Counter.emitted(name), 1)] })
    }
  }

  spots
}

fn Spot.worth(self, counter: Counter) -> Int {
  @terms.sum(((each, worth)) => if each == counter { worth } else { 0 })
}

// Connected spots and their law together. `edge` has the counters that don't cancel out.
pub data Region {
  spots: List<Spot> = [],
  edge: Map<Counter, Int> = Map(),
  capacity: Int = 0,
  worths: List<Int> = [],
}

// The first weight has to stay whole through six ratios of up to 3 on each side.
pub fn Region.of(spot: Spot) -> Region {
  var region = Region {}
  region.add(spot, 6.pow(6))
  region
}

fn Region.add(edit self, spot: Spot, weight: Int) {
  @spots.push(spot)
  @capacity += weight * spot.capacity
  for (counter, worth) in spot.terms {
    @edge.get_or_insert(counter, 0) += weight * worth
    @worths.push(weight * worth.abs())
  }

  @edge.retain((_, worth) => worth != 0)
}

// The spots on the other side of a counter at the edge.
pub fn Region.beyond(self, counter: Counter, all: [Spot]) -> List<Spot> {
  all.filter(spot => spot.worth(counter) * @edge[counter] < 0 and not @spots.has(spot))
}

pub fn Region.cross(edit self, counter: Counter, spot: Spot) {
  @add(spot, -@edge[counter] / spot.worth(counter))
}

// Whether this is the region's only law. It isn't where routes with different ratios meet, or the
// branches of a broadcast.
pub fn Region.is_regular(self) -> Bool {
  @edge.keys().all(counter => @spots.count(spot => spot.worth(counter) != 0) == 1)
}

pub fn Region.has_all(self, places: [Place]) -> Bool {
  places.all(place => @spots.any(spot => spot.place == place))
}

// The bounds on a fault, or none if the readings can be explained without one.
pub fn Region.size(self, fault: Fault, logbook: Logbook, period: Period) -> (Int, Int?)? {
  excess = try @least_net(sign_of(fault), logbook, period) - @capacity
  if excess <= 0 { return none }
  (excess.ceil_div(try @worths.max()), @at_most(fault, logbook, period))
}

pub fn Region.at_most(self, fault: Fault, logbook: Logbook, period: Period) -> Int? {
  (@capacity - try @least_net(-sign_of(fault), logbook, period)).ceil_div(try @worths.min())
}

fn sign_of(fault: Fault) -> Int {
  if fault is :loss { 1 } else { -1 }
}

fn Region.least_net(self, sign: Int, logbook: Logbook, period: Period) -> Int? {
  var net = 0
  for counter, worth in @edge {
    traffic = logbook.traffic(counter, period)
    net += sign * worth * if sign * worth > 0 { traffic.at_least } else { try traffic.at_most }
  }

  net
}

// Spreads from a finding's first place until it meets the counters of its evidence. Returns none if
// it has several branches of a broadcast, since a law can weigh those in any way.
pub fn enclosed(finding: Finding, all: [Spot]) -> Region? {
  if Set.of(finding.branches.map(branch => branch.0)).size < finding.branches.size { return none }
  is_evidence = Set.of(finding.evidence.map(each => each.counter))
  [first] = all.filter(spot => spot.place == finding.places[0]) else return none
  var region = Region.of(first)
  while region.edge.keys().first_where(counter => not is_evidence.has(counter)) is some(counter) {
    named = region.beyond(counter, all).filter(spot => {
      spot.place is not :exit(_) or spot.terms.any(((each, _)) => {
        each is :sent(from, to)
          and (is_evidence.has(each) or finding.places.has(:connection(from, to)))
      })
    })

    if named.size > 1 or not region.is_regular() { return none }
    region.cross(counter, named.first() else panic("{counter} is missing from the evidence"))
  }

  if region.is_regular() and region.has_all(finding.places) { region } else { none }
}
