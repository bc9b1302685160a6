// Adds up the findings of one kind of fault. Those that overlap in both place and time may count
// the same items, so only one of them goes into the total, or it could be more than went wrong.

import sorted { SortedMap }
import ./cells { Cell }
import ./layout { Layout }
import ./series { Period, Series }

// A node, or at a merge, just the items that come to it by the counter `inflow`.
pub data Spot { node: Size, inflow: Size? = none }

// A finding's lower bound, with where and when it counts those items.
pub data Share { spots: List<Spot>, period: Period, items: i128 }

// Where a finding in these nodes counts items. `singles` has each node's law.
//
// An item comes to a merge by one connection, and isn't held there. So a finding counts only the
// items of the connections that it has, and of any other that's known to have delivered some.
pub fn spots_of(
  nodes: [Size],
  period: Period,
  layout: Layout,
  readings: [Series],
  singles: [Cell],
) -> List<Spot> {
  outflows = nodes.flat_map(node => singles[node].balance.terms.filter(term => term.factor < 0))
  followed = Set.of(outflows.map(term => term.counter))
  var spots = List<Spot>()
  for node in nodes {
    if layout.nodes[node].connections.size <= 1 {
      spots.push(Spot { node })
      continue
    }

    for term in singles[node].balance.terms {
      if term.factor > 0
          and (followed.has(term.counter) or readings[term.counter].during(period).at_least > 0) {
        spots.push(Spot { node, inflow: term.counter })
      }
    }
  }

  spots
}

// Takes the shares from the largest down, and skips each that overlaps one that was taken.
pub fn total_of(shares: [Share]) -> i128 {
  var taken = Map<Spot, Timetable>(), total: i128 = 0
  for share in shares.sorted_by(share => (-share.items, share.period.from)) {
    if share.spots.any(spot => taken.get(spot) is some(times) and times.overlaps(share.period)) {
      continue
    }

    for spot in share.spots {
      taken.get_or_insert_by(spot, Timetable.new).add(share.period)
    }

    total += share.items
  }

  total
}

// Periods that don't overlap each other, as the start of each by its end.
type Timetable { starts: SortedMap<Moment, Moment> }

fn Timetable.new() -> Timetable { Timetable { starts: SortedMap.new() } }
fn Timetable.add(edit self, period: Period) { _ = @starts.put(period.to, period.from) }

fn Timetable.overlaps(self, period: Period) -> Bool {
  @starts.iter().greater_than(period.from).first() is some(next) and next.value < period.to
}
