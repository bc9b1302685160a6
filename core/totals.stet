// Adds up the findings of one kind of fault. Those that overlap in both place and time may count
// the same items, so only one of them goes into the total, or it could be more than went wrong.

part totals_proof

import sorted { SortedMap }
import ./cells { Cell }
import ./layout { Layout }
import ./series { Period, Series }

// A node, or at a merge, just the items that come to it by the counter `inflow`.
pub data Spot { node: Size, inflow: Size? = none }

// A finding's lower bound, with where and when it counts those items.
pub data Share { spots: List<Spot>, period: Period, items: i128 } where items >= 1

// Where a finding in these nodes counts items. `singles` has each node's law.
//
// An item comes to a merge by one connection, and isn't held there. So a finding counts only the
// items of the connections that it has, and of any other that's known to have delivered some.
pub fn spots_of(
  nodes: [Size],
  period: Period,
  layout: Layout,
  all_series: [Series],
  singles: [Cell],
) -> List<Spot> {
  outflows = nodes.flat_map(node => singles[node].balance.terms.filter(term => term.factor < 0))
  followed = Set.of(outflows.map(term => term.counter))
  var spots = List<Spot>()
  for node in nodes {
    if layout.nodes[node].connections.size <= 1 {
      spots.push(Spot { node })
      continue
    }

    for term in singles[node].balance.terms {
      if term.factor > 0
          and (followed.has(term.counter) or all_series[term.counter].during(period).at_least > 0) {
        spots.push(Spot { node, inflow: term.counter })
      }
    }
  }

  spots
}

// Takes the shares from the largest down. One long share can keep out many that come to more, so it
// also tries beginning with the best of those that follow each other in time.
pub fn total_of(shares: [Share]) -> i128 {
  claim every share in shares { share.items <= result }
  claim 0 <= result <= shares.sum(share => share.items)
  claim if are_apart(shares) { result == shares.sum(share => share.items) }

  // No item is counted twice. If each share is true, then so is the total.
  claim every items: [Item] {
    if every share in shares { share.is_true_of(items) } { result <= items.size }
  }

  largest_first = shares.sorted_by(share => (-share.items, share.period.from))
  total = total_taken(largest_first)
  if total == shares.sum(share => share.items) { return total }

  in_turn = best_in_turn(shares)
  max(total, total_taken(largest_first.sorted_by(share => not in_turn.has(share.period))))
}

// The periods of the shares that come to the most, with no two at the same time.
fn best_in_turn(shares: [Share]) -> Set<Period> {
  by_end = shares.sorted_by(share => share.period.to)
  before = by_end.map(share => by_end.partition_point(each => each.period.to <= share.period.from))

  // The most that each number of the earliest can come to.
  var best: List<i128> = [0]
  for i, share in by_end { best.push(max(best[i], best[before[i]] + share.items)) }

  var periods = Set<Period>(), left = by_end.size
  while left > 0 {
    left -= 1
    if best[left + 1] > best[left] {
      periods.add(by_end[left].period)
      left = before[left]
    }
  }

  periods
}

// Takes the shares in order, and skips each that overlaps one that was taken.
fn total_taken(in_order: [Share]) -> i128 {
  claim if in_order.size > 0 { in_order[0].items <= result }
  claim 0 <= result <= in_order.sum(share => share.items)
  claim if are_apart(in_order) { result == in_order.sum(share => share.items) }
  claim every items: [Item] {
    if every share in in_order { share.is_true_of(items) } { result <= items.size }
  }

  var timetables = Map<Spot, Timetable>(), total: i128 = 0
  spec var taken: [Share] = []
  for i, share in in_order {
    invariant total == taken.sum(each => each.items)
    invariant every each in taken { in_order[..i].has(each) }

    // This is why no item is counted twice.
    invariant are_apart(taken)
    invariant if are_apart(in_order) { total == in_order[..i].sum(each => each.items) }
    invariant every spot: Spot {
      every period: Period {
        is_booked(timetables, spot, period)
          == any each in taken { each.spots.has(spot) and each.period == period }
      }
    }

    is_skipped = overlaps_any(timetables, share)
    prove is_skipped == any each in taken { each.overlaps(share) }
    if is_skipped { continue }

    book(edit timetables, share)
    total += share.items
    spec taken = taken + [share]
  }

  prove every items: [Item] {
    if every share in in_order { share.is_true_of(items) } { total <= items.size }
  } by {
    items_are_counted_once(taken, items)
  }

  total
}

fn overlaps_any(timetables: Map<Spot, Timetable>, share: Share) -> Bool {
  claim result == any spot in share.spots {
    any period: Period {
      is_booked(timetables, spot, period) and period.overlaps(share.period)
    }
  }

  share.spots.any(spot => timetables.get(spot) is some(times) and times.overlaps(share.period))
}

fn book(edit timetables: Map<Spot, Timetable>, share: Share) {
  proved require every spot in share.spots {
    every period: Period {
      if is_booked(timetables, spot, period) { not period.overlaps(share.period) }
    }
  }

  claim every spot: Spot {
    every period: Period {
      is_booked(timetables, spot, period)
        == (is_booked(old timetables, spot, period)
          or (share.spots.has(spot) and period == share.period))
    }
  }

  for i, spot in share.spots {
    invariant every each: Spot {
      every period: Period {
        is_booked(timetables, each, period)
          == (is_booked(old timetables, each, period)
            or (share.spots[..i].has(each) and period == share.period))
      }
    }

    timetables.get_or_insert_by(spot, Timetable.new).add(share.period)
  }
}

// Periods that don't overlap each other, in order of their ends.
type Timetable { by_end: SortedMap<Moment, Period> }
  claim @by_end.is_valid()
  claim every entry in @by_end.entries() { entry.key == entry.value.to }
  claim every a in @by_end.entries() {
    every b in @by_end.entries() { a.value == b.value or not a.value.overlaps(b.value) }
  }

fn Timetable.new() -> Timetable {
  claim every period: Period { not result.has(period) }

  Timetable { by_end: SortedMap.new() }
}

fn Timetable.add(edit self, period: Period) {
  proved require every other: Period {
    if @has(other) { other == period or not other.overlaps(period) }
  }

  claim every other: Period { @has(other) == (other == period or (old self).has(other)) }

  _ = @by_end.put(period.to, period)
}

fn Timetable.overlaps(self, period: Period) -> Bool {
  claim result == any other: Period { @has(other) and other.overlaps(period) }

  var later = @by_end.iter().greater_than(period.from)
  later.next() is some(next) and next.value.overlaps(period)
}
