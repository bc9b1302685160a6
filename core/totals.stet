// Adds up the findings of one kind of fault. Those that overlap in both place and time may count
// the same items, so only one of them goes into the total, or it could be more than went wrong.

part totals_proof

import sorted { SortedMap }
import ./cells { Cell }
import ./layout { Layout }
import ./series { Period, Series }

// A node, or at a merge, just the items that come to it by the counter `inflow`.
pub data Spot { node: Size, inflow: Size? = none }

// What a finding may add to a total: its lower bound, with where and when it counts those items.
pub data Contribution { spots: List<Spot>, period: Period, items: i128 } where items >= 1

// Where a finding in these nodes counts items. `singles` has each node's law.
//
// An item comes to a merge by one connection, and isn't held there. So a finding counts only the
// items of the connections that it has, and of any other that's known to have delivered some.
pub fn spots_of(
  nodes: [Size],
  period: Period,
  layout: Layout,
  all_series: [Series],
  singles: [Cell],
) -> List<Spot> {
  outflows = nodes.flat_map(node => singles[node].balance.terms.filter(term => term.factor < 0))
  followed = Set.of(outflows.map(term => term.counter))
  var spots = List<Spot>()
  for node in nodes {
    if layout.nodes[node].connections.size <= 1 {
      spots.push(Spot { node })
      continue
    }

    for term in singles[node].balance.terms {
      if term.factor > 0
          and (followed.has(term.counter) or all_series[term.counter].during(period).at_least > 0) {
        spots.push(Spot { node, inflow: term.counter })
      }
    }
  }

  spots
}

// Takes the contributions from the largest down. A long one can keep out many that come to more, so
// it also tries beginning with the best of those that follow each other in time.
pub fn total_of(contributions: [Contribution]) -> i128 {
  claim every contribution in contributions { contribution.items <= result }
  claim 0 <= result <= contributions.sum(contribution => contribution.items)
  claim if are_apart(contributions) {
    result == contributions.sum(contribution => contribution.items)
  }

  // No item is counted twice. If each contribution is true, then so is the total.
  claim every items: [Item] {
    if every contribution in contributions { contribution.is_true_of(items) } {
      result <= items.size
    }
  }

  largest_first =
    contributions.sorted_by(contribution => (-contribution.items, contribution.period.from))
  total = total_taken(largest_first)
  if total == contributions.sum(contribution => contribution.items) { return total }

  in_turn = best_in_turn(contributions)
  max(
    total,
    total_taken(largest_first.sorted_by(contribution => not in_turn.has(contribution.period))),
  )
}

// The periods of the contributions that come to the most, with no two at the same time.
fn best_in_turn(contributions: [Contribution]) -> Set<Period> {
  by_end = contributions.sorted_by(contribution => contribution.period.to)
  before = by_end.map(
    contribution => by_end.partition_point(each => each.period.to <= contribution.period.from)
  )

  // The most that each number of the earliest can come to.
  var best: List<i128> = [0]
  for i, contribution in by_end {
    best.push(max(best[i], best[before[i]] + contribution.items))
  }

  var periods = Set<Period>(), left = by_end.size
  while left > 0 {
    left -= 1
    if best[left + 1] > best[left] {
      periods.add(by_end[left].period)
      left = before[left]
    }
  }

  periods
}

// Takes the contributions in order, and skips each that overlaps one that was taken.
fn total_taken(in_order: [Contribution]) -> i128 {
  claim if in_order.size > 0 { in_order[0].items <= result }
  claim 0 <= result <= in_order.sum(contribution => contribution.items)
  claim if are_apart(in_order) { result == in_order.sum(contribution => contribution.items) }
  claim every items: [Item] {
    if every contribution in in_order { contribution.is_true_of(items) } { result <= items.size }
  }

  var timetables = Map<Spot, Timetable>(), total: i128 = 0
  spec var taken: [Contribution] = []
  for i, contribution in in_order {
    invariant total == taken.sum(each => each.items)
    invariant every each in taken { in_order[..i].has(each) }

    // This is why no item is counted twice.
    invariant are_apart(taken)
    invariant if are_apart(in_order) { total == in_order[..i].sum(each => each.items) }
    invariant every spot: Spot {
      every period: Period {
        is_booked(timetables, spot, period)
          == any each in taken { each.spots.has(spot) and each.period == period }
      }
    }

    is_skipped = overlaps_any(timetables, contribution)
    prove is_skipped == any each in taken { each.overlaps(contribution) }
    if is_skipped { continue }

    book(edit timetables, contribution)
    total += contribution.items
    spec taken = taken + [contribution]
  }

  prove every items: [Item] {
    if every contribution in in_order { contribution.is_true_of(items) } { total <= items.size }
  } by {
    items_are_counted_once(taken, items)
  }

  total
}

fn overlaps_any(timetables: Map<Spot, Timetable>, contribution: Contribution) -> Bool {
  claim result == any spot in contribution.spots {
    any period: Period {
      is_booked(timetables, spot, period) and period.overlaps(contribution.period)
    }
  }

  contribution.spots.any(
    spot => timetables.get(spot) is some(times) and times.overlaps(contribution.period)
  )
}

fn book(edit timetables: Map<Spot, Timetable>, contribution: Contribution) {
  proved require every spot in contribution.spots {
    every period: Period {
      if is_booked(timetables, spot, period) { not period.overlaps(contribution.period) }
    }
  }

  claim every spot: Spot {
    every period: Period {
      is_booked(timetables, spot, period)
        == (is_booked(old timetables, spot, period)
          or (contribution.spots.has(spot) and period == contribution.period))
    }
  }

  for i, spot in contribution.spots {
    invariant every each: Spot {
      every period: Period {
        is_booked(timetables, each, period)
          == (is_booked(old timetables, each, period)
            or (contribution.spots[..i].has(each) and period == contribution.period))
      }
    }

    timetables.get_or_insert_by(spot, Timetable.new).add(contribution.period)
  }
}

// Periods that don't overlap each other, in order of their ends.
type Timetable { by_end: SortedMap<Moment, Period> }
  claim @by_end.is_valid()
  claim every entry in @by_end.entries() { entry.key == entry.value.to }
  claim every a in @by_end.entries() {
    every b in @by_end.entries() { a.value == b.value or not a.value.overlaps(b.value) }
  }

fn Timetable.new() -> Timetable {
  claim every period: Period { not result.has(period) }

  Timetable { by_end: SortedMap.new() }
}

fn Timetable.add(edit self, period: Period) {
  proved require every other: Period {
    if @has(other) { other == period or not other.overlaps(period) }
  }

  claim every other: Period { @has(other) == (other == period or (old self).has(other)) }

  _ = @by_end.put(period.to, period)
}

fn Timetable.overlaps(self, period: Period) -> Bool {
  claim result == any other: Period { @has(other) and other.overlaps(period) }

  var later = @by_end.iter().greater_than(period.from)
  later.next() is some(next) and next.value.overlaps(period)
}
