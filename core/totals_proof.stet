// The words of the claims about a total, and why it counts no item twice.

part of totals

// Where and when one item was lost or duplicated.
spec data Item { spot: Spot, at: Moment }

spec fn Contribution.counts(self, item: Item) -> Bool {
  @spots.has(item.spot) and @period.from < item.at <= @period.to
}

spec fn Contribution.is_true_of(self, items: [Item]) -> Bool {
  @items <= items.count(item => @counts(item))
}

spec fn Contribution.overlaps(self, other: Contribution) -> Bool {
  @period.overlaps(other.period) and any spot in @spots { other.spots.has(spot) }
}

spec fn are_apart(contributions: [Contribution]) -> Bool {
  every j in 0..contributions.size {
    every i in 0..j { not contributions[i].overlaps(contributions[j]) }
  }
}

spec fn Timetable.has(self, period: Period) -> Bool {
  any entry in @by_end.entries() { entry.value == period }
}

spec fn is_booked(timetables: Map<Spot, Timetable>, spot: Spot, period: Period) -> Bool {
  timetables.get(spot) is some(times) and times.has(period)
}

proof fn items_are_counted_once(contributions: [Contribution], items: [Item]) {
  require are_apart(contributions),
    every contribution in contributions { contribution.is_true_of(items) }

  claim contributions.sum(contribution => contribution.items)
    <= items.count(item => any contribution in contributions { contribution.counts(item) })

  if contributions.size > 0 {
    items_are_counted_once(contributions[..contributions.size - 1], items)
  }
}
