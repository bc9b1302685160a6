// The words of the claims about a total, and why it counts no item twice.

part of totals

// Where and when one item was lost or duplicated.
spec data Item { spot: Spot, at: Moment }

spec fn Share.counts(self, item: Item) -> Bool {
  @spots.has(item.spot) and @period.from < item.at <= @period.to
}

spec fn Share.is_true_of(self, items: [Item]) -> Bool {
  @items <= items.count(item => @counts(item))
}

spec fn Share.overlaps(self, other: Share) -> Bool {
  @period.overlaps(other.period) and any spot in @spots { other.spots.has(spot) }
}

spec fn are_apart(shares: [Share]) -> Bool {
  every j in 0..shares.size {
    every i in 0..j { not shares[i].overlaps(shares[j]) }
  }
}

spec fn Timetable.has(self, period: Period) -> Bool {
  any entry in @by_end.entries() { entry.value == period }
}

spec fn is_booked(timetables: Map<Spot, Timetable>, spot: Spot, period: Period) -> Bool {
  timetables.get(spot) is some(times) and times.has(period)
}

proof fn items_are_counted_once(shares: [Share], items: [Item]) {
  require are_apart(shares), every share in shares { share.is_true_of(items) }

  claim shares.sum(share => share.items)
    <= items.count(item => any share in shares { share.counts(item) })

  if shares.size > 0 { items_are_counted_once(shares[..shares.size - 1], items) }
}
