// Adds up the findings of one kind of fault. Those that overlap in both place and time may count
// the same items, so only one of them goes into the total, or it could be more than went wrong.

import sorted { SortedMap }
import ./series { Period }

// A finding's lower bound, with where and when it counts those items.
pub data Share { nodes: List<Size>, period: Period, items: i128 }

// Takes the shares from the largest down, and skips each that overlaps one that was taken.
pub fn total_of(shares: [Share]) -> i128 {
  var taken = Map<Size, Timetable>(), total: i128 = 0
  for share in shares.sorted_by(share => (-share.items, share.period.from)) {
    if share.nodes.any(node => taken.get(node) is some(times) and times.overlaps(share.period)) {
      continue
    }

    for node in share.nodes {
      taken.get_or_insert_by(node, Timetable.new).add(share.period)
    }

    total += share.items
  }

  total
}

// Periods that don't overlap each other, as the start of each by its end.
type Timetable { starts: SortedMap<Moment, Moment> }

fn Timetable.new() -> Timetable { Timetable { starts: SortedMap.new() } }
fn Timetable.add(edit self, period: Period) { _ = @starts.put(period.to, period.from) }

fn Timetable.overlaps(self, period: Period) -> Bool {
  @starts.iter().greater_than(period.from).first() is some(next) and next.value < period.to
}
