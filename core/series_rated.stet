// What a top rate adds to a counter's readings.

part of series

// Takes the rate on trust, unless the readings contradict it. It adds nothing to a missing counter.
pub fn Series.limit_to(edit self, rate: Rate) {
  if not @is_counted() { return }
  @excess = first_excess(@points, rate)
}

// Of the periods between two readings that had more than their allowance, the one that ends first,
// and the shortest of those.
fn first_excess(points: [Point], rate: Rate) -> Period? {
  // If any start shows an excess, so does the one at which the counter was furthest behind the
  // rate.
  var behind = 0
  for end in 1..points.size {
    if exceeds(points[behind], points[end], rate) {
      start = points[..end].last_where(point => exceeds(point, points[end], rate))
      return Period { from: start?.at else panic("one start does"), to: points[end].at }
    }

    if lead(points[end], rate) < lead(points[behind], rate) { behind = end }
  }

  none
}

fn exceeds(first: Point, last: Point, rate: Rate) -> Bool {
  last.counted - first.counted > rate.allowance(last.at - first.at)
}

// How far a counter is ahead of one that has always run at the rate, in fractions of an item.
fn lead(point: Point, rate: Rate) -> i128 {
  i128(point.counted) * rate.per.micros() - i128(rate.items) * point.at.micros()
}
