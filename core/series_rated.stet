// What a top rate adds to a counter's readings.

part of series

// Even the fastest rate comes to less than this over all time.
type Ceiling = i128 where 0 <= it <= 1 << 125

// Takes the rate on trust, unless the readings contradict it. It adds nothing to a missing counter.
pub fn Series.limit_to(edit self, rate: Rate) {
  require @rate is none

  claim @points == old @points
  claim @rate == if @points.size >= 2 and is_within(@points, rate) { some(rate) } else { none }

  if not @is_counted() { return }
  @excess = first_excess(@points, rate)
  if @excess is not none { return }

  var ceilings: List<Ceiling> = [0]
  for i in 1..@points.size {
    step = @step_at(i)
    ceilings.push(Ceiling(ceilings[i - 1] + step.most(rate, step.length)))
  }

  @ceilings = ceilings
  @rate = rate
}

// Adds up the steps from the period's first reading to its last, and a part of the step on each
// side. Returns none if it has no reading, even at its start. The search for periods relies on
// that: with a reading in between, what a start adds doesn't depend on the end.
fn Series.rated_during(self, rate: Rate, period: Period) -> Bounds? {
  proved require @rate == rate

  claim never panics
  claim if result is some(bounds) { bounds.at_least <= (bounds.at_most else bounds.at_least) }

  first = @points.partition_point(point => point.at < period.from)
  last = @points.partition_point(point => point.at <= period.to) - 1
  if first > last { return none }

  (head, tail) = (@points[first].at - period.from, period.to - @points[last].at)
  proof part_is_consistent(self, rate, first, head)
  proof part_is_consistent(self, rate, last + 1, tail)
  proof ceilings_cover_the_counts(self, rate, first, last)
  least = @step_at(first).least(rate, head)
    + (@points[last].counted - @points[first].counted)
    + @step_at(last + 1).least(rate, tail)
  most = @step_at(first).most(rate, head)
    + (@ceilings[last] - @ceilings[first])
    + @step_at(last + 1).most(rate, tail)
  Bounds { at_least: least, at_most: Count.of(most) }
}

// A step has the number of the reading that ends it, so the first and the last are the times
// outside the readings.
pub fn Series.step_at(self, i: Size) -> Step {
  if i == 0 or i == @points.size { return Step {} }
  (before, after) = (@points[i - 1], @points[i])
  Step {
    length: after.at - before.at,
    known: after.counted - before.counted,
    is_exact: before.breaks == after.breaks,
  }
}

// Of the periods between two readings that had more than their allowance, the one that ends first,
// and the shortest of those.
fn first_excess(points: [Point], rate: Rate) -> Period? {
  proved require not points.is_empty()
  proved require every j in 0..points.size {
    every i in 0..j { points[i].at < points[j].at }
  }

  claim (result is none) == is_within(points, rate)

  // If any start shows an excess, so does the one at which the counter was furthest behind the
  // rate.
  var behind = 0
  for end in 1..points.size {
    invariant behind < end and is_within(points[..end], rate)
    invariant every i in 0..end { lead(points[behind], rate) <= lead(points[i], rate) }

    prove every i in 0..end {
      if exceeds(points[i], points[end], rate) { exceeds(points[behind], points[end], rate) }
    } by {
      excess_is_a_lead(points[i], points[end], rate)
    }

    if exceeds(points[behind], points[end], rate) {
      start = points[..end].last_where(point => exceeds(point, points[end], rate))
      return Period { from: start?.at else panic("one start does"), to: points[end].at }
    }

    if lead(points[end], rate) < lead(points[behind], rate) { behind = end }
  }

  none
}

fn exceeds(first: Point, last: Point, rate: Rate) -> Bool {
  last.counted - first.counted > rate.allowance(last.at - first.at)
}

// How far a counter is ahead of one that has always run at the rate, in fractions of an item.
fn lead(point: Point, rate: Rate) -> i128 {
  i128(point.counted) * rate.per.micros() - i128(rate.items) * point.at.micros()
}
