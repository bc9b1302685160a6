// Proves that a series' bounds hold for every history that could have produced its readings. A
// history is a list with the moment at which each item passed the counter.

part of series

pub spec fn passed(history: [Moment], from: Moment, to: Moment) -> Int {
  history.count(moment => from < moment <= to)
}

// Whether a counter could have given two readings in a row. Between them it either ran on, or
// restarted and counted again from zero, having lost any amount.
pub spec fn could_step(before: Sample, after: Sample, items: Int) -> Bool {
  ran_on = after.restart is not :reported and after.value == before.value + items
  may_have_restarted = after.restart is not :not_reported or after.value < before.value
  items >= 0 and (ran_on or (may_have_restarted and after.value <= items))
}

pub spec fn Bounds.allows(self, items: Int) -> Bool {
  @at_least <= items and if @at_most is some(most) { items <= most }
}

// Whether the points allow all the traffic that the samples do.
pub spec fn records(points: [Point], samples: [Sample]) -> Bool {
  points.size == samples.size
    and (every i in 0..samples.size { points[i].at == samples[i].at })
    and every i in 1..samples.size {
      every items: Int {
        if could_step(samples[i - 1], samples[i], items) { spans(points[i - 1], points[i], items) }
      }
    }
}

spec fn spans(first: Point, last: Point, items: Int) -> Bool {
  known = last.counted - first.counted
  known <= items and if first.breaks == last.breaks { known == items }
}

// Whether each step's traffic is what the points say.
pub spec fn agrees(points: [Point], history: [Moment]) -> Bool {
  every i in 1..points.size {
    spans(points[i - 1], points[i], passed(history, points[i - 1].at, points[i].at))
  }
}

pub spec fn keeps(history: [Moment], rate: Rate) -> Bool {
  every period: Period {
    passed(history, period.from, period.to) <= rate.allowance(period.to - period.from)
  }
}

pub spec fn Series.fits(self, history: [Moment]) -> Bool {
  agrees(@points, history) and if @rate is some(rate) { keeps(history, rate) }
}

// Whether the known traffic between any two readings is within its allowance.
pub spec fn is_within(points: [Point], rate: Rate) -> Bool {
  every j in 0..points.size {
    every i in 0..j {
      points[j].counted - points[i].counted <= rate.allowance(points[j].at - points[i].at)
    }
  }
}

spec fn are_ceilings(ceilings: [Ceiling], points: [Point], rate: Rate) -> Bool {
  ceilings.size == points.size and every i in 1..points.size {
    ceilings[i] - ceilings[i - 1]
      == if points[i - 1].breaks == points[i].breaks {
        points[i].counted - points[i - 1].counted
      } else {
        rate.allowance(points[i].at - points[i - 1].at)
      }
  }
}

pub proof fn bounds_hold(series: Series, history: [Moment], period: Period) {
  require series.fits(history)

  claim series.during(period).allows(passed(history, period.from, period.to))

  least_holds(series, history, period)
  most_holds(series, history, period)
  if series.rate is some(rate) { rated_bounds_hold(series, rate, history, period) }
}

proof fn least_holds(series: Series, history: [Moment], period: Period) {
  require agrees(series.points, history)

  claim series.least_during(period) <= passed(history, period.from, period.to)

  first = series.points.partition_point(point => point.at < period.from)
  last = series.points.partition_point(point => point.at <= period.to) - 1
  if first < last { steps_add_up(series, history, first, last) }
}

proof fn most_holds(series: Series, history: [Moment], period: Period) {
  require agrees(series.points, history)

  claim if series.most_during(period) is some(most) {
    passed(history, period.from, period.to) <= most
  }

  first = series.points.partition_point(point => point.at <= period.from) - 1
  last = series.points.partition_point(point => point.at < period.to)
  if 0 <= first and last < series.points.size { steps_add_up(series, history, first, last) }
}

proof fn steps_add_up(series: Series, history: [Moment], first: Int, last: Int) {
  require agrees(series.points, history), 0 <= first <= last < series.points.size

  spec points = series.points

  claim spans(points[first], points[last], passed(history, points[first].at, points[last].at))

  if first < last { steps_add_up(series, history, first, last - 1) }
}

proof fn traffic_adds_up(history: [Moment], from: Moment, middle: Moment, to: Moment) {
  require from <= middle <= to

  claim passed(history, from, to) == passed(history, from, middle) + passed(history, middle, to)
}

proof fn rated_bounds_hold(series: Series, rate: Rate, history: [Moment], period: Period) {
  require series.fits(history), series.rate == rate

  claim if series.rated_during(rate, period) is some(bounds) {
    bounds.allows(passed(history, period.from, period.to))
  }

  points = series.points
  first = points.partition_point(point => point.at < period.from)
  last = points.partition_point(point => point.at <= period.to) - 1
  if first <= last {
    part_holds(series, rate, history, first, period.from, points[first].at)
    steps_add_up(series, history, first, last)
    ceilings_hold(series, rate, history, first, last)
    part_holds(series, rate, history, last + 1, points[last].at, period.to)
    traffic_adds_up(history, period.from, points[first].at, period.to)
    traffic_adds_up(history, points[first].at, points[last].at, period.to)
  }
}

// The time is a part of step `i`, at either end of it.
proof fn part_holds(
  series: Series,
  rate: Rate,
  history: [Moment],
  i: Size,
  from: Moment,
  to: Moment,
) {
  spec points = series.points

  require agrees(points, history), keeps(history, rate), i <= points.size, from <= to
  require if 0 < i < points.size {
    points[i - 1].at <= from
      and to <= points[i].at
      and (points[i - 1].at == from or to == points[i].at)
  }

  claim series.step_at(i).least(rate, to - from) <= passed(history, from, to)
  claim passed(history, from, to) <= series.step_at(i).most(rate, to - from)

  if 0 < i < points.size {
    is_allowed(history, rate, points[i - 1].at, from)
    is_allowed(history, rate, to, points[i].at)
  }
}

proof fn is_allowed(history: [Moment], rate: Rate, from: Moment, to: Moment) {
  require keeps(history, rate)

  claim passed(history, from, to) <= rate.allowance(to - from)
}

proof fn ceilings_hold(series: Series, rate: Rate, history: [Moment], first: Int, last: Int) {
  require series.fits(history), series.rate == rate, 0 <= first <= last < series.points.size

  spec points = series.points

  claim passed(history, points[first].at, points[last].at)
    <= series.ceilings[last] - series.ceilings[first]

  if first < last { ceilings_hold(series, rate, history, first, last - 1) }
}

// These two say why a lower bound is never above an upper one, if the rate isn't contradicted.
proof fn part_is_consistent(series: Series, rate: Rate, i: Size, part: Duration) {
  require series.rate == rate, i <= series.points.size, part >= 0s
  require if 0 < i < series.points.size { part <= series.step_at(i).length }

  claim series.step_at(i).least(rate, part) <= series.step_at(i).most(rate, part)

  if 0 < i < series.points.size { parts_allow_as_much(rate, series.step_at(i).length, part) }
}

proof fn ceilings_cover_the_counts(series: Series, rate: Rate, first: Int, last: Int) {
  require series.rate == rate, 0 <= first <= last < series.points.size

  claim series.points[last].counted - series.points[first].counted
    <= series.ceilings[last] - series.ceilings[first]

  if first < last { ceilings_cover_the_counts(series, rate, first, last - 1) }
}

proof fn excess_is_a_lead(first: Point, last: Point, rate: Rate) {
  require first.at < last.at

  claim exceeds(first, last, rate)
    == (lead(last, rate) - lead(first, rate) >= (rate.burst + 1) * rate.per.micros())
}
