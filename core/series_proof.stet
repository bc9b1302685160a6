// Proves that a series' bounds hold for every history that could have produced its readings. A
// history is a list with the moment at which each item passed the counter.

part of series

pub spec fn passed(history: [Moment], from: Moment, to: Moment) -> Int {
  history.count(moment => from < moment <= to)
}

// Whether a counter could have given these readings. Between two of them it either ran on, or
// restarted and counted again from zero, having lost any amount.
pub spec fn could_read(history: [Moment], samples: [Sample]) -> Bool {
  every i in 1..samples.size {
    could_step(samples[i - 1], samples[i], passed(history, samples[i - 1].at, samples[i].at))
  }
}

pub spec fn could_step(before: Sample, after: Sample, items: Int) -> Bool {
  ran_on = after.restart is not :reported and after.value == before.value + items
  may_have_restarted = after.restart is not :not_reported or after.value < before.value
  items >= 0 and (ran_on or (may_have_restarted and after.value <= items))
}

pub spec fn Bounds.allows(self, items: Int) -> Bool {
  @at_least <= items and if @at_most is some(most) { items <= most }
}

// Whether the points allow all the traffic that the samples do.
pub spec fn records(points: [Point], samples: [Sample]) -> Bool {
  points.size == samples.size
    and (every i in 0..samples.size { points[i].at == samples[i].at })
    and every i in 1..samples.size {
      every items: Int {
        if could_step(samples[i - 1], samples[i], items) { spans(points[i - 1], points[i], items) }
      }
    }
}

spec fn spans(first: Point, last: Point, items: Int) -> Bool {
  known = last.counted - first.counted
  known <= items and if first.breaks == last.breaks { known == items }
}

pub proof fn bounds_hold(series: Series, samples: [Sample], history: [Moment], period: Period) {
  require records(series.points, samples), could_read(history, samples)

  claim series.during(period).allows(passed(history, period.from, period.to))

  least_holds(series, samples, history, period)
  most_holds(series, samples, history, period)
}

proof fn least_holds(series: Series, samples: [Sample], history: [Moment], period: Period) {
  require records(series.points, samples), could_read(history, samples)

  claim series.least_during(period) <= passed(history, period.from, period.to)

  first = series.points.partition_point(point => point.at < period.from)
  last = series.points.partition_point(point => point.at <= period.to) - 1
  if first < last { steps_add_up(series, samples, history, first, last) }
}

proof fn most_holds(series: Series, samples: [Sample], history: [Moment], period: Period) {
  require records(series.points, samples), could_read(history, samples)

  claim if series.most_during(period) is some(most) {
    passed(history, period.from, period.to) <= most
  }

  first = series.points.partition_point(point => point.at <= period.from) - 1
  last = series.points.partition_point(point => point.at < period.to)
  if 0 <= first and last < series.points.size {
    steps_add_up(series, samples, history, first, last)
  }
}

proof fn steps_add_up(series: Series, samples: [Sample], history: [Moment], first: Int, last: Int) {
  require records(series.points, samples), could_read(history, samples)
  require 0 <= first <= last < samples.size

  claim spans(
    series.points[first],
    series.points[last],
    passed(history, samples[first].at, samples[last].at),
  )

  if first < last { steps_add_up(series, samples, history, first, last - 1) }
}
