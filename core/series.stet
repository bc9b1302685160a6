// Bounds the traffic that passed one counter in any period, from its readings.

part series_proof, series_rated

import ./allowances { Rate, Step, parts_allow_as_much }

pub type Count = Int where it >= 0

// The time after `from`, up to and including `to`.
pub data Period { from: Moment, to: Moment } where from < to

pub fn Period.overlaps(self, other: Period) -> Bool { @from < other.to and other.from < @to }
pub fn Period.holds(self, other: Period) -> Bool { @from <= other.from and other.to <= @to }
pub fn Period.micros(self) -> Int { @to.micros() - @from.micros() }

// The shortest period that holds both.
pub fn Period.hull(self, other: Period) -> Period {
  Period { from: min(@from, other.from), to: max(@to, other.to) }
}

pub fn Period.intersection(self, other: Period) -> Period {
  require @overlaps(other)

  Period { from: max(@from, other.from), to: min(@to, other.to) }
}

// The time between two periods, in either order, or none if they touch or overlap.
pub fn Period.gap_to(self, other: Period) -> Period? {
  (from, to) = (min(@to, other.to), max(@from, other.from))
  if from < to { Period { from, to } } else { none }
}

// What's known of the time since a counter's previous reading.
pub type Restart = not_reported | possible | reported

pub data Sample { at: Moment, value: Count, restart: Restart = :not_reported }

// `at_most` is none if the readings set no upper limit.
pub data Bounds { at_least: Count, at_most: Count? }

// A reading as running totals, which never fall. `counted` is the traffic that's known to have
// passed since the first reading, and `breaks` is how many of the steps since then may have had
// more.
pub data Point { at: Moment, counted: Count, breaks: Count }

// One counter's readings. A list that's named `all_series` has one for each of the layout's
// counters.
pub type Series {
  pub readonly points: List<Point> = [],

  // The longest time between readings that isn't a gap.
  longest_step: Duration = 0s,

  // The counter's top rate, if it's used. `ceilings` is then the most traffic that can have passed
  // from the first reading to each one.
  pub readonly rate: Rate? = none,
  ceilings: List<Ceiling> = [],

  // The period that shows the counter's top rate to be too low, if one does.
  pub readonly excess: Period? = none,
}
  claim every j in 0..@points.size {
    every i in 0..j {
      @points[i].at < @points[j].at
        and @points[i].counted <= @points[j].counted
        and @points[i].breaks <= @points[j].breaks
    }
  }
  // A rate that the readings contradict is never used.
  claim if @rate is some(rate) { @excess is none and is_within(@points, rate) }
  claim if @rate is some(rate) { are_ceilings(@ceilings, @points, rate) }

// The traffic between two readings in a row.
fn step(before: Sample, after: Sample) -> Bounds {
  if after.restart is :reported or after.value < before.value {
    // Nobody knows how far the counter got before it started again from zero.
    return Bounds { at_least: after.value, at_most: none }
  }

  rise = after.value - before.value
  Bounds { at_least: rise, at_most: if after.restart is :possible { none } else { rise } }
}

// The samples have to be in order of time. Returns none if their total doesn't fit in an Int.
pub fn Series.of(samples: [Sample]) -> Series? {
  require every i in 1..samples.size { samples[i - 1].at < samples[i].at }

  claim if result is some(series) { records(series.points, samples) and series.rate is none }

  var points = List<Point>(), counted: Count = 0, breaks: Count = 0
  for i, sample in samples {
    // The points so far allow all that their samples do, and the totals are the last point's.
    invariant records(points, samples[..i])
    invariant if i > 0 {
      counted == points[i - 1].counted and breaks == points[i - 1].breaks
    }

    if i > 0 {
      traffic = step(samples[i - 1], sample)
      counted = try counted.checked_add(traffic.at_least)
      if traffic.at_most is none { breaks += 1 }
    }

    points.push(Point { at: sample.at, counted, breaks })
  }

  Series { points, longest_step: longest_without_gaps(samples) }
}

// The usual step is the median, or the lower of the middle two. A gap is over five times as long.
fn longest_without_gaps(samples: [Sample]) -> Duration {
  if samples.size < 2 { return 0s }
  var steps = List.filled_by(samples.size - 1, i => samples[i + 1].at - samples[i].at)
  steps.sort_by_int(step => step.micros())
  usual = steps[(steps.size - 1) / 2]
  steps.last_where(step => step <= usual * 5) else panic("the usual step isn't a gap")
}

// One reading says nothing about traffic, so it takes two for a counter to count.
pub fn Series.is_counted(self) -> Bool { @points.size >= 2 }

// From the first reading to the last.
pub fn Series.span(self) -> Period? {
  if @is_counted() {
    Period { from: @points[0].at, to: @points[@points.size - 1].at }
  } else {
    none
  }
}

// From each reading to the next.
pub fn Series.steps(self) -> List<Period> {
  List.filled_by(max(@points.size - 1, 0), i => Period {
    from: @points[i].at,
    to: @points[i + 1].at,
  })
}

pub fn Series.is_gap(self, step: Period) -> Bool { step.to - step.from > @longest_step }

// The time from a period's start to the first reading, and from the last reading to its end.
// Counters are read at different times, so each only counts if it's more than the longest step.
pub fn Series.unread_ends(self, period: Period) -> (Period?, Period?) {
  span = @span() else return (period, none)
  (
    if span.from - period.from > @longest_step {
      Period { from: period.from, to: span.from }
    } else {
      none
    },
    if period.to - span.to > @longest_step {
      Period { from: span.to, to: period.to }
    } else {
      none
    },
  )
}

// Whether it was being read in the period, and didn't restart.
pub fn Series.kept_running(self, period: Period) -> Bool {
  span = @span() else return false
  @unread_ends(period) is (none, none)
    and (not span.overlaps(period) or @is_unbroken(span.intersection(period)))
}

// Whether exact steps cover the period. A top rate makes no difference to that.
pub fn Series.is_unbroken(self, period: Period) -> Bool { @most_during(period) is not none }

pub fn Series.during(self, period: Period) -> Bounds {
  claim never panics
  claim 0 <= result.at_least <= (result.at_most else result.at_least)

  if @rate is some(rate) and @rated_during(rate, period) is some(bounds) { return bounds }
  Bounds { at_least: @least_during(period), at_most: @most_during(period) }
}

// The traffic of the steps that lie wholly inside the period.
fn Series.least_during(self, period: Period) -> Count {
  first = @points.partition_point(point => point.at < period.from)
  last = @points.partition_point(point => point.at <= period.to) - 1
  if first < last { @points[last].counted - @points[first].counted } else { 0 }
}

// The traffic of the steps that overlap the period, if they cover it without a break.
fn Series.most_during(self, period: Period) -> Count? {
  first = @points.partition_point(point => point.at <= period.from) - 1
  last = @points.partition_point(point => point.at < period.to)
  if first < 0 or last >= @points.size { return none }
  if @points[first].breaks != @points[last].breaks { return none }
  @points[last].counted - @points[first].counted
}
