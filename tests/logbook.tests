// What some readings say about each counter, worked out plainly from README.md and NOTES.md. It
// shares no code with the package.

import reconciler { Counter, Period, Reading, TopRate, Traffic }

// This is before any reading in these tests.
const long_ago = Moment.from_seconds(-1_000_000)

// The time from one reading to the next. It isn't exact if the counter may have restarted.
pub data Step { period: Period, items: Int, is_exact: Bool }

pub type Logbook { by_counter: Map<Counter, List<Step>>, rates: Map<Counter, TopRate> = Map() }

// No reading may be repeated.
pub fn Logbook.new(
  readings: [Reading],
  outlasting: [Counter] = [],
  rates: [TopRate] = [],
) -> Logbook {
  var by_counter = Map<Counter, List<Step>>(), restarts = List<(Text, Period)>()
  for counter, own in readings.sorted_by(each => each.at).group_by(each => each.counter) {
    if own[0].restarted {
      restarts.push((keeper(counter), Period { from: long_ago, to: own[0].at }))
    }

    for i in 1..own.size {
      period = Period { from: own[i - 1].at, to: own[i].at }
      rise = own[i].value - own[i - 1].value
      is_exact = rise >= 0 and not own[i].restarted
      items = if is_exact { rise } else { own[i].value }
      by_counter.get_or_insert(counter, []).push(Step { period, items, is_exact })
      if not is_exact { restarts.push((keeper(counter), period)) }
    }
  }

  for counter, edit steps in by_counter {
    if outlasting.has(counter) { continue }
    for edit step in steps {
      if restarts.any(((stage, time)) => stage == keeper(counter) and overlap(time, step.period)) {
        step.is_exact = false
      }
    }
  }

  unrated = Logbook { by_counter }
  usable = rates.filter(rate => unrated.excesses(rate).is_empty())
  Logbook { ..unrated, rates: Map.of(usable, rate => (rate.counter, rate)) }
}

fn allowance(rate: TopRate, time: Duration) -> Int {
  if time <= 0s {
    0
  } else {
    rate.burst + (rate.items * time.ms()).ceil_div(rate.per.ms())
  }
}

// Each period whose known traffic is more than a rate allows, by their ends and then their lengths.
pub fn Logbook.excesses(self, rate: TopRate) -> List<(Period, Int)> {
  steps = @steps(rate.counter)
  var found = List<(Period, Int)>()
  for i, last in steps {
    var items = 0
    for first in reverse steps[..i + 1] {
      items += first.items
      period = Period { from: first.period.from, to: last.period.to }
      if items > allowance(rate, period.to - period.from) { found.push((period, items)) }
    }
  }

  found
}

// The stage that restarts with a counter.
pub fn keeper(counter: Counter) -> Text {
  match counter {
    :received(stage) | :emitted(stage) | :discarded(stage) => stage
    :sent(stage, _) | :delivered(_, stage) => stage
  }
}

pub fn overlap(a: Period, b: Period) -> Bool { max(a.from, b.from) < min(a.to, b.to) }

pub fn Logbook.steps(self, counter: Counter) -> List<Step> { @by_counter.get(counter) else [] }

// A step is a gap if it's more than five times as long as each of half the steps, or more of them.
pub fn Logbook.is_gap(self, counter: Counter, step: Step) -> Bool {
  steps = @steps(counter)
  length = step.period.to - step.period.from
  2 * steps.count(other => (other.period.to - other.period.from) * 5 < length) >= steps.size
}

// How late a counter may start, or how early it may stop, and still count as being read.
pub fn Logbook.leeway(self, counter: Counter) -> Duration? {
  ordinary = @steps(counter).filter(step => not @is_gap(counter, step))
  ordinary.map(step => step.period.to - step.period.from).max()
}

pub fn Logbook.traffic(self, counter: Counter, period: Period) -> Traffic {
  if @rates.get(counter) is some(rate) and @is_read_in(counter, period) {
    return @rated_traffic(rate, period)
  }

  var at_least = 0, at_most = 0, known = 0s
  for step in @by_counter.get(counter) else return Traffic { counter, at_least, at_most: none } {
    if not overlap(step.period, period) { continue }
    if period.from <= step.period.from and step.period.to <= period.to { at_least += step.items }
    at_most += step.items
    if step.is_exact {
      known += min(step.period.to, period.to) - max(step.period.from, period.from)
    }
  }

  is_known = known == period.to - period.from
  Traffic { counter, at_least, at_most: if is_known { at_most } else { none } }
}

fn Logbook.is_read_in(self, counter: Counter, period: Period) -> Bool {
  steps = @by_counter.get(counter) else return false
  steps.any(step => [step.period.from, step.period.to].any(at => period.from <= at <= period.to))
}

fn Logbook.rated_traffic(self, rate: TopRate, period: Period) -> Traffic {
  steps = @by_counter[rate.counter]
  var at_least = 0
  var at_most = allowance(rate, steps[0].period.from - period.from)
    + allowance(rate, period.to - steps[steps.size - 1].period.to)
  for step in steps {
    if not overlap(step.period, period) { continue }
    (from, to) = (max(step.period.from, period.from), min(step.period.to, period.to))
    outside = allowance(rate, from - step.period.from) + allowance(rate, step.period.to - to)
    at_least += max(step.items - outside, 0)
    at_most += if step.is_exact {
      min(allowance(rate, to - from), step.items)
    } else {
      allowance(rate, to - from)
    }
  }

  Traffic { counter: rate.counter, at_least, at_most }
}
