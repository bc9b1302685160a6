// What some readings say about each counter, worked out plainly from README.md and NOTES.md. It
// shares no code with the package.

import reconciler { Counter, Period, Reading, Traffic }

// This is before any reading in these tests.
const long_ago = Moment.from_seconds(-1_000_000)

// The time from one reading to the next. It isn't exact if the counter may have restarted.
pub data Step { period: Period, items: Int, is_exact: Bool }

pub type Logbook { by_counter: Map<Counter, List<Step>> }

// No reading may be repeated.
pub fn Logbook.new(readings: [Reading], outlasting: [Counter] = []) -> Logbook {
  var by_counter = Map<Counter, List<Step>>(), restarts = List<(Text, Period)>()
  for counter, own in readings.sorted_by(each => each.at).group_by(each => each.counter) {
    if own[0].restarted {
      restarts.push((keeper(counter), Period { from: long_ago, to: own[0].at }))
    }

    for i in 1..own.size {
      period = Period { from: own[i - 1].at, to: own[i].at }
      rise = own[i].value - own[i - 1].value
      is_exact = rise >= 0 and not own[i].restarted
      items = if is_exact { rise } else { own[i].value }
      by_counter.get_or_insert(counter, []).push(Step { period, items, is_exact })
      if not is_exact { restarts.push((keeper(counter), period)) }
    }
  }

  for counter, edit steps in by_counter {
    if outlasting.has(counter) { continue }
    for edit step in steps {
      if restarts.any(((stage, time)) => stage == keeper(counter) and overlap(time, step.period)) {
        step.is_exact = false
      }
    }
  }

  Logbook { by_counter }
}

// The stage that restarts with a counter.
pub fn keeper(counter: Counter) -> Text {
  match counter {
    :received(stage) | :emitted(stage) | :discarded(stage) => stage
    :sent(stage, _) | :delivered(_, stage) => stage
  }
}

pub fn overlap(a: Period, b: Period) -> Bool { max(a.from, b.from) < min(a.to, b.to) }

pub fn Logbook.steps(self, counter: Counter) -> List<Step> { @by_counter.get(counter) else [] }

// A step is a gap if it's more than five times as long as each of half the steps, or more of them.
pub fn Logbook.is_gap(self, counter: Counter, step: Step) -> Bool {
  steps = @steps(counter)
  length = step.period.to - step.period.from
  2 * steps.count(other => (other.period.to - other.period.from) * 5 < length) >= steps.size
}

// How late a counter may start, or how early it may stop, and still count as being read.
pub fn Logbook.leeway(self, counter: Counter) -> Duration? {
  ordinary = @steps(counter).filter(step => not @is_gap(counter, step))
  ordinary.map(step => step.period.to - step.period.from).max()
}

pub fn Logbook.traffic(self, counter: Counter, period: Period) -> Traffic {
  var at_least = 0, at_most = 0, known = 0s
  for step in @by_counter.get(counter) else return Traffic { counter, at_least, at_most: none } {
    if not overlap(step.period, period) { continue }
    if period.from <= step.period.from and step.period.to <= period.to { at_least += step.items }
    at_most += step.items
    if step.is_exact {
      known += min(step.period.to, period.to) - max(step.period.from, period.from)
    }
  }

  is_known = known == period.to - period.from
  Traffic { counter, at_least, at_most: if is_known { at_most } else { none } }
}
