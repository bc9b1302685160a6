// Counters that go unread for a while.

import reconciler { Counter, Reading }
import ./helpers { advice, chain, findings, stage }

const hour = 3600

// A counter of 1,000 items a second, which is read at the start of some of a day's minutes.
fn read_when(counter: Counter, is_read: fn(Int) -> Bool) -> List<Reading> {
  List
    .filled_by(24 * 60 + 1, minute => 60 * minute)
    .filter(is_read)
    .map(second => Reading { counter, at: Moment.from_seconds(second), value: 1000 * second })
}

fn day_with_emitted(is_read: fn(Int) -> Bool) -> List<Reading> {
  read_when(:received("a"), _ => true) + read_when(:emitted("a"), is_read)
}

test "a gap is advised, and doesn't excuse stopping early" {
  readings = day_with_emitted(second => second <= 2 * hour or 12 * hour <= second <= 15 * hour)
  expect chain([stage("a")]).reconcile(readings).findings.is_empty()
  expect advice(chain([stage("a")]), readings) == [
    "emitted(a) unread in {2 * hour}..{12 * hour} at a",
    "emitted(a) unread in {15 * hour}..{24 * hour} at a",
  ]
}

test "a gap is more than five usual steps" {
  six = day_with_emitted(second => not (2 * hour < second < 2 * hour + 360))
  expect advice(chain([stage("a")]), six) == ["emitted(a) unread in 7200..7560 at a"]
  five = day_with_emitted(second => not (2 * hour < second < 2 * hour + 300))
  expect advice(chain([stage("a")]), five).is_empty()
}

test "the traffic across a gap keeps its bounds" {
  readings = day_with_emitted(second => not (2 * hour < second < 12 * hour)).map(each => {
    is_short = each.counter is :emitted(_) and each.at.seconds() >= 12 * hour
    Reading { ..each, value: each.value - if is_short { 7 } else { 0 } }
  })

  expect findings(chain([stage("a")]).reconcile(readings))
    == ["loss 7..7 at a in {2 * hour}..{12 * hour}"]
}

type Pause = Int where 1 <= it <= 1000

test "no counter goes unread for long without advice, and none is advised while it's read" (
  pauses: List<Pause>,
  late: Pause,
  early: Pause,
) {
  // The counter is read each second for most of its steps, and then after each of these pauses.
  var seconds = List.filled_by(pauses.size + 2, i => late + i)
  for pause in pauses { seconds.push(seconds[seconds.size - 1] + pause) }
  end = seconds[seconds.size - 1] + early
  readings = seconds.map(second => (Counter.emitted("a"), second))
    + [(Counter.received("a"), 0), (Counter.received("a"), end)]
  report = chain([stage("a")]).reconcile(readings.map(((counter, second)) => Reading {
    counter,
    at: Moment.from_seconds(second),
    value: 0,
  }))

  var advised = List<(Int, Int)>()
  for each in report.advice {
    if each.reason is :unread(period) { advised.push((period.from.seconds(), period.to.seconds())) }
  }

  times = [0] + seconds + [end]
  unread = List.filled_by(times.size - 1, i => (times[i], times[i + 1]))
  expect unread.all(time => time.1 - time.0 <= 5 or advised.has(time))
  expect advised.all(time => time.1 - time.0 > 1 and unread.has(time))
}
