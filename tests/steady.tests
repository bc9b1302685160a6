// Draws chains with one steady leak, whose buffers fill and drain, and reads them at uneven times.
// Time is counted in ticks of 10 ms, and the leak is one item in each.

import random { Rng }
import reconciler { Counter, Fault, Finding, Period, Pipeline, Place, Reading, TopRate }
import ./flows { Tide, draw_tide, draw_ticks, ticks_per_minute }
import ./helpers { connection, stage }
import ./logbook { overlap }
import ./promises { draw_rate }

// The places are numbered along the chain, so that stages are even and connections are odd. Counter
// n is the one before place n.
data Leak { fault: Fault, place: Int, flow: Int, tides: List<Tide>, has_rates: Bool = false }

fn Leak.value(self, counter: Int, tick: Int) -> Int {
  leaked = if counter <= @place { 0 } else if @fault is :loss { tick } else { -tick }
  1_000_000 + @flow * tick - leaked - @tides[..counter].sum(tide => tide.level(tick))
}

fn counter_before(place: Int) -> Counter {
  if place % 2 == 0 { :received("{place / 2}") } else { :emitted("{place / 2}") }
}

fn Leak.draw_rates(self, edit rng: Rng, readings: [Reading]) -> List<TopRate> {
  if not @has_rates { return [] }
  times = Set.of(readings.map(reading => reading.at)).keys().sorted()
  List.filled_by(@tides.size + 1, n => n).filter_map(n => {
    draw_rate(edit rng, counter_before(n), times.map(time => (time, @value(n, time.ms() / 10))))
  })
}

fn Leak.named_place(self) -> Place {
  from = @place / 2
  if @place % 2 == 0 { :stage("{from}") } else { :connection("{from}", "{from + 1}") }
}

fn draw_leak(edit rng: Rng, stage_count: Int) -> Leak {
  limit = 1 + rng.below(1 << rng.below(16))
  tides = List.filled_by(2 * stage_count - 1, _ => draw_tide(edit rng, limit))

  Leak {
    fault: Fault.all[rng.below(2)],
    place: rng.below(tides.size),
    flow: 10 + rng.below(1 << rng.below(9)),
    tides,
  }
}

fn findings_of(edit rng: Rng, leak: Leak, minutes: Int, has_offsets: Bool = true) -> List<Finding> {
  var readings = List<Reading>(), ticks = List<Int>()
  for n in 0..=leak.tides.size {
    counter = counter_before(n)
    if ticks.is_empty() or rng.below(3) > 0 { ticks = draw_ticks(edit rng, minutes, has_offsets) }
    for tick in ticks {
      readings.push(Reading { counter, at: Moment.from_ms(10 * tick), value: leak.value(n, tick) })
    }
  }

  limit = leak.tides[0].limit
  stages = List.filled_by(leak.tides.size / 2 + 1, i => stage("{i}", limit))
  links = List.filled_by(stages.size - 1, i => connection("{i}", "{i + 1}", limit))
  Pipeline(stages, links, rates: leak.draw_rates(edit rng, readings)).reconcile(readings).findings
}

fn check_size(finding: Finding, leak: Leak) {
  real = (finding.period.to - finding.period.from).ms() / 10
  expect finding.fault == leak.fault and finding.places.has(leak.named_place())
  expect 1 <= finding.at_least <= real <= (finding.at_most else real)
}

test "a steady leak is reported at most once in any places, within its bounds" (seed: u32) {
  var rng = random.new(seed)
  leak = Leak { ..draw_leak(edit rng, 1 + rng.below(3)), has_rates: each(false, true) }
  minutes = 10 + rng.below(80)
  found = findings_of(edit rng, leak, minutes)
  for finding in found {
    check_size(finding, leak)
    expect found.count(other => other.places == finding.places) == 1
  }
}

test "a steady leak that's too large to hide is reported in its own place" (seed: u32) {
  var rng = random.new(seed)
  leak = Leak { ..draw_leak(edit rng, 1 + rng.below(2)), flow: 10, has_rates: each(false, true) }
  expect findings_of(edit rng, leak, 80).count(each => each.places == [leak.named_place()]) == 1
}

fn check_only_finding(seed: u32, has_rates: Bool = false, is_exact: Bool = false) {
  var rng = random.new(seed)
  leak = Leak { ..draw_leak(edit rng, 2 + rng.below(2)), flow: 10 + rng.below(20), has_rates }
  found = findings_of(edit rng, leak, 100, has_offsets: false)
  own = found.first_where(each => each.places == [leak.named_place()]) else panic("it can't hide")

  // With rates, a wider group may show the leak before all the counters are read, or after some
  // stop.
  all_read = Period { from: Moment.from_seconds(70), to: Moment.from_seconds(5990) }
  if own.at_most is some(most) and most >= 100 * ticks_per_minute {
    expect found.filter(each => is_exact or not has_rates or overlap(each.period, all_read))
      == [own]
  }
}

test "a steady leak is the only finding, if its bounds have room for all of it" (seed: u32) {
  check_only_finding(seed, each(false, true))
}

test "the room may come from a part of the finding that a wider group doesn't see" {
  check_only_finding(3831454918)
}

test "a rate lets a leak reach a little past its counter's last reading" {
  check_only_finding(each(468, 903), has_rates: true, is_exact: true)
}

test "a wider group may show a leak by its rates once the counters inside have stopped" {
  check_only_finding(each(5142, 5580, 7441), has_rates: true)
}
