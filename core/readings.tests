import ./description { Stage }
import ./samples { seconds }

fn two_stages() -> Layout {
  Layout([Stage { name: "a", buffer: 0 }, Stage { name: "b", buffer: 0, may_discard: false }], [])
}

fn reading(counter: Counter, second: Int, value: Int, restarted: Bool = false) -> Reading {
  Reading { counter, at: Moment.from_seconds(second), value, restarted }
}

fn traffic(readings: [Reading], counter: Counter, from: Int, to: Int) -> (Int, Int?) {
  layout = two_stages()
  position = layout.position_of(counter) else panic("the layout has it")
  bounds = to_series(layout, readings)[position].during(seconds(from, to))
  (bounds.at_least, bounds.at_most)
}

test "readings may come in any order, and more than once" {
  a = Counter.received("a")
  readings = [reading(a, 20, 9), reading(a, 0, 1), reading(a, 10, 4), reading(a, 0, 1)]
  expect traffic(readings, a, 0, 10) == (3, 3) and traffic(readings, a, 0, 20) == (8, 8)
}

test "a restart is kept if any copy of a reading reports it" {
  a = Counter.received("a")
  is_first = each(true, false)
  readings = [reading(a, 0, 1), reading(a, 10, 4, is_first), reading(a, 10, 4, not is_first)]
  expect traffic(readings, a, 0, 10) == (4, none)
}

test "a fall, marked or not, puts the stage's other counters in doubt at that time" {
  is_reported = each(true, false)
  var readings: List<Reading> = [
    reading(:received("a"), 10, 50),
    reading(:received("a"), 20, 3, is_reported),
  ]
  for second in [0, 10, 15, 20, 30] {
    readings.push(reading(:emitted("a"), second, second))
    readings.push(reading(:emitted("b"), second, second))
  }

  expect traffic(readings, :emitted("a"), 10, 15) == (5, none)
  expect traffic(readings, :emitted("a"), 15, 20) == (5, none)
  expect traffic(readings, :emitted("a"), 0, 10) == (10, 10)
  expect traffic(readings, :emitted("a"), 20, 30) == (10, 10)
  expect traffic(readings, :emitted("b"), 0, 30) == (30, 30)
}

test "readings that can't be right are refused" {
  layout = two_stages()
  a = Counter.received("a")
  expect to_series(layout, [reading(:received("c"), 0, 1)]) fails :unknown_counter(:received("c"))
  expect to_series(layout, [reading(:discarded("b"), 0, 1)]) fails :unknown_counter(:discarded("b"))
  expect to_series(layout, [reading(:sent("a", "b"), 0, 1)]) fails :unknown_counter(:sent("a", "b"))
  expect to_series(layout, [reading(a, 0, -1)]) fails :negative_reading(:received("a"), _)
  expect to_series(layout, [reading(a, 5, 1), reading(a, 5, 2)]) fails :conflicting_readings(
    :received("a"),
    _,
  )
  expect to_series(layout, [
    reading(a, 0, 0),
    reading(a, 1, Int.max_value()),
    reading(a, 2, 1),
  ]) fails :total_too_large(:received("a"))
}
