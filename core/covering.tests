import ./periods { short_periods }
import ./samples { incidents_of, law_of, passing, place, seconds }

// The periods that are left of a group's, when a place inside it has been reported. Both receive
// 100 items every 10 s, lose these amounts of them, and have the place's buffer of 5.
fn left_over(by_place: [Int], by_group: [Int]) -> List<Period> {
  readings = [passing(by_place.map(_ => 0)), passing(by_place), passing(by_group)]
  balance = place(0, 1, 5)
  pieces = incidents_of(law_of(balance), readings)
  inner = Reported { group: [0], balance, pieces, incidents: joined(pieces, readings) }
  group = place(0, 2, 5)
  uncovered(law_of(group, 1), short_periods(group, readings), [Frozen.of(inner)], readings)
    .map(piece => piece.period)
}

test "a joined incident covers the time between its pieces" {
  expect left_over([10, 0, 10], [0, 10, 0]).is_empty()
}

test "a long leak doesn't hide a burst that's more than it came to at that time" {
  leak = [10, 0, 10, 0, 10, 0, 10]
  expect left_over(leak, [10, 0, 20, 0, 10, 0, 10]).is_empty()
  expect left_over(leak, [10, 0, 21, 0, 10, 0, 10]) == [seconds(20, 30)]
}

test "an incident that's in one piece counts whole" {
  expect left_over([10, 10, 10], [0, 40, 0]).is_empty()
  expect left_over([10, 10, 10], [0, 41, 0]) == [seconds(10, 20)]
}

test "the end of a group's leak is left out only if the inner bounds have room for the whole leak" {
  expect left_over([10, 0, 0, 0, 0], [10, 0, 10, 0, 0]).is_empty()
  expect left_over([10, 0, 0, 0, 0], [10, 0, 10, 0, 10]) == [seconds(20, 30), seconds(40, 50)]
}

test "the end of a group's leak is kept if the leak inside had stopped" {
  expect left_over([11, 0, 0], [10, 0, 6]) == [seconds(20, 30)]
}

test "a burst beside a leak is kept if it's faster than the leak's upper bound allows" {
  leak = [6, 2, 2, 2, 0, 0]
  expect left_over(leak, [6, 2, 2, 2, 0, 9]).is_empty()
  expect left_over(leak, [6, 2, 2, 2, 0, 10]) == [seconds(50, 60)]
}

test "the end of a group's leak is kept if the counters inside show that it wasn't there" {
  expect left_over([10, 0, -1], [10, 0, 10]) == [seconds(20, 30)]
}
