import random
import ./samples { place, read_at, read_every_10s, seconds }

// The periods of a place that receives 100 items every 10 s, and loses these amounts of them.
fn periods_with(buffer: Int, losses: [Int]) -> List<Period> {
  came = List.filled_by(losses.size + 1, i => 100 * i)
  went = List.filled_by(losses.size + 1, i => 100 * i - losses[..i].sum())
  short_periods(place(0, 1, buffer), [read_every_10s(came), read_every_10s(went)]).grown
}

test "separate incidents get a period each, and one that goes on gets one" {
  expect periods_with(5, [0, 50, 0, 0, 50, 0]) == [seconds(10, 20), seconds(40, 50)]
  expect periods_with(5, [0, 50, 0, 50, 0]) == [seconds(10, 20), seconds(30, 40)]
  expect periods_with(5, [0, 50, 50, 50, 0]) == [seconds(10, 40)]
}

test "a leak that's slower than the buffer is found once it adds up, as one period" {
  expect periods_with(5, [0, 1, 1, 1, 1, 1, 0]).is_empty()
  expect periods_with(5, [0, 1, 1, 1, 1, 1, 1, 1, 0, 1, 1, 0]) == [seconds(10, 110)]
}

test "a period takes in the small start and end of an incident" {
  expect periods_with(5, [0, 2, 50, 3, 0]) == [seconds(10, 40)]
}

test "a duplication doesn't hide the losses on either side of it" {
  expect periods_with(0, [1, 0, 0, 0, 50, -90, 50])
    == [seconds(0, 10), seconds(40, 50), seconds(60, 70)]
  expect periods_with(5, [3, 0, 0, 3, -40, 50]) == [seconds(0, 40), seconds(50, 60)]
}

test "a period stops at a restart of the outflow, and resumes after it" {
  readings = [read_every_10s([0, 100, 200, 300]), read_every_10s([0, 50, 10, 60])]
  expect short_periods(place(0, 1, 0), readings).grown == [seconds(0, 10), seconds(20, 30)]
}

// Readings at random seconds below 16, of a counter that sometimes restarts.
fn random_series(edit rng: random.Rng, most_per_second: Int) -> Series {
  var readings = List<(Int, Int)>(), value = 0
  sparseness = 1 + rng.below(4)
  for second in 0..16 {
    value = rng.below(most_per_second + 1) + if rng.below(20) == 0 { 0 } else { value }
    if rng.below(sparseness) == 0 { readings.push((second, value)) }
  }

  read_at(readings)
}

test "the periods agree with trying every start and end" (seed: u32) {
  var rng = random.new(seed)
  readings = List.filled_by(4, _ => random_series(edit rng, 1 + rng.below(6)))
  terms = List.filled_by(1 + rng.below(4), counter => Term {
    counter,
    factor: (1 + rng.below(3)) * if rng.below(3) == 0 { -1 } else { 1 },
  })

  balance = Balance { terms, capacity: rng.below(10) }

  ShortPeriods { shortest, grown } = short_periods(balance, readings)
  expect (shortest + grown).all(period => balance.shortfall(readings, period) is not none)
  for i in 1..grown.size { expect grown[i - 1].to <= grown[i].from }
  for i in 1..shortest.size {
    expect shortest[i - 1].from < shortest[i].from and shortest[i - 1].to < shortest[i].to
  }

  for to in 0..17 {
    for from in -1..to {
      if balance.shortfall(readings, seconds(from, to)) is not none {
        expect grown.any(period => period.overlaps(seconds(from, to)))
        expect shortest.any(period => period.hull(seconds(from, to)) == seconds(from, to))
      }
    }
  }
}
