fn at(second: Int, value: Count, restart: Restart = :not_reported) -> Sample {
  Sample { at: Moment.from_seconds(second), value, restart }
}

fn traffic(samples: [Sample], from: Int, to: Int, rate: Rate? = none) -> (Int, Int?) {
  var series = Series.of(samples) else panic("the total is small")
  if rate is some(top) { series.limit_to(top) }
  bounds = series.during(Period { from: Moment.from_seconds(from), to: Moment.from_seconds(to) })
  (bounds.at_least, bounds.at_most)
}

test "traffic is exact from one reading to another, and a range in between" {
  samples = [at(0, 100), at(10, 105), at(20, 125), at(30, 126)]
  expect traffic(samples, 0, 30) == (26, 26)
  expect traffic(samples, 10, 20) == (20, 20)
  expect traffic(samples, 5, 25) == (20, 26)
  expect traffic(samples, 12, 18) == (0, 20)
}

test "there's no upper limit outside the readings" {
  samples = [at(10, 1), at(20, 5)]
  expect traffic(samples, 9, 20) == (4, none)
  expect traffic(samples, 10, 21) == (4, none)
  expect traffic(samples, 20, 30) == (0, none)
  expect traffic([at(10, 7)], 0, 20) == (0, none)
  expect traffic([], 0, 20) == (0, none)
}

test "a fall is a restart, which leaves the other steps exact" {
  samples = [at(0, 100), at(10, 150), at(20, 7), at(30, 17)]
  expect traffic(samples, 10, 20) == (7, none)
  expect traffic(samples, 0, 30) == (67, none)
  expect traffic(samples, 0, 10) == (50, 50)
  expect traffic(samples, 20, 30) == (10, 10)
}

test "a counter that rose counts from zero only if it's known to have restarted" {
  expect traffic([at(0, 5), at(10, 8, :reported)], 0, 10) == (8, none)
  expect traffic([at(0, 5), at(10, 8, :possible)], 0, 10) == (3, none)
  expect traffic([at(0, 5), at(10, 5)], 0, 10) == (0, 0)
}

test "a total that doesn't fit is refused" {
  expect Series.of([at(0, 0), at(1, Int.max_value())]) is not none
  expect Series.of([at(0, 0), at(1, Int.max_value()), at(2, 1)]) is none
}

type Second = pass(u8) | restart | read

test "the real traffic of every period is within its bounds" (seconds: List<Second>) {
  var samples = List<Sample>(), totals = List<Int>()
  var total = 0, shown = 0, restart = Restart.not_reported
  for second, event in seconds {
    match event {
      :pass(items) => {
        total += items
        shown += items
      }
      :restart => {
        shown = 0
        restart = :reported
      }
      :read => samples.push(at(second, shown, replace(edit restart, :not_reported)))
    }

    totals.push(total)
  }

  for to in 0..totals.size {
    for from in 0..to {
      (least, most) = traffic(samples, from, to)
      real = totals[to] - totals[from]
      expect least <= real <= (most else real)
    }
  }
}

test "of two middle steps, the lower is the usual one" {
  series = Series.of([at(0, 0), at(1, 0), at(7, 0)]) else panic("the total is small")
  expect series.steps().map(step => series.is_gap(step)) == [false, true]
}

const ten_a_second = Rate { items: 10, per: 1s, burst: 0 }

test "a rate narrows the parts of steps at a period's ends" {
  samples = [at(0, 0), at(10, 80), at(20, 100), at(30, 190)]
  expect traffic(samples, 0, 30, ten_a_second) == (190, 190)
  expect traffic(samples, 3, 10, ten_a_second) == (50, 70)
  expect traffic(samples, 10, 15, ten_a_second) == (0, 20)
  expect traffic(samples, 3, 28, ten_a_second) == (50 + 20 + 70, 70 + 20 + 80)
}

test "a rate bounds a restart, the doubt of one, and the times outside the readings" {
  samples = [at(0, 50), at(10, 30), at(20, 70, :possible)]
  expect traffic(samples, 0, 10, ten_a_second) == (30, 100)
  expect traffic(samples, 10, 19, ten_a_second) == (30, 90)
  expect traffic(samples, -2, 23, Rate { ..ten_a_second, burst: 1 }) == (70, 21 + 101 + 101 + 31)
}

test "a rate isn't used for a period with no reading in it or at its start" {
  samples = [at(0, 0), at(10, 100), at(20, 5)]
  expect traffic(samples, 1, 9, ten_a_second) == (0, 100)
  expect traffic(samples, 11, 19, ten_a_second) == (0, none)
  expect traffic(samples, 21, 22, ten_a_second) == (0, none)
  expect traffic(samples, 20, 22, ten_a_second) == (0, 20)
}

test "an upper bound that's too large to hold is none" {
  most = Int.max_value()
  rate = Rate { items: most, per: 10s, burst: 0 }
  samples = [at(0, 5), at(10, 0), at(20, 0), at(30, 1)]
  expect traffic(samples, 0, 20, rate) == (0, most)
  expect traffic(samples, 0, 30, rate) == (1, none)
}

data Stride { seconds: u8, value: u8 }

test "an excess is the one that trying every two readings finds" (
  strides: List<Stride>,
  items: u8,
  burst: u8,
) {
  var samples = List<Sample>(), second = -100
  for stride in strides {
    second += 1 + stride.seconds % 8
    samples.push(at(second, stride.value))
  }

  var series = Series.of(samples) else panic("the total is small")
  rate = Rate { items: Int(items) + 1, per: 7s, burst }
  var excesses = List<Period>()
  for end, last in samples {
    for first in reverse samples[..end] {
      period = Period { from: first.at, to: last.at }
      allowance = rate.burst + (rate.items * (last.at - first.at).seconds()).ceil_div(7)
      if series.during(period).at_least > allowance { excesses.push(period) }
    }
  }

  series.limit_to(rate)
  expect series.excess == excesses.first()
}
