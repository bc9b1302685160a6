import random
import ./samples { place, rated, read_at, read_every_10s, seconds }
import ./series { Sample }

// The periods of a place that receives 100 items every 10 s, and loses these amounts of them.
fn periods_with(buffer: Int, losses: [Int]) -> List<Period> {
  came = List.filled_by(losses.size + 1, i => 100 * i)
  went = List.filled_by(losses.size + 1, i => 100 * i - losses[..i].sum())
  short_periods(place(0, 1, buffer), [read_every_10s(came), read_every_10s(went)]).grown
}

test "separate incidents get a period each, and one that goes on gets one" {
  expect periods_with(5, [0, 50, 0, 0, 50, 0]) == [seconds(10, 20), seconds(40, 50)]
  expect periods_with(5, [0, 50, 0, 50, 0]) == [seconds(10, 20), seconds(30, 40)]
  expect periods_with(5, [0, 50, 50, 50, 0]) == [seconds(10, 40)]
}

test "a leak that's slower than the buffer is found once it adds up, as one period" {
  expect periods_with(5, [0, 1, 1, 1, 1, 1, 0]).is_empty()
  expect periods_with(5, [0, 1, 1, 1, 1, 1, 1, 1, 0, 1, 1, 0]) == [seconds(10, 110)]
}

test "a period takes in the small start and end of an incident" {
  expect periods_with(5, [0, 2, 50, 3, 0]) == [seconds(10, 40)]
}

test "a duplication doesn't hide the losses on either side of it" {
  expect periods_with(0, [1, 0, 0, 0, 50, -90, 50])
    == [seconds(0, 10), seconds(40, 50), seconds(60, 70)]
  expect periods_with(5, [3, 0, 0, 3, -40, 50]) == [seconds(0, 40), seconds(50, 60)]
}

test "a period stops at a restart of the outflow, and resumes after it" {
  all_series = [read_every_10s([0, 100, 200, 300]), read_every_10s([0, 50, 10, 60])]
  expect short_periods(place(0, 1, 0), all_series).grown == [seconds(0, 10), seconds(20, 30)]
}

// Readings at random seconds below 16, of a counter that sometimes restarts.
fn random_series(edit rng: random.Rng, most_per_second: Int) -> Series {
  var pairs = List<(Int, Int)>(), value = 0
  sparseness = 1 + rng.below(4)
  for second in 0..16 {
    value = rng.below(most_per_second + 1) + if rng.below(20) == 0 { 0 } else { value }
    if rng.below(sparseness) == 0 { pairs.push((second, value)) }
  }

  read_at(pairs)
}

// `times` are the starts and ends to try, given the moments of the balance's readings.
fn check_periods(edit rng: random.Rng, all_series: [Series], times: fn([Moment]) -> List<Moment>) {
  terms = List.filled_by(1 + rng.below(4), counter => Term {
    counter,
    factor: (1 + rng.below(3)) * if rng.below(3) == 0 { -1 } else { 1 },
  })

  balance = Balance { terms, capacity: rng.below(10) }

  ShortPeriods { shortest, grown } = short_periods(balance, all_series)
  expect (shortest + grown).all(period => balance.shortfall(all_series, period) is not none)
  for i in 1..grown.size { expect grown[i - 1].to <= grown[i].from }
  for i in 1..shortest.size {
    expect shortest[i - 1].from < shortest[i].from and shortest[i - 1].to < shortest[i].to
  }

  moments = times(terms.flat_map(term => all_series[term.counter].points.map(point => point.at)))
  for to in moments {
    for from in moments.filter(moment => moment < to) {
      tried = Period { from, to }
      if balance.shortfall(all_series, tried) is not none {
        expect grown.any(period => period.overlaps(tried))
        expect shortest.any(period => period.hull(tried) == tried)
      }
    }
  }
}

test "the periods agree with trying every start and end" (seed: u32) {
  var rng = random.new(seed)
  all_series = List.filled_by(4, _ => random_series(edit rng, 1 + rng.below(6)))
  check_periods(edit rng, all_series, _ => List.filled_by(18, i => Moment.from_seconds(i - 1)))
}

test "with top rates, they agree with trying every two readings" (seed: u32) {
  var rng = random.new(seed)
  for _ in 0..10 {
    all_series = List.filled_by(4, _ => {
      most = 1 + rng.below(6)
      series = random_series(edit rng, most)
      if rng.below(4) == 0 { return series }
      rated(series, 2 * most + rng.below(4), 3s, rng.below(3))
    })

    check_periods(edit rng, all_series, moments => Set.of(moments).keys())
  }
}

test "they agree too where an upper bound may be too large to hold" (seed: u32) {
  var rng = random.new(seed)
  unit = Int.max_value() / 8
  for _ in 0..10 {
    // Each counter restarts before every reading, and its total is nearly the most that it can be.
    all_series = List.filled_by(4, _ => {
      times = rng.sample(List.filled_by(16, second => second), 8).sorted()
      samples = List.filled_by(8, i => Sample {
        at: Moment.from_seconds(times[i]),
        value: unit,
        restart: :reported,
      })

      rated(Series.of(samples) else panic("the total fits"), unit * (1 + rng.below(3)))
    })

    check_periods(edit rng, all_series, moments => Set.of(moments).keys())
  }
}

test "the largest allowances don't add up to an overflow" {
  falling = read_at(List.filled_by(200, i => (i, 200 - i)))
  balance = Balance { terms: [Term { counter: 0, factor: -(1 << 60) }], capacity: 0 }
  expect short_periods(balance, [rated(falling, Int.max_value())]) == ShortPeriods {}
}

fn check_summing(seed: Int) {
  // Counters are read in one second out of a few, or else together with the first.
  var rng = random.new(seed), all_series = List<Series>(), first_times = List<Int>()
  for _ in 0..6 {
    sparseness = 1 + rng.below(8)
    var times = List.filled_by(40, second => second).filter(_ => rng.below(sparseness) == 0)
    if times.size < 2 { times = [3, 30] }
    if first_times.is_empty() {
      first_times = times
    } else if rng.below(3) == 0 {
      times = first_times
    }

    var value = 0, last = 0
    all_series.push(read_at(times.map(second => {
      value = rng.below(6 * (second - last) + 1) + if rng.below(40) == 0 { 0 } else { value }
      last = second
      (second, value)
    })))
  }

  terms = List.filled_by(6, counter => Term {
    counter,
    factor: if counter == 5 or rng.below(3) == 0 { -1 - rng.below(2) } else { 1 + rng.below(3) },
  })

  (own, common) = (terms[..rng.below(3)], terms[2..])
  crossed = common.filter(term => term.factor > 0 and rng.below(4) == 0)
  balance = Balance { terms: own, capacity: rng.below(30) }
  plain = Balance { ..balance, terms: own + common.filter(term => not crossed.has(term)) }

  sum = CounterSum.of(common, all_series).without(crossed, all_series)
  expect sum.short_periods(balance, all_series) == short_periods(plain, all_series)
  for _ in 0..50 {
    from = rng.below(42) - 1
    period = seconds(from, from + 1 + rng.below(20))
    size = sum.least_net(period).map(others => balance.shortfall_beside(others, all_series, period))
    expect (size else none)?.at_least == plain.shortfall(all_series, period)?.at_least
  }
}

test "summing some of a balance's terms changes neither its periods nor their sizes" (seed: u32) {
  check_summing(seed)
}

test "a counter that's taken out of a sum leaves none of its moments there" {
  check_summing(1_581_600_095)
}
