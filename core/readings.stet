// Checks a user's readings, and sorts them into a series for each counter.

part readings_proof

import ./description { Counter, Reading }
import ./layout { Layout }
import ./problem { Problem }
import ./series { Count, Period, Sample, Series, bounds_hold, could_step, passed, records }
import ./story { Story, are_successive, is_marked, keeper }

// Returns a series for each of the layout's counters. It's empty if the counter wasn't read.
pub fn to_series(layout: Layout, readings: [Reading]) -> List<Series> fails Problem {
  claim if succeeds { result.size == layout.counters.size }
  claim if succeeds {
    every c, series in result { bounds_every_story(series, layout.counters[c], readings) }
  }

  samples = samples_by_counter(layout, readings)
  falls = falls_by_stage(layout.counters, samples)
  var series = List<Series>()
  for position, counter in layout.counters {
    invariant series.size == position

    var doubted = copy samples[position]
    periods = falls.get(counter.stage()) else panic("each counter's stage is there")
    allow_for_restarts(edit doubted, periods)
    one = Series.of(doubted) else fail :total_too_large(counter)
    proof falls_are_found(layout, readings, samples, keeper(counter), periods)
    proof series_bounds_every_story(one, samples[position], doubted, periods, counter, readings)
    series.push(one)
  }

  series
}

fn samples_by_counter(layout: Layout, readings: [Reading]) -> List<List<Sample>> fails Problem {
  claim if succeeds { are_samples_of(result, layout, readings) }

  var samples = List.filled(layout.counters.size, List<Sample>())
  for i, reading in readings {
    invariant every c, own in samples { has_readings(own, layout.counters[c], readings[..i]) }
    invariant every each in readings[..i] { layout.counters.has(each.counter) }

    position = layout.position_of(reading.counter) else fail :unknown_counter(reading.counter)
    value = Count.of(reading.value) else fail :negative_reading(reading.counter, reading.at)
    samples[position].push(Sample {
      at: reading.at,
      value,
      restart: if reading.restarted { :reported } else { :not_reported },
    })
  }

  for position, counter in layout.counters {
    invariant every c, own in samples { has_readings(own, layout.counters[c], readings) }
    invariant every c in 0..position { is_in_order(samples[c]) }

    samples[position] = in_order(counter, samples[position])
  }

  samples
}

// Sorts the samples by time, and merges a reading that was given more than once.
fn in_order(counter: Counter, samples: [Sample]) -> List<Sample> fails Problem {
  claim if succeeds { is_in_order(result) and says_the_same(result, samples) }

  var ordered = List<Sample>()
  by_time = samples.sorted_by(each => each.at)
  for i, sample in by_time {
    invariant is_in_order(ordered), says_the_same(ordered, by_time[..i])

    if edit ordered.last() is some(last) and last.at == sample.at {
      // There's no telling which came first, and a wrong guess would invent a restart.
      if last.value != sample.value { fail :conflicting_readings(counter, sample.at) }
      if sample.restart is :reported { last.restart = :reported }
    } else {
      ordered.push(sample)
    }
  }

  ordered
}

fn falls_by_stage(counters: [Counter], samples: [List<Sample>]) -> Map<Text, List<Period>> {
  require samples.size == counters.size

  claim every c, counter in counters {
    result.get(keeper(counter)) is some(periods) and has_falls(periods, samples[c])
  }

  var falls = Map<Text, List<Period>>()
  for position, counter in counters {
    invariant every c in 0..position {
      falls.get(keeper(counters[c])) is some(periods) and has_falls(periods, samples[c])
    }

    falls.get_or_insert(counter.stage(), []).extend(unreported_falls(samples[position]))
  }

  falls
}

fn unreported_falls(samples: [Sample]) -> List<Period> {
  claim has_falls(result, samples)

  var falls = List<Period>()
  for i in 1..samples.size {
    if samples[i].value < samples[i - 1].value and samples[i].restart is :not_reported {
      falls.push(Period { from: samples[i - 1].at, to: samples[i].at })
    }
  }

  falls
}

// A fall that nobody reported shows that the stage may have restarted in that period. Its other
// counters may then have passed their old values by their next readings, and so show no sign of it.
fn allow_for_restarts(edit samples: List<Sample>, falls: [Period]) {
  proved require is_in_order(samples)

  claim only_adds_doubt(samples, old samples)
  claim every fall in falls { is_doubted(samples, fall) }

  for fall in falls { allow_for_restart(edit samples, fall) }
}

fn allow_for_restart(edit samples: List<Sample>, period: Period) {
  proved require is_in_order(samples)

  claim only_adds_doubt(samples, old samples), is_doubted(samples, period)

  first = samples.partition_point(sample => sample.at <= period.from)
  for i in max(first, 1)..samples.size {
    if samples[i - 1].at >= period.to { break }
    if samples[i].restart is :not_reported { samples[i].restart = :possible }
  }
}
