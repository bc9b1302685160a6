// Checks a user's readings, and sorts them into a series for each counter.

import ./description { Counter, Reading }
import ./layout { Layout }
import ./problem { Problem }
import ./series { Count, Period, Sample, Series }

// Returns a series for each of the layout's counters. It's empty if the counter wasn't read.
pub fn to_series(layout: Layout, readings: [Reading]) -> List<Series> fails Problem {
  var samples = List.filled(layout.counters.size, List<Sample>())
  for reading in readings {
    position = layout.position_of(reading.counter) else fail :unknown_counter(reading.counter)
    value = Count.of(reading.value) else fail :negative_reading(reading.counter, reading.at)
    samples[position].push(Sample {
      at: reading.at,
      value,
      restart: if reading.restarted { :reported } else { :not_reported },
    })
  }

  var falls = Map<Text, List<Period>>()
  for position, counter in layout.counters {
    samples[position] = in_order(counter, samples[position])
    falls.get_or_insert(counter.stage(), []).extend(unreported_falls(samples[position]))
  }

  var series = List<Series>()
  for position, counter in layout.counters {
    if falls.get(counter.stage()) is some(periods) {
      for period in periods { allow_for_restart(edit samples[position], period) }
    }

    series.push(Series.of(samples[position]) else fail :total_too_large(counter))
  }

  series
}

// Sorts the samples by time, and merges a reading that was given more than once.
fn in_order(counter: Counter, samples: [Sample]) -> List<Sample> fails Problem {
  var ordered = List<Sample>()
  for sample in samples.sorted_by(each => each.at) {
    if edit ordered.last() is some(last) and last.at == sample.at {
      // There's no telling which came first, and a wrong guess would invent a restart.
      if last.value != sample.value { fail :conflicting_readings(counter, sample.at) }
      if sample.restart is :reported { last.restart = :reported }
    } else {
      ordered.push(sample)
    }
  }

  ordered
}

fn unreported_falls(samples: [Sample]) -> List<Period> {
  var falls = List<Period>()
  for i in 1..samples.size {
    if samples[i].value < samples[i - 1].value and samples[i].restart is :not_reported {
      falls.push(Period { from: samples[i - 1].at, to: samples[i].at })
    }
  }

  falls
}

// A fall that nobody reported shows that the stage may have restarted in that period. Its other
// counters may then have passed their old values by their next readings, and so show no sign of it.
fn allow_for_restart(edit samples: List<Sample>, period: Period) {
  first = samples.partition_point(sample => sample.at <= period.from)
  for i in max(first, 1)..samples.size {
    if samples[i - 1].at >= period.to { break }
    if samples[i].restart is :not_reported { samples[i].restart = :possible }
  }
}
