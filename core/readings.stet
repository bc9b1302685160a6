// Checks a user's readings, and sorts them into a series for each counter.

part readings_proof

import ./description { Counter, Reading }
import ./layout { Layout }
import ./problem { Problem }
import ./series { Count, Point, Sample, Series, agrees, could_step, passed, records }
import ./story { Story, are_successive, keeper, looks_back_on, shows_restart }

// A counter was marked or had fallen `at` a reading, and so restarted at some time after the one
// before, if there was one.
data Sign { since: Moment?, at: Moment }

// Returns a series for each of the layout's counters. It's empty if the counter wasn't read.
pub fn to_series(layout: Layout, readings: [Reading], outlasting: [Counter] = []) -> List<Series>
    fails Problem {
  claim if succeeds { result.size == layout.counters.size }
  claim if succeeds {
    every c, series in result {
      series.rate is none
        and agrees_with_every_story(series.points, layout.counters[c], readings, outlasting)
    }
  }

  samples = samples_by_counter(layout, readings)
  by_stage = signs_by_stage(layout.counters, samples)
  outlasts = Set.of(outlasting)
  var all_series = List<Series>()
  for position, counter in layout.counters {
    invariant all_series.size == position

    var doubted = copy samples[position]
    signs = by_stage.get(counter.stage()) else panic("each counter's stage is there")
    if not outlasts.has(counter) { allow_for_restarts(edit doubted, signs) }
    series = Series.of(doubted) else fail :total_too_large(counter)
    proof signs_are_found(layout, readings, samples, keeper(counter), signs)
    proof series_agrees_with_every_story(
      series,
      samples[position],
      doubted,
      signs,
      counter,
      readings,
      outlasting,
    )
    all_series.push(series)
  }

  all_series
}

fn samples_by_counter(layout: Layout, readings: [Reading]) -> List<List<Sample>> fails Problem {
  claim if succeeds { are_samples_of(result, layout, readings) }

  var samples = List.filled(layout.counters.size, List<Sample>())
  for i, reading in readings {
    invariant every c, own in samples { has_readings(own, layout.counters[c], readings[..i]) }
    invariant every each in readings[..i] { layout.counters.has(each.counter) }

    position = layout.position_of(reading.counter) else fail :unknown_counter(reading.counter)
    value = Count.of(reading.value) else fail :negative_reading(reading.counter, reading.at)
    samples[position].push(Sample {
      at: reading.at,
      value,
      restart: if reading.restarted { :reported } else { :not_reported },
    })
  }

  for position, counter in layout.counters {
    invariant every c, own in samples { has_readings(own, layout.counters[c], readings) }
    invariant every c in 0..position { is_in_order(samples[c]) }

    samples[position] = in_order(counter, samples[position])
  }

  samples
}

// Sorts the samples by time, and merges a reading that was given more than once.
fn in_order(counter: Counter, samples: [Sample]) -> List<Sample> fails Problem {
  claim if succeeds { is_in_order(result) and says_the_same(result, samples) }

  var ordered = List<Sample>()
  by_time = samples.sorted_by(each => each.at)
  for i, sample in by_time {
    invariant is_in_order(ordered), says_the_same(ordered, by_time[..i])

    if edit ordered.last() is some(last) and last.at == sample.at {
      // There's no telling which came first, and a wrong guess would invent a restart.
      if last.value != sample.value { fail :conflicting_readings(counter, sample.at) }
      if sample.restart is :reported { last.restart = :reported }
    } else {
      ordered.push(sample)
    }
  }

  ordered
}

fn signs_by_stage(counters: [Counter], samples: [List<Sample>]) -> Map<Text, List<Sign>> {
  require samples.size == counters.size

  claim every c, counter in counters {
    result.get(keeper(counter)) is some(signs) and has_signs(signs, samples[c])
  }

  var by_stage = Map<Text, List<Sign>>()
  for position, counter in counters {
    invariant every c in 0..position {
      by_stage.get(keeper(counters[c])) is some(signs) and has_signs(signs, samples[c])
    }

    by_stage.get_or_insert(counter.stage(), []).extend(signs_of_restarts(samples[position]))
  }

  by_stage
}

fn signs_of_restarts(samples: [Sample]) -> List<Sign> {
  claim has_signs(result, samples)

  var signs = List<Sign>()
  for i, sample in samples {
    if sample.restart is :reported or (i > 0 and sample.value < samples[i - 1].value) {
      signs.push(Sign { since: samples.get(i - 1)?.at, at: sample.at })
    }
  }

  signs
}

// When one counter restarts, its whole stage may have. The other counters may then have passed
// their old values by their next readings, and so show no sign of it.
fn allow_for_restarts(edit samples: List<Sample>, signs: [Sign]) {
  proved require is_in_order(samples)

  claim only_adds_doubt(samples, old samples)
  claim every sign in signs { is_doubted(samples, sign) }

  for sign in signs { allow_for_restart(edit samples, sign) }
}

fn allow_for_restart(edit samples: List<Sample>, sign: Sign) {
  proved require is_in_order(samples)

  claim only_adds_doubt(samples, old samples), is_doubted(samples, sign)

  first = if sign.since is some(since) {
    samples.partition_point(each => each.at <= since)
  } else {
    0
  }

  for i in max(first, 1)..samples.size {
    if samples[i - 1].at >= sign.at { break }
    if samples[i].restart is :not_reported { samples[i].restart = :possible }
  }
}
