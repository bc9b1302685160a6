// Proves that each series agrees with its counter's traffic in every story that fits the user's
// readings.

part of readings

pub spec fn agrees_with_every_story(
  points: [Point],
  counter: Counter,
  readings: [Reading],
  outlasting: [Counter],
) -> Bool {
  every story: Story {
    if story.fits_readings(readings, outlasting) { agrees(points, story.history(counter)) }
  }
}

spec fn is_in_order(samples: [Sample]) -> Bool {
  every j in 0..samples.size {
    every i in 0..j { samples[i].at < samples[j].at }
  }
}

// Whether the samples say all that a counter's readings do, and nothing else.
spec fn has_readings(samples: [Sample], counter: Counter, readings: [Reading]) -> Bool {
  (every reading in readings {
    if reading.counter == counter {
      any sample in samples {
        sample.at == reading.at
          and sample.value == reading.value
          and (sample.restart is :reported or not reading.restarted)
      }
    }
  })
    and every sample in samples {
      sample.restart is not :possible and any reading in readings {
        reading.counter == counter
          and reading.at == sample.at
          and reading.value == sample.value
          and (reading.restarted or sample.restart is :not_reported)
      }
    }
}

spec fn says_the_same(merged: [Sample], samples: [Sample]) -> Bool {
  (every sample in merged { samples.has(sample) }) and every sample in samples {
    any each in merged {
      each.at == sample.at
        and each.value == sample.value
        and (each.restart is :reported or sample.restart is not :reported)
    }
  }
}

spec fn are_samples_of(samples: [List<Sample>], layout: Layout, readings: [Reading]) -> Bool {
  samples.size == layout.counters.size
    and (every reading in readings { layout.counters.has(reading.counter) })
    and every c, own in samples {
      is_in_order(own) and has_readings(own, layout.counters[c], readings)
    }
}

spec fn has_signs(signs: [Sign], samples: [Sample]) -> Bool {
  every i, sample in samples {
    if sample.restart is :reported or (i > 0 and sample.value < samples[i - 1].value) {
      any sign in signs {
        sign.at == sample.at and sign.since == samples.get(i - 1)?.at
      }
    }
  }
}

// Whether each restart that shows on a stage's counters has a sign that begins at an earlier
// reading.
spec fn has_signs_of(stage: Text, signs: [Sign], readings: [Reading]) -> Bool {
  every reading in readings {
    if keeper(reading.counter) == stage and shows_restart(reading, readings) {
      any sign in signs {
        sign.at == reading.at
          and if sign.since is some(since) {
            since < reading.at and any before in readings {
              before.counter == reading.counter and before.at == since
            }
          }
      }
    }
  }
}

spec fn only_adds_doubt(doubted: [Sample], samples: [Sample]) -> Bool {
  doubted.size == samples.size and every i, sample in samples {
    doubted[i].at == sample.at
      and doubted[i].value == sample.value
      and (doubted[i].restart == sample.restart
        or (sample.restart is :not_reported and doubted[i].restart is :possible))
  }
}

// Whether each step that overlaps a sign's time allows for a restart.
spec fn is_doubted(samples: [Sample], sign: Sign) -> Bool {
  every i in 1..samples.size {
    if samples[i - 1].at < sign.at and (if sign.since is some(since) { since < samples[i].at }) {
      samples[i].restart is not :not_reported
    }
  }
}

proof fn signs_are_found(
  layout: Layout,
  readings: [Reading],
  samples: [List<Sample>],
  stage: Text,
  signs: [Sign],
) {
  require are_samples_of(samples, layout, readings)
  require every c, counter in layout.counters {
    if keeper(counter) == stage { has_signs(signs, samples[c]) }
  }

  claim has_signs_of(stage, signs, readings)
}

proof fn series_agrees_with_every_story(
  series: Series,
  samples: [Sample],
  doubted: [Sample],
  signs: [Sign],
  counter: Counter,
  readings: [Reading],
  outlasting: [Counter],
) {
  require is_in_order(samples), has_readings(samples, counter, readings)
  require has_signs_of(keeper(counter), signs, readings)
  require only_adds_doubt(doubted, samples)
  require outlasting.has(counter) or every sign in signs { is_doubted(doubted, sign) }
  require records(series.points, doubted)

  claim agrees_with_every_story(series.points, counter, readings, outlasting)

  prove every story: Story {
    if story.fits_readings(readings, outlasting) { agrees(series.points, story.history(counter)) }
  } by {
    prove every i in 1..doubted.size {
      could_step(
        doubted[i - 1],
        doubted[i],
        passed(story.history(counter), doubted[i - 1].at, doubted[i].at),
      )
    } by {
      step_fits(story, samples, doubted, i, signs, counter, readings, outlasting)
    }
  }
}

proof fn step_fits(
  story: Story,
  samples: [Sample],
  doubted: [Sample],
  i: Int,
  signs: [Sign],
  counter: Counter,
  readings: [Reading],
  outlasting: [Counter],
) {
  require 1 <= i < samples.size, story.fits_readings(readings, outlasting)
  require is_in_order(samples), has_readings(samples, counter, readings)
  require has_signs_of(keeper(counter), signs, readings)
  require only_adds_doubt(doubted, samples)
  require outlasting.has(counter) or every sign in signs { is_doubted(doubted, sign) }

  claim could_step(
    doubted[i - 1],
    doubted[i],
    passed(story.history(counter), doubted[i - 1].at, doubted[i].at),
  )

  (first, second) = (samples[i - 1], samples[i])
  if readings.first_where(
    each => each.counter == counter and each.at == first.at and each.value == first.value
  ) is some(before)
      and readings.first_where(
        each => each.counter == counter and each.at == second.at and each.value == second.value
      ) is some(after) {
    prove are_successive(before, after, readings)
    prove story.fits_step(before, after, readings, outlasting)
  }
}
