// Puts the proofs together, from counters' readings to the size of a group's loss. A duplication is
// a loss of the reversed balances, by `reversing_swaps_the_faults`.

import ./core/balance { Balance, is_possible, shortfall_is_real }
import ./core/joining { join, joining_adds_the_faults }
import ./core/series { Period, Sample, Series, bounds_hold, could_read, passed, records }

// One account of what happened in a period.
pub data Story {
  // For each counter, when each item passed it, and how many of them passed in the period.
  histories: List<List<Moment>>,
  traffic: List<Int>,

  // For each part of the group, how many items it lost and duplicated in the period.
  lost: List<Int>,
  duplicated: List<Int>,
}

spec fn Story.fits_readings(self, samples: [List<Sample>], period: Period) -> Bool {
  @histories.size == samples.size and @traffic.size == samples.size and every c in 0..samples.size {
    could_read(@histories[c], samples[c])
      and @traffic[c] == passed(@histories[c], period.from, period.to)
  }
}

spec fn Story.fits_buffers(self, parts: [Balance]) -> Bool {
  @lost.size == parts.size
    and @duplicated.size == parts.size
    and every i in 0..parts.size { parts[i].explains(@traffic, @lost[i], @duplicated[i]) }
}

// If a group falls short, then every story that fits the readings and the buffer limits has a loss
// there, of a size within the bounds.
pub proof fn no_story_explains_a_shortfall(
  parts: [Balance],
  samples: [List<Sample>],
  readings: [Series],
  period: Period,
  story: Story,
) {
  // `Series.of` claims this of each series that it makes.
  require readings.size == samples.size
  require every c in 0..samples.size { records(readings[c].points, samples[c]) }

  require parts.size > 0
  require story.fits_readings(samples, period), story.fits_buffers(parts)

  claim if join(parts, readings) is some(group)
      and group.shortfall(readings, period) is some(size) {
    1 <= size.at_least <= story.lost.sum()
      and if size.at_most is some(most) and story.duplicated.sum() == 0 { story.lost.sum() <= most }
  }

  prove every c in 0..readings.size { readings[c].during(period).allows(story.traffic[c]) } by {
    bounds_hold(readings[c], samples[c], story.histories[c], period)
  }

  joining_adds_the_faults(parts, readings, story.traffic, story.lost, story.duplicated)
  if join(parts, readings) is some(group) {
    shortfall_is_real(group, readings, period, story.traffic, story.lost, story.duplicated)
  }
}
