// The main claim would say nothing if no real story met its conditions. So this tries them on the
// pipelines that tests/ simulates an item at a time.

import ../tests/world { Setup, World, run }

fn story_of(world: World, period: Period) -> Story {
  Story {
    passages: Map.of(world.meters.keys(), counter => (counter, world.meters[counter].passages)),
    period,
    mishaps: world.mishaps.filter(each => period.from < each.at <= period.to).map(each => Mishap {
      fault: each.fault,
      site: Site { place: each.place },
      is_output: each.is_output,
    }),
  }
}

fn simulated(seed: u8) -> (World, Story) {
  tested claim result.1.fits_description(result.0.stages, result.0.connections)
  tested claim result.1.fits_readings(result.0.readings, result.0.outlasting)

  // A stage's readings are judged apart from the others', and all of them would take too long.
  var world = run(seed, Setup { faults: [:loss, :duplication] })
  stage = "{seed % world.stages.size}"
  world.readings.retain(reading => reading.counter.stage() == stage)

  from = Moment.from_seconds(seed % 20)
  (world, story_of(world, Period { from, to: from + (1 + seed % 19) * 1s }))
}

test "what really happens in a pipeline is a story that fits" {
  set_max_claim_steps(200_000_000)

  stories = List.filled_by(30, seed => simulated(u8(seed)).1)
  expect stories.count(story => story.mishaps.any(each => each.is_output)) >= 5
}

// The drawn rates are kept from one whole second to another. A second's items all pass at its end,
// so it takes a larger burst to keep them in every period.
fn rated(seed: u8) -> (List<TopRate>, Story) {
  tested claim result.1.keeps_rates(result.0, [])

  world = run(seed, Setup { faults: [], has_rates: true })
  rates = world.rates.map(rate => TopRate { ..rate, burst: rate.burst + rate.items })
  (rates, story_of(world, Period { from: Moment.epoch(), to: Moment.from_seconds(1) }))
}

test "what really happens in a pipeline keeps the rates that were drawn for it" {
  set_max_claim_steps(200_000_000)

  expect List.filled_by(10, seed => rated(u8(seed)).0.size).sum() >= 10
}
