// Rates that are guessed, and often too low, in random pipelines.

import random
import reconciler { Reason, TopRate }
import ./logbook { Logbook }
import ./world { Setup, World, run }

// Returns how many rates were too low, and how many weren't.
fn check_guesses(seed: Int) -> (Int, Int) {
  var rng = random.stream(seed, 1)
  var unrated = run(seed, Setup { faults: [:loss, :loss, :duplication] })
  rates = unrated.meters.keys().map(counter => TopRate {
    counter,
    items: 1 + rng.below(9),
    per: (1 + rng.below(3)) * 1s,
    burst: rng.below(5),
  })

  logbook = Logbook(unrated.readings, unrated.outlasting)
  report = World { ..unrated, rates }.report()
  for rate in rates {
    given = report.advice.filter(
      each => each.counter == rate.counter and each.reason is :rate_too_low(_, _)
    )
    expect given.map(each => each.reason) == logbook.excesses(rate)
      .first_items(1)
      .map(((time, items)) => Reason.rate_too_low(time, items))
  }

  usable = rates.filter(rate => logbook.excesses(rate).is_empty())
  expect report.findings == World { ..unrated, rates: usable }.report().findings
  expect report.advice.filter(each => each.reason is not :rate_too_low(_, _))
    == unrated.report().advice

  rng.shuffle(edit unrated.readings)
  expect World { ..unrated, rates: rates.reversed() }.report() == report
  (rates.size - usable.size, usable.size)
}

test "a rate that's too low adds one piece of advice, and changes nothing else" (seed: u32) {
  _ = check_guesses(seed)
}

test "some of the guesses are too low, and some aren't" {
  expect List.filled_by(20, check_guesses).count(((low, usable)) => low > 0 and usable > 0) >= 10
}
