import random
import ./balance { Balance }
import ./samples { incidents_of, law_of, passing, place, read_at, read_every_10s, seconds }

// Joins the given periods of a place that receives 100 items every 10 s, and loses these amounts.
fn joining(buffer: Int, losses: [Int], periods: [Period]) -> List<Period> {
  all_series = [passing(losses.map(_ => 0)), passing(losses)]
  law = law_of(place(0, 1, buffer))
  incidents = periods.map(period => incident_in(period, 0, law, all_series))
  joined(incidents, all_series).map(incident => incident.period)
}

test "a pause is an upper bound that's strictly less than the faster one would have come to" {
  ends = [seconds(0, 10), seconds(20, 30)]
  expect joining(5, [10, 10, 20], ends) == [seconds(0, 30)]
  expect joining(5, [10, 9, 20], ends) == ends
  expect joining(5, [20, 9, 10], ends) == ends
}

test "a joined incident may join the one before it" {
  // The second is too fast for the pause before it, until the third has slowed it down.
  losses = [6, 0, 19, 2, 2, 2]
  apart = [seconds(0, 10), seconds(20, 30)]
  expect joining(5, losses, apart) == apart
  expect joining(5, losses, apart + [seconds(30, 60)]) == [seconds(0, 60)]
}

test "time without an upper bound is no pause, but joining never lowers what's shown" {
  came = read_every_10s([0, 100, 90, 190])
  for (passed, count) in [(90, 1), (91, 2)] {
    all_series = [came, read_every_10s([0, 50, 50 + passed, 100 + passed])]
    pieces = incidents_of(place(0, 1, 0), all_series)
    expect pieces.size == 2 and joined(pieces, all_series).size == count
  }
}

test "between incidents with different laws, either may show a pause" {
  all_series = [read_every_10s([0, 100, 200, 300]), read_every_10s([0, 80, 180, 260])]
  for (first_buffer, second_buffer, count) in [(10, 11, 1), (9, 11, 2), (11, 9, 2)] {
    first = incident_in(seconds(0, 10), 0, law_of(place(0, 1, first_buffer)), all_series)
    second = incident_in(seconds(20, 30), 1, law_of(place(0, 1, second_buffer)), all_series)
    expect joined([first, second], all_series).size == count
  }
}

// One place has two outflow counters, which each show these losses. Returns what's left of the
// first one's periods and the second one's, with the subject whose law each rests on.
fn seen_twice(by_first: [Int], by_second: [Int]) -> List<(Int, Period)> {
  all_series = [passing(by_first.map(_ => 0)), passing(by_first), passing(by_second)]
  views = incidents_of(place(0, 1, 0), all_series, subject: 0)
    + incidents_of(place(0, 2, 0), all_series, subject: 1)
  fold_repeats_and_join(views.sorted_by(view => view.period.from), all_series)
    .map(each => (each.subject, each.period))
}

test "two laws that show one incident give one, by the law that shows more" {
  expect seen_twice([9, 9, 0], [0, 9, 8]) == [(0, seconds(0, 30))]
  expect seen_twice([9, 9, 0], [0, 9, 10]) == [(1, seconds(0, 30))]
}

test "the one that's left may join its neighbor" {
  expect seen_twice([9, 9, 0, 9], [0, 9, 8, 0]) == [(0, seconds(0, 40))]
}

test "both are kept if their whole period would show less than one of them" {
  expect seen_twice([9, 9, -1], [-1, 9, 8]) == [(0, seconds(0, 20)), (1, seconds(10, 30))]
}

test "another law's long incident doesn't join two that a pause keeps apart" {
  expect seen_twice([0, 9, 0, 9], [9, 9, 9, 9])
    == [(1, seconds(0, 40)), (0, seconds(10, 20)), (0, seconds(30, 40))]
}

test is_slower {
  1, 3, 333, 1000                           => false
  333, 1000, 1, 3                           => true
  2, 6, 1, 3                                => false
  -1, 3, 0, 1                               => true
  1 << 100, 1 << 60, 1 << 99, 1 << 59       => false
  (1 << 100) - 1, 1 << 60, 1 << 99, 1 << 59 => true
}

// README.md's rule in its own words, for a place whose inflow is counter 0 and outflow counter 1.
fn stay_apart(first: Incident, second: Incident, balance: Balance, all_series: [Series]) -> Bool {
  if first.period.to < second.period.from {
    between = Period { from: first.period.to, to: second.period.from }
    if all_series[0].during(between).at_most is some(came) {
      went = all_series[1].during(between).at_least
      worth = balance.capacity + came * balance.terms[0].factor + went * balance.terms[1].factor
      for each in [first, second] {
        length = (each.period.to - each.period.from).seconds()
        would_be = each.size.at_least * (between.to - between.from).seconds()
        if -(-worth).floor_div(balance.smallest) * length < would_be { return true }
      }
    }
  }

  both = balance.shortfall(all_series, Period { from: first.period.from, to: second.period.to })
  (both?.at_least else 0) < first.size.at_least + second.size.at_least
}

// A counter that's read in most of 60 seconds, and seldom restarts.
fn random_series(edit rng: random.Rng, per_second: Int) -> Series {
  var pairs = List<(Int, Int)>(), value = 0
  for second in 0..60 {
    value = per_second + rng.below(6) + if rng.below(40) == 0 { 0 } else { value }
    if rng.below(5) > 0 { pairs.push((second, value)) }
  }

  read_at(pairs)
}

test "joining agrees with applying the rule to one pair at a time" (seed: u32) {
  var rng = random.new(seed)
  (inputs, outputs) = (1 + rng.below(2), 1 + rng.below(2))
  balance = place(0, 1, rng.below(4), inputs, outputs)
  all_series = [
    random_series(edit rng, 10 * inputs + rng.below(3)),
    random_series(edit rng, 10 * outputs),
  ]
  pieces = incidents_of(balance, all_series)

  var model = copy pieces, i = 1
  while i < model.size {
    if stay_apart(model[i - 1], model[i], balance, all_series) {
      i += 1
    } else {
      second = model.remove(i)
      period = Period { from: model[i - 1].period.from, to: second.period.to }
      size = balance.shortfall(all_series, period) else panic("it shows at least their sum")
      model[i - 1] = Incident { ..second, period, size }
      i = 1
    }
  }

  expect joined(pieces, all_series) == model
}
