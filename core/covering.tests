import random
import ./periods { short_periods }
import ./samples { incidents_of, law_of, passing, place, rated, read_at, read_every_10s, seconds }

// The periods that are left of a group's, when a place inside it has been reported. Both receive
// 100 items every 10 s, lose these amounts of them, and have the place's buffer of 5.
fn left_over(by_place: [Int], by_group: [Int]) -> List<Period> {
  left_of_group([passing(by_place.map(_ => 0)), passing(by_place), passing(by_group)])
}

fn left_of_group(all_series: [Series]) -> List<Period> {
  balance = place(0, 1, 5)
  pieces = incidents_of(balance, all_series)
  inner = Reported { law: law_of(balance), pieces, incidents: joined(pieces, all_series) }

  showing = Showing.of(1, law_of(place(0, 2, 5)), all_series) else return []
  uncovered(showing, [Frozen.of(inner)], all_series).map(piece => piece.period)
}

test "a joined incident covers the time between its pieces" {
  expect left_over([10, 0, 10], [0, 10, 0]).is_empty()
}

test "a long leak doesn't hide a burst that's more than it came to at that time" {
  leak = [10, 0, 10, 0, 10, 0, 10]
  expect left_over(leak, [10, 0, 20, 0, 10, 0, 10]).is_empty()
  expect left_over(leak, [10, 0, 21, 0, 10, 0, 10]) == [seconds(20, 30)]
}

test "an incident that's in one piece counts whole" {
  expect left_over([10, 10, 10], [0, 40, 0]).is_empty()
  expect left_over([10, 10, 10], [0, 41, 0]) == [seconds(10, 20)]
}

test "the end of a group's leak is left out only if the inner bounds have room for the whole leak" {
  expect left_over([10, 0, 0, 0, 0], [10, 0, 10, 0, 0]).is_empty()
  expect left_over([10, 0, 0, 0, 0], [10, 0, 10, 0, 10]) == [seconds(20, 30), seconds(40, 50)]
}

test "the end of a group's leak is kept if the leak inside had stopped" {
  expect left_over([11, 0, 0], [10, 0, 6]) == [seconds(20, 30)]
}

test "a burst beside a leak is kept if it's faster than the leak's upper bound allows" {
  leak = [6, 2, 2, 2, 0, 0]
  expect left_over(leak, [6, 2, 2, 2, 0, 9]).is_empty()
  expect left_over(leak, [6, 2, 2, 2, 0, 10]) == [seconds(50, 60)]
}

test "the end of a group's leak is kept if the counters inside show that it wasn't there" {
  expect left_over([10, 0, -1], [10, 0, 10]) == [seconds(20, 30)]
}

test "the end of a group's leak is kept if a counter inside restarted, whatever its rate" {
  // The place's inflow starts again from zero at one of these readings, or else never.
  restart = each(1, 2, 3, 4)
  came = List.filled_by(4, i => if i < restart { 1000 + 100 * i } else { 100 * (i - restart + 1) })
  all_series = [rated(read_every_10s(came), 10), passing([10, 0, 0]), passing([10, 0, 10])]
  expect left_of_group(all_series) == if restart < 4 { [seconds(20, 30)][..] } else { [] }
}

// NOTES.md's rules for leaving out, in its own words and with no searches.
data Model { all_series: List<Series>, inside: List<Reported>, leaks: List<Incident> }

fn during(incidents: [Incident], period: Period) -> List<Incident> {
  incidents.filter(incident => incident.period.overlaps(period))
}

fn Model.could_add_up_to(self, period: Period) -> i128 {
  var total: i128 = 0
  for inner in @inside {
    times = [period] + during(inner.pieces, period).map(piece => piece.period)
    (starts, ends) = (times.map(time => time.from).sorted(), times.map(time => time.to).sorted())
    for incident in during(inner.incidents, period) {
      time = Period {
        from: max(starts[0], incident.period.from),
        to: min(ends[ends.size - 1], incident.period.to),
      }

      least = inner.law.balance().shortfall(@all_series, time)?.at_least else 0
      total += inner.law.balance().most_lost(@all_series, time) else least
    }
  }

  total
}

fn Model.is_start_or_end(self, piece: Incident) -> Bool {
  during(@leaks, piece.period).any(leak => {
    known = @inside.flat_map(inner => during(inner.incidents, leak.period))
    known.sum(each => each.size.at_most else each.size.at_least) >= leak.size.at_least
      and known.all(
        each => each.size.at_most is none
          or not each.law.balance().terms
            .any(term => restarts_or_stops(@all_series[term.counter], each.period))
      )
      and @inside.any(inner => {
        own = during(inner.incidents, leak.period)
        before = own.filter(each => each.period.to <= piece.period.from).last_items(1)
        after = own.filter(each => each.period.to > piece.period.from).first_items(1)
        (before + after).any(each => @may_have_gone_on(each, piece))
      })
  })
}

fn Model.may_have_gone_on(self, incident: Incident, piece: Incident) -> Bool {
  balance = incident.law.balance()
  most = incident.size.at_most else return false
  if piece.size.at_least * incident.period.micros() > most * piece.period.micros() { return false }
  if balance.most_lost(@all_series, piece.period) is some(then) and then < piece.size.at_least {
    return false
  }

  counters = balance.terms.map(term => @all_series[term.counter])
  if counters.any(series => restarts_or_stops(series, piece.period)) { return false }

  gap = incident.period.gap_to(piece.period) else return true
  counters.all(
    series => not restarts_or_stops(series, gap) and series.during(gap).at_most is not none
  )
    and balance.most_lost(@all_series, gap) is some(between)
    and between * incident.period.micros() >= incident.size.at_least * gap.micros()
}

fn restarts_or_stops(series: Series, period: Period) -> Bool {
  steps = series.steps()
  lengths = steps.map(step => step.to - step.from).sorted()
  usual = lengths.first_items(lengths.size.ceil_div(2)).last() else return true
  longest = lengths.filter(length => length <= usual * 5).max() else return true
  steps.any(step => step.overlaps(period) and not series.is_unbroken(step))
    or period.from + longest < steps[0].from
    or steps[steps.size - 1].to + longest < period.to
}

// Three counters in a row, with now and then a leak or a burst in each place between them. They're
// read in most of 80 seconds, seldom restart, and may start late or stop early.
fn random_chain(edit rng: random.Rng) -> List<Series> {
  var passed = List.filled(80, 20), all_series = List<Series>()
  for _ in 0..3 {
    var samples = List<(Int, Int)>(), value = 1000, leak = 0
    (first, last, rarity) =
      (rng.below(1 << rng.below(6)), 80 - rng.below(1 << rng.below(6)), 1 + rng.below(12))
    for second, edit items in passed {
      value = items + if rng.below(100) == 0 { 0 } else { value }
      if first <= second < last and rng.below(rarity + 1) > 0 { samples.push((second, value)) }
      if rng.below(12) == 0 { leak = rng.below(4) }
      items -= if rng.below(30) == 0 { 9 } else { leak }
    }

    all_series.push(read_at(samples))
  }

  all_series
}

// Returns how many pieces were kept whole, how many parts were kept, and how many ends weren't.
fn compare_with_model(seed: Int, has_rates: Bool = false) -> [Int; 3] {
  var rng = random.new(seed)
  all_series = random_chain(edit rng)
    .map(series => if has_rates { rated(series, 20 + rng.below(5)) } else { series })
  buffers = [rng.below(8), rng.below(8)]
  inside = List.filled_by(2, i => {
    balance = place(i, i + 1, buffers[i])
    pieces = incidents_of(balance, all_series, subject: i)
    Reported { law: law_of(balance), pieces, incidents: joined(pieces, all_series) }
  })

  whole = place(0, 2, buffers.sum())
  law = law_of(whole)
  periods = short_periods(whole, all_series)
  pieces = incidents_of(whole, all_series, subject: 2)
  model = Model { all_series, inside, leaks: joined(pieces, all_series) }

  var kept = pieces.filter(
    piece => piece.size.at_least > model.could_add_up_to(piece.period)
      and not model.is_start_or_end(piece)
  )
  whole_count = kept.size
  var end_count = 0
  for period in periods.shortest {
    if not during(kept + inside.flat_map(inner => inner.incidents), period).is_empty() { continue }
    part = incident_in(period, 2, law, all_series)
    if model.is_start_or_end(part) { end_count += 1 } else { kept.push(part) }
  }

  left = Showing.of(2, law, all_series)
    .map(showing => uncovered(showing, inside.map(inner => Frozen.of(inner)), all_series))
  expect (left else []) == kept.sorted_by(piece => piece.period.from)
  [whole_count, kept.size - whole_count, end_count]
}

test "what's left out agrees with a plain model of the rules" (seed: u32) {
  for i in 0..10 {
    for has_rates in [false, true] { _ = compare_with_model(10 * Int(seed) + i, has_rates) }
  }
}

test "the random chains do reach each of those rules" {
  (has_rates, draws) = each((false, 200), (true, 400))
  counts = List.filled_by(draws, seed => compare_with_model(seed, has_rates))
  for rule in 0..3 { expect counts.count(each => each[rule] > 0) >= 5 }
}
