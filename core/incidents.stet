// Makes one incident of several in the same places, in two ways. Those that follow each other are
// joined, if the readings can't tell them from one leak that went on. Those that different laws
// show at the same time are repeats, and are folded into one.

import ./balance { Shortfall }
import ./laws { Law }
import ./series { Period, Series }

// A period in which a law falls short. `subject` is the position in the plan of the group or the
// lane whose law that is.
pub data Incident { subject: Size, law: Frozen<Law>, period: Period, size: Shortfall }

// The search only proposes periods. A finding's size is worked out again, by code that's proved.
pub fn incident_in(
  period: Period,
  subject: Size,
  law: Frozen<Law>,
  all_series: [Series],
) -> Incident {
  size = law.shortfall(all_series, period) else panic("the search finds only short periods")
  Incident { subject, law, period, size }
}

// The incidents have to be in the same places, and in order of time. No two that are left side by
// side can be joined.
pub fn joined(incidents: [Incident], all_series: [Series]) -> List<Incident> {
  var apart = List<Incident>()
  for incident in incidents {
    var latest = incident
    while apart.last() is some(last) and join_pair(last, latest, all_series) is some(both) {
      _ = apart.pop()
      latest = both
    }

    apart.push(latest)
  }

  apart
}

// Returns none if the readings show a pause between the two, or one period would show less. If they
// have different laws, either may show the pause, and the one that shows more gives the size.
fn join_pair(first: Incident, second: Incident, all_series: [Series]) -> Incident? {
  var one_per_law: List<Incident> = [first]
  if second.subject != first.subject { one_per_law.push(second) }
  if first.period.gap_to(second.period) is some(gap) {
    for most in one_per_law.filter_map(each => each.law.most_lost(all_series, gap)) {
      if first.outruns(most, gap) or second.outruns(most, gap) { return none }
    }
  }

  both = try best_shown(one_per_law, first.period.hull(second.period), all_series)
  if both.size.at_least < first.size.at_least + second.size.at_least { none } else { both }
}

// The most that any of these incidents' laws shows in another period.
fn best_shown(incidents: [Incident], period: Period, all_series: [Series]) -> Incident? {
  incidents
    .filter_map(each => Incident {
      ..each,
      period,
      size: try each.law.shortfall(all_series, period),
    })
    .max_by(each => each.size.at_least)
}

// A folded incident is longer than its repeats were, so it may now join its neighbors.
pub fn fold_repeats_and_join(incidents: [Incident], all_series: [Series]) -> List<Incident> {
  joined(fold_repeats(incidents, all_series), all_series)
}

// Folds each run of overlapping incidents into one, where it can. They have to be in the same
// places, and in order of their starts.
pub fn fold_repeats(incidents: [Incident], all_series: [Series]) -> List<Incident> {
  var kept = List<Incident>(), rest = incidents
  while rest.first() is some(first) {
    var whole = first.period, count = 1
    while rest.get(count) is some(next) and next.period.overlaps(whole) {
      whole = whole.hull(next.period)
      count += 1
    }

    if fold_into_one(rest[..count], whole, all_series) is some(one) {
      kept.push(one)
    } else {
      kept.extend(rest[..count])
    }

    rest = rest[count..]
  }

  kept
}

// Repeats count the same items, so their whole period only has to show as much as each. Returns
// none if two of them follow each other, since the rule for joining has kept those apart.
fn fold_into_one(repeats: [Incident], whole: Period, all_series: [Series]) -> Incident? {
  last = try repeats.last()
  if not repeats.all(repeat => repeat.period.overlaps(last.period)) { return none }
  one = try best_shown(repeats, whole, all_series)
  if repeats.all(repeat => repeat.size.at_least <= one.size.at_least) { one } else { none }
}

// Whether it would have come to more than `amount` in that time, at the rate of its lower bound.
pub fn Incident.outruns(self, amount: i128, time: Period) -> Bool {
  is_slower(amount, time.micros(), @size.at_least, @period.micros())
}

// Compares two rates exactly. An amount times a time may not fit in an i128, but a remainder does.
fn is_slower(amount: i128, time: Int, other_amount: i128, other_time: Int) -> Bool {
  require time > 0, other_time > 0

  claim never panics
  claim result == (amount * other_time < other_amount * time)

  (whole, rest) = (amount.floor_div(time), amount.floor_mod(time))
  (other_whole, other_rest) =
    (other_amount.floor_div(other_time), other_amount.floor_mod(other_time))
  prove amount * other_time == whole * time * other_time + rest * other_time
  prove other_amount * time == other_whole * time * other_time + other_rest * time

  if whole == other_whole { rest * other_time < other_rest * time } else { whole < other_whole }
}
