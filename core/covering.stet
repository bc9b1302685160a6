// A loss in one place also shows in the groups around it. This leaves out a group's incidents that
// the findings inside it account for.

import ./balance { Balance }
import ./groups { Group }
import ./incidents { Incident, joined }
import ./series { Period, Series }

// What was reported for one group, in order of time. The incidents were joined from the pieces.
pub data Reported {
  group: Group,
  balance: Balance,
  pieces: List<Incident>,
  incidents: List<Incident>,
}

// Keeps a group's piece only if it's more than what was reported inside the group at that time
// could come to.
//
// A group's counters are read at other times, so it may see a leak begin sooner or end later. Those
// ends are left out too, if the whole leak is covered and may have gone on inside until then.
pub fn uncovered(
  pieces: [Incident],
  inside: [Frozen<Reported>],
  readings: [Series],
) -> List<Incident> {
  left = pieces.filter(piece => not is_covered(piece, inside, readings))
  if left.is_empty() or inside.is_empty() { return left }
  joined(pieces, readings).flat_map(leak => {
    is_known = is_covered(leak, inside, readings)
    overlapping(left, leak.period).filter(piece => {
      not (is_known and inside.any(inner => inner.may_reach(piece.period, leak.period, readings)))
    })
  })
}

fn is_covered(incident: Incident, inside: [Frozen<Reported>], readings: [Series]) -> Bool {
  incident.size.at_least <= inside.sum(inner => inner.amount_during(incident.period, readings))
}

// A joined incident counts only for the period and its own pieces in it, or a day's leak could hide
// a burst. With no upper bound it counts as its lower one, or a small one could hide any other.
fn Reported.amount_during(self, period: Period, readings: [Series]) -> i128 {
  var wide = period
  for piece in overlapping(@pieces, period) { wide = wide.hull(piece.period) }
  overlapping(@incidents, period).sum(incident => {
    shared = wide.shared_with(incident.period)
    @balance.most_lost(readings, shared) else @balance.shortfall(readings, shared)?.at_least else 0
  })
}

// Whether one of the incidents during a group's leak may have gone on as far as a piece of it,
// while its counters were still being read and didn't restart.
fn Reported.may_reach(self, piece: Period, leak: Period, readings: [Series]) -> Bool {
  during = overlapping(@incidents, leak)
  before = during.partition_point(incident => incident.period.to <= piece.from)
  nearest = during[..before].last_items(1) + during[before..].first_items(1)
  nearest.any(incident => {
    gap = incident.period.gap_to(piece) else return true
    @balance.terms.all(term => readings[term.counter].during(gap).at_most is not none)
      and @balance.most_lost(readings, gap) is some(most)
      and not incident.outruns(most, gap)
  })
}

// The incidents have to be in order of time, without overlaps.
fn overlapping(incidents: [Incident], period: Period) -> [Incident] {
  rest = incidents[incidents.partition_point(incident => incident.period.to <= period.from)..]
  rest[..rest.partition_point(incident => incident.period.overlaps(period))]
}
