// A loss in one place also shows in the groups around it. This leaves out a group's incidents that
// the findings inside it account for, and a lane's that add nothing to the whole merge's.

import ./incidents { Incident, fold_repeats, incident_in, joined }
import ./laws { Law }
import ./series { Period, Series }

// What was reported for one group or lane, in order of time. The incidents were joined from the
// pieces.
pub data Reported { law: Frozen<Law>, pieces: List<Incident>, incidents: List<Incident> }

// What would be reported for a group or a lane, if nothing else were. `shortest` has the shortest
// periods that show a loss.
pub data Showing {
  subject: Size,
  law: Frozen<Law>,
  shortest: List<Period>,
  pieces: List<Incident>,
  incidents: List<Incident>,
}

// Returns none if the law shows no loss at any time.
pub fn Showing.of(subject: Size, take law: Frozen<Law>, all_series: [Series]) -> Showing? {
  periods = law.short_periods(all_series)
  if periods.grown.is_empty() { return none }
  pieces = periods.grown.map(period => incident_in(period, subject, law, all_series))
  incidents = joined(pieces, all_series)
  Showing { subject, law, shortest: periods.shortest, pieces, incidents }
}

pub fn Showing.items(self) -> i128 { @incidents.sum(incident => incident.size.at_least) }

// Keeps a group's piece only if it's more than what was reported inside the group at that time
// could come to. Of the others, it keeps the parts that show a loss when nothing is reported.
//
// A group's counters are read at other times, so it may see a leak begin sooner or end later. Those
// ends are left out too, if the findings inside have room for the whole leak, and it may have gone
// on there until then.
pub fn uncovered(
  showing: Showing,
  inside: [Frozen<Reported>],
  all_series: [Series],
) -> List<Incident> {
  if inside.is_empty() { return showing.pieces }

  known = showing.incidents.filter(leak => {
    leak.size.at_least <= inside.sum(inner => inner.room_for(leak.period))
      and not inside.any(inner => inner.bridges_a_break(leak.period, all_series))
  })

  kept = showing.pieces.filter(piece => {
    piece.size.at_least > inside.sum(inner => inner.amount_during(piece.period, all_series))
      and not is_end_of(known, piece, inside, all_series)
  })

  with_untold(
    kept,
    showing,
    inside,
    all_series,
    part => not is_end_of(known, part, inside, all_series),
  )
}

// Leaves out a lane's pieces where a finding for the whole merge shows as much at that time, both
// of the piece and of the incident that it would be part of. Upper bounds don't count here, since
// they have the other connections' buffers in them.
pub fn beyond_whole(
  pieces: [Incident],
  showing: Showing,
  wholes: [Frozen<Reported>],
  all_series: [Series],
) -> List<Incident> {
  shown = joined(pieces, all_series)
    .filter(incident => wholes.any(whole => whole.shows(incident, all_series)))
  kept = pieces.filter(piece => {
    not (any_overlaps(shown, piece.period) and wholes.any(whole => whole.shows(piece, all_series)))
  })

  with_untold(kept, showing, wholes, all_series, part => any_overlaps(pieces, part.period))
}

// Lists all of a law's incidents among those that are `listed` in its places. They take in any of
// its parts that were kept, and become one with another law's where they can.
pub fn in_full(showing: Showing, listed: [Incident], all_series: [Series]) -> List<Incident> {
  others = listed.filter(each => {
    each.subject != showing.subject
      or not overlapping(showing.incidents, each.period).any(own => own.period.holds(each.period))
  })

  all = fold_repeats((others + showing.incidents).sorted_by(each => each.period.from), all_series)

  // Joining two that overlap could leave too few for a total to add up.
  if are_in_turn(all) { joined(all, all_series) } else { all }
}

// Adds the shortest periods that are wanted, and during which nothing is kept or reported.
fn with_untold(
  kept: [Incident],
  showing: Showing,
  others: [Frozen<Reported>],
  all_series: [Series],
  is_wanted: fn(Incident) -> Bool,
) -> List<Incident> {
  var parts = List<Incident>()
  for period in showing.shortest {
    is_told = others.any(other => any_overlaps(other.incidents, period))
      or any_overlaps(kept, period)
      or any_overlaps(parts.last_items(1), period)
    if is_told { continue }
    part = incident_in(period, showing.subject, showing.law, all_series)
    if is_wanted(part) { parts.push(part) }
  }

  (kept + parts).sorted_by(piece => piece.period.from)
}

// Whether it has incidents at that time which come to as much. Each of several allows for the
// buffers again, so it's also enough if its law shows as much in the one period.
fn Reported.shows(self, other: Incident, all_series: [Series]) -> Bool {
  during = overlapping(@incidents, other.period)
  if during.is_empty() { return false }
  during.sum(incident => incident.size.at_least) >= other.size.at_least
    or (@law.shortfall(all_series, other.period)?.at_least else 0) >= other.size.at_least
}

// Whether a piece may be the start or the end of one of these leaks, as it was reported inside.
fn is_end_of(
  leaks: [Incident],
  piece: Incident,
  inside: [Frozen<Reported>],
  all_series: [Series],
) -> Bool {
  overlapping(leaks, piece.period).any(leak => {
    inside.any(inner => inner.may_reach(piece, leak.period, all_series))
  })
}

// A joined incident counts only for the period and its own pieces in it, or a day's leak could hide
// a burst. With no upper bound it counts as its lower one, or a small one could hide any other.
fn Reported.amount_during(self, period: Period, all_series: [Series]) -> i128 {
  var wide = period
  for piece in overlapping(@pieces, period) { wide = wide.hull(piece.period) }
  overlapping(@incidents, period).sum(incident => {
    time = wide.intersection(incident.period)
    @law.most_lost(all_series, time) else @law.shortfall(all_series, time)?.at_least else 0
  })
}

// What the incidents that overlap a period add up to, by the bounds that the user is given.
fn Reported.room_for(self, period: Period) -> i128 {
  overlapping(@incidents, period).sum(incident => incident.size.at_most else incident.size.at_least)
}

// Whether an incident that overlaps a period has an upper bound though its counters restarted or
// stopped, as only a top rate allows. That isn't room for a leak's ends.
fn Reported.bridges_a_break(self, period: Period, all_series: [Series]) -> Bool {
  overlapping(@incidents, period).any(incident => {
    incident.size.at_most is not none and not @kept_running(incident.period, all_series)
  })
}

// Whether a piece of a group's leak may be the start or the end of an incident during that leak.
fn Reported.may_reach(self, piece: Incident, leak: Period, all_series: [Series]) -> Bool {
  if @law.most_lost(all_series, piece.period) is some(most) and most < piece.size.at_least {
    return false
  }

  if not @kept_running(piece.period, all_series) { return false }

  during = overlapping(@incidents, leak)
  before = during.partition_point(incident => incident.period.to <= piece.period.from)
  nearest = during[..before].last_items(1) + during[before..].first_items(1)
  nearest.any(incident => {
    most = incident.size.at_most else return false
    if piece.outruns(most, incident.period) { return false }
    gap = incident.period.gap_to(piece.period) else return true
    may_last(incident, gap, all_series)
  })
}

fn Reported.kept_running(self, period: Period, all_series: [Series]) -> Bool {
  @law.all_counters(all_series, series => series.kept_running(period))
}

// Whether its counters were still being read and didn't restart, and show no pause in that time.
fn may_last(incident: Incident, time: Period, all_series: [Series]) -> Bool {
  law = incident.law
  law.all_counters(all_series, series => series.kept_running(time))
    and law.all_counters(all_series, series => series.during(time).at_most is not none)
    and law.most_lost(all_series, time) is some(most)
    and not incident.outruns(most, time)
}

fn are_in_turn(incidents: [Incident]) -> Bool {
  for i in 1..incidents.size {
    if incidents[i].period.from < incidents[i - 1].period.to { return false }
  }

  true
}

// The incidents have to be in order of time, without overlaps.
fn overlapping(incidents: [Incident], period: Period) -> [Incident] {
  rest = incidents[incidents.partition_point(incident => incident.period.to <= period.from)..]
  rest[..rest.partition_point(incident => incident.period.overlaps(period))]
}

fn any_overlaps(incidents: [Incident], period: Period) -> Bool {
  not overlapping(incidents, period).is_empty()
}
