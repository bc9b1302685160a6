// Tests groups from the smallest up, and reports each shortfall that smaller groups don't cover.

import ./advice { would_narrow }
import ./balance { Balance }
import ./cells { Cell }
import ./covering { Reported, uncovered }
import ./groups { Group }
import ./incidents { Incident, Law, joined, without_repeats }
import ./joining { join }
import ./layout { Layout }
import ./periods { short_periods }
import ./problem { Problem }
import ./report { Fault, Finding, Traffic }
import ./series { Period, Series }

// The balances of the layout's nodes, turned so that this kind of fault looks like a loss.
pub fn node_balances(layout: Layout, fault: Fault) -> List<Balance> {
  layout.nodes.map(node => if fault is :loss { node.balance } else { node.balance.reversed() })
}

// The cells have to be made from `node_balances` for the same fault.
pub fn find(
  layout: Layout,
  readings: [Series],
  fault: Fault,
  cells: [Cell],
  groups: [Group],
) -> List<Finding> fails Problem {
  // An entry or an exit often goes without saying, so several groups can have the same places.
  var by_places = Map<List<Size>, List<Incident>>()
  var by_first_cell = List.filled(cells.size, List<Frozen<Reported>>())
  for position, group in groups {
    balance = join(group.map(cell => cells[cell].balance), readings) else fail :ratios_too_large
    periods = short_periods(balance, readings)
    if periods.grown.is_empty() { continue }
    law = Frozen.of(Law { position, balance })
    pieces = uncovered(law, periods, reported_inside(group, by_first_cell), readings)
    if pieces.is_empty() { continue }

    edit same = by_places.get_or_insert(layout.named(nodes_of(group, cells)), [])
    incidents = joined_between(same, pieces, readings)
    same = joined((same + incidents).sorted_by(incident => incident.period.from), readings)
    by_first_cell[group[0]].push(Frozen.of(Reported { group, balance, pieces, incidents }))
  }

  all = by_places.values().flat_map(incidents => without_repeats(incidents, readings))
  all.sorted_by(incident => incident.law.position).map(incident => {
    nodes = nodes_of(groups[incident.law.position], cells)
    Finding {
      fault,
      places: layout.places_of(nodes),
      period: incident.period,
      at_least: incident.size.at_least,
      at_most: incident.size.at_most,
      evidence: evidence(layout, readings, incident.law.balance, incident.period),
      would_narrow: would_narrow(layout, readings, nodes, incident.period),
    }
  })
}

// Two pieces aren't successive if another finding in their places comes between them.
fn joined_between(others: [Incident], pieces: [Incident], readings: [Series]) -> List<Incident> {
  pieces
    .chunks_by(piece => others.partition_point(other => other.period.from <= piece.period.from))
    .flat_map(successive => joined(successive, readings))
}

fn nodes_of(group: Group, cells: [Cell]) -> List<Size> { group.flat_map(cell => cells[cell].nodes) }

fn reported_inside(
  group: Group,
  by_first_cell: [List<Frozen<Reported>>],
) -> List<Frozen<Reported>> {
  members = Set.of(group)
  group.flat_map(
    cell => by_first_cell[cell].filter(inner => inner.group.all(each => members.has(each)))
  )
}

fn evidence(layout: Layout, readings: [Series], balance: Balance, period: Period) -> List<Traffic> {
  balance.terms.map(term => {
    bounds = readings[term.counter].during(period)
    Traffic {
      counter: layout.counters[term.counter],
      at_least: bounds.at_least,
      at_most: bounds.at_most,
    }
  })
}
