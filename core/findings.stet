// Tests groups from the smallest up, and reports each shortfall that smaller groups don't cover.

import ./advice { would_narrow }
import ./balance { Balance, Shortfall }
import ./cells { Cell }
import ./groups { Group }
import ./joining { join }
import ./layout { Layout }
import ./periods { short_periods }
import ./problem { Problem }
import ./report { Fault, Finding, Traffic }
import ./series { Period, Series }

data Incident { period: Period, size: Shortfall }

// What was reported for one group, in order of time.
data Reported { group: Group, incidents: List<Incident> }

// The balances of the layout's nodes, turned so that this kind of fault looks like a loss.
pub fn node_balances(layout: Layout, fault: Fault) -> List<Balance> {
  layout.nodes.map(node => if fault is :loss { node.balance } else { node.balance.reversed() })
}

// The cells have to be made from `node_balances` for the same fault.
pub fn find(
  layout: Layout,
  readings: [Series],
  fault: Fault,
  cells: [Cell],
  groups: [Group],
) -> List<Finding> fails Problem {
  var findings = List<Finding>()
  var by_first_cell = List.filled(cells.size, List<Reported>())
  for group in groups {
    balance = join(group.map(cell => cells[cell].balance), readings) else fail :ratios_too_large
    incidents = new_incidents(incidents_of(balance, readings), group, by_first_cell)
    if incidents.is_empty() { continue }

    nodes = group.flat_map(cell => cells[cell].nodes)
    places = layout.places_of(nodes)
    for incident in incidents {
      findings.push(Finding {
        fault,
        places,
        period: incident.period,
        at_least: incident.size.at_least,
        at_most: incident.size.at_most,
        evidence: evidence(layout, readings, balance, incident.period),
        would_narrow: would_narrow(layout, readings, nodes, incident.period),
      })
    }

    by_first_cell[group[0]].push(Reported { group, incidents })
  }

  findings
}

// The search only proposes periods. Each size comes from `shortfall`, which is proved.
fn incidents_of(balance: Balance, readings: [Series]) -> List<Incident> {
  short_periods(balance, readings).map(period => Incident {
    period,
    size: balance.shortfall(readings, period) else panic("the search finds only short periods"),
  })
}

// A loss in one place also shows in the groups around it. This keeps a group's incident only if
// it's more than what was reported inside the group at that time could come to.
fn new_incidents(
  incidents: [Incident],
  group: Group,
  by_first_cell: [List<Reported>],
) -> List<Incident> {
  if incidents.is_empty() { return [] }
  members = Set.of(group)
  var covered = List<i128>.filled(incidents.size, 0)
  for cell in group {
    for inner in by_first_cell[cell] {
      if not inner.group.all(each => members.has(each)) { continue }
      for i, incident in incidents { covered[i] += inner.amount_during(incident.period) }
    }
  }

  var kept = List<Incident>()
  for i, incident in incidents {
    if incident.size.at_least > covered[i] { kept.push(incident) }
  }

  kept
}

// An incident with no upper bound counts as its lower one, or a small one could hide any other.
fn Reported.amount_during(self, period: Period) -> i128 {
  first = @incidents.partition_point(incident => incident.period.to <= period.from)
  var amount: i128 = 0
  for incident in @incidents[first..] {
    if not incident.period.overlaps(period) { break }
    amount += incident.size.at_most else incident.size.at_least
  }

  amount
}

fn evidence(layout: Layout, readings: [Series], balance: Balance, period: Period) -> List<Traffic> {
  balance.terms.map(term => {
    bounds = readings[term.counter].during(period)
    Traffic {
      counter: layout.counters[term.counter],
      at_least: bounds.at_least,
      at_most: bounds.at_most,
    }
  })
}
