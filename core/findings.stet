// Tests groups from the smallest up, and reports each shortfall that smaller groups don't cover.

import ./advice { would_narrow }
import ./balance { Balance }
import ./cells { Cell }
import ./covering { Reported, uncovered }
import ./groups { Group }
import ./incidents { incidents_of, joined }
import ./joining { join }
import ./layout { Layout }
import ./problem { Problem }
import ./report { Fault, Finding, Traffic }
import ./series { Period, Series }

// The balances of the layout's nodes, turned so that this kind of fault looks like a loss.
pub fn node_balances(layout: Layout, fault: Fault) -> List<Balance> {
  layout.nodes.map(node => if fault is :loss { node.balance } else { node.balance.reversed() })
}

// The cells have to be made from `node_balances` for the same fault.
pub fn find(
  layout: Layout,
  readings: [Series],
  fault: Fault,
  cells: [Cell],
  groups: [Group],
) -> List<Finding> fails Problem {
  var findings = List<Finding>()
  var by_first_cell = List.filled(cells.size, List<Frozen<Reported>>())
  for group in groups {
    balance = join(group.map(cell => cells[cell].balance), readings) else fail :ratios_too_large
    shown = incidents_of(balance, readings)
    if shown.is_empty() { continue }
    pieces = uncovered(shown, balance, reported_inside(group, by_first_cell), readings)
    if pieces.is_empty() { continue }

    incidents = joined(pieces, balance, readings)
    nodes = group.flat_map(cell => cells[cell].nodes)
    places = layout.places_of(nodes)
    for incident in incidents {
      findings.push(Finding {
        fault,
        places,
        period: incident.period,
        at_least: incident.size.at_least,
        at_most: incident.size.at_most,
        evidence: evidence(layout, readings, balance, incident.period),
        would_narrow: would_narrow(layout, readings, nodes, incident.period),
      })
    }

    by_first_cell[group[0]].push(Frozen.of(Reported { group, balance, pieces, incidents }))
  }

  findings
}

fn reported_inside(
  group: Group,
  by_first_cell: [List<Frozen<Reported>>],
) -> List<Frozen<Reported>> {
  members = Set.of(group)
  group.flat_map(
    cell => by_first_cell[cell].filter(inner => inner.group.all(each => members.has(each)))
  )
}

fn evidence(layout: Layout, readings: [Series], balance: Balance, period: Period) -> List<Traffic> {
  balance.terms.map(term => {
    bounds = readings[term.counter].during(period)
    Traffic {
      counter: layout.counters[term.counter],
      at_least: bounds.at_least,
      at_most: bounds.at_most,
    }
  })
}
