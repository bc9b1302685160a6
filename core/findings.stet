// Turns what the search proposes into findings and their total, which are proved to be true.

part findings_proof

import ./advice { would_narrow }
import ./balance { Balance, is_possible, reversing_swaps_the_faults, shortfall_is_real }
import ./cells { Cell, are_disjoint }
import ./description { Connection, Site, Stage }
import ./groups { has_no_repeats }
import ./incidents { Incident }
import ./joining { join, joining_adds_the_faults }
import ./layout { Layout }
import ./plans { Plan, Subject }
import ./problem { Problem }
import ./report { Fault, Finding, Traffic, is_within_sizes }
import ./search { search }
import ./series { Period, Series }
import ./story { Story, is_among, is_broadcast_exit }
import ./totals { Contribution, spots_of, total_of }

// The findings of one kind of fault, and the least that they come to in all.
pub data Found { findings: List<Finding>, total: i128 }

// The balances of the layout's nodes, turned so that this kind of fault looks like a loss.
pub fn node_balances(layout: Layout, fault: Fault) -> List<Balance> {
  claim result.size == layout.nodes.size
  claim every node, balance in result { is_law_of(balance, [node], layout, fault) }

  var balances = List<Balance>()
  for position, node in layout.nodes {
    invariant balances.size == position

    balance = if fault is :loss { node.balance } else { node.balance.reversed() }
    prove every story: Story {
      if obeys(story, layout) { holds_for(balance, [position], layout, fault, story) }
    } by {
      reversing_swaps_the_faults(
        node.balance,
        layout.traffic(story),
        story.faults(:loss, node.site),
        story.faults(:duplication, node.site),
      )
    }

    balances.push(balance)
  }

  balances
}

// Finds one kind of fault in the plan's subjects, and adds the findings up.
pub fn find(plan: Plan, layout: Layout, all_series: [Series], fault: Fault) -> Found fails Problem {
  proved require is_sound(plan, layout, fault)

  claim if succeeds {
    every finding in result.findings { is_true(finding, layout, all_series) }
  }

  claim if succeeds {
    every finding in result.findings {
      finding.fault == fault and any subject in plan.subjects {
        has_size_of_subject(subject, finding, plan, layout, all_series)
      }
    }
  }

  claim if succeeds { is_within_sizes(result.total, fault, result.findings) }

  var listing = search(plan, layout, all_series)
  proposed = listing.incidents().map(incident => {
    (nodes, period) = (plan.nodes_of(plan.subjects[incident.subject]), incident.period)
    spots = spots_of(nodes, period, layout, all_series, plan.singles)
    Contribution { spots, period, items: incident.size.at_least }
  })

  // Leaving out goes by upper bounds, and a total by lower ones.
  if 2 * total_of(proposed) < listing.most_shown() {
    listing.list_most_in_full(plan, layout, all_series)
  }

  var findings = List<Finding>(), contributions = List<Contribution>()
  for incident in listing.incidents() {
    invariant contributions.size == findings.size
    invariant every i, each in findings {
      each.fault == fault and each.at_least == contributions[i].items
    }

    (subject, period) = (plan.subjects[incident.subject], incident.period)
    finding = finding_for(subject, period, plan, layout, all_series, fault)
      else panic("the search keeps only short periods")
    spots = spots_of(plan.nodes_of(subject), period, layout, all_series, plan.singles)
    contributions.push(Contribution { spots, period, items: finding.at_least })
    findings.push(finding)
  }

  Found { findings, total: total_of(contributions) }
}

// A group goes by the law of its cells, if they can be joined. Otherwise it goes by that of its
// nodes, as a lane always does.
fn finding_for(
  subject: Subject,
  period: Period,
  plan: Plan,
  layout: Layout,
  all_series: [Series],
  fault: Fault,
) -> Finding? {
  proved require is_sound(plan, layout, fault), plan.subjects.has(subject)

  claim if result is some(finding) { is_true(finding, layout, all_series) }
  claim if result is some(finding) {
    finding.fault == fault and has_size_of_subject(subject, finding, plan, layout, all_series)
  }

  if subject is :group(group) {
    by_cells = finding_in(group, period, layout, all_series, fault, plan.cells)
    if by_cells is not none { return by_cells }
    proof nodes_are_distinct(group, plan.cells)
  }

  finding_in(plan.nodes_of(subject), period, layout, all_series, fault, plan.singles)
}

// The search only proposes a group and a period. All that a finding says is worked out from those
// here, so that no change to the search can make a finding false.
fn finding_in(
  group: [Size],
  period: Period,
  layout: Layout,
  all_series: [Series],
  fault: Fault,
  cells: [Cell],
) -> Finding? {
  proved require every cell in cells { is_law_of(cell.balance, cell.nodes, layout, fault) }
  proved require are_disjoint(cells), has_no_repeats(group)

  claim if result is some(finding) { is_true(finding, layout, all_series) }
  claim if result is some(finding) {
    finding.fault == fault and is_shortfall_of(group, finding, layout, all_series, cells)
  }

  nodes = group.flat_map(cell => cells[cell].nodes)
  balance = try join(group.map(cell => cells[cell].balance), all_series)
  size = try balance.shortfall(all_series, period)
  finding = Finding {
    fault,
    places: layout.places_of(nodes),
    branches: layout.branches_of(nodes),
    period,
    at_least: size.at_least,
    at_most: size.at_most,
    evidence: evidence(layout, all_series, balance, period),
    would_narrow: would_narrow(layout, all_series, nodes, period),
  }

  proof nodes_are_flattened(group, cells)
  proof nodes_are_distinct(group, cells)
  proof joining_keeps_the_laws(
    balance,
    group.map(cell => cells[cell].balance),
    group.map(cell => cells[cell].nodes),
    nodes,
    layout,
    all_series,
    fault,
  )
  proof shortfall_is_true(finding, balance, nodes, layout, all_series)
  finding
}

fn evidence(
  layout: Layout,
  all_series: [Series],
  balance: Balance,
  period: Period,
) -> List<Traffic> {
  claim every traffic in result { is_read(traffic, layout, all_series, period) }

  balance.terms.map(term => {
    bounds = all_series[term.counter].during(period)
    Traffic {
      counter: layout.counters[term.counter],
      at_least: bounds.at_least,
      at_most: bounds.at_most,
    }
  })
}
