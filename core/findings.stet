// Turns what the search proposes into findings and their total, which are proved to be true.

part findings_proof

import ./advice { would_narrow }
import ./balance { Balance, is_possible, reversing_swaps_the_faults, shortfall_is_real }
import ./cells { Cell, are_disjoint }
import ./description { Connection, Site, Stage }
import ./groups { has_no_repeats }
import ./incidents { Incident }
import ./joining { join, joining_adds_the_faults }
import ./layout { Layout }
import ./plans { Plan, Subject }
import ./problem { Problem }
import ./report { Fault, Finding, Traffic, is_within_sizes }
import ./search { search }
import ./series { Period, Series }
import ./story { Story, is_among, is_broadcast_exit }
import ./totals { Contribution, spots_of, total_of }

// The findings of one kind of fault, and the least that they come to in all.
pub data Found { findings: List<Finding>, total: i128 }

// A finding, with the position of its subject in the plan, and what it may add to the total.
data Entry { subject: Size, finding: Finding, contribution: Contribution }

// The balances of the layout's nodes, turned so that this kind of fault looks like a loss.
pub fn node_balances(layout: Layout, fault: Fault) -> List<Balance> {
  claim result.size == layout.nodes.size
  claim every node, balance in result { is_law_of(balance, [node], layout, fault) }

  var balances = List<Balance>()
  for position, node in layout.nodes {
    invariant balances.size == position

    balance = if fault is :loss { node.balance } else { node.balance.reversed() }
    prove every story: Story {
      if obeys(story, layout) { holds_for(balance, [position], layout, fault, story) }
    } by {
      reversing_swaps_the_faults(
        node.balance,
        layout.traffic(story),
        story.faults(:loss, node.site),
        story.faults(:duplication, node.site),
      )
    }

    balances.push(balance)
  }

  balances
}

// Finds one kind of fault in the plan's subjects, and adds the findings up.
//
// The search leaves a finding out by the upper bounds of those inside it, but a total adds lower
// ones. So if the total is under half of what some subject shows, that subject is listed in full.
pub fn find(plan: Plan, layout: Layout, all_series: [Series], fault: Fault) -> Found fails Problem {
  proved require is_sound(plan, layout, fault)

  claim if succeeds {
    every finding in result.findings { is_true(finding, layout, all_series) }
  }

  claim if succeeds {
    every finding in result.findings {
      finding.fault == fault and any subject in plan.subjects {
        has_size_of_subject(subject, finding, plan, layout, all_series)
      }
    }
  }

  claim if succeeds { is_within_sizes(result.total, fault, result.findings) }

  var listing = search(plan, layout, all_series)
  entries = entries_for(listing.incidents(), [], plan, layout, all_series, fault)
  total = total_of_entries(entries)
  if 2 * total >= listing.most_shown() { return Found.of(entries, total) }

  listing.list_most_in_full(plan, layout, all_series)
  fuller = entries_for(listing.incidents(), entries, plan, layout, all_series, fault)
  Found.of(fuller, total_of_entries(fuller))
}

fn Found.of(take entries: List<Entry>, total: i128) -> Found {
  claim result.total == total and result.findings == entries.map(entry => entry.finding)

  var findings = List<Finding>()
  for entry in take entries { findings.push(entry.finding) }
  Found { findings, total }
}

fn total_of_entries(entries: [Entry]) -> i128 {
  claim every entry in entries { entry.contribution.items <= result }
  claim 0 <= result <= entries.sum(entry => entry.contribution.items)

  total_of(entries.map(entry => entry.contribution))
}

// An entry for each incident. Any that's among the `earlier` ones isn't worked out again.
fn entries_for(
  incidents: [Incident],
  earlier: [Entry],
  plan: Plan,
  layout: Layout,
  all_series: [Series],
  fault: Fault,
) -> List<Entry> {
  proved require is_sound(plan, layout, fault)
  proved require every entry in earlier { is_right(entry, plan, layout, all_series, fault) }

  claim every entry in result { is_right(entry, plan, layout, all_series, fault) }

  var known = Map<(Size, Period), Size>()
  for i, entry in earlier { known[(entry.subject, entry.finding.period)] = i }

  var entries = List<Entry>()
  for incident in incidents {
    invariant every entry in entries { is_right(entry, plan, layout, all_series, fault) }

    (subject, period) = (plan.subjects[incident.subject], incident.period)
    if known.get((incident.subject, period)) is some(i) {
      entries.push(earlier[i])
      continue
    }

    finding = finding_for(subject, period, plan, layout, all_series, fault)
      else panic("the search keeps only short periods")
    spots = spots_of(plan.nodes_of(subject), period, layout, all_series, plan.singles)
    contribution = Contribution { spots, period, items: finding.at_least }
    entries.push(Entry { subject: incident.subject, finding, contribution })
  }

  entries
}

// A group goes by the law of its cells, if they can be joined. Otherwise it goes by that of its
// nodes, as a lane always does.
fn finding_for(
  subject: Subject,
  period: Period,
  plan: Plan,
  layout: Layout,
  all_series: [Series],
  fault: Fault,
) -> Finding? {
  proved require is_sound(plan, layout, fault), plan.subjects.has(subject)

  claim if result is some(finding) { is_true(finding, layout, all_series) }
  claim if result is some(finding) {
    finding.fault == fault and has_size_of_subject(subject, finding, plan, layout, all_series)
  }

  if subject is :group(group) {
    by_cells = finding_in(group, period, layout, all_series, fault, plan.cells)
    if by_cells is not none { return by_cells }
    proof nodes_are_distinct(group, plan.cells)
  }

  finding_in(plan.nodes_of(subject), period, layout, all_series, fault, plan.singles)
}

// The search only proposes a group and a period. All that a finding says is worked out from those
// here, so that no change to the search can make a finding false.
fn finding_in(
  group: [Size],
  period: Period,
  layout: Layout,
  all_series: [Series],
  fault: Fault,
  cells: [Cell],
) -> Finding? {
  proved require every cell in cells { is_law_of(cell.balance, cell.nodes, layout, fault) }
  proved require are_disjoint(cells), has_no_repeats(group)

  claim if result is some(finding) { is_true(finding, layout, all_series) }
  claim if result is some(finding) {
    finding.fault == fault and is_shortfall_of(group, finding, layout, all_series, cells)
  }

  nodes = group.flat_map(cell => cells[cell].nodes)
  balance = try join(group.map(cell => cells[cell].balance), all_series)
  size = try balance.shortfall(all_series, period)
  finding = Finding {
    fault,
    places: layout.places_of(nodes),
    branches: layout.branches_of(nodes),
    period,
    at_least: size.at_least,
    at_most: size.at_most,
    evidence: evidence(layout, all_series, balance, period),
    would_narrow: would_narrow(layout, all_series, nodes, period),
  }

  proof nodes_are_flattened(group, cells)
  proof nodes_are_distinct(group, cells)
  proof joining_keeps_the_laws(
    balance,
    group.map(cell => cells[cell].balance),
    group.map(cell => cells[cell].nodes),
    nodes,
    layout,
    all_series,
    fault,
  )
  proof shortfall_is_true(finding, balance, nodes, layout, all_series)
  finding
}

fn evidence(
  layout: Layout,
  all_series: [Series],
  balance: Balance,
  period: Period,
) -> List<Traffic> {
  claim every traffic in result { is_read(traffic, layout, all_series, period) }

  balance.terms.map(term => {
    bounds = all_series[term.counter].during(period)
    Traffic {
      counter: layout.counters[term.counter],
      at_least: bounds.at_least,
      at_most: bounds.at_most,
    }
  })
}
