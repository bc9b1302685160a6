// Tests groups from the smallest up, and reports each shortfall that smaller groups don't cover.
// Then it does the same for the lanes. If that leaves too small a total, the group or lane that
// shows the most is reported in full.

part findings_proof

import ./advice { would_narrow }
import ./balance { Balance, is_possible, reversing_swaps_the_faults, shortfall_is_real }
import ./cells { Cell, are_disjoint, cells_by_node }
import ./covering { Reported, Showing, beyond_whole, in_full, uncovered }
import ./description { Connection, Site, Stage }
import ./groups { Group, has_no_repeats }
import ./incidents { Incident, joined, fold_repeats_and_join }
import ./joining { join, joining_adds_the_faults }
import ./lanes { Lanes }
import ./laws { Law, TailCache }
import ./layout { Layout }
import ./problem { Problem }
import ./report { Fault, Finding, Traffic, is_within_sizes }
import ./series { Period, Series }
import ./story { Story, is_among, is_broadcast_exit }
import ./totals { Contribution, spots_of, total_of }

// The findings of one kind of fault, and the least that they come to in all.
pub data Found { findings: List<Finding>, total: i128 }

// The balances of the layout's nodes, turned so that this kind of fault looks like a loss.
pub fn node_balances(layout: Layout, fault: Fault) -> List<Balance> {
  claim result.size == layout.nodes.size
  claim every node, balance in result { is_law_of(balance, [node], layout, fault) }

  var balances = List<Balance>()
  for position, node in layout.nodes {
    invariant balances.size == position

    balance = if fault is :loss { node.balance } else { node.balance.reversed() }
    prove every story: Story {
      if obeys(story, layout) { holds_for(balance, [position], layout, fault, story) }
    } by {
      reversing_swaps_the_faults(
        node.balance,
        layout.traffic(story),
        story.faults(:loss, node.site),
        story.faults(:duplication, node.site),
      )
    }

    balances.push(balance)
  }

  balances
}

// A lane is a group too, if each node is taken as a cell. `singles` has those cells.
pub fn find(
  layout: Layout,
  all_series: [Series],
  fault: Fault,
  cells: [Cell],
  groups: [Group],
  singles: [Cell],
  lanes: Lanes,
) -> Found fails Problem {
  proved require every cell in cells { is_law_of(cell.balance, cell.nodes, layout, fault) }
  proved require are_disjoint(cells), every group in groups { has_no_repeats(group) }
  proved require every cell in singles { is_law_of(cell.balance, cell.nodes, layout, fault) }
  proved require are_disjoint(singles)

  claim if succeeds {
    every finding in result.findings { is_true(finding, layout, all_series) }
  }

  claim if succeeds {
    every finding in result.findings {
      finding.fault == fault
        and ((any group in groups {
          has_size_of_group(group, finding, layout, all_series, cells, singles)
        })
          or any lane in lanes.all {
            is_shortfall_of(lane.nodes(), finding, layout, all_series, singles)
          })
    }
  }

  claim if succeeds { is_within_sizes(result.total, fault, result.findings) }

  var findings = List<Finding>(), contributions = List<Contribution>()
  for incident in search(layout, all_series, cells, groups, singles, lanes) {
    invariant contributions.size == findings.size
    invariant every i, each in findings {
      each.fault == fault and each.at_least == contributions[i].items
    }

    (position, period) = (incident.subject, incident.period)
    nodes = nodes_under(incident.subject, cells, groups, lanes)
    found = if position < groups.size {
      finding_in_group(groups[position], period, layout, all_series, fault, cells, singles)
    } else {
      finding_in(
        lanes.all[position - groups.size].nodes(),
        period,
        layout,
        all_series,
        fault,
        singles,
      )
    }

    finding = found else panic("the search keeps only short periods")
    spots = spots_of(nodes, period, layout, all_series, singles)
    contributions.push(Contribution { spots, period, items: finding.at_least })
    findings.push(finding)
  }

  Found { findings, total: total_of(contributions) }
}

// A cell's nodes can only be scaled together, so a group's may join though its cells don't.
fn finding_in_group(
  group: Group,
  period: Period,
  layout: Layout,
  all_series: [Series],
  fault: Fault,
  cells: [Cell],
  singles: [Cell],
) -> Finding? {
  proved require every cell in cells { is_law_of(cell.balance, cell.nodes, layout, fault) }
  proved require every cell in singles { is_law_of(cell.balance, cell.nodes, layout, fault) }
  proved require are_disjoint(cells), are_disjoint(singles), has_no_repeats(group)

  claim if result is some(finding) { is_true(finding, layout, all_series) }
  claim if result is some(finding) {
    finding.fault == fault and has_size_of_group(group, finding, layout, all_series, cells, singles)
  }

  nodes = nodes_of(group, cells)
  proof nodes_are_distinct(group, cells)
  finding_in(group, period, layout, all_series, fault, cells)
    else finding_in(nodes, period, layout, all_series, fault, singles)
}

// The search only proposes a group and a period. All that a finding says is worked out from those
// here, so that no change to the search can make a finding false.
fn finding_in(
  group: Group,
  period: Period,
  layout: Layout,
  all_series: [Series],
  fault: Fault,
  cells: [Cell],
) -> Finding? {
  proved require every cell in cells { is_law_of(cell.balance, cell.nodes, layout, fault) }
  proved require are_disjoint(cells), has_no_repeats(group)

  claim if result is some(finding) { is_true(finding, layout, all_series) }
  claim if result is some(finding) {
    finding.fault == fault and is_shortfall_of(group, finding, layout, all_series, cells)
  }

  nodes = nodes_of(group, cells)
  balance = try join(group.map(cell => cells[cell].balance), all_series)
  size = try balance.shortfall(all_series, period)
  finding = Finding {
    fault,
    places: layout.places_of(nodes),
    branches: layout.branches_of(nodes),
    period,
    at_least: size.at_least,
    at_most: size.at_most,
    evidence: evidence(layout, all_series, balance, period),
    would_narrow: would_narrow(layout, all_series, nodes, period),
  }

  proof nodes_are_flattened(group, cells)
  proof nodes_are_distinct(group, cells)
  proof joining_keeps_the_laws(
    balance,
    group.map(cell => cells[cell].balance),
    group.map(cell => cells[cell].nodes),
    nodes,
    layout,
    all_series,
    fault,
  )
  proof shortfall_is_true(finding, balance, nodes, layout, all_series)
  finding
}

// The incidents to report, in the order of their groups and then of their lanes.
fn search(
  layout: Layout,
  all_series: [Series],
  cells: [Cell],
  groups: [Group],
  singles: [Cell],
  lanes: Lanes,
) -> List<Incident> fails Problem {
  // An entry or an exit often goes without saying, so several groups can have the same places.
  var by_places = Map<List<Size>, List<Incident>>()
  var by_first_cell = List.filled(cells.size, List<Frozen<Reported>>())
  var most: Showing? = none
  for position, group in groups {
    balance = join(group.map(cell => cells[cell].balance), all_series)
      else join(nodes_of(group, cells).map(node => singles[node].balance), all_series)
      else fail :ratios_too_large
    showing = Showing.of(position, Frozen.of(Law.of(balance)), all_series) else continue
    keep_most(edit most, showing)
    pieces = uncovered(showing, reported_inside(group, by_first_cell), all_series)
    if pieces.is_empty() { continue }

    edit same = by_places.get_or_insert(layout.named(nodes_of(group, cells)), [])
    incidents = add_pieces(edit same, pieces, all_series)
    by_first_cell[group[0]].push(Frozen.of(Reported { group, law: showing.law, pieces, incidents }))
  }

  var by_first_node = List.filled(layout.nodes.size, List<Frozen<Reported>>())
  cell_of = cells_by_node(cells)
  var cache = TailCache(all_series)
  for i, lane in lanes.all {
    law = cache.prepare(lane.law, all_series) else continue
    showing = Showing.of(groups.size + i, Frozen.of(law), all_series) else continue
    keep_most(edit most, showing)
    group = lane.nodes()
    (touched, enclosed) = cells_with(group, cells, cell_of)
    inside = reported_inside(enclosed, by_first_cell) + reported_inside(group, by_first_node)
    wholes = reported_inside(touched, by_first_cell)
      .filter(whole => whole.group.has(cell_of[lane.approach.merge]))
    pieces = beyond_whole(uncovered(showing, inside, all_series), showing, wholes, all_series)
    if pieces.is_empty() { continue }

    edit same = by_places.get_or_insert(layout.named(group), [])
    incidents = add_pieces(edit same, pieces, all_series)
    by_first_node[group[0]].push(Frozen.of(Reported { group, law: showing.law, pieces, incidents }))
  }

  for _, edit same in by_places { same = fold_repeats_and_join(same, all_series) }
  listed = in_order(by_places)
  showing = most else return listed

  // Leaving out goes by upper bounds, and a total by lower ones.
  contributions = listed.map(incident => {
    (nodes, period) = (nodes_under(incident.subject, cells, groups, lanes), incident.period)
    Contribution {
      spots: spots_of(nodes, period, layout, all_series, singles),
      period,
      items: incident.size.at_least,
    }
  })

  if 2 * total_of(contributions) >= showing.items() { return listed }
  edit same =
    by_places.get_or_insert(layout.named(nodes_under(showing.subject, cells, groups, lanes)), [])
  same = in_full(showing, same, all_series)
  in_order(by_places)
}

// The cells that have any of these nodes, and those that have no others.
fn cells_with(nodes: [Size], cells: [Cell], cell_of: Map<Size, Size>) -> (List<Size>, List<Size>) {
  var counts = Map<Size, Int>()
  for node in nodes { counts.increment(cell_of[node]) }
  (counts.keys(), counts.keys().filter(cell => counts[cell] == cells[cell].nodes.size))
}

// Of two that show as much, the earlier is kept, which is the narrower.
fn keep_most(edit most: Showing?, showing: Showing) {
  if showing.items() > (most?.items() else 0) { most = showing }
}

fn in_order(by_places: Map<List<Size>, List<Incident>>) -> List<Incident> {
  by_places.values().flat_map(same => same).sorted_by(incident => incident.subject)
}

fn nodes_under(position: Size, cells: [Cell], groups: [Group], lanes: Lanes) -> List<Size> {
  if groups.get(position) is some(group) {
    nodes_of(group, cells)
  } else {
    lanes.all[position - groups.size].nodes()
  }
}

// Adds one law's pieces to the incidents in the same places, and returns what they're joined into.
fn add_pieces(
  edit same: List<Incident>,
  pieces: [Incident],
  all_series: [Series],
) -> List<Incident> {
  incidents = joined_between(same, pieces, all_series)
  same = joined((same + incidents).sorted_by(incident => incident.period.from), all_series)
  incidents
}

// Two pieces aren't successive if another finding in their places comes between them.
fn joined_between(others: [Incident], pieces: [Incident], all_series: [Series]) -> List<Incident> {
  pieces
    .chunks_by(piece => others.partition_point(other => other.period.from <= piece.period.from))
    .flat_map(successive => joined(successive, all_series))
}

fn nodes_of(group: Group, cells: [Cell]) -> List<Size> { group.flat_map(cell => cells[cell].nodes) }

fn reported_inside(group: Group, by_first: [List<Frozen<Reported>>]) -> List<Frozen<Reported>> {
  members = Set.of(group)
  group.flat_map(
    first => by_first[first].filter(inner => inner.group.all(each => members.has(each)))
  )
}

fn evidence(
  layout: Layout,
  all_series: [Series],
  balance: Balance,
  period: Period,
) -> List<Traffic> {
  claim every traffic in result { is_read(traffic, layout, all_series, period) }

  balance.terms.map(term => {
    bounds = all_series[term.counter].during(period)
    Traffic {
      counter: layout.counters[term.counter],
      at_least: bounds.at_least,
      at_most: bounds.at_most,
    }
  })
}
