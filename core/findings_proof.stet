// Proves that a finding is true of every story that fits the description and the series.

part of findings

pub spec data Description { stages: List<Stage>, connections: List<Connection> }

pub spec fn is_true(finding: Finding, layout: Layout, all_series: [Series]) -> Bool {
  every description: Description {
    every story: Story {
      if layout.follows_from(description.stages, description.connections)
          and story.period == finding.period
          and story.fits_description(description.stages, description.connections)
          and is_possible(layout.traffic(story), all_series, story.period) {
        story.bears_out(finding, description.stages, description.connections)
      }
    }
  }
}

// Whether a finding has a group's places, and exactly the size that the group's law gives its
// period.
pub spec fn is_shortfall_of(
  group: [Size],
  finding: Finding,
  layout: Layout,
  all_series: [Series],
  cells: [Cell],
) -> Bool {
  all_series.size <= Size.max_items()
    and 0 < group.size <= Size.max_items()
    and (every cell in group { cell < cells.size })
    and layout.names(group.flat_map(cell => cells[cell].nodes), finding.places)
    and join(group.map(cell => cells[cell].balance), all_series) is some(balance)
    and has_size_of(balance, finding, all_series)
}

// The same for a subject, by the law of a group's cells or else by that of the subject's nodes.
pub spec fn has_size_of_subject(
  subject: Subject,
  finding: Finding,
  plan: Plan,
  layout: Layout,
  all_series: [Series],
) -> Bool {
  match subject {
    :lane(lane) => is_shortfall_of(lane.nodes(), finding, layout, all_series, plan.singles)
    :group(group) => (every cell in group { cell < plan.cells.size })
      and (is_shortfall_of(group, finding, layout, all_series, plan.cells)
        or is_shortfall_of(
          group.flat_map(cell => plan.cells[cell].nodes),
          finding,
          layout,
          all_series,
          plan.singles,
        ))
  }
}

pub spec fn has_size_of(balance: Balance, finding: Finding, all_series: [Series]) -> Bool {
  all_series.size <= Size.max_items()
    and balance.shortfall(all_series, finding.period) is some(size)
    and size.at_least == finding.at_least
    and size.at_most == finding.at_most
}

// Whether a plan's cells have true laws, and no group of them has a node twice.
pub spec fn is_sound(plan: Plan, layout: Layout, fault: Fault) -> Bool {
  (every cell in plan.cells { is_law_of(cell.balance, cell.nodes, layout, fault) })
    and (every cell in plan.singles { is_law_of(cell.balance, cell.nodes, layout, fault) })
    and are_disjoint(plan.cells)
    and are_disjoint(plan.singles)
    and every subject in plan.subjects {
      if subject is :group(group) { has_no_repeats(group) }
    }
}

// Whether an entry's finding is true, has the size that its subject's law gives, and contributes
// just its lower bound.
spec fn is_right(
  entry: Entry,
  plan: Plan,
  layout: Layout,
  all_series: [Series],
  fault: Fault,
) -> Bool {
  entry.finding.fault == fault
    and is_true(entry.finding, layout, all_series)
    and plan.subjects.get(entry.subject) is some(subject)
    and has_size_of_subject(subject, entry.finding, plan, layout, all_series)
    and entry.contribution.items == entry.finding.at_least
}

// Whether a story keeps the law of each node.
pub spec fn obeys(story: Story, layout: Layout) -> Bool {
  every node in layout.nodes {
    node.balance.explains(
      layout.traffic(story),
      story.faults(:loss, node.site),
      story.faults(:duplication, node.site),
    )
  }
}

// Whether a balance is a law of these nodes together, turned so that this fault looks like a loss.
pub spec fn is_law_of(balance: Balance, nodes: [Size], layout: Layout, fault: Fault) -> Bool {
  every story: Story {
    if obeys(story, layout) { holds_for(balance, nodes, layout, fault, story) }
  }
}

pub spec fn holds_for(
  balance: Balance,
  nodes: [Size],
  layout: Layout,
  fault: Fault,
  story: Story,
) -> Bool {
  balance.explains(
    layout.traffic(story),
    faults_in(nodes, layout, fault, story),
    faults_in(nodes, layout, opposite(fault), story),
  )
}

pub spec fn faults_in(nodes: [Size], layout: Layout, fault: Fault, story: Story) -> Int {
  nodes.sum(node => if layout.nodes.get(node) is some(each) {
    story.faults(fault, each.site)
  } else {
    0
  })
}

pub spec fn opposite(fault: Fault) -> Fault {
  if fault is :loss { :duplication } else { :loss }
}

spec fn is_read(traffic: Traffic, layout: Layout, all_series: [Series], period: Period) -> Bool {
  any c, counter in layout.counters {
    counter == traffic.counter
      and c < all_series.size
      and all_series[c].during(period).at_least == traffic.at_least
      and all_series[c].during(period).at_most == traffic.at_most
  }
}

pub proof fn cells_keep_the_laws(
  cells: [Cell],
  balances: [Balance],
  layout: Layout,
  all_series: [Series],
  fault: Fault,
) {
  require every node, balance in balances { is_law_of(balance, [node], layout, fault) }
  require every cell in cells { cell.is_joined_from(balances, all_series) }

  claim every cell in cells { is_law_of(cell.balance, cell.nodes, layout, fault) } by {
    joining_keeps_the_laws(
      cell.balance,
      cell.nodes.map(node => balances[node]),
      cell.nodes.map(node => [node]),
      cell.nodes,
      layout,
      all_series,
      fault,
    )
  }
}

proof fn joining_keeps_the_laws(
  whole: Balance,
  parts: [Balance],
  members: [[Size]],
  nodes: [Size],
  layout: Layout,
  all_series: [Series],
  fault: Fault,
) {
  require parts.size <= Size.max_items(), all_series.size <= Size.max_items()
  require parts.size > 0, members.size == parts.size, join(parts, all_series) == whole
  require nodes == members.flat_map(each => each)
  require every each in members { each.all_distinct(node => node) }
  require every i, part in parts { is_law_of(part, members[i], layout, fault) }

  claim is_law_of(whole, nodes, layout, fault)

  prove every story: Story {
    if obeys(story, layout) { holds_for(whole, nodes, layout, fault, story) }
  } by {
    lost = members.map(each => faults_in(each, layout, fault, story))
    duplicated = members.map(each => faults_in(each, layout, opposite(fault), story))

    prove every i in 0..parts.size {
      0 <= lost[i] <= story.mishaps.size and 0 <= duplicated[i] <= story.mishaps.size
    } by {
      // Each mishap counts once, so both amounts fit in an Int.
      faults_are_counted_once(members[i], layout, fault, story)
      faults_are_counted_once(members[i], layout, opposite(fault), story)
    }

    joining_adds_the_faults(parts, all_series, layout.traffic(story), lost, duplicated)

    // The parts' amounts of both faults add up to those of the whole.
    faults_add_up(members, layout, fault, story)
    faults_add_up(members, layout, opposite(fault), story)
  }
}

proof fn faults_add_up(members: [[Size]], layout: Layout, fault: Fault, story: Story) {
  claim members.map(each => faults_in(each, layout, fault, story)).sum()
    == faults_in(members.flat_map(each => each), layout, fault, story)

  if members.size > 0 {
    faults_add_up(members[..members.size - 1], layout, fault, story)
  }
}

proof fn shortfall_is_true(
  finding: Finding,
  balance: Balance,
  nodes: [Size],
  layout: Layout,
  all_series: [Series],
) {
  require is_law_of(balance, nodes, layout, finding.fault)
  require nodes.all_distinct(node => node), layout.names(nodes, finding.places)
  require has_size_of(balance, finding, all_series)
  require every traffic in finding.evidence { is_read(traffic, layout, all_series, finding.period) }

  claim is_true(finding, layout, all_series)

  prove every description: Description {
    every story: Story {
      if layout.follows_from(description.stages, description.connections)
          and story.period == finding.period
          and story.fits_description(description.stages, description.connections)
          and is_possible(layout.traffic(story), all_series, story.period) {
        story.bears_out(finding, description.stages, description.connections)
      }
    }
  } by {
    (stages, connections) = (description.stages, description.connections)
    prove obeys(story, layout)
    lost = faults_in(nodes, layout, finding.fault, story)
    duplicated = faults_in(nodes, layout, opposite(finding.fault), story)
    shortfall_is_real(
      balance,
      all_series,
      finding.period,
      layout.traffic(story),
      [lost],
      [duplicated],
    )
    faults_are_counted_once(nodes, layout, finding.fault, story)
    faults_are_counted_once(nodes, layout, opposite(finding.fault), story)
    prove every node in nodes {
      is_among(layout.nodes[node].site, finding.places, connections)
    }

    prove every each in story.mishaps {
      if has_site(nodes, layout, each.site) { is_among(each.site, finding.places, connections) }
    }

    prove every each in story.mishaps {
      if finding.places.has(each.site.place)
          and each.site.branch is none
          and not is_broadcast_exit(each.site.place, stages) {
        has_site(nodes, layout, each.site)
      }
    }
  }
}

spec fn has_site(nodes: [Size], layout: Layout, site: Site) -> Bool {
  any node in nodes { node < layout.nodes.size and layout.nodes[node].site == site }
}

proof fn faults_are_counted_once(nodes: [Size], layout: Layout, fault: Fault, story: Story) {
  require nodes.all_distinct(node => node)

  claim faults_in(nodes, layout, fault, story)
    == story.mishaps.count(each => each.fault == fault and has_site(nodes, layout, each.site))

  if nodes.size > 0 {
    faults_are_counted_once(nodes[..nodes.size - 1], layout, fault, story)
  }
}

proof fn nodes_are_flattened(group: [Size], cells: [Cell]) {
  require every cell in group { cell < cells.size }

  claim group.flat_map(cell => cells[cell].nodes)
    == group.map(cell => cells[cell].nodes).flat_map(each => each)

  if group.size > 0 { nodes_are_flattened(group[..group.size - 1], cells) }
}

proof fn nodes_are_distinct(group: [Size], cells: [Cell]) {
  require are_disjoint(cells), has_no_repeats(group), every cell in group { cell < cells.size }

  spec nodes = group.flat_map(cell => cells[cell].nodes)

  claim nodes.all_distinct(node => node)
  claim every node in nodes {
    any cell in group { cells[cell].nodes.has(node) }
  }

  if group.size > 0 { nodes_are_distinct(group[..group.size - 1], cells) }
}
