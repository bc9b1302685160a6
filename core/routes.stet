// Follows items from node to node where no counter sees them, to find the nodes of each lane.

import graph
import ./balance { Balance }
import ./cells { Cell, cells_by_node }
import ./crossings { crossings }
import ./layout { Layout }
import ./series { Series }

// It covers the nodes of the cells. Items can leave any other node uncounted.
pub type Routes {
  pub readonly merges: Set<Size>,
  feeders: List<List<Feeder>>,

  // For each node, where each of its uncounted outflows leads. Only a broadcast's has a choice.
  onward: List<List<List<Size>>>,

  // The nodes that counted items enter, and those that choose a branch of an uncounted broadcast.
  heads: Set<Size>,
}

// `is_counted` says whether the counter on the way from this node has readings.
data Feeder { node: Size, is_counted: Bool }

// A merge, and the heads from which items come to it by one connection.
pub data Approach { merge: Size, heads: List<Size> }

// A lane has these nodes, and any that items can get to from them uncounted.
pub fn Approach.starts(self) -> List<Size> { @heads + [@merge] }

pub fn Routes.new(layout: Layout, nodes: [Balance], cells: [Cell], all_series: [Series]) -> Routes {
  cell_of = cells_by_node(cells)
  var heads = Set<Size>(), merges = Set<Size>()
  var feeders = List.filled(nodes.size, List<Feeder>())
  var onward = List.filled(nodes.size, List<List<Size>>())
  for counter, crossing in crossings(nodes) {
    is_counted = all_series[counter].is_counted()
    receivers = crossing.receivers.map(end => end.part).filter(node => cell_of.has(node))
    if is_counted or receivers.size > 1 { heads.extend(receivers) }
    for sender in crossing.senders.filter(end => cell_of.has(end.part)) {
      for node in receivers { feeders[node].push(Feeder { node: sender.part, is_counted }) }
      if not is_counted { onward[sender.part].push(receivers) }
    }
  }

  for position, node in layout.nodes {
    if node.connections.size > 1 and feeders[position].size > 1 { merges.add(position) }
  }

  Routes { merges, feeders, onward, heads }
}

// The approaches to every merge, leaving out any that would give the same lane as an earlier one.
pub fn Routes.approaches(self, layout: Layout) -> List<Approach> {
  // A lane has every merge that its heads lead to uncounted, so the heads alone decide it. But a
  // merge that's beyond a counter is only in its own approach's lane, so it's part of the key too.
  var distinct = Map<(List<Size>, Size?), Approach>()
  for merge in @merges {
    if @heads.has(merge) {
      _ = distinct.get_or_insert(([merge], none), Approach { merge, heads: [merge] })
    }

    for feeder in @feeders[merge] {
      beyond_counter: Size? = if feeder.is_counted { merge } else { none }
      for heads in @heads_through(feeder, merge, layout) {
        _ = distinct.get_or_insert((heads, beyond_counter), Approach { merge, heads })
      }
    }
  }

  distinct.values().filter(approach => not approach.heads.is_empty())
}

// A connection's own counters may be read seldom or stop, so it's also tested from before each.
fn Routes.heads_through(self, feeder: Feeder, merge: Size, layout: Layout) -> List<List<Size>> {
  var choices: List<List<Size>> = [@heads_before([feeder.node], merge)]
  if @feeders[feeder.node] is [exit]
      and exit.is_counted
      and layout.nodes[exit.node].connections.size == 1 {
    choices.push(@heads_before([feeder.node, exit.node], merge))
  }

  choices
}

// The heads from which items get to these nodes uncounted, without going through the merge.
fn Routes.heads_before(self, nodes: [Size], merge: Size) -> List<Size> {
  before = graph.reachable(nodes, node => {
    @feeders[node].filter(each => not each.is_counted and each.node != merge).map(each => each.node)
  })

  before.keys().filter(node => @heads.has(node)).sorted()
}

// Wherever items can get to uncounted. Of a broadcast, that's the branches among these if any are.
pub fn Routes.reached_from(self, nodes: [Size]) -> Set<Size> {
  starts = Set.of(nodes)
  graph.reachable(nodes, node => @next(node, starts))
}

// The same, but it stops at any merge. Returns the other nodes and the merges, each in order.
pub fn Routes.up_to_merges(self, nodes: [Size]) -> (List<Size>, List<Size>) {
  starts = Set.of(nodes)
  reached = graph
    .reachable(nodes, node => if @merges.has(node) { [] } else { @next(node, starts) })
    .keys()
    .sorted()
  (reached.filter(node => not @merges.has(node)), reached.filter(node => @merges.has(node)))
}

fn Routes.next(self, node: Size, starts: Set<Size>) -> List<Size> {
  @onward[node].filter(choice => not choice.any(next => starts.has(next))).flat_map(all => all)
}

// The nodes' laws, where each merge has only the inflows that the lane follows or that are counted,
// and one to stand for the others. Returns none if no merge has such an inflow.
pub fn Routes.laws_alone(
  self,
  lane: [Size],
  nodes: [Balance],
  all_series: [Series],
) -> List<Balance>? {
  outflows = lane.flat_map(node => nodes[node].terms.filter(term => term.factor < 0))
  followed = Set.of(outflows.map(term => term.counter))
  var laws = List<Balance>(), is_open = false
  for node in lane {
    law = nodes[node]
    if not @merges.has(node) {
      laws.push(law)
      continue
    }

    var terms = law.terms.filter(term => {
      followed.has(term.counter) or all_series[term.counter].is_counted()
    })

    if law.terms.first_where(
      term => not followed.has(term.counter) and not all_series[term.counter].is_counted()
    ) is some(other) {
      terms.push(other)
      is_open = true
    }

    laws.push(Balance { ..law, terms })
  }

  if is_open { laws } else { none }
}
