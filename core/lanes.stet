// A cell is tested with all of its buffers, so at a merge, an idle connection's could hide any loss
// in a busy one. This finds the part of the pipeline that tests each connection there by itself.
// In the reversed laws, a split is a merge.

import graph
import ./balance { Balance }
import ./cells { Cell }
import ./crossings { crossings }
import ./groups { has_no_repeats }
import ./joining { join }
import ./laws { Law, Tail }
import ./layout { Layout }
import ./series { Series }

// The nodes from the counters before one connection at a merge, to those after the merge. Any
// amount may have come by the other connections, so a lane sets no upper bound.
pub data Lane {
  // The merge's lanes have a tail in common where they can. With none, all of its nodes are its
  // own.
  own: List<Size>,
  tail: Frozen<Tail>?,
  law: Law,

  // The cell of the merge itself.
  merge_cell: Size,
}

// `seen` has the nodes in which some lane can show a loss.
pub data Lanes { all: List<Lane>, seen: Set<Size>, cell_of: Map<Size, Size> }

pub fn Lane.nodes(self) -> List<Size> {
  claim has_no_repeats(result)

  Set.of(@own + @tail_nodes()).keys().sorted()
}

fn Lane.tail_nodes(self) -> [Size] {
  tail = @tail else return []
  tail.nodes
}

// The cells that have any of these nodes, and those that have no others.
pub fn Lanes.cells_with(self, nodes: [Size], cells: [Cell]) -> (List<Size>, List<Size>) {
  var counts = Map<Size, Int>()
  for node in nodes { counts.increment(@cell_of[node]) }
  (counts.keys(), counts.keys().filter(cell => counts[cell] == cells[cell].nodes.size))
}

// How the nodes of the cells are tied together. Items can leave any other node uncounted.
type Routes {
  cell_of: Map<Size, Size>,
  merges: Set<Size>,
  feeders: List<List<Feeder>>,

  // For each node, where each of its uncounted outflows leads. Only a broadcast's has a choice.
  onward: List<List<List<Size>>>,

  // The nodes that counted items enter, and those that choose a branch of an uncounted broadcast.
  heads: Set<Size>,
}

// `is_counted` says whether the counter on the way from this node has readings.
data Feeder { node: Size, is_counted: Bool }

// The heads from which items come to a merge. They alone decide a lane, unless it has to cross a
// counter to get to the merge, which is then `across`.
data Approach { heads: List<Size>, across: Size? = none }

// The lanes that leave out an uncounted connection, in order of size. Any other is a group of
// cells. Returns none if one's ratios are too large to join.
pub fn lanes_of(layout: Layout, nodes: [Balance], cells: [Cell], all_series: [Series]) -> Lanes? {
  routes = Routes(layout, nodes, cells, all_series)
  var lanes = List<Lane>(), tried = Set<Approach>(), tails = Map<List<Size>, Frozen<Tail>?>()
  var seen = Set<Size>(), fed_merges = List<Size>()
  for merge in routes.merges {
    merge_cell = routes.cell_of[merge]
    for approach in routes.approaches(merge, layout) {
      heads = approach.heads
      if heads.is_empty() or not tried.add(approach) { continue }

      (own, merges) = routes.up_to_merges(heads + [merge])
      shared = tails.get_or_insert_by(merges, () => {
        tail =
          try Tail.of(routes.reached_from(merges).keys().sorted(), routes.merges, nodes, all_series)
        Frozen.of(tail)
      })

      if shared is some(tail)
          and Law.linked(own.map(node => nodes[node]), tail, all_series) is some(law) {
        lane = Lane { own, tail, law, merge_cell }
        (fed, fed_into) = routes.up_to_merges(lane.telling(heads, nodes, all_series))
        seen.add_all(Set.of(fed).intersection(Set.of(own)))
        fed_merges.append(fed_into.filter(each => merges.has(each)))
        lanes.push(lane)
        continue
      }

      inside = routes.reached_from(heads + [merge]).keys().sorted()
      parts = routes.laws_alone(inside, nodes, all_series) else continue
      law = Law.of(try join(parts, all_series))
      lane = Lane { own: inside, tail: none, law, merge_cell }
      fed = routes.reached_from(lane.telling(heads, nodes, all_series))
      seen.extend(inside.filter(node => fed.has(node)))
      lanes.push(lane)
    }
  }

  seen.add_all(routes.reached_from(fed_merges))
  lanes.sort_by(lane => lane.own.size + lane.tail_nodes().size)
  Lanes { all: lanes, seen, cell_of: routes.cell_of }
}

// The heads at which more items would make a lane's law fall short. A loop can cancel a head's
// counter, or leave an uncounted outflow.
fn Lane.telling(self, heads: [Size], nodes: [Balance], all_series: [Series]) -> List<Size> {
  if @law.has_way_out(all_series) { return [] }

  counters = heads
    .flat_map(head => nodes[head].terms)
    .filter(term => term.factor > 0 and all_series[term.counter].is_counted())
    .map(term => term.counter)
  inflows = @law.inflows_among(counters)
  heads.filter(head => nodes[head].terms.any(term => term.factor > 0 and inflows.has(term.counter)))
}

fn Routes.new(layout: Layout, nodes: [Balance], cells: [Cell], all_series: [Series]) -> Routes {
  var cell_of = Map<Size, Size>(), heads = Set<Size>(), merges = Set<Size>()
  for position, cell in cells {
    for node in cell.nodes { cell_of[node] = position }
  }

  var feeders = List.filled(nodes.size, List<Feeder>())
  var onward = List.filled(nodes.size, List<List<Size>>())
  for counter, crossing in crossings(nodes) {
    is_counted = all_series[counter].is_counted()
    receivers = crossing.receivers.map(end => end.part).filter(node => cell_of.has(node))
    if is_counted or receivers.size > 1 { heads.extend(receivers) }
    for sender in crossing.senders.filter(end => cell_of.has(end.part)) {
      for node in receivers { feeders[node].push(Feeder { node: sender.part, is_counted }) }
      if not is_counted { onward[sender.part].push(receivers) }
    }
  }

  for position, node in layout.nodes {
    if node.connections.size > 1 and feeders[position].size > 1 { merges.add(position) }
  }

  Routes { cell_of, merges, feeders, onward, heads }
}

// A connection's own counters may be read seldom or stop, so it's also tested from before each.
fn Routes.approaches(self, merge: Size, layout: Layout) -> List<Approach> {
  var found = List<Approach>()
  if @heads.has(merge) { found.push(Approach { heads: [merge] }) }

  for feeder in @feeders[merge] {
    across: Size? = if feeder.is_counted { merge } else { none }
    found.push(Approach { heads: @heads_before([feeder.node], merge), across })
    if @feeders[feeder.node] is [exit]
        and exit.is_counted
        and layout.nodes[exit.node].connections.size == 1 {
      found.push(Approach { heads: @heads_before([feeder.node, exit.node], merge), across })
    }
  }

  found
}

// The heads from which items get to these nodes uncounted, without going through the merge.
fn Routes.heads_before(self, nodes: [Size], merge: Size) -> List<Size> {
  before = graph.reachable(nodes, node => {
    @feeders[node].filter(each => not each.is_counted and each.node != merge).map(each => each.node)
  })

  before.keys().filter(node => @heads.has(node)).sorted()
}

// Wherever items can get to uncounted. Of a broadcast, that's the branches among these if any are.
fn Routes.reached_from(self, nodes: [Size]) -> Set<Size> {
  starts = Set.of(nodes)
  graph.reachable(nodes, node => @next(node, starts))
}

// The same, but it stops at any merge. Returns the other nodes and the merges, each in order.
fn Routes.up_to_merges(self, nodes: [Size]) -> (List<Size>, List<Size>) {
  starts = Set.of(nodes)
  reached = graph
    .reachable(nodes, node => if @merges.has(node) { [] } else { @next(node, starts) })
    .keys()
    .sorted()
  (reached.filter(node => not @merges.has(node)), reached.filter(node => @merges.has(node)))
}

fn Routes.next(self, node: Size, starts: Set<Size>) -> List<Size> {
  @onward[node].filter(choice => not choice.any(next => starts.has(next))).flat_map(all => all)
}

// The nodes' laws, where each merge has only the inflows that the lane follows or that are counted,
// and one to stand for the others. Returns none if no merge has such an inflow.
fn Routes.laws_alone(self, lane: [Size], nodes: [Balance], all_series: [Series]) -> List<Balance>? {
  outflows = lane.flat_map(node => nodes[node].terms.filter(term => term.factor < 0))
  followed = Set.of(outflows.map(term => term.counter))
  var laws = List<Balance>(), is_open = false
  for node in lane {
    law = nodes[node]
    if not @merges.has(node) {
      laws.push(law)
      continue
    }

    var terms = law.terms.filter(term => {
      followed.has(term.counter) or all_series[term.counter].is_counted()
    })

    if law.terms.first_where(
      term => not followed.has(term.counter) and not all_series[term.counter].is_counted()
    ) is some(other) {
      terms.push(other)
      is_open = true
    }

    laws.push(Balance { ..law, terms })
  }

  if is_open { laws } else { none }
}
