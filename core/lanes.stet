// A cell is tested with all of its buffers, so at a merge, an idle connection's could hide any loss
// in a busy one. This finds the part of the pipeline that tests each connection there by itself.
// In the reversed laws, a split is a merge.

import ./balance { Balance }
import ./cells { Cell }
import ./groups { has_no_repeats }
import ./joining { join }
import ./laws { Law, Tail }
import ./layout { Layout }
import ./problem { Problem }
import ./routes { Approach, Routes }
import ./series { Series }

// The nodes from the counters before one connection at a merge, to those after the merge. Any
// amount may have come by the other connections, so a lane sets no upper bound.
pub type Lane {
  pub readonly approach: Approach,
  pub readonly law: Law,

  // A merge's lanes have a tail in common where they can. With none, all of its nodes are its own.
  own: List<Size>,
  tail: Frozen<Tail>?,
}

// `all` has the lanes that leave out an uncounted connection, in order of size. Any other is a
// group of cells.
pub type Lanes { pub readonly all: List<Lane>, routes: Routes }

// Each tail that has been asked for, by the merges that it starts at.
type Tails = Map<List<Size>, Frozen<Tail>?>

pub fn Lane.nodes(self) -> List<Size> {
  claim has_no_repeats(result)

  Set.of(@own + @tail_nodes()).keys().sorted()
}

fn Lane.tail_nodes(self) -> [Size] {
  tail = @tail else return []
  tail.nodes
}

pub fn lanes_of(layout: Layout, nodes: [Balance], cells: [Cell], all_series: [Series]) -> Lanes
    fails Problem {
  routes = Routes(layout, nodes, cells, all_series)
  var lanes = List<Lane>(), tails = Tails()
  for approach in routes.approaches(layout) {
    lane = lane_with_tail(approach, edit tails, routes, nodes, all_series)
      else lane_in_full(approach, routes, nodes, all_series)
      else continue
    lanes.push(lane)
  }

  lanes.sort_by(lane => lane.own.size + lane.tail_nodes().size)
  Lanes { all: lanes, routes }
}

// The fast way joins only the nodes before any merge. Returns none if it might give another law
// than `lane_in_full` does.
fn lane_with_tail(
  approach: Approach,
  edit tails: Tails,
  routes: Routes,
  nodes: [Balance],
  all_series: [Series],
) -> Lane? {
  (own, merges) = routes.up_to_merges(approach.starts())
  tail = try tails.get_or_insert_by(merges, () => {
    Frozen.of(try Tail.of(merges, routes, nodes, all_series))
  })

  law = try Law.linked(own.map(node => nodes[node]), tail, all_series)
  Lane { approach, law, own, tail }
}

// The plain way joins all of its nodes. Returns none if it leaves out no uncounted connection.
fn lane_in_full(approach: Approach, routes: Routes, nodes: [Balance], all_series: [Series]) -> Lane?
    fails Problem {
  own = routes.reached_from(approach.starts()).keys().sorted()
  parts = try routes.laws_alone(own, nodes, all_series)
  balance = join(parts, all_series) else fail :ratios_too_large
  Lane { approach, law: Law.of(balance), own, tail: none }
}

// The nodes in which some lane can show a loss, so that the advice needn't call them blind.
pub fn Lanes.seen(self, nodes: [Balance], all_series: [Series]) -> Set<Size> {
  var seen = Set<Size>(), fed_merges = List<Size>()
  for lane in @all {
    heads = lane.telling_heads(nodes, all_series)
    if lane.tail is some(tail) {
      // The tails are left until the end, so that each is followed only once.
      (fed, merges) = @routes.up_to_merges(heads)
      seen.add_all(Set.of(fed).intersection(Set.of(lane.own)))
      fed_merges.append(merges.filter(merge => tail.starts.has(merge)))
    } else {
      fed = @routes.reached_from(heads)
      seen.extend(lane.own.filter(node => fed.has(node)))
    }
  }

  seen.add_all(@routes.reached_from(fed_merges))
  seen
}

// The heads at which more items would make a lane's law fall short. A loop can cancel a head's
// counter, or leave an uncounted outflow.
fn Lane.telling_heads(self, nodes: [Balance], all_series: [Series]) -> List<Size> {
  if @law.has_way_out(all_series) { return [] }

  heads = @approach.heads
  counters = heads
    .flat_map(head => nodes[head].terms)
    .filter(term => term.factor > 0 and all_series[term.counter].is_counted())
    .map(term => term.counter)
  inflows = @law.inflows_among(counters)
  heads.filter(head => nodes[head].terms.any(term => term.factor > 0 and inflows.has(term.counter)))
}
