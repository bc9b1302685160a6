// Finds the smallest parts of a pipeline that the available counters can test for a loss.

import graph
import ./balance { Balance }
import ./crossings { crossings }
import ./joining { join }
import ./series { Series }

// Nodes that have to be tested as one, because the counters between them have no readings.
pub data Cell { nodes: List<Size>, balance: Balance }

// Returns the cells of the nodes that aren't blind, or none if a cell's ratios are too large to
// join.
pub fn cells_of(nodes: [Balance], readings: [Series]) -> List<Cell>? {
  is_blind = blind_nodes(nodes, readings)
  var merged = graph.UnionFind.new()
  for counter, crossing in crossings(nodes) {
    if readings[counter].is_counted() { continue }

    // A broadcast's branches stay apart, since each can be tested against the sender by itself.
    if crossing.senders.filter(end => not is_blind[end.part]) is [sender]
        and crossing.receivers.filter(end => not is_blind[end.part]) is [receiver] {
      _ = merged.union(sender.part, receiver.part)
    }
  }

  var members = Map<Size, List<Size>>()
  for node, root in merged.labels(nodes.size) {
    if not is_blind[node] { members.get_or_insert(root, []).push(node) }
  }

  var cells = List<Cell>()
  for _, inside in members {
    cells.push(Cell { nodes: inside, balance: try join(inside.map(node => nodes[node]), readings) })
  }

  cells
}

// A node is blind if its items can leave the pipeline without passing a counter that has readings.
// No loss can be shown there, or in any group that has it.
pub fn blind_nodes(nodes: [Balance], readings: [Series]) -> List<Bool> {
  uncounted = crossings(nodes).values().filter(each => not readings[each.counter].is_counted())
  var is_blind = List.filled(nodes.size, false)
  var inflows = List.filled(nodes.size, List<Size>())
  for i, crossing in uncounted {
    for end in crossing.receivers { inflows[end.part].push(i) }
  }

  // An uncounted crossing is a way out once all of its receivers are blind.
  var seeing = uncounted.map(crossing => crossing.receivers.size)
  var ways_out = uncounted.filter(crossing => crossing.receivers.is_empty())
  while ways_out.pop() is some(way_out) {
    for end in way_out.senders {
      if replace(edit is_blind[end.part], true) { continue }
      for i in inflows[end.part] {
        seeing[i] -= 1
        if seeing[i] == 0 { ways_out.push(uncounted[i]) }
      }
    }
  }

  is_blind
}
