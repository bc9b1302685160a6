// Finds the smallest parts of a pipeline that the available counters can test for a loss.

import graph
import ./balance { Balance }
import ./crossings { crossings }
import ./joining { join }
import ./series { Series }

// Nodes that have to be tested as one, because the counters between them have no readings.
pub data Cell { nodes: List<Size>, balance: Balance }

pub spec fn Cell.is_joined_from(self, nodes: [Balance], all_series: [Series]) -> Bool {
  @nodes.size > 0
    and (every node in @nodes { node < nodes.size })
    and @nodes.all_distinct(node => node)
    and join(@nodes.map(node => nodes[node]), all_series) == @balance
}

// Whether no node is in two cells, or twice in one.
pub spec fn are_disjoint(cells: [Cell]) -> Bool {
  every j, cell in cells {
    cell.nodes.all_distinct(node => node) and every i in 0..j {
      every node in cell.nodes { not cells[i].nodes.has(node) }
    }
  }
}

// Returns the cells of the nodes that aren't blind, or none if a cell's ratios are too large to
// join.
pub fn cells_of(nodes: [Balance], all_series: [Series]) -> List<Cell>? {
  claim if result is some(cells) {
    every cell in cells { cell.is_joined_from(nodes, all_series) }
  }

  claim if result is some(cells) { are_disjoint(cells) }

  is_blind = blind_nodes(nodes, all_series)
  var merged = graph.UnionFind.new()
  for counter, crossing in crossings(nodes) {
    if all_series[counter].is_counted() { continue }

    // A broadcast's branches stay apart, since each can be tested against the sender by itself.
    if crossing.senders.filter(end => not is_blind[end.part]) is [sender]
        and crossing.receivers.filter(end => not is_blind[end.part]) is [receiver] {
      _ = merged.union(sender.part, receiver.part)
    }
  }

  var members = Map<Size, List<Size>>()
  roots = merged.labels(nodes.size)
  for node, root in roots {
    invariant every key, inside in members {
      inside.all_distinct(each => each)
        and every each in inside { each < node and roots[each] == key }
    }

    if not is_blind[node] { members.get_or_insert(root, []).push(node) }
  }

  var cells = List<Cell>()
  for _, inside in members {
    // Each cell has the nodes of one root, and no root comes up twice.
    invariant are_disjoint(cells)
    invariant every cell in cells {
      every node in cell.nodes { node < roots.size and not _rest.has(roots[node]) }
    }

    // This is why the cells stay disjoint, and saves the prover a longer search.
    prove every cell in cells {
      every node in inside { not cell.nodes.has(node) }
    }

    cells.push(Cell {
      nodes: inside,
      balance: try join(inside.map(node => nodes[node]), all_series),
    })
  }

  cells
}

// The position of each node's cell. A blind node has none.
pub fn cells_by_node(cells: [Cell]) -> Map<Size, Size> {
  var cell_of = Map<Size, Size>()
  for position, cell in cells {
    for node in cell.nodes { cell_of[node] = position }
  }

  cell_of
}

// Each node as a cell by itself.
pub fn single_cells(nodes: [Balance]) -> List<Cell> {
  claim result.size == nodes.size, are_disjoint(result)
  claim every node, cell in result { cell.nodes == [node] and cell.balance == nodes[node] }

  List.filled_by(nodes.size, node => Cell { nodes: [node], balance: nodes[node] })
}

// A node is blind if its items can leave the pipeline without passing a counter that has readings.
// No loss can be shown there, or in any group that has it.
pub fn blind_nodes(nodes: [Balance], all_series: [Series]) -> List<Bool> {
  uncounted = crossings(nodes).values().filter(each => not all_series[each.counter].is_counted())
  var is_blind = List.filled(nodes.size, false)
  var inflows = List.filled(nodes.size, List<Size>())
  for i, crossing in uncounted {
    for end in crossing.receivers { inflows[end.part].push(i) }
  }

  // An uncounted crossing is a way out once all of its receivers are blind.
  var seeing = uncounted.map(crossing => crossing.receivers.size)
  var ways_out = uncounted.filter(crossing => crossing.receivers.is_empty())
  while ways_out.pop() is some(way_out) {
    for end in way_out.senders {
      if replace(edit is_blind[end.part], true) { continue }
      for i in inflows[end.part] {
        seeing[i] -= 1
        if seeing[i] == 0 { ways_out.push(uncounted[i]) }
      }
    }
  }

  is_blind
}
