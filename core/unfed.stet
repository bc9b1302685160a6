// Finds the nodes that no counted item is known to reach. As far as their laws can tell, they had
// nothing to lose, so no loss can be shown there.

import graph
import ./balance { Balance }
import ./cells { Cell, cells_by_node }
import ./crossings { Crossing, End, crossings }
import ./description { Counter }
import ./series { Series }

// Items that pass the counter enter the node.
data Inflow { counter: Size, node: Size }

// For each missing counter that leads to such nodes, those that come before the next such counter.
// Only the nodes of `cells` are looked at, since items can leave any other node uncounted.
pub fn unfed_by_counter(
  counters: [Counter],
  nodes: [Balance],
  cells: [Cell],
  all_series: [Series],
) -> Map<Size, List<Size>> {
  cell_of = cells_by_node(cells)

  // A counter that cancels out inside a cell is on neither side of that cell here.
  between_cells = crossings(cells.map(cell => cell.balance))
  var onward = List.filled(nodes.size, List<Inflow>())
  var counted = List<Size>(), missing = List<Inflow>()
  for counter, crossing in crossings(nodes) {
    is_counted = all_series[counter].is_counted()
    outer = between_cells.get(counter) else Crossing { counter }
    (leaves, enters) = (parts_of(outer.senders), parts_of(outer.receivers))
    for End { part: node, .. } in crossing.receivers {
      cell = cell_of.get(node) else continue
      if is_counted and enters.has(cell) {
        counted.push(node)
        continue
      }

      senders = crossing.senders.filter(end => {
        cell_of.get(end.part) is some(from)
          and (from == cell or (leaves.has(from) and enters.has(cell)))
      })

      for end in senders { onward[end.part].push(Inflow { counter, node }) }
      if not is_counted and is_worth_adding(counters[counter], senders) {
        missing.push(Inflow { counter, node })
      }
    }
  }

  fed = graph.reachable(counted, node => onward[node].map(inflow => inflow.node))
  missing.retain(inflow => not fed.has(inflow.node))
  stops = Set.of(missing)
  var unfed = Map<Size, List<Size>>()
  for first in missing {
    reached = graph.reachable([first.node], node => {
      onward[node]
        .filter(next => not stops.has(next) and not fed.has(next.node))
        .map(next => next.node)
    })

    unfed.get_or_insert(first.counter, []).append(reached.keys())
  }

  unfed
}

fn parts_of(ends: [End]) -> Set<Size> { Set.of(ends.map(end => end.part)) }

// `senders` are the nodes from which the counter's items could be followed without it.
fn is_worth_adding(counter: Counter, senders: [End]) -> Bool {
  match counter {
    :received(_) | :emitted(_) => true
    :sent(_, _) | :delivered(_, _) => senders.is_empty()
    // This would show a duplication only if it came to more than the stage received.
    :discarded(_) => false
  }
}
