// Follows a group's parts from each broadcast out to its branches, which is against the flow in the
// reversed laws. An item before a broadcast is worth all of its copies, so the branches have to be
// weighed first.

import graph
import ./crossings { Crossing, End }

// A crossing, as the end that may broadcast and those that it leads to.
data Fan { counter: Size, trunk: End, branches: List<End> }

// The parts on one loop form a knot, and any other is a knot by itself. A knot's number is above
// those of the knots that it leads to.
pub type Fans { knot_of: List<Size>, leaving: List<List<Fan>> }

// `inner` has the crossings between the parts.
pub fn Fans.new(inner: [Crossing], part_count: Size) -> Fans {
  is_reversed = inner.any(crossing => crossing.senders.size > 1)
  fans = inner.map(crossing => {
    (counter, senders, receivers) = (crossing.counter, crossing.senders, crossing.receivers)
    if is_reversed {
      Fan { counter, trunk: receivers[0], branches: senders }
    } else {
      Fan { counter, trunk: senders[0], branches: receivers }
    }
  })

  var onward = List.filled(part_count, List<Int>())
  for fan in fans {
    onward[fan.trunk.part].extend(fan.branches.map(end => Int(end.part)))
  }

  knots = graph.Graph.of_lists(onward).strongly_connected_components()
  knot_of = knots.labels.map(knot => Size(knot))
  var leaving = List.filled(knots.count, List<Fan>())
  for fan in fans { leaving[knot_of[fan.trunk.part]].push(fan) }
  Fans { knot_of, leaving }
}

// For each broadcast's counter, the most broadcasts in a row from there on.
pub fn Fans.depths(self) -> Map<Size, Int> {
  var depths = Map<Size, Int>(), deepest = List.filled(@leaving.size, 0)
  for knot, fans in @leaving {
    var most = 0
    for fan in fans {
      var depth = fan.branches.map(end => deepest[@knot_of[end.part]]).max() else 0
      if fan.branches.size > 1 {
        depth += 1
        depths[fan.counter] = depth
      }

      most = max(most, depth)
    }

    deepest[knot] = most
  }

  depths
}
