// Follows a group's parts from each broadcast out to its branches, which is against the flow in the
// reversed laws. An item before a broadcast is worth all of its copies, so the branches have to be
// weighed first.

part of weights

// A crossing, as the end that may broadcast and those that it leads to.
data Fan { counter: Size, trunk: End, branches: List<End> }

// Which side of a counter a part is on. A counter that doesn't cancel has to be left as an inflow,
// which may be taken as zero, since an outflow with no readings would hide every loss. So whenever
// a weight can't be exact, a receiver's errs high and a sender's errs low.
type Side = sender | receiver

fn Side.ends_of(self, crossing: Crossing) -> [End] {
  match self {
    :sender => crossing.senders
    :receiver => crossing.receivers
  }
}

fn Side.divide(self, amount: Int, worth: Int) -> Int {
  match self {
    :sender => amount / worth
    :receiver => amount.ceil_div(worth)
  }
}

// Of several weights that are wanted for one part, the one that's safe for them all.
fn Side.safest<Weight: Ordered + Plain>(self, weights: [Weight]) -> Weight? {
  match self {
    :sender => weights.min()
    :receiver => weights.max()
  }
}

type Fans {
  // A trunk sends to its branches, but in the reversed laws it receives from them.
  trunk_side: Side,
  branch_side: Side,

  // The parts on one loop form a knot, and any other is a knot by itself. A knot's number is above
  // those of the knots that it leads to.
  knot_of: List<Size>,
  leaving: List<List<Fan>>,
}

// `inner` has the crossings between the parts.
fn Fans.new(inner: [Crossing], part_count: Size) -> Fans {
  is_reversed = inner.any(crossing => crossing.senders.size > 1)
  (trunk_side, branch_side) = if is_reversed {
    (Side.receiver, Side.sender)
  } else {
    (Side.sender, Side.receiver)
  }

  fans = inner.map(crossing => Fan {
    counter: crossing.counter,
    trunk: trunk_side.ends_of(crossing)[0],
    branches: branch_side.ends_of(crossing),
  })

  var onward = List.filled(part_count, List<Int>())
  for fan in fans {
    onward[fan.trunk.part].extend(fan.branches.map(end => Int(end.part)))
  }

  knots = graph.Graph.of_lists(onward).strongly_connected_components()
  knot_of = knots.labels.map(knot => Size(knot))
  var leaving = List.filled(knots.count, List<Fan>())
  for fan in fans { leaving[knot_of[fan.trunk.part]].push(fan) }
  Fans { trunk_side, branch_side, knot_of, leaving }
}

// For each broadcast's counter, the most broadcasts in a row from there on.
fn Fans.depths(self) -> Map<Size, Int> {
  var depths = Map<Size, Int>(), deepest = List.filled(@leaving.size, 0)
  for knot, fans in @leaving {
    var most = 0
    for fan in fans {
      var depth = fan.branches.map(end => deepest[@knot_of[end.part]]).max() else 0
      if fan.branches.size > 1 {
        depth += 1
        depths[fan.counter] = depth
      }

      most = max(most, depth)
    }

    deepest[knot] = most
  }

  depths
}

// Weights that don't need a common multiple of the broadcasts' sizes. An item at the start is worth
// `fineness` for each copy that it can become, and each broadcast shares that among its branches as
// evenly as whole numbers allow. A counter that doesn't cancel is left as an inflow, unless it's on
// a loop. Returns none if a weight would be too large.
fn Fans.shared_weights(self, fineness: Worth) -> List<Worth>? {
  var copies = List<Worth>.filled(@leaving.size, 1)
  for knot, fans in @leaving {
    for fan in fans {
      needed = (try @worth_onward(fan, copies)).ceil_div(fan.trunk.worth)
      if needed > copies[knot] { copies[knot] = try Worth.of(needed) }
    }
  }

  var weights = try @shared_out(copies, fineness)

  // Where routes merge, one of them set the weight, and this brings the others into line.
  for knot, fans in @leaving {
    var wanted = List<Int>()
    for fan in fans.filter(each => not @outward(each).is_empty()) {
      wanted.push(@trunk_side.divide(try @worth_onward(fan, weights), fan.trunk.worth))
    }

    weight = @trunk_side.safest(wanted) else continue
    weights[knot] = Worth.of(weight) else weights[knot]
  }

  @knot_of.map(knot => weights[knot])
}

// Each knot's weight, when its branches get shares in proportion to their copies.
fn Fans.shared_out(self, copies: [Worth], fineness: Worth) -> List<Worth>? {
  var weights = List<Worth>(), offers = List.filled(copies.size, List<Worth>())
  for knot, fans in reverse @leaving {
    weight = @branch_side.safest(offers[knot]) else try multiplied(copies[knot], fineness)
    weights.push(weight)
    for fan in fans {
      var left: Int = try multiplied(weight, fan.trunk.worth)
      var wanted = try @worth_onward(fan, copies)
      for End { part, worth } in @outward(fan) {
        own = copies[@knot_of[part]] * worth
        share = Int(i128(left) * own / wanted)
        (left, wanted) = (left - share, wanted - own)
        offers[@knot_of[part]].push(try Worth.of(@branch_side.divide(share, worth)))
      }
    }
  }

  weights.reversed()
}

// The branches that don't lead back to the trunk.
fn Fans.outward(self, fan: Fan) -> List<End> {
  fan.branches.filter(end => @knot_of[end.part] != @knot_of[fan.trunk.part])
}

// What those take an item to be worth in all, with these weights for the knots.
fn Fans.worth_onward(self, fan: Fan, weights: [Worth]) -> Int? {
  var total = 0
  for end in @outward(fan) {
    total += try multiplied(weights[@knot_of[end.part]], end.worth)
  }

  total
}
