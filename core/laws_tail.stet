// The lanes at a merge all go on through the same nodes, and after a broker with no counters there
// may be thousands of both. This joins those nodes once, and adds each lane's own nodes to them.

part of laws

// Some merges, which it `starts` at, and the nodes that items can get to from them uncounted.
pub type Tail {
  pub readonly starts: List<Size>,
  pub readonly nodes: List<Size>,

  // The terms of its law whose counters have readings.
  counted: List<Term>,

  // The rest of its law, without the uncounted inflows.
  rest: Balance,

  // The factor in that law of each counter that its nodes use, which is 0 if it cancels.
  factors: Map<Size, Int>,

  // The counters that lead into its merges from outside, and those of them with no readings.
  ways_in: Set<Size>,
  open: List<Size>,
  is_plain: Bool,
}

// Returns none if adding a lane's nodes might change how the tail's are weighed.
pub fn Tail.of(starts: [Size], routes: Routes, laws: [Balance], all_series: [Series]) -> Tail? {
  nodes = routes.reached_from(starts).keys().sorted()
  parts = nodes.map(node => laws[node])
  law = try exact_join(parts, all_series)
  var factors = Map<Size, Int>(), ways_in = Set<Size>()
  for counter, crossing in crossings(parts) {
    factors[counter] = 0
    if crossing.senders.is_empty() and routes.merges.has(nodes[crossing.receivers[0].part]) {
      ways_in.add(counter)
    }
  }

  for term in law.terms { factors[term.counter] = term.factor }
  ways_out = law.terms.filter(term => term.factor < 0 and not all_series[term.counter].is_counted())
  Tail {
    starts,
    nodes,
    counted: law.terms.filter(term => all_series[term.counter].is_counted()),
    rest: Balance { ..law, terms: ways_out },
    factors,
    open: ways_in.keys().filter(counter => not all_series[counter].is_counted()),
    ways_in,
    is_plain: are_plain(parts),
  }
}

// Whether every item is worth 1 in all of these, so that they'd be joined by just adding them up.
fn are_plain(parts: [Balance]) -> Bool {
  parts.all(part => part.largest == 1)
    and crossings(parts)
      .all((_, crossing) => crossing.senders.size <= 1 and crossing.receivers.size <= 1)
}

// The law of a lane that has these parts before the tail, if it's sure to be what joining all of
// the nodes would give. It's also none if the lane leaves out no uncounted connection.
pub fn Law.linked(parts: [Balance], tail: Frozen<Tail>, all_series: [Series]) -> Law? {
  entering = parts.flat_map(part => part.terms).filter(term => tail.factors.has(term.counter))
  if not are_plain(parts) or (entering.size > 1 and not tail.is_plain) { return none }
  if not entering.all(term => term.factor < 0 and tail.ways_in.has(term.counter)) { return none }

  // One uncounted inflow stands for all of the connections that the lane leaves out.
  followed = Set.of(entering.map(term => term.counter))
  stand_in = Term { counter: try tail.open.first_where(each => not followed.has(each)), factor: 1 }

  weight = if entering.first() is some(term) { tail.factors[term.counter] } else { 1 }
  var scaled: List<Balance> = [tail.rest]
  for part in parts { scaled.push(try part.scaled(try Worth.of(weight))) }
  sum = Balance.sum(scaled)
  terms = [stand_in] + sum.terms.filter(term => not followed.has(term.counter))
  crossed = followed.keys()
    .filter(counter => all_series[counter].is_counted())
    .map(counter => Term { counter, factor: weight })
  Law { own: Balance { ..sum, terms }, link: Link { tail, crossed } }
}

// Whether its law has this counter as an inflow.
fn Tail.takes_in(self, counter: Size) -> Bool { (@factors.get(counter) else 0) > 0 }
