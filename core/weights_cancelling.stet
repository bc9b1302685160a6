// Finds weights with which the counters between a group's parts cancel exactly, where they can.

part of weights

// The parts whose weights have been tied together form a block, which from then on is only scaled
// as a whole.
type Ties { weights: List<Worth>, blocks: graph.UnionFind }

// Cancels one counter at a time.
fn cancelling_weights(part_count: Size, inner: [Crossing], all_series: [Series]) -> List<Worth>? {
  var ties = Ties { weights: List.filled(part_count, 1), blocks: graph.UnionFind.new() }

  // It matters most that counters without readings cancel. Where routes with different ratios meet,
  // only one can. If that's the one whose items are worth most, the others are left as inflows,
  // which may be taken as zero. An outflow without readings would hide every loss.
  uncounted =
    inner.filter(each => each.end_count() == 2 and not all_series[each.counter].is_counted())
  for meeting in by_receiver(uncounted, part_count) {
    for crossing in meeting.sorted_by(each => -ties.sender_worth(each)) {
      try ties.cancel(crossing)
    }
  }

  for crossing in inner {
    if crossing.end_count() == 2 and all_series[crossing.counter].is_counted() {
      try ties.cancel(crossing)
    }
  }

  // A broadcast comes after its branches have been tied together, and after any further on.
  var broadcasts = inner.filter(crossing => crossing.is_broadcast())
  if broadcasts.is_empty() { return ties.weights }
  depths = Fans(inner, part_count).depths()
  broadcasts.sort_by(
    each => (depths[each.counter], each.end_count(), all_series[each.counter].is_counted())
  )
  before = copy ties.weights
  for crossing in broadcasts {
    try ties.level(crossing, before)
    try ties.cancel(crossing)
  }

  ties.weights
}

// Groups crossings that each have two ends. Loops aside, a part comes after all that feed it.
fn by_receiver(links: [Crossing], part_count: Size) -> List<List<Crossing>> {
  if links.is_empty() { return [] }
  var arriving = List.filled(part_count, List<Crossing>())
  for link in links { arriving[link.receivers[0].part].push(link) }
  feeders = graph.Graph.of_lists(arriving.map(each => each.map(link => Int(link.senders[0].part))))
  feeders.postorder(List.filled_by(part_count, part => part)).map(part => arriving[part])
}

// What an item is worth as it's sent, in the receiver's items. This only ranks senders in one
// block.
fn Ties.sender_worth(self, link: Crossing) -> F64 {
  sender = link.senders[0]
  F64(@weights[sender.part]) * F64(sender.worth) / F64(link.receivers[0].worth)
}

// A branch is scaled up when it splits among broadcasts of different sizes. This scales the other
// branches about as far, from their weights `before`, or a loss in those would count for nothing.
fn Ties.level(edit self, broadcast: Crossing, before: [Worth]) -> ()? {
  branches = if broadcast.senders.size > 1 { broadcast.senders } else { broadcast.receivers }
  var scales = Map.of(branches, end => (@blocks.find(end.part), Int.max_value()))
  for part, weight in @weights {
    if edit scales.get(@blocks.find(part)) is some(scale) {
      scale = min(scale, weight / before[part])
    }
  }

  most = scales.values().max() else panic("it has branches")
  for part, edit weight in @weights {
    if scales.get(@blocks.find(part)) is some(scale) {
      weight = try multiplied(weight, most / scale)
    }
  }

  ()
}

// Returns none if a weight would be too large.
fn Ties.cancel(edit self, crossing: Crossing) -> ()? {
  sending = crossing.senders.map(end => @blocks.find(end.part))
  receiving = crossing.receivers.map(end => @blocks.find(end.part))

  // These are tied already. If the ratios between them don't agree, the counter stays in the law.
  if sending.any(block => receiving.has(block)) { return () }

  sent = try total_worth(crossing.senders, @weights)
  received = try total_worth(crossing.receivers, @weights)
  if sent != received {
    common = sent.gcd(received)
    for part, edit weight in @weights {
      block = @blocks.find(part)
      if sending.has(block) { weight = try multiplied(weight, received / common) }
      if receiving.has(block) { weight = try multiplied(weight, sent / common) }
    }
  }

  for block in sending + receiving { _ = @blocks.union(sending[0], block) }
  ()
}

fn total_worth(ends: [End], weights: [Worth]) -> Int? {
  var total = 0
  for end in ends { total += try multiplied(weights[end.part], end.worth) }
  total
}
