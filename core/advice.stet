// Says where another counter would help.

import ./balance { Balance }
import ./cells { Cell, blind_nodes }
import ./crossings { crossings }
import ./description { Counter }
import ./layout { Layout }
import ./rates { is_heeded }
import ./report { Advice, Fault, Reason }
import ./series { Period, Series }
import ./unfed { unfed_by_counter }

// The missing counters without which a kind of fault can't be shown somewhere. `nodes`, `cells`
// and `in_lanes` have to be those for that fault. A lane may see into a cell that shows nothing as
// a whole.
pub fn blind_spots(
  layout: Layout,
  all_series: [Series],
  fault: Fault,
  nodes: [Balance],
  cells: [Cell],
  in_lanes: Set<Size>,
) -> List<Advice> {
  claim every each in result { each.reason is :hides(_) }

  var advice = List<Advice>()
  is_blind = blind_nodes(nodes, all_series)
  for counter, crossing in crossings(nodes) {
    if all_series[counter].is_counted() or not layout.counters[counter].is_of_stage() { continue }
    senders = crossing.senders.map(end => end.part)
    if not senders.is_empty() and crossing.receivers.all(end => is_blind[end.part]) {
      advice.push(advise(layout, counter, :hides(fault), senders, node => is_blind[node]))
    }
  }

  // A loop or a broadcast inside a cell can leave it with an uncounted outflow.
  balances = cells.map(cell => cell.balance)
  is_cell_blind = blind_nodes(balances, all_series)
  for counter, crossing in crossings(balances) {
    if all_series[counter].is_counted() or crossing.senders.is_empty() { continue }
    if crossing.receivers.all(end => is_cell_blind[end.part]) {
      inside = crossing.senders
        .flat_map(end => cells[end.part].nodes)
        .filter(node => not in_lanes.has(node))
      if inside.is_empty() { continue }
      advice.push(advise(layout, counter, :hides(fault), inside, node => is_blind[node]))
    }
  }

  var seeing = List<Cell>()
  for position, cell in cells {
    if not is_cell_blind[position] { seeing.push(cell) }
  }

  for counter, unfed in unfed_by_counter(layout.counters, nodes, seeing, all_series) {
    unseen = unfed.filter(node => not in_lanes.has(node))
    if unseen.is_empty() { continue }
    advice.push(advise(layout, counter, :hides(fault), unseen, _ => false))
  }

  advice
}

// The other missing counters that are worth adding, and the periods in which a counter restarted,
// went unread or outran its top rate.
pub fn weak_counters(layout: Layout, all_series: [Series], blind: [Advice]) -> List<Advice> {
  claim is_heeded(result, layout, all_series)

  advised = Set.of(blind.map(each => each.counter))
  whole = whole_period(all_series)
  var advice = List<Advice>()
  for position, crossing in crossings(layout.nodes.map(node => node.balance)) {
    invariant is_heeded(advice, layout, all_series)

    counter = layout.counters[position]
    if not all_series[position].is_counted() {
      if counter.is_of_stage() and not advised.has(counter) {
        advice.push(advise(layout, position, :merges_places, crossing.parts(), _ => true))
      }
    } else if whole is some(period) {
      for reason in interruptions(all_series[position], period) {
        advice.push(advise(layout, position, reason, crossing.parts(), _ => true))
      }
    }

    if all_series[position].excess is some(period) {
      reason = Reason.rate_too_low(period, all_series[position].during(period).at_least)
      advice.push(advise(layout, position, reason, crossing.parts(), _ => true))
    }
  }

  advice + outsized_buffers(layout, all_series).filter(each => not advised.has(each.counter))
}

// Among the connections that no counter tells apart at a split or a merge, a buffer of more than
// ten times the smallest could hold what the others lose.
fn outsized_buffers(layout: Layout, all_series: [Series]) -> List<Advice> {
  claim every each in result { each.reason is :merges_places }

  var advice = List<Advice>()
  for junction, node in layout.nodes {
    var missing = List<(Size, Size)>()
    for link in node.connections {
      [sent, delivered] = layout.nodes[link].balance.terms else panic("a connection has two ends")
      counter = if node.site.place is :exit(_) { sent.counter } else { delivered.counter }
      if not all_series[counter].is_counted() { missing.push((link, counter)) }
    }

    links = missing.map(each => each.0)
    smallest = links.map(link => layout.nodes[link].balance.capacity).min() else continue
    places = layout.places_of(links + [junction])
    for (link, counter) in missing {
      if layout.nodes[link].balance.capacity > 10 * smallest {
        advice.push(Advice { counter: layout.counters[counter], reason: :merges_places, places })
      }
    }
  }

  advice
}

// An entry or an exit is named by those of its connections that are affected too.
fn advise(
  layout: Layout,
  counter: Size,
  take reason: Reason,
  nodes: [Size],
  is_affected: fn(Size) -> Bool,
) -> Advice {
  with_connections =
    nodes + nodes.flat_map(node => layout.nodes[node].connections.filter(is_affected))
  Advice { counter: layout.counters[counter], reason, places: layout.places_of(with_connections) }
}

// From the first reading of any counter to the last.
fn whole_period(all_series: [Series]) -> Period? {
  spans = all_series.filter_map(series => series.span())
  Period { from: try spans.map(span => span.from).min(), to: try spans.map(span => span.to).max() }
}

fn interruptions(series: Series, whole: Period) -> List<Reason> {
  claim every reason in result { reason is :restarted(_) | :unread(_) }

  (before, after) = series.unread_ends(whole)
  var reasons = List<Reason>()
  if before is some(period) { reasons.push(:unread(period)) }
  for step in series.steps() {
    if series.is_gap(step) { reasons.push(:unread(step)) }
    if not series.is_unbroken(step) { reasons.push(:restarted(step)) }
  }

  if after is some(period) { reasons.push(:unread(period)) }
  reasons
}

// The counters between some nodes that could tell them apart, if they were exact in the period.
pub fn would_narrow(
  layout: Layout,
  all_series: [Series],
  nodes: [Size],
  period: Period,
) -> List<Counter> {
  var counters = List<Counter>()
  for position, crossing in crossings(nodes.map(node => layout.nodes[node].balance)) {
    traffic = all_series[position].during(period)
    if not crossing.is_inner() or traffic.at_most == traffic.at_least { continue }

    // The only connection of an entry or an exit carries what the stage's own counter counts.
    counter = layout.counters[position]
    is_redundant = not counter.is_of_stage()
      and crossing.parts().any(part => layout.nodes[nodes[part]].connections.size == 1)
    if not is_redundant { counters.push(counter) }
  }

  counters
}
