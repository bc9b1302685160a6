// Joins the balances of neighboring places, so that the counters between them cancel out.
//
// Any positive weights give a true law, so the choice made here can't cause a false report. It only
// decides how much the law can show.

import graph
import ./balance { Balance, Worth }
import ./series { Series }

// A part's use of a counter.
data End { part: Size, factor: Int }

// Returns none if the ratios multiply up to more than a balance can hold.
pub fn join(parts: [Balance], readings: [Series]) -> Balance? {
  require not parts.is_empty()

  weights = try cancelling_weights(parts, readings)
  var scaled = List<Balance>()
  for i, part in parts { scaled.push(try part.scaled(weights[i])) }
  Balance.sum(scaled)
}

// Cancels one counter at a time. The parts whose weights have been tied together form a block,
// which from then on is only scaled as a whole.
fn cancelling_weights(parts: [Balance], readings: [Series]) -> List<Worth>? {
  var weights = List<Worth>.filled(parts.size, 1), blocks = graph.UnionFind.new()
  for ends in inner_counters(parts, readings) {
    sender = ends.first_where(end => end.factor < 0) else continue
    receivers = ends.filter(end => end.factor > 0)
    sending_block = blocks.find(sender.part)
    receiving_blocks = receivers.map(end => blocks.find(end.part))

    // This closes a loop. If the ratios around it don't agree, the counter stays in the law.
    if receiving_blocks.has(sending_block) { continue }

    sent = try multiplied(weights[sender.part], -sender.factor)
    var received = 0
    for end in receivers { received += try multiplied(weights[end.part], end.factor) }
    if sent != received {
      common = sent.gcd(received)
      for part in 0..parts.size {
        block = blocks.find(part)
        if block == sending_block {
          weights[part] = try multiplied(weights[part], received / common)
        } else if receiving_blocks.has(block) {
          weights[part] = try multiplied(weights[part], sent / common)
        }
      }
    }

    for end in receivers { _ = blocks.union(sender.part, end.part) }
  }

  weights
}

fn multiplied(weight: Worth, by: Int) -> Worth? { Worth.of(try weight.checked_mul(by)) }

// The ends of each counter that several parts share. A broadcast comes after its branches have been
// tied together. Otherwise counters without readings come first, as it matters most that they
// cancel.
fn inner_counters(parts: [Balance], readings: [Series]) -> List<List<End>> {
  var ends = Map<Size, List<End>>()
  for index, part in parts {
    for term in part.terms {
      ends.get_or_insert(term.counter, []).push(End { part: index, factor: term.factor })
    }
  }

  var shared = ends.entry_list().filter(entry => entry.value.size > 1)
  shared.sort_by(entry => (entry.value.size, readings[entry.key].is_counted()))
  shared.map(entry => entry.value)
}
