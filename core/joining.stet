// Joins the balances of neighboring places, so that the counters between them cancel out.
//
// Any positive weights give a true law, so the choice made here can't cause a false report. It only
// decides how much the law can show.

import graph
import ./balance { Balance, Worth, scaling_keeps_the_faults, summing_adds_the_faults }
import ./crossings { Crossing, End, crossings }
import ./series { Series }

// Returns none if the ratios multiply up to more than a balance can hold.
pub fn join(parts: [Balance], readings: [Series]) -> Balance? {
  require not parts.is_empty()

  Balance.sum(try weighted(parts, try cancelling_weights(parts, readings)))
}

fn weighted(parts: [Balance], weights: [Worth]) -> List<Balance>? {
  claim if result is some(scaled) {
    scaled.size == parts.size
      and every i in 0..parts.size { parts[i].scaled(weights[i]) == scaled[i] }
  }

  var scaled = List<Balance>()
  for i, part in parts { scaled.push(try part.scaled(weights[i])) }
  scaled
}

// What a group lost or duplicated is the total of what its parts did, whatever their weights.
pub proof fn joining_adds_the_faults(
  parts: [Balance],
  readings: [Series],
  traffic: [Int],
  lost: [Int],
  duplicated: [Int],
) {
  require parts.size > 0, lost.size == parts.size, duplicated.size == parts.size
  require every i in 0..parts.size { parts[i].explains(traffic, lost[i], duplicated[i]) }

  claim if join(parts, readings) is some(group) {
    group.explains(traffic, lost.sum(), duplicated.sum())
  }

  if cancelling_weights(parts, readings) is some(weights)
      and weighted(parts, weights) is some(scaled) {
    prove every i in 0..parts.size { scaled[i].explains(traffic, lost[i], duplicated[i]) } by {
      scaling_keeps_the_faults(parts[i], weights[i], traffic, lost[i], duplicated[i])
    }

    summing_adds_the_faults(scaled, traffic, lost, duplicated)
  }
}

// Cancels one counter at a time. The parts whose weights have been tied together form a block,
// which from then on is only scaled as a whole.
fn cancelling_weights(parts: [Balance], readings: [Series]) -> List<Worth>? {
  var weights = List<Worth>.filled(parts.size, 1), blocks = graph.UnionFind.new()
  for crossing in inner_crossings(parts, readings) {
    sending = crossing.senders.map(end => blocks.find(end.part))
    receiving = crossing.receivers.map(end => blocks.find(end.part))

    // This closes a loop. If the ratios around it don't agree, the counter stays in the law.
    if sending.any(block => receiving.has(block)) { continue }

    sent = try total_worth(crossing.senders, weights)
    received = try total_worth(crossing.receivers, weights)
    if sent != received {
      common = sent.gcd(received)
      for part in 0..parts.size {
        block = blocks.find(part)
        if sending.has(block) {
          weights[part] = try multiplied(weights[part], received / common)
        }

        if receiving.has(block) { weights[part] = try multiplied(weights[part], sent / common) }
      }
    }

    for block in sending + receiving { _ = blocks.union(sending[0], block) }
  }

  weights
}

fn total_worth(ends: [End], weights: [Worth]) -> Int? {
  var total = 0
  for end in ends { total += try multiplied(weights[end.part], end.worth) }
  total
}

fn multiplied(weight: Worth, by: Int) -> Worth? { Worth.of(try weight.checked_mul(by)) }

// The crossings from part to part. A broadcast comes after its branches have been tied together.
// Otherwise counters without readings come first, as it matters most that they cancel.
fn inner_crossings(parts: [Balance], readings: [Series]) -> List<Crossing> {
  var inner = crossings(parts).values().filter(crossing => crossing.is_inner())
  inner.sort_by(crossing => (crossing.end_count(), readings[crossing.counter].is_counted()))
  inner
}
