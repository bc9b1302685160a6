// Joins the balances of neighboring places, so that the counters between them cancel out. That's a
// weighted sum, which is proved to be a true law whatever weights.stet chooses.

import ./balance { Balance, Worth, scaling_keeps_the_faults, summing_adds_the_faults }
import ./series { Series }
import ./weights { exact_weights, weights_of }

// Returns none if the ratios multiply up to more than a balance can hold.
pub fn join(parts: [Balance], all_series: [Series]) -> Balance? {
  require not parts.is_empty()

  Balance.sum(try weighted(parts, try weights_of(parts, all_series)))
}

// The same, but it's none unless the weights are exact.
pub fn exact_join(parts: [Balance], all_series: [Series]) -> Balance? {
  Balance.sum(try weighted(parts, try exact_weights(parts, all_series)))
}

fn weighted(parts: [Balance], weights: [Worth]) -> List<Balance>? {
  claim if result is some(scaled) {
    scaled.size == parts.size
      and every i in 0..parts.size { parts[i].scaled(weights[i]) == scaled[i] }
  }

  var scaled = List<Balance>()
  for i, part in parts { scaled.push(try part.scaled(weights[i])) }
  scaled
}

// What a group lost or duplicated is the total of what its parts did, whatever their weights.
pub proof fn joining_adds_the_faults(
  parts: [Balance],
  all_series: [Series],
  traffic: [Int],
  lost: [Int],
  duplicated: [Int],
) {
  require parts.size > 0, lost.size == parts.size, duplicated.size == parts.size
  require every i in 0..parts.size { parts[i].explains(traffic, lost[i], duplicated[i]) }

  claim if join(parts, all_series) is some(group) {
    group.explains(traffic, lost.sum(), duplicated.sum())
  }

  if weights_of(parts, all_series) is some(weights) and weighted(parts, weights) is some(scaled) {
    prove every i in 0..parts.size { scaled[i].explains(traffic, lost[i], duplicated[i]) } by {
      scaling_keeps_the_faults(parts[i], weights[i], traffic, lost[i], duplicated[i])
    }

    summing_adds_the_faults(scaled, traffic, lost, duplicated)
  }
}
