// Chooses the weights by which a group's parts are scaled before they're added up.
//
// Any positive weights give a true law, so the choice can't cause a false report. It only decides
// how much the law can show. The best weights cancel the counters between the parts exactly.
// Failing that, each broadcast gives its branches shares of an item's worth, which nearly do.

part weights_broadcast, weights_cancelling

import graph
import ./balance { Balance, Worth, multiplied }
import ./crossings { Crossing, End, crossings }
import ./series { Series }

// What came of cancelling the counters between the parts.
type Attempt = exact(List<Worth>) | leaves_a_way_out(List<Worth>) | too_large

// Returns none if no weights fit in a balance.
pub fn weights_of(parts: [Balance], all_series: [Series]) -> List<Worth>? {
  inner = inner_crossings(parts)
  match try_cancelling(parts, inner, all_series) {
    :exact(weights) => weights
    :too_large => weights_by_shares(parts, inner, all_series)

    // A law with a way out shows no loss, but it's true. With no weights at all, the user would get
    // no report, even of what the other groups show.
    :leaves_a_way_out(weights) => weights_by_shares(parts, inner, all_series) else weights
  }
}

// What `weights_of` gives, if that's with no need to try shares.
pub fn exact_weights(parts: [Balance], all_series: [Series]) -> List<Worth>? {
  :exact(weights) = try_cancelling(parts, inner_crossings(parts), all_series) else return none
  weights
}

fn inner_crossings(parts: [Balance]) -> List<Crossing> {
  crossings(parts).values().filter(crossing => crossing.is_inner())
}

fn try_cancelling(parts: [Balance], inner: [Crossing], all_series: [Series]) -> Attempt {
  weights = cancelling_weights(parts.size, inner, all_series) else return :too_large
  if not fit(weights, parts) { return :too_large }

  // Where the routes of two broadcasts meet, the order of the description picks the one to cancel.
  // That mustn't decide whether the law can show anything, so shares get a try.
  broadcast_count = inner.count(crossing => crossing.is_broadcast())
  if broadcast_count >= 2 and leave_a_way_out(weights, inner, all_series) {
    :leaves_a_way_out(weights)
  } else {
    :exact(weights)
  }
}

// Cancelling exactly can take a common multiple of every broadcast's size, which is soon too large.
// Shares are as fine as will fit. These are multiples of the smallest sizes.
const finenesses: List<Worth> = [720_720, 840, 1]

// Returns none if there's no broadcast, or no shares both fit and leave no way out.
fn weights_by_shares(parts: [Balance], inner: [Crossing], all_series: [Series]) -> List<Worth>? {
  if not inner.any(crossing => crossing.is_broadcast()) { return none }

  fans = Fans(inner, parts.size)
  for fineness in finenesses {
    weights = fans.shared_weights(fineness) else continue
    if fit(weights, parts) and not leave_a_way_out(weights, inner, all_series) { return weights }
  }

  none
}

fn fit(weights: [Worth], parts: [Balance]) -> Bool {
  for i, part in parts {
    if multiplied(part.largest, weights[i]) is none { return false }
  }

  true
}

// Whether a counter with no readings would be left as an outflow, which hides every loss.
fn leave_a_way_out(weights: [Worth], inner: [Crossing], all_series: [Series]) -> Bool {
  inner.any(crossing => {
    not all_series[crossing.counter].is_counted()
      and crossing.senders.sum(end => i128(weights[end.part]) * end.worth)
        > crossing.receivers.sum(end => i128(weights[end.part]) * end.worth)
  })
}
