// Examples of counters with top rates.

import reconciler { Counter, Pipeline, Problem, TopRate }
import ./helpers { connection, in_a_minute, stage }

fn per_second(counter: Counter, items: Int, burst: Int = 0) -> TopRate {
  TopRate { counter, items, per: 1s, burst }
}

fn lone(rates: [TopRate]) -> Pipeline { Pipeline([stage("a")], [], rates: rates) }

fn a_to_b(rates: [TopRate]) -> Pipeline {
  Pipeline([stage("a"), stage("b")], [connection("a", "b", 500)], rates: rates)
}

test "only a counter that the pipeline has can have a rate" {
  counter = each(Counter.emitted("z"), :discarded("a"), :sent("b", "a"))
  expect a_to_b([per_second(counter, 1)]) fails :unknown_counter(named) and named == counter
}

test "a counter can't have two rates, even if they're the same" {
  first = per_second(:emitted("a"), 1)
  expect lone([
    first,
    per_second(:received("a"), 1),
    TopRate { ..first, items: each(1, 2) },
  ]) fails :repeated_rate(:emitted("a"))
}

test "a rate needs an item, some time, and a burst that isn't negative" {
  (items, per, burst) = each((0, 1s, 0), (-1, 1s, 0), (5, 0s, 0), (5, -1s, 0), (5, 1s, -1))
  expect lone([TopRate { counter: :emitted("a"), items, per, burst }]) fails :invalid_rate(
    :emitted("a")
  )
}

test "a counter with fewer than two readings is missing, whatever its rate" {
  readings = in_a_minute(:received("a"), 0, 1000) + in_a_minute(:emitted("a"), 0, 0)[..each(0, 1)]
  expect lone([per_second(:emitted("a"), 1)]).reconcile(readings) == lone([]).reconcile(readings)
}

expect "{Problem.repeated_rate(:emitted("a"))}" == "emitted(a) has two top rates"
expect "{Problem.invalid_rate(:emitted("a"))}".starts_with("the top rate of emitted(a) needs")
