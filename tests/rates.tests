// Examples of counters with top rates.

import reconciler { Counter, Pipeline, Problem, Reading, TopRate, Traffic }
import ./helpers { advice, connection, findings, in_a_minute, read, read_stage, stage }

fn per_second(counter: Counter, items: Int, burst: Int = 0) -> TopRate {
  TopRate { counter, items, per: 1s, burst }
}

fn lone(rates: [TopRate]) -> Pipeline { Pipeline([stage("a")], [], rates: rates) }

fn a_to_b(rates: [TopRate]) -> Pipeline {
  Pipeline([stage("a"), stage("b")], [connection("a", "b", 500)], rates: rates)
}

// Stage a passes 60,000 in a minute, and b is read a second later.
fn read_apart(b_last: Int) -> List<Reading> {
  read_stage("a", [0, 60_000], step: 60) + read_stage("b", [0, b_last], step: 60, start: 1)
}

fn b_restarts() -> List<Reading> {
  read_stage("a", [0, 60_000], step: 60) + read_stage("b", [90_000, 20_000], step: 60)
}

const b_restarted: List<Text> = [
  "received(b) restarted in 0..60 at a -> b, b",
  "emitted(b) restarted in 0..60 at b",
]

test "only a counter that the pipeline has can have a rate" {
  counter = each(Counter.emitted("z"), :discarded("a"), :sent("b", "a"))
  expect a_to_b([per_second(counter, 1)]) fails :unknown_counter(named) and named == counter
}

test "a counter can't have two rates, even if they're the same" {
  first = per_second(:emitted("a"), 1)
  expect lone([
    first,
    per_second(:received("a"), 1),
    TopRate { ..first, items: each(1, 2) },
  ]) fails :repeated_rate(:emitted("a"))
}

test "a rate needs an item, some time, and a burst that isn't negative" {
  (items, per, burst) = each((0, 1s, 0), (-1, 1s, 0), (5, 0s, 0), (5, -1s, 0), (5, 1s, -1))
  expect lone([TopRate { counter: :emitted("a"), items, per, burst }]) fails :invalid_rate(
    :emitted("a")
  )
}

test "a counter with fewer than two readings is missing, whatever its rate" {
  readings = in_a_minute(:received("a"), 0, 1000) + in_a_minute(:emitted("a"), 0, 0)[..each(0, 1)]
  expect lone([per_second(:emitted("a"), 1)]).reconcile(readings) == lone([]).reconcile(readings)
}

test "a rate shows a loss between stages that are read a second apart" {
  expect a_to_b([]).reconcile(read_apart(55_000)).findings.is_empty()

  pipeline = a_to_b([per_second(:received("b"), 2000)])
  report = pipeline.reconcile(read_apart(55_000))
  expect findings(report) == ["loss 2500..7500 at a -> b in 0..60"]
  expect report.findings[0].evidence[1]
    == Traffic { counter: :received("b"), at_least: 53_000, at_most: 57_000 }
  expect findings(pipeline.reconcile(read_apart(57_499))) == ["loss 1..5001 at a -> b in 0..60"]
  expect pipeline.reconcile(read_apart(57_500)).findings.is_empty()
}

test "rates show a duplication too" {
  pipeline = a_to_b([per_second(:received("b"), 2000), per_second(:emitted("a"), 2000)])
  expect findings(pipeline.reconcile(read_apart(65_000)))
    == ["duplication 2500..7500 at a -> b in 1..60"]
}

test "a burst widens the bounds" {
  expect findings(a_to_b([per_second(:received("b"), 2000, 1000)]).reconcile(read_apart(55_000)))
    == ["loss 1500..8500 at a -> b in 0..60"]
  expect findings(a_to_b([per_second(:received("b"), 2000, 2500)]).reconcile(read_apart(55_000)))
    .is_empty()
}

test "an allowance is rounded up" {
  pipeline = lone([TopRate { counter: :emitted("a"), items: 7, per: 2s }])
  readings =
    read(:received("a"), [0, 100], step: 60) + read(:emitted("a"), [0, 90], step: 60, start: 1)
  expect findings(pipeline.reconcile(readings)) == ["loss 6..14 at a in 0..60"]
}

test "a rate can show a loss across a restart, which is still advised" {
  pipelines = [a_to_b([])] + [1000, 500].map(items => a_to_b([per_second(:received("b"), items)]))
  expect pipelines.map(pipeline => findings(pipeline.reconcile(b_restarts())))
    == [[], [], ["loss 29500..40500 at a -> b in 0..60"]]
  expect pipelines.all(pipeline => advice(pipeline, b_restarts()) == b_restarted)
}

test "a rate that's too low leaves the other counters theirs" {
  pipeline = a_to_b([per_second(:emitted("a"), 900), per_second(:received("b"), 2000)])
  expect findings(pipeline.reconcile(read_apart(55_000))) == ["loss 2500..7500 at a -> b in 0..60"]
  expect advice(pipeline, read_apart(55_000)) == ["emitted(a) passed 60000 in 0..60 at a, a -> b"]
}

test "a rate serves one connection at a merge" {
  pipeline = Pipeline(
    [stage("a"), stage("idle"), stage("b")],
    [connection("a", "b", 500), connection("idle", "b", 1_000_000)],
    rates: [per_second(:received("b"), 2000)],
  )
  expect findings(pipeline.reconcile(read_apart(55_000) + read_stage("idle", [0, 0], step: 60)))
    == ["loss 2500.. at a -> b, the entry of b in 0..60"]
}

test "a rate gives an upper bound to a loss after a counter that restarted" {
  readings = read_stage("a", [90_000, 50_000], step: 60) + read_stage("b", [0, 20_000], step: 60)
  rated = a_to_b([per_second(:emitted("a"), 1000)])
  expect findings(a_to_b([]).reconcile(readings)) == ["loss 29500.. at a -> b in 0..60"]
  expect findings(rated.reconcile(readings)) == ["loss 29500..40500 at a -> b in 0..60"]
  expect advice(rated, readings) == advice(a_to_b([]), readings)
}

test "a rate that the readings contradict is advised, and isn't used" {
  pipeline = a_to_b([per_second(:received("b"), 900)])
  expect "{pipeline.reconcile(read_apart(55_000))}".lines() == [
    "The readings show no loss or duplication.",
    "received(b) passed at least 55000 between 1970-01-01T00:00:01.000Z and 1970-01-01T00:01:01.000Z. Its top rate allows fewer, so that rate wasn't used in [a -> b, b].",
  ]
}

test "what a counter shows after a restart can contradict its rate" {
  pipeline = a_to_b([per_second(:received("b"), 300)])
  expect pipeline.reconcile(b_restarts()).findings.is_empty()
  expect advice(pipeline, b_restarts())
    == [b_restarted[0], "received(b) passed 20000 in 0..60 at a -> b, b", b_restarted[1]]
}

test "steps that are each within their allowance can contradict a rate together" {
  pipeline = lone([per_second(:emitted("a"), 10, burst: 100)])
  expect advice(pipeline, read_stage("a", [0, 650, 1301], step: 60))
    == ["emitted(a) passed 1301 in 0..120 at a"]
  expect advice(pipeline, read_stage("a", [0, 650, 1300], step: 60)).is_empty()
}

test "a rate that's too low is advised once, for the shortest period of those that end first" {
  pipeline = lone([per_second(:emitted("a"), 10, burst: 100)])
  expect advice(pipeline, read_stage("a", [0, 610, 1260, 1911, 9000], step: 60))
    == ["emitted(a) passed 1301 in 60..180 at a"]
}

expect "{Problem.repeated_rate(:emitted("a"))}" == "emitted(a) has two top rates"
expect "{Problem.invalid_rate(:emitted("a"))}".starts_with("the top rate of emitted(a) needs")
