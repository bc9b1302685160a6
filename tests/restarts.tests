// Restarts that show on only some of a stage's counters, or on none, and a fall that isn't one.

import reconciler { Counter, Pipeline, Reading }
import ./helpers {
  advice, chain, findings, in_a_minute, read, read_stage, stage, stage_in_a_minute,
}

test "marking just the counter that fell is the same as marking none" {
  pipeline = chain([stage("a")])
  readings = in_a_minute(:received("a"), 1000, 20, is_marked: each(true, false))
    + in_a_minute(:emitted("a"), 10, 20)
  expect pipeline.reconcile(readings).findings.is_empty()
  expect advice(pipeline, readings)
    == ["received(a) restarted in 0..60 at a", "emitted(a) restarted in 0..60 at a"]
}

test "a mark on a counter's first reading puts the others in doubt until then" {
  pipeline = chain([stage("a")])
  late = Reading { counter: :received("a"), at: Moment.from_seconds(20), value: 5, restarted: true }
  readings = [late] + read(:received("a"), [15], start: 30) + read(:emitted("a"), [0, 1, 5, 15])
  expect advice(pipeline, readings) == [
    "received(a) unread in 0..20 at a",
    "emitted(a) restarted in 0..10 at a",
    "emitted(a) restarted in 10..20 at a",
  ]
}

test "a restart isn't a loss though only a counter that starts late is marked" {
  // Stage b received all 100 items, 80 before it restarted and 20 after.
  late = Reading { counter: :emitted("b"), at: Moment.from_seconds(60), value: 20, restarted: true }
  readings = in_a_minute(:emitted("a"), 0, 100) + in_a_minute(:received("b"), 10, 20) + [late]
  expect chain([stage("a"), stage("b")]).reconcile(readings).findings.is_empty()
}

test "another counter's restart doesn't put one that outlasts restarts in doubt" {
  pipeline = Pipeline([stage("a")], [], outlasting: [:emitted("a")])
  readings = in_a_minute(:received("a"), 1000, 20, is_marked: each(true, false))
    + in_a_minute(:emitted("a"), 10, 20)
  expect findings(pipeline.reconcile(readings)) == ["loss 10.. at a in 0..60"]
  expect advice(pipeline, readings) == ["received(a) restarted in 0..60 at a"]
}

test "an outlasting counter's own fall or mark is a restart like any other" {
  (first, is_marked) = each((1000, false), (1000, true), (0, true))
  readings = in_a_minute(:received("a"), first, 20, is_marked) + in_a_minute(:emitted("a"), 10, 20)
  pipeline = Pipeline([stage("a")], [], outlasting: [:received("a")])
  expect pipeline.reconcile(readings).findings.is_empty()
  expect advice(pipeline, readings)
    == ["received(a) restarted in 0..60 at a", "emitted(a) restarted in 0..60 at a"]

  both = Pipeline([stage("a")], [], outlasting: [:received("a"), :emitted("a")])
  expect advice(both, readings) == ["received(a) restarted in 0..60 at a"]
}

test "only a counter that the pipeline has can outlast restarts" {
  counter = each(Counter.emitted("z"), :discarded("a"), :sent("a", "a"))
  expect Pipeline([stage("a")], [], outlasting: [counter]) fails :unknown_counter(named)
    and named == counter
}

const b_restarted: List<Text> = [
  "received(b) restarted in 0..60 at a -> b, b",
  "emitted(b) restarted in 0..60 at b",
]

test "a restart that leaves no trace looks like a loss, and one mark is enough to explain it" {
  pipeline = chain([stage("a"), stage("b")], 500)
  others = stage_in_a_minute("a", 60_000) + in_a_minute(:received("b"), 100, 30_000)
  unmarked = others + in_a_minute(:emitted("b"), 100, 30_000)
  expect findings(pipeline.reconcile(unmarked)) == ["loss 29600..30600 at a -> b in 0..60"]
  expect advice(pipeline, unmarked).is_empty()

  marked = others + in_a_minute(:emitted("b"), 100, 30_000, is_marked: true)
  expect pipeline.reconcile(marked).findings.is_empty()
  expect advice(pipeline, marked) == b_restarted
}

test "a stale reading counts as a restart" {
  pipeline = chain([stage("a"), stage("b")], 500)
  readings = read_stage("a", [0, 60_000, 120_000], step: 60)
    + read_stage("b", [1_000_000, 999_999, 1_120_000], step: 60)
  expect findings(pipeline.reconcile(readings)) == ["duplication 999500.. at a -> b in 0..120"]
  expect advice(pipeline, readings) == b_restarted
}
