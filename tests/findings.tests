import reconciler { Counter, Pipeline, Ratio, Stage, Traffic }
import ./helpers { chain, connection, findings, read, read_stage, stage }

test "an empty pipeline, or one without readings, has no findings" {
  expect Pipeline([], []).reconcile([]).findings.is_empty()
  expect chain([stage("a"), stage("b")]).reconcile([]).findings.is_empty()
}

test "each fault is reported once, at its own place and time" {
  readings = read_stage("a", [0, 100, 200, 300])
    + read(:received("b"), [0, 100, 160, 260])
    + read(:emitted("b"), [0, 107, 167, 267])
  report = chain([stage("a"), stage("b")], 5).reconcile(readings)
  expect findings(report) == ["duplication 7..7 at b in 0..10", "loss 35..45 at a -> b in 10..20"]
  expect report.is_exhaustive
  expect report.findings[1].evidence == [
    Traffic { counter: :emitted("a"), at_least: 100, at_most: 100 },
    Traffic { counter: :received("b"), at_least: 60, at_most: 60 },
  ]
}

test "readings at different times aren't mistaken for a loss" {
  // Nothing passes but a burst at 12 s, which only one of the counters has seen at 15 s.
  readings = read(:received("a"), [0, 900, 900], start: 5) + read(:emitted("a"), [0, 0, 900])
  expect chain([stage("a")]).reconcile(readings).findings.is_empty()
}

test "discards aren't losses, and aren't taken to be zero if nobody counted them" {
  pipeline = chain([Stage { name: "a", buffer: 0 }])
  readings = read(:received("a"), [0, 100]) + read(:emitted("a"), [0, 60])
  expect pipeline.reconcile(readings).findings.is_empty()
  expect pipeline.reconcile(readings + read(:discarded("a"), [0, 40])).findings.is_empty()
  expect findings(pipeline.reconcile(readings + read(:discarded("a"), [0, 30])))
    == ["loss 10..10 at a in 0..10"]

  more_out = read(:received("a"), [0, 100]) + read(:emitted("a"), [0, 101])
  expect findings(pipeline.reconcile(more_out)) == ["duplication 1.. at a in 0..10"]
}

test "a group is tested across stages that count nothing, with their ratios and buffers" {
  pipeline = chain([stage("a"), Stage { ..stage("b", 2), ratio: Ratio { outputs: 3 } }, stage("c")])
  input = read_stage("a", [0, 100])
  expect pipeline.reconcile(input + read_stage("c", [0, 294])).findings.is_empty()
  expect findings(pipeline.reconcile(input + read_stage("c", [0, 270])))
    == ["loss 8..36 at a -> b, b, b -> c in 0..10"]
}

test "a restart isn't negative traffic, and the counters around it can still show a loss" {
  pipeline = chain([stage("a"), stage("b"), stage("c")])
  upstream = read_stage("a", [0, 100, 200, 300]) + read_stage("b", [0, 100, 20, 120])
  expect pipeline.reconcile(upstream + read_stage("c", [0, 100, 200, 300])).findings.is_empty()
  expect findings(pipeline.reconcile(upstream + read_stage("c", [0, 100, 170, 270])))
    == ["loss 30..30 at a -> b, b, b -> c in 10..20"]
}

test "a restart that one of a stage's counters hides isn't a loss" {
  // The stage emitted its 100 items, 80 before it restarted and 20 after.
  readings = read(:received("a"), [1000, 20]) + read(:emitted("a"), [10, 20])
  expect chain([stage("a", 5)]).reconcile(readings).findings.is_empty()
}

test "a group is reported too if it lost more than its parts account for" {
  pipeline = chain([stage("a"), stage("b"), stage("c")])
  readings = read_stage("a", [0, 100]) + read_stage("b", [50, 40]) + read_stage("c", [0, 10])
  expect findings(pipeline.reconcile(readings))
    == ["loss 30.. at b -> c in 0..10", "loss 90..90 at a -> b, b, b -> c in 0..10"]

  limited = pipeline.reconcile(readings, max_work: 0)
  expect not limited.is_exhaustive
  expect findings(limited)[1] == "loss 90..90 at a, a -> b, b, b -> c, c in 0..10"
}

test "a split is checked as a whole, unless its connections have counters" {
  pipeline =
    Pipeline([stage("a"), stage("b"), stage("c")], [connection("a", "b"), connection("a", "c")])
  readings = read_stage("a", [0, 100]) + read_stage("b", [0, 30]) + read_stage("c", [0, 60])
  expect findings(pipeline.reconcile(readings)) == ["loss 10..10 at a -> b, a -> c in 0..10"]
  expect findings(pipeline.reconcile(readings + read(:sent("a", "b"), [0, 40])))
    == ["loss 10..10 at a -> b in 0..10"]
}

test "a finding doesn't name a connection whose own losses it leaves out" {
  pipeline =
    Pipeline([stage("a"), stage("b"), stage("c")], [connection("a", "b"), connection("a", "c")])
  readings = read_stage("a", [0, 100])
    + read(:sent("a", "b"), [0, 40])
    + read_stage("b", [0, 10])
    + read_stage("c", [0, 59])
  expect findings(pipeline.reconcile(readings))
    == ["loss 30..30 at a -> b in 0..10", "loss 1..1 at the exit of a, a -> c in 0..10"]
}

test "a loss between what's delivered and what's received is at the stage's entry" {
  readings =
    read_stage("a", [0, 100]) + read(:delivered("a", "b"), [0, 100]) + read_stage("b", [0, 96])
  expect findings(chain([stage("a"), stage("b")], 50).reconcile(readings))
    == ["loss 4..4 at the entry of b in 0..10"]
}

test "each branch of a broadcast is checked by itself" {
  pipeline = Pipeline(
    [Stage { ..stage("a"), fan_out: :broadcast }, stage("b"), stage("c")],
    [connection("a", "b"), connection("a", "c")],
  )
  readings = read_stage("a", [0, 100]) + read_stage("b", [0, 90]) + read_stage("c", [0, 110])
  expect findings(pipeline.reconcile(readings))
    == ["loss 10..10 at a -> b in 0..10", "duplication 10..10 at a -> c in 0..10"]
}

test "retries that go around a loop aren't duplications" {
  pipeline = Pipeline(
    [stage("a"), stage("work"), stage("z")],
    [connection("a", "work"), connection("work", "work"), connection("work", "z")],
  )
  readings = read_stage("a", [0, 100, 200])
    + read_stage("work", [0, 150, 300])
    + read_stage("z", [0, 100, 195])
  expect findings(pipeline.reconcile(readings))
    == ["loss 5..5 at a -> work, work -> work, work -> z in 10..20"]
}

test "the largest counts, buffers and ratios don't overflow" {
  most = Int.max_value()
  copier = Stage { ..stage("a", 1), ratio: Ratio { outputs: 1 << 40 } }
  readings =
    read(:received("a"), [0, most]) + read(:emitted("a"), [0, 0]) + read_stage("b", [0, most])
  report = chain([copier, stage("b", most)]).reconcile(readings)
  expect report.findings.map(finding => finding.at_least) == [most - 1, most]
  expect report.findings[0].at_most == (i128(most) + 1) * (1 << 40)

  expect chain([copier, Stage { ..copier, name: "b" }]).reconcile(readings) fails :ratios_too_large
  expect chain([copier, Stage { ..copier, name: "b" }])
    .reconcile(read(:emitted("b"), [0, 0])) fails :ratios_too_large
}

test "findings in the same places are joined though they rest on different counters" {
  // The connection's own counter shows the first loss, and is no longer read at the second.
  readings = read_stage("a", [0, 100, 200, 300])
    + read(:sent("a", "b"), [0, 100])
    + read_stage("b", [0, 90, 190, 280])
  report = chain([stage("a"), stage("b")], 5).reconcile(readings)
  expect findings(report) == ["loss 15..25 at a -> b in 0..30"]
  expect report.findings[0].evidence.map(each => each.counter)
    == [Counter.emitted("a"), :received("b")]
  expect findings(chain([stage("a"), stage("b")], 4).reconcile(readings))
    == ["loss 6..14 at a -> b in 0..10", "loss 6..14 at a -> b in 20..30"]
}

test "two findings aren't joined across a third in the same places" {
  readings = read_stage("a", [0, 100, 200, 300, 400, 500, 600, 700])
    + read(:sent("a", "b"), [300, 400], start: 30)
    + read_stage("b", [0, 90, 190, 290, 340, 440, 540, 630])
  expect findings(chain([stage("a"), stage("b")], 5).reconcile(readings)) == [
    "loss 5..15 at a -> b in 0..10",
    "loss 45..55 at a -> b in 30..40",
    "loss 5..15 at a -> b in 60..70",
  ]
}

test "a leak that two sets of counters show in the same places at once is one finding" {
  // The connection's own counter starts late, and so shows less than the stage's.
  readings = read_stage("a", [0, 100, 200, 300, 400])
    + read(:sent("a", "b"), [150, 250, 350], start: 15)
    + read_stage("b", [0, 10, 20, 30, 40])
  expect findings(chain([stage("a"), stage("b")]).reconcile(readings))
    == ["loss 360..360 at a -> b in 0..40"]
}

test "each branch at a broadcast's exit has its own findings" {
  pipeline = Pipeline(
    [Stage { ..stage("a"), fan_out: :broadcast }, stage("b"), stage("c")],
    [connection("a", "b"), connection("a", "c")],
  )
  readings =
    read_stage("a", [0, 100]) + read(:sent("a", "b"), [0, 90]) + read(:sent("a", "c"), [0, 80])
  expect findings(pipeline.reconcile(readings))
    == ["loss 10..10 at the exit of a in 0..10", "loss 20..20 at the exit of a in 0..10"]
  expect pipeline.reconcile(readings).findings.map(finding => finding.branches)
    == [[("a", "b")], [("a", "c")]]
}

test "a counter on the other connection at a merge gives a loss its upper bound" {
  pipeline = Pipeline(
    [stage("a"), stage("b"), stage("c")],
    [connection("a", "c", 5), connection("b", "c", 1000)],
  )
  readings = read_stage("a", [0, 100]) + read_stage("b", [0, 0]) + read_stage("c", [0, 10])
  expect findings(pipeline.reconcile(readings)) == ["loss 85.. at a -> c, the entry of c in 0..10"]
  expect findings(pipeline.reconcile(readings + read(:delivered("b", "c"), [0, 0])))
    == ["loss 85..95 at a -> c, the entry of c in 0..10"]
}

test "a joined leak doesn't hide a burst during it that only their group shows" {
  // Stage a loses 20 items while its emitted counter restarts.
  readings = read(:received("a"), [0, 100, 200, 300, 400, 500, 600, 700])
    + read(:emitted("a"), [0, 100, 200, 80, 180, 280, 380, 480])
    + read_stage("b", [0, 90, 190, 260, 360, 450, 550, 640])
  expect findings(chain([stage("a"), stage("b")], 5).reconcile(readings))
    == ["loss 35.. at a -> b in 0..70", "loss 25.. at a, a -> b in 20..30"]
}
