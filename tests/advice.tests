import random
import reconciler { Counter, Fault, Period, Pipeline, Place, Ratio, Reading, Reason, Stage }
import ./helpers { advice, chain, connection, findings, read, read_stage, stage }
import ./logbook { Logbook }
import ./world { Setup, World, run }

test "a pipeline with all of its counters needs no advice, even if they're read out of step" {
  readings = read_stage("a", [0, 9])
    + read(:received("b"), [0, 9], start: 7)
    + read(:emitted("b"), [0, 9], start: 10)
  expect advice(chain([stage("a"), stage("b")]), readings).is_empty()
}

test "uncounted discards hide losses" {
  expect advice(chain([Stage { name: "a", buffer: 0 }]), read_stage("a", [0, 9]))
    == ["discarded(a) hides loss at a"]
}

test "a missing counter hides a fault at either end of a pipeline, and merges places in between" {
  pipeline = chain([stage("a"), stage("b"), stage("c")])
  readings = read(:emitted("a"), [0, 9]) + read(:received("b"), [0]) + read(:emitted("b"), [0, 9])
  expect advice(pipeline, readings) == [
    "received(c) hides loss at b -> c",
    "emitted(c) hides loss at c",
    "received(a) hides loss at a",
    "received(a) hides duplication at a",
    "received(c) hides duplication at b -> c",
    "emitted(c) hides duplication at c",
    "received(b) merges at a -> b, b",
  ]
}

test "a missing counter doesn't hide a connection that has counters of its own" {
  pipeline = chain([stage("a"), stage("b")])
  readings = read_stage("a", [0, 9]) + read(:delivered("a", "b"), [0, 5])
  expect findings(pipeline.reconcile(readings)) == ["loss 4..4 at a -> b in 0..10"]
  expect advice(pipeline, readings) == [
    "received(b) hides loss at the entry of b",
    "emitted(b) hides loss at b",
    "received(b) hides duplication at the entry of b",
    "emitted(b) hides duplication at b",
  ]
}

test "an uncounted branch hides a loss in the branch beside it" {
  pipeline =
    Pipeline([stage("a"), stage("b"), stage("c")], [connection("a", "b"), connection("a", "c")])
  readings = read_stage("a", [0, 9000]) + read_stage("b", [0, 0])
  expect pipeline.reconcile(readings).findings.is_empty()
  expect advice(pipeline, readings).has("sent(a -> b) hides loss at a -> b")
  expect findings(pipeline.reconcile(readings + read(:sent("a", "b"), [0, 9000])))
    == ["loss 9000..9000 at a -> b in 0..10"]
}

test "a loss after a stage that may discard is hidden if nobody counts what it emits" {
  pipeline = chain([Stage { name: "a", buffer: 0 }, stage("b")])
  readings = read(:received("a"), [0, 9000]) + read_stage("b", [0, 0])
  expect pipeline.reconcile(readings).findings.is_empty()
  expect advice(pipeline, readings)
    == ["discarded(a) hides loss at a", "emitted(a) hides loss at a -> b"]
}

test "a missing counter at either end hides both kinds of fault" {
  counter = each(Counter.received("a"), :emitted("a"))
  readings = read_stage("a", [0, 9]).filter(reading => reading.counter != counter)
  expect advice(chain([stage("a")]), readings)
    == ["{counter} hides loss at a", "{counter} hides duplication at a"]
}

test "restarts, and readings that start late or stop early, are pointed out" {
  readings = read(:received("a"), [0, 5, 1, 2, 3, 4]) + read(:emitted("a"), [0, 1], start: 20)
  expect advice(chain([stage("a")]), readings) == [
    "received(a) restarted in 10..20 at a",
    "emitted(a) unread in 0..20 at a",
    "emitted(a) unread in 30..50 at a",
  ]
}

test "a counter on one of two routes with different ratios shows a smaller loss" {
  pipeline = Pipeline(
    [
      stage("a"),
      stage("once"),
      Stage { ..stage("twice"), ratio: Ratio { outputs: 2 } },
      stage("z"),
    ],
    [
      connection("a", "once"),
      connection("a", "twice"),
      connection("once", "z"),
      connection("twice", "z"),
    ],
  )
  readings = read_stage("a", [0, 100]) + read_stage("z", [0, 120])
  report = pipeline.reconcile(readings)
  expect report.findings.is_empty() and report.advice.all(each => each.reason is :merges_places)
  expect report.advice.any(each => each.counter == :received("twice"))
  expect pipeline.reconcile(readings + read(:received("twice"), [0, 30])).findings
      .map(each => each.fault)
    == [Fault.loss]
}

test "a loop that copies could make any amount, and needs a counter to show a duplication" {
  pipeline = Pipeline(
    [stage("a"), Stage { ..stage("twice"), ratio: Ratio { outputs: 2 } }, stage("z")],
    [connection("a", "twice"), connection("twice", "twice"), connection("twice", "z")],
  )
  report = pipeline.reconcile(read_stage("a", [0, 100]) + read_stage("z", [0, 9000]))
  expect report.findings.is_empty()
  expect report.advice.map(each => each.reason).filter(reason => reason is :hides(_))
    == [Reason.hides(:duplication)]
}

test "a finding names the counters that would narrow it, and they do" {
  pipeline = chain([stage("a"), stage("b"), stage("c")])
  ends = read_stage("a", [0, 100]) + read_stage("c", [0, 90])
  expect pipeline.reconcile(ends).findings.map(finding => finding.would_narrow)
    == [[Counter.received("b"), :emitted("b")]]

  seldom = read(:received("b"), [0, 900], start: -5)
  expect pipeline.reconcile(ends + read_stage("b", [7, 0])).findings[0].would_narrow.size == 2
  expect pipeline.reconcile(ends + seldom).findings[0].would_narrow.has(:received("b"))

  narrowed = pipeline.reconcile(ends + read_stage("b", [0, 90]))
  expect findings(narrowed) == ["loss 10..10 at a -> b in 0..10"]
  expect narrowed.findings[0].would_narrow.is_empty()
}

test "a loss after a split would be narrowed by counting what's sent each way" {
  pipeline =
    Pipeline([stage("a"), stage("b"), stage("c")], [connection("a", "b"), connection("a", "c")])
  report = pipeline.reconcile(
    read_stage("a", [0, 100]) + read_stage("b", [0, 30]) + read_stage("c", [0, 60])
  )
  expect report.findings[0].would_narrow == [Counter.sent("a", "b"), :sent("a", "c")]
}

test "every missing counter of a stage gets advice, and no other is called missing" (seed: u32) {
  world = run(seed, Setup { faults: [] })
  given = world.report().advice
  for counter, _ in world.meters {
    is_missing = world.readings.count(reading => reading.counter == counter) < 2
    is_advised =
      given.any(each => each.counter == counter and each.reason is :hides(_) | :merges_places)
    expect is_advised == is_missing or (is_missing and counter is :sent(_, _) | :delivered(_, _))
  }
}

// Returns how many counters were advised for their connections' buffers.
fn check_outsized(seed: Int) -> Int {
  var world = run(seed, Setup { faults: [] }), rng = random.stream(seed, 1), count = 0
  for edit link in world.connections { link.buffer = [0, 3, 3, 30, 31][rng.below(5)] }
  given = Pipeline(world.stages, world.connections).reconcile(world.readings, max_work: 0).advice
  logbook = Logbook(world.readings)

  // Each connection's end that has no counter, with the place at which it meets others.
  var ends = List<(Counter, Place, Int)>()
  for link in world.connections {
    ends.push((:delivered(link.from, link.to), :entry(link.to), link.buffer))
    if world.stages.any(each => each.name == link.from and each.fan_out is :split) {
      ends.push((:sent(link.from, link.to), :exit(link.from), link.buffer))
    }
  }

  ends.retain(end => logbook.steps(end.0).is_empty())
  for counter, _ in world.meters {
    if counter is not :sent(_, _) | :delivered(_, _) { continue }
    is_outsized = ends.any(own => {
      own.0 == counter and ends.any(other => other.1 == own.1 and own.2 > 10 * other.2)
    })

    reasons = given.filter(each => each.counter == counter).map(each => each.reason)
    is_due = is_outsized and not reasons.any(reason => reason is :hides(_))
    expect reasons.count(reason => reason is :merges_places) == if is_due { 1 } else { 0 }
    if is_due { count += 1 }
  }

  count
}

test "a connection's counter is advised once, if its buffer dwarfs one beside it" (seed: u32) {
  _ = check_outsized(seed)
}

test "the random pipelines do have such buffers" {
  expect List.filled_by(40, check_outsized).count(n => n > 0) >= 8
}

// The restarts and unread times that NOTES.md has a counter advised for, in order of time.
fn interruptions(world: World, logbook: Logbook, counter: Counter) -> List<Reason> {
  steps = logbook.steps(counter)
  longest = logbook.leeway(counter) else return []
  all = world.meters.keys().flat_map(each => logbook.steps(each))
  first = all.map(step => step.period.from).min() else panic("the counter has a step")
  last = all.map(step => step.period.to).max() else panic("the counter has a step")
  (start, stop) = (steps[0].period.from, steps[steps.size - 1].period.to)

  var reasons = List<Reason>()
  if first + longest < start { reasons.push(:unread(Period { from: first, to: start })) }
  for step in steps {
    if logbook.is_gap(counter, step) { reasons.push(:unread(step.period)) }
    if not step.is_exact { reasons.push(:restarted(step.period)) }
  }

  if stop + longest < last { reasons.push(:unread(Period { from: stop, to: last })) }
  reasons
}

// The places on both sides of a counter, with all the connections of an entry or an exit.
fn places_beside(world: World, counter: Counter) -> Set<Place> {
  links = world.connections.filter(link => match counter {
    :received(stage) | :delivered(_, stage) => link.to == stage
    :emitted(stage) => link.from == stage
    :discarded(_) => false
    :sent(from, to) => link.from == from
      and (link.to == to or world.stages.any(each => each.name == from and each.fan_out is :split))
  })

  var places = Set.of(links.map(link => Place.connection(link.from, link.to)))
  if counter is :received(stage) | :emitted(stage) | :discarded(stage) { places.add(:stage(stage)) }
  places
}

// Returns the reasons that were given.
fn check_interruptions(seed: Int) -> List<Reason> {
  world = run(seed, Setup { faults: [] })
  logbook = Logbook(world.readings, world.outlasting)
  given = world.report().advice.filter(each => each.reason is :restarted(_) | :unread(_))
  for counter, meter in world.meters {
    own = given.filter(each => each.counter == counter)
    expect own.map(each => each.reason) == interruptions(world, logbook, counter)
    for each in own { expect Set.of(each.places) == places_beside(world, counter) }

    // Whatever the rule, no real restart between two readings goes unmentioned.
    for (stage, at) in world.restarts {
      for step in logbook.steps(counter) {
        if stage == meter.stage
            and not world.outlasting.has(counter)
            and step.period.from < at <= step.period.to {
          expect own.any(each => each.reason == :restarted(step.period))
        }
      }
    }
  }

  given.map(each => each.reason)
}

test "each restart and unread time is advised once, with the places beside it" (seed: u32) {
  _ = check_interruptions(seed)
}

test "the random pipelines do have restarts and unread times" {
  reasons = List.filled_by(10, check_interruptions).flat_map(each => each)
  expect reasons.count(reason => reason is :restarted(_)) >= 10
  expect reasons.count(reason => reason is :unread(_)) >= 5
}

test "no fault is reported in places where the advice says that it can't be seen" (seed: u32) {
  report = run(seed, Setup { faults: [:loss, :duplication] }).report()
  for each in report.advice {
    :hides(fault) = each.reason else continue
    expect not each.places.is_empty()
    for finding in report.findings.filter(finding => finding.fault == fault) {
      expect not finding.places.all(place => each.places.has(place))
    }
  }
}

test "the advice on hidden faults comes first" (seed: u32) {
  given = run(seed, Setup { faults: [] }).report().advice
  expect given.map(each => each.reason is not :hides(_)).is_sorted()
}
