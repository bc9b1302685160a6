import random
import reconciler { Connection, Counter, Finding, Period, Pipeline, Problem, Reading, Stage }
import ./helpers { chain, connection, read, read_stage, stage }
import ./world { Setup, run }

const first_10s = "between 1970-01-01T00:00:00.000Z and 1970-01-01T00:00:10.000Z"

test "a clean report says so, and says if groups were left out" {
  pipeline = chain([stage("a"), stage("b")])
  readings = read_stage("a", [0, 5]) + read_stage("b", [0, 5])
  expect "{pipeline.reconcile(readings)}" == "The readings show no loss or duplication."
  expect "{pipeline.reconcile(readings, 0)}".lines()[1].starts_with("Some groups weren't tested.")
}

test "a size is exact or open-ended, and a wide finding says how to narrow it" {
  pipeline = chain([stage("a"), stage("b")])
  output = read(:emitted("b"), [0, 2])
  expect "{pipeline.reconcile(read_stage("a", [0, 5]) + output)}".lines() == [
    "Lost 3 somewhere in [a -> b, b] {first_10s}. To narrow that down, read received(b).",
    "Add received(b) to test [a -> b, b] separately.",
  ]
  restarted = read(:emitted("a"), [9, 5]).map(reading => Reading { ..reading, restarted: true })
  expect "{pipeline.reconcile(restarted + output).findings[0]}"
    == "Lost at least 3 somewhere in [a -> b, b] {first_10s}. To narrow that down, read received(b)."
}

test "a counter that stops early is named" {
  readings = read(:received("a"), [0, 0, 0, 0]) + read(:emitted("a"), [0, 0])
  expect "{chain([stage("a")]).reconcile(readings).advice[0]}"
    == "emitted(a) wasn't read between 1970-01-01T00:00:10.000Z and 1970-01-01T00:00:30.000Z, which limits the tests of [a]."
}

test "a finding at a broadcast's exit names its branch" {
  pipeline = Pipeline(
    [Stage { ..stage("a"), fan_out: :broadcast }, stage("b"), stage("c")],
    [connection("a", "b"), connection("a", "c")],
  )
  readings = read_stage("a", [0, 100])
    + read(:sent("a", "b"), [0, 90])
    + read(:sent("a", "c"), [0, 90])
    + read_stage("b", [0, 90])
    + read_stage("c", [0, 90])
  expect "{pipeline.reconcile(readings)}".lines() == [
    "Lost 10 in [the exit of a to b] {first_10s}.",
    "Lost 10 in [the exit of a to c] {first_10s}.",
    "Lost at least 20 in all.",
  ]
}

fn branches_named(finding: Finding, broadcast: Str) -> List<Text> {
  line = "{finding}"
  rest = line.cut_text("the exit of {broadcast} to ").1 else return []
  rest.split_in(ascii_set(",]"))[0].split_text(" and to ").map(name => Text(name))
}

// Returns how many times a finding had a broadcast's exit.
fn check_lines(seed: Int) -> Int {
  world = run(seed, Setup { faults: [] })

  // With counts drawn at random, there's a fault nearly everywhere.
  var rng = random.new(seed), readings = List<Reading>(), count = 0
  for counter, _ in world.meters {
    if rng.below(4) > 0 { readings.append(read(counter, [0, 100 * rng.below(3)])) }
  }

  found = Pipeline(world.stages, world.connections).reconcile(readings, max_work: 10_000).findings
  expect Set.of(found.map(finding => "{finding}")).size == found.size
  for finding in found {
    for sender in world.stages.filter(each => each.fan_out is :broadcast) {
      if not finding.places.has(:exit(sender.name)) { continue }
      named = branches_named(finding, sender.name)
      count += 1

      // A finding counts a branch if it follows the items into it, or ends at its counter. With
      // both, it may only begin there.
      for link in world.connections.filter(link => link.from == sender.name) {
        is_followed = finding.places.has(:connection(link.from, link.to))
        is_read = finding.evidence.any(each => each.counter == Counter.sent(link.from, link.to))
        expect named.has(link.to) == (is_followed or is_read) or (is_followed and is_read)
      }
    }
  }

  count
}

test "no two findings print the same line, and each names the branches that it counts" (seed: u32) {
  _ = check_lines(seed)
}

test "the random pipelines do have findings at a broadcast's exit" {
  expect List.filled_by(100, check_lines).sum() >= 10
}

test "a finding that counts several branches names them all" {
  finding = Finding {
    fault: :loss,
    places: [:exit("a"), :connection("a", "c"), :connection("c", "d")],
    branches: [("a", "b"), ("a", "c"), ("c", "d")],
    period: Period { from: Moment.epoch(), to: Moment.from_seconds(10) },
    at_least: 3,
    at_most: 3,
    evidence: [],
    would_narrow: [],
  }

  expect "{finding}"
    == "Lost 3 somewhere in [the exit of a to b and to c, a -> c, c -> d] {first_10s}."
}

// Why these are refused, or none if they get a report.
fn refusal(stages: [Stage], links: [Connection], readings: [Reading] = []) -> Text? {
  _ = Pipeline(stages, links).reconcile(readings) catch problem { return "{problem}" }
  none
}

test "a refusal says what's wrong with the description" {
  link = connection("a", "b", 500)
  expect refusal([stage("a"), stage("b")], [link, link]) == "a -> b is described twice"
  expect refusal([stage("a")], [link]) == "a connection names b, which isn't a stage"
}

test "a refusal says what's wrong with the readings" {
  (stages, counter, most) = ([stage("a")], Counter.received("a"), Int.max_value())
  expect refusal(stages, [], read(counter, [0, 5], step: 60) + read(counter, [0, 6], step: 60))
    == "received(a) has two different values at 1970-01-01T00:01:00.000Z"
  expect refusal(stages, [], read(counter, [0, most, 1], step: 60))
    == "the traffic of received(a) adds up to 2^63 or more"
  expect refusal(stages, [], read(counter, [0, most, 0], step: 60)) is none
}

expect "{Problem.unknown_counter(:sent("a", "b"))}" == "the pipeline has no counter sent(a -> b)"
expect "{Problem.buffer_below_batch("a", 9)}" == "a needs a buffer of at least 9 to fill a batch"
