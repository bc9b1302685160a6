// A report's two totals. Unless a test says otherwise, a passes 60,000 items a minute to b.

import reconciler { Fault, Pipeline, Ratio, Report, Stage }
import ./helpers {
  chain, connection, findings, in_a_minute, read_stage, stage, stage_in_a_minute, total,
}
import ./hubs { Spoke, Spokes, hub_report }

fn totals(report: Report) -> (i128, i128) { (report.total_lost, report.total_duplicated) }
fn lines(report: Report) -> List<Text> { "{report}".lines().map(line => Text(line)) }
fn finding_lines(report: Report) -> List<Text> { report.findings.map(finding => "{finding}") }
fn a_to_b() -> Pipeline { chain([stage("a"), stage("b")], 500) }

// The connection loses this many in each minute, or duplicates them if the number is negative.
fn losing(amounts: [Int]) -> Report {
  came = List.filled_by(amounts.size + 1, i => 60_000 * i)
  arrived = List.filled_by(came.size, i => came[i] - amounts[..i].sum())
  a_to_b().reconcile(read_stage("a", came, step: 60) + read_stage("b", arrived, step: 60))
}

test "two losses in one place add up" {
  report = losing([0, 50_000, 0, 20_000, 0])
  expect findings(report)
    == ["loss 49500..50500 at a -> b in 60..120", "loss 19500..20500 at a -> b in 180..240"]
  expect totals(report) == (69_000, 0)
  expect lines(report) == finding_lines(report) + ["Lost at least 69000 in all."]
}

test "a kind with one finding has its lower bound as its total, and a kind with none has 0" {
  (amounts, expected) = each(
    ([0, 50_000, 0, 0, 0], (49_500, 0)),
    ([0, 0, 0, 0, 0], (0, 0)),
    ([0, 50_000, 0, -20_000, 0], (49_500, 19_500)),
  )
  report = losing(amounts)
  expect report.total_lost == expected.0 and report.total_duplicated == expected.1
  expect lines(report)
    == if report.findings.is_empty() {
      [Text("The readings show no loss or duplication.")][..]
    } else {
      finding_lines(report)[..]
    }
}

test "only a kind with two findings gets a line" {
  report = losing([-3000, 0, 50_000, 0, -20_000])
  expect lines(report) == finding_lines(report) + ["Duplicated at least 22000 in all."]
}

test "losses and duplications never cancel each other" {
  report = losing([-3000, 0, 50_000, 0, -20_000, 0, 8000])
  expect report.findings.size == 4 and totals(report) == (57_000, 22_000)
  expect lines(report)
    == finding_lines(report) + ["Lost at least 57000 in all.", "Duplicated at least 22000 in all."]
}

test "losses in two places at one time add up" {
  readings = stage_in_a_minute("a", 60_000)
    + in_a_minute(:received("b"), 0, 10_000)
    + in_a_minute(:emitted("b"), 0, 7000)
  report = a_to_b().reconcile(readings)
  expect findings(report)
    == ["loss 49500..50500 at a -> b in 0..60", "loss 3000..3000 at b in 0..60"]
  expect totals(report) == (52_500, 0)
}

test "a finding with no upper bound counts like any other" {
  report = a_to_b().reconcile(
    read_stage("a", [90_000, 50_000, 110_000, 170_000], step: 60)
      + read_stage("b", [0, 20_000, 80_000, 130_000], step: 60)
  )
  expect findings(report)
    == ["loss 29500.. at a -> b in 0..60", "loss 9500..10500 at a -> b in 120..180"]
  expect totals(report) == (39_000, 0)
  expect report.advice.size == 2
  expect lines(report)
    == finding_lines(report) + ["Lost at least 39000 in all."] + report.advice.map(each => "{each}")
}

test "items count as they do in their findings, whatever the ratio" {
  pipeline = chain([Stage { ..stage("a"), ratio: Ratio { outputs: 3 } }, stage("b")], 500)
  report = pipeline.reconcile(
    in_a_minute(:received("a"), 0, 1000)
      + in_a_minute(:emitted("a"), 0, 2970)
      + stage_in_a_minute("b", 1970)
  )
  expect findings(report) == ["loss 10..30 at a in 0..60", "loss 500..1500 at a -> b in 0..60"]
  expect totals(report) == (510, 0)
}

test "a total can be more than an Int holds" {
  readings = ["a", "b"].flat_map(name => {
    in_a_minute(:received(name), 0, Int.max_value()) + in_a_minute(:emitted(name), 0, 0)
  })

  report = Pipeline([stage("a"), stage("b")], []).reconcile(readings)
  expect totals(report) == (18_446_744_073_709_551_614, 0)
  expect lines(report)[2] == "Lost at least 18446744073709551614 in all."
}

test "a day's leak before a stage that restarts hourly adds up" {
  arrived = List.filled_by(1441, i => if i < 60 { 57_000 * i } else { 28_500 + 57_000 * (i % 60) })
  report = a_to_b().reconcile(
    read_stage("a", List.filled_by(1441, i => 60_000 * i), step: 60)
      + read_stage("b", arrived, step: 60)
  )
  expect report.findings.size == 24
  expect report.findings.all(each => each.at_least == 176_500 and each.at_most == 177_500)
  expect totals(report) == (4_236_000, 0)
}

test "a loss that a merge and one of its connections both show is counted once" {
  pipeline = Pipeline(
    [stage("live"), stage("backfill"), stage("store")],
    [connection("live", "store", 500), connection("backfill", "store", 400_000)],
  )

  // With no queue at either end, the merge lost just 500,000, and the store 10,000.
  report = pipeline.reconcile(
    stage_in_a_minute("live", 600_000)
      + stage_in_a_minute("backfill", 0)
      + in_a_minute(:received("store"), 0, 100_000)
      + in_a_minute(:emitted("store"), 0, 90_000)
  )
  expect report.findings.map(each => each.at_least).sorted() == [10_000, 99_500, 499_500]
  expect totals(report) == (509_500, 0)
  expect lines(report)[3] == "Lost at least 509500 in all."
}

test "a loss that a place and a group around it both show is counted once" {
  // Stage b is read only in the first minute, and 30,000 go missing in all.
  readings = read_stage("a", [0, 60_000, 120_000], step: 60)
    + stage_in_a_minute("b", 50_000)
    + read_stage("c", [0, 50_000, 90_000], step: 60)
  report = chain([stage("a"), stage("b"), stage("c")], 500).reconcile(readings)
  expect findings(report)
    == ["loss 9500..10500 at a -> b in 0..60", "loss 29000..31000 at a -> b, b, b -> c in 0..120"]
  expect totals(report) == (29_000, 0)
}

test "a broadcast's branches add up, though their exits are one place" {
  pipeline = Pipeline(
    [Stage { ..stage("a"), fan_out: :broadcast }, stage("b"), stage("c")],
    [connection("a", "b"), connection("a", "c")],
  )
  readings = stage_in_a_minute("a", 100) + ["b", "c"].flat_map(
    name => in_a_minute(:sent("a", name), 0, 90) + stage_in_a_minute(name, 90)
  )
  report = pipeline.reconcile(readings)
  expect findings(report) == List.filled(2, "loss 10..10 at the exit of a in 0..60")
  expect totals(report) == (20, 0)
}

test "a connection and the entry after it add up" {
  readings = stage_in_a_minute("a", 60_000)
    + in_a_minute(:delivered("a", "b"), 0, 50_000)
    + stage_in_a_minute("b", 47_000)
  report = a_to_b().reconcile(readings)
  expect findings(report)
    == ["loss 9500..10500 at a -> b in 0..60", "loss 3000..3000 at the entry of b in 0..60"]
  expect totals(report) == (12_500, 0)
}

test "an entry that goes without saying is still a place in common" {
  // The connection's own counter stops after a minute, when the entry has lost 3,000 of 10,000.
  readings = read_stage("a", [0, 60_000, 120_000], step: 60)
    + in_a_minute(:delivered("a", "b"), 0, 60_000)
    + read_stage("b", [0, 57_000, 110_000], step: 60)
  report = a_to_b().reconcile(readings)
  expect findings(report)
    == ["loss 3000..3000 at the entry of b in 0..60", "loss 9500..10500 at a -> b in 0..120"]
  expect totals(report) == (9500, 0)
}

// The lower bounds and the total of the losses where the spokes merge, or of the duplications where
// they're split.
fn at_hub(spokes: [Spoke], passing_hub: Int, fault: Fault) -> (List<i128>, i128) {
  report = hub_report(spokes, passing_hub, fault)
  sizes = report.findings.filter(each => each.fault == fault).map(each => each.at_least)
  (sizes, total(report, fault))
}

const idle_spoke = Spoke { items: 0, buffer: 255 }

test "what two connections each show at a merge or a split adds up" {
  spokes = [Spoke { items: 100, buffer: 5 }, Spoke { items: 60, buffer: 5 }, idle_spoke]
  (sizes, in_all) = at_hub(spokes, 10, each(Fault.all))
  expect sizes == [85, 45] and in_all == 130
}

test "two connections' findings don't add up if both count what a third delivered" {
  // The hub passes 10 of the 200 that can't be in a buffer, so 190 would explain the readings.
  third = Spoke { items: 50, buffer: 0, counted: 50 }
  spokes = [Spoke { items: 100, buffer: 5 }, Spoke { items: 60, buffer: 5 }, third, idle_spoke]
  (sizes, in_all) = at_hub(spokes, 10, each(Fault.all))
  expect sizes == [40, 135, 95] and in_all == 135
}

test "a hub's total is never more than the fewest items that explain its readings" (
  spokes: Spokes,
  passing_hub: u8,
  fault: Fault,
) {
  // With the fewest, each buffer takes all that it can. An idle one hides what the whole hub shows.
  all = spokes + List.filled(each(0, 2), idle_spoke)
  var on_the_way = 0, arrived = 0
  for spoke in all {
    beyond_buffer = max(Int(spoke.items) - spoke.buffer, 0)
    counted = spoke.counted.map(items => Int(items)) else beyond_buffer
    on_the_way += max(beyond_buffer - counted, 0)
    arrived += counted
  }

  expect at_hub(all, passing_hub, fault).1 <= on_the_way + max(arrived - passing_hub, 0)
}

test "a hub's total is at least what any one connection shows with the others' known deliveries" (
  spokes: Spokes,
  passing_hub: u8,
  fault: Fault,
) {
  all = spokes + List.filled(each(0, 2), idle_spoke)
  known = all.sum(spoke => Int(spoke.counted else 0))
  (_, in_all) = at_hub(all, passing_hub, fault)
  for spoke in all.filter(each => each.counted is none) {
    expect in_all >= Int(spoke.items) - spoke.buffer + known - passing_hub
  }
}
