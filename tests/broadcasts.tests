// Broadcasts whose branches broadcast again. Unless a test says otherwise, connections have buffers
// of 500, and stages have none.

import random { Rng }
import reconciler { Connection, Fault, Pipeline, Reading, Report, Stage, default_max_work }
import ./helpers { both, connection, stage, steadily }

// Stages and connections from upstream down, with their readings.
data Tree {
  minutes: Int = 1,
  stages: List<Stage> = [],
  connections: List<Connection> = [],
  readings: List<Reading> = [],
}

// A stage with no `per_minute` isn't read.
fn Tree.add(edit self, name: Str, feeder: Text?, per_minute: Int?) {
  @stages.push(Stage { ..stage(name), fan_out: :broadcast })
  if feeder is some(from) { @connections.push(connection(from, name, 500)) }
  if per_minute is some(items) { @readings.append(both(name, steadily(items, @minutes))) }
}

fn Tree.report(self, is_reversed: Bool, max_work: Size) -> Report {
  stages = if is_reversed { @stages.reversed() } else { @stages }
  Pipeline(stages, @connections).reconcile(@readings, max_work)
}

// Each relay has nine subscribers, and only the first relay is read. The last gets half.
fn relays(count: Int, minutes: Int) -> Tree {
  var tree = Tree { minutes }
  for i in 0..count {
    tree.add("s{i}", if i > 0 { "s{i - 1}" } else { none }, if i == 0 { 60_000 } else { none })
    for k in 0..9 {
      tree.add("s{i}.{k}", "s{i}", if i == count - 1 { 30_000 } else { 60_000 })
    }
  }

  tree
}

test "a loss at the end of a chain of broadcasts is reported in either order of the stages" {
  set_time_limit(120s)
  report = relays(8, 1440).report(each(false, true), each(0, default_max_work))
  expect not report.findings.is_empty()
  expect report.findings.all(
    each => each.fault is :loss and each.places.has(:connection("s6", "s7"))
  )
  expect 5_397_750 <= report.total_lost <= 43_200_000
}

test "a subscriber beside a split among broadcasts of different sizes still counts" {
  var tree = Tree {}
  tree.add("root", none, 120_000)
  tree.add("archive", "root", 60_000)
  tree.add("router", "root", none)
  tree.stages[2].fan_out = :split
  for size in [20, 21] {
    tree.add("{size}", "router", none)
    for k in 0..size { tree.add("{size}.{k}", "{size}", 60_000) }
  }

  // An item has about 22 copies, and 60,000 are missing.
  expect 2000 <= tree.report(each(false, true), 0).total_lost <= 60_000
}

fn Tree.shuffled(self, edit rng: Rng) -> Report {
  var stages = @stages, connections = @connections
  rng.shuffle(edit stages)
  rng.shuffle(edit connections)
  Pipeline(stages, connections).reconcile(@readings, max_work: 0)
}

fn total(report: Report, fault: Fault) -> i128 {
  if fault is :loss { report.total_lost } else { report.total_duplicated }
}

test "in a tree of unread broadcasts, every subscriber counts alike, in any order" (
  seed: u32,
  fault: Fault,
) {
  // Most stages hang from a recent one, so the tree is deep. One connection is out by half.
  var rng = random.new(seed), tree = Tree {}
  count = 2 + rng.below(80)
  feeders = List.filled_by(count, i => max(i - 1 - rng.below(8), 0))
  faulty = 1 + rng.below(count - 1)

  // For each stage, the last stages that it leads to.
  var reached = List.filled(count, List<Int>())
  for i in reverse 0..count {
    if reached[i].is_empty() { reached[i].push(i) }
    if i > 0 { reached[feeders[i]].extend(copy reached[i]) }
  }

  tree.add("0", none, 60_000_000)
  for i in 1..count {
    change = if not reached[faulty].has(i) { 0 } else if fault is :loss { -1 } else { 1 }
    tree.add(
      "{i}",
      "{feeders[i]}",
      if feeders.has(i) { none } else { 60_000_000 + 30_000_000 * change },
    )
  }

  // An item counts as all of its copies, in a buffer too.
  excess = 30_000_000 * reached[faulty].size - reached[1..].sum(each => 500 * each.size)
  report = tree.shuffled(edit rng)
  expect total(report, fault) >= excess.ceil_div(reached[0].size)
  expect report.findings.all(
    each => each.fault == fault and each.places.has(:connection("{feeders[faulty]}", "{faulty}"))
  )
}

// Each stage splits or broadcasts, to later ones and to up to `most_subscribers` of its own. With
// `has_merges`, a stage may have several feeders, or none. Each is read one time in `rarity`, but
// the first and last always are. One connection has the fault, if there is one, in half its items.
fn draw_tree(
  edit rng: Rng,
  count: Int,
  most_subscribers: Int,
  has_merges: Bool,
  rarity: Int,
  fault: Fault?,
) -> Tree {
  var tree = Tree {}
  for i in 0..count {
    tree.stages.push(Stage {
      ..stage("{i}"),
      fan_out: if rng.below(3) == 0 { :split } else { :broadcast },
    })

    feeders = List.filled_by(
      if i == 0 { 0 } else if has_merges { rng.below(3) } else { 1 },
      _ => rng.below(i),
    )
    for from in Set.of(feeders) { tree.connections.push(connection("{from}", "{i}", 500)) }
    for k in 0..1 + rng.below(most_subscribers) {
      tree.stages.push(stage("{i}.{k}"))
      tree.connections.push(connection("{i}", "{i}.{k}", 500))
    }
  }

  faulty = tree.connections[rng.below(tree.connections.size)]
  leaving = tree.connections.group_by(link => link.from)
  var arrived = Map<Text, Int>()
  for each in tree.stages {
    items = arrived.get(each.name) else (1 << 32)
    links = leaving.get(each.name) else []
    if links.is_empty() or not arrived.has(each.name) or rng.below(rarity) == 0 {
      tree.readings.append(both(each.name, [0, items]))
    }

    for k, link in links {
      sent = if each.fan_out is :split { (items + k) / links.size } else { items }
      change = if link != faulty or fault is none { 0 } else if fault == :loss { -1 } else { 1 }
      arrived.get_or_insert(link.to, 0) += sent + change * (sent / 2)
    }
  }

  tree
}

test "with splits and merges too, the order doesn't decide whether a fault is reported" (
  seed: u32,
  fault: Fault,
) {
  var rng = random.new(seed)
  (count, has_merges, rarity) = (2 + rng.below(9), rng.below(2) == 0, 1 + rng.below(10))
  tree = draw_tree(edit rng, count, 4, has_merges, rarity, fault)
  first = total(tree.report(false, 0), fault)
  for _ in 0..3 {
    report = tree.shuffled(edit rng)
    expect report.findings.all(each => each.fault == fault)
    expect (total(report, fault) > 0) == (first > 0)
  }
}
