// Broadcasts whose branches broadcast again. Unless a test says otherwise, connections have buffers
// of 500, and stages have none.

import random { Rng }
import reconciler { Connection, FanOut, Fault, Pipeline, Reading, Report, Stage, default_max_work }
import ./helpers { connection, findings, read_stage, stage, steadily, total }

// Stages and connections from upstream down, with their readings.
data Tree {
  minutes: Int = 1,
  stages: List<Stage> = [],
  connections: List<Connection> = [],
  readings: List<Reading> = [],
}

// A stage with no `per_minute` isn't read.
fn Tree.add(edit self, name: Str, feeder: Text?, per_minute: Int?) {
  @stages.push(Stage { ..stage(name), fan_out: :broadcast })
  if feeder is some(from) { @connections.push(connection(from, name, 500)) }
  if per_minute is some(items) {
    @readings.append(read_stage(name, steadily(items, @minutes), step: 60))
  }
}

fn Tree.report(self, is_reversed: Bool, max_work: Size) -> Report {
  stages = if is_reversed { @stages.reversed() } else { @stages }
  Pipeline(stages, @connections).reconcile(@readings, max_work)
}

// Each relay has nine subscribers. Unless it's sound, only the first is read, and the last gets
// half.
fn relays(count: Int, minutes: Int, is_sound: Bool = false) -> Tree {
  var tree = Tree { minutes }
  for i in 0..count {
    tree.add(
      "s{i}",
      if i > 0 { "s{i - 1}" } else { none },
      if i == 0 or is_sound { 60_000 } else { none },
    )
    for k in 0..9 {
      tree.add("s{i}.{k}", "s{i}", if i == count - 1 and not is_sound { 30_000 } else { 60_000 })
    }
  }

  tree
}

test "a loss at the end of a chain of broadcasts is reported in either order of the stages" {
  set_time_limit(120s)
  report = relays(8, 1440).report(each(false, true), each(0, default_max_work))
  expect not report.findings.is_empty()
  expect report.findings.all(
    each => each.fault is :loss and each.places.has(:connection("s6", "s7"))
  )
  expect 5_397_750 <= report.total_lost <= 43_200_000
}

test "a subscriber beside a split among broadcasts of different sizes still counts" {
  var tree = Tree {}
  tree.add("root", none, 120_000)
  tree.add("archive", "root", 60_000)
  tree.add("router", "root", none)
  tree.stages[2].fan_out = :split
  for size in [20, 21] {
    tree.add("{size}", "router", none)
    for k in 0..size { tree.add("{size}.{k}", "{size}", 60_000) }
  }

  // An item has about 22 copies, and 60,000 are missing.
  expect 2000 <= tree.report(each(false, true), 0).total_lost <= 60_000
}

// The regions have 20, 21, … subscribers, who get 60,000 each, but the first of the last gets
// `last`.
fn regions(count: Int, fan_out: FanOut, are_read: Bool, last: Int = 60_000) -> Tree {
  var tree = Tree {}
  tree.add("root", none, if fan_out is :split { 60_000 * count } else { 60_000 })
  tree.stages[0].fan_out = fan_out
  for i in 0..count {
    tree.add("r{i}", "root", if are_read { 60_000 } else { none })
    for k in 0..20 + i {
      tree.add("r{i}.{k}", "r{i}", if i == count - 1 and k == 0 { last } else { 60_000 })
    }
  }

  tree
}

test "an ordinary tree of broadcasts isn't refused for its ratios" {
  set_time_limit(120s)
  tree =
    each(regions(12, :broadcast, true), relays(13, 1, is_sound: true), regions(22, :split, true))
  expect tree.report(each(false, true), each(0, default_max_work)).findings.is_empty()
}

test "a loss in a large tree of broadcasts is one finding, in its connection" {
  set_time_limit(120s)
  (count, fan_out) = each((12, FanOut.broadcast), (22, FanOut.split))
  report =
    regions(count, fan_out, true, last: 10_000).report(each(false, true), each(0, default_max_work))
  expect findings(report) == ["loss 49500..50500 at r{count - 1} -> r{count - 1}.0 in 0..60"]
}

test "the whole of a split among many broadcasts is tested, even if they aren't read" {
  is_reversed = each(false, true)
  expect regions(22, :split, false).report(is_reversed, 0).findings.is_empty()

  // The buffers hold 902,000 copies, if each region's items are taken to have 41.
  var tree = regions(22, :split, false)
  (fault, factor) = each((Fault.loss, 0), (Fault.duplication, 2))
  for edit reading in tree.readings {
    if reading.counter.stage().starts_with("r3.") { reading.value *= factor }
  }

  [finding] = tree.report(is_reversed, 0).findings else panic("only the whole can show it")
  expect finding.fault == fault and finding.at_least == 38_000 and finding.at_most is not none
}

// Stage `from` broadcasts to `width` unread stages, which merge again at `to`.
fn Tree.add_diamond(edit self, from: Text, to: Text, width: Int) {
  for k in 0..width {
    @add("{from}/{k}", from, none)
    @connections.push(connection("{from}/{k}", to, 500))
  }
}

fn diamonds(count: Int) -> Tree {
  var tree = Tree {}
  for i in 0..=count {
    tree.add("{i}", none, 1 << i)
    if i < count { tree.add_diamond("{i}", "{i + 1}", 2) }
  }

  tree
}

test "an item may become 2^40 copies, but no more" {
  is_reversed = each(false, true)
  expect diamonds(40).report(is_reversed, 0).findings.is_empty()
  expect diamonds(41).report(is_reversed, 0) fails :ratios_too_large
}

// A connection at a merge or a split may have findings too.
fn faults_of_whole(tree: Tree, is_reversed: Bool) -> List<Fault> {
  found = tree.report(is_reversed, 0).findings
  wholes = found.filter(
    each => tree.connections.all(link => each.places.has(:connection(link.from, link.to)))
  )
  expect found.all(each => wholes.any(whole => whole.fault == each.fault))
  wholes.map(each => each.fault)
}

test "a split among broadcasts whose branches merge again is tested as a whole" {
  (items, faults) = each<(Int, List<Fault>)>((60_000, []), (0, [:loss]), (120_000, [:duplication]))
  var tree = Tree {}
  sizes = [2, 3, 5, 7, 11, 13, 17, 19, 23, 29, 31, 37]
  tree.add("root", none, 60_000 * sizes.size)
  tree.stages[0].fan_out = :split
  for size in sizes {
    tree.add("r{size}", "root", none)
    tree.add("z{size}", none, size * if size == 7 { items } else { 60_000 })
    tree.add_diamond("r{size}", "z{size}", size)
  }

  expect faults_of_whole(tree, each(false, true)) == faults
}

test "splits and merges may link many broadcasts, though no item passes two of them" {
  // Each source splits between its own sink, and a broadcast that the next sink gets twice.
  (last, faults) = each<(Int, List<Fault>)>((2, []), (1000, [:duplication]))
  var tree = Tree {}
  for i in 0..50 {
    tree.add("source {i}", none, 120_000)
    tree.stages[tree.stages.size - 1].fan_out = :split
    tree.add("sink {i}", "source {i}", if i == 0 { 60_000 } else { 180_000 })
    tree.add("copier {i}", "source {i}", none)
    tree.add_diamond("copier {i}", "sink {i + 1}", 2)
  }

  tree.add("sink 50", none, 60_000 * last)
  expect faults_of_whole(tree, each(false, true)) == faults
}

fn Tree.shuffled(self, edit rng: Rng) -> Report {
  var stages = @stages, connections = @connections
  rng.shuffle(edit stages)
  rng.shuffle(edit connections)
  Pipeline(stages, connections).reconcile(@readings, max_work: 0)
}

test "in a tree of unread broadcasts, every subscriber counts alike, in any order" (
  seed: u32,
  fault: Fault,
) {
  // Most stages hang from a recent one, so the tree is deep. One connection is out by half.
  var rng = random.new(seed), tree = Tree {}
  count = 2 + rng.below(80)
  feeders = List.filled_by(count, i => max(i - 1 - rng.below(8), 0))
  faulty = 1 + rng.below(count - 1)

  // For each stage, the last stages that it leads to.
  var reached = List.filled(count, List<Int>())
  for i in reverse 0..count {
    if reached[i].is_empty() { reached[i].push(i) }
    if i > 0 { reached[feeders[i]].extend(copy reached[i]) }
  }

  tree.add("0", none, 60_000_000)
  for i in 1..count {
    change = if not reached[faulty].has(i) { 0 } else if fault is :loss { -1 } else { 1 }
    tree.add(
      "{i}",
      "{feeders[i]}",
      if feeders.has(i) { none } else { 60_000_000 + 30_000_000 * change },
    )
  }

  // An item counts as all of its copies, in a buffer too.
  excess = 30_000_000 * reached[faulty].size - reached[1..].sum(each => 500 * each.size)
  report = tree.shuffled(edit rng)
  expect total(report, fault) >= excess.ceil_div(reached[0].size)
  expect report.findings.all(
    each => each.fault == fault and each.places.has(:connection("{feeders[faulty]}", "{faulty}"))
  )
}

// Each stage splits or broadcasts, to later ones and to up to `most_subscribers` of its own. With
// `has_merges`, a stage may have several feeders, or none. Each is read one time in `rarity`, but
// the first and last always are. One connection has the fault, if there is one, in half its items.
fn draw_tree(
  edit rng: Rng,
  count: Int,
  most_subscribers: Int,
  has_merges: Bool,
  rarity: Int,
  fault: Fault?,
  firsts: Int = 1,
) -> Tree {
  var tree = Tree {}
  for i in 0..count {
    tree.stages.push(Stage {
      ..stage("{i}"),
      fan_out: if rng.below(3) == 0 { :split } else { :broadcast },
    })

    feeders = List.filled_by(
      if i < firsts { 0 } else if has_merges { rng.below(3) } else { 1 },
      _ => rng.below(i),
    )
    for from in Set.of(feeders) { tree.connections.push(connection("{from}", "{i}", 500)) }
    for k in 0..1 + rng.below(most_subscribers) {
      tree.stages.push(stage("{i}.{k}"))
      tree.connections.push(connection("{i}", "{i}.{k}", 500))
    }
  }

  faulty = tree.connections[rng.below(tree.connections.size)]
  leaving = tree.connections.group_by(link => link.from)
  var arrived = Map<Text, Int>()
  for each in tree.stages {
    items = arrived.get(each.name) else (1 << 32)
    links = leaving.get(each.name) else []
    if links.is_empty() or not arrived.has(each.name) or rng.below(rarity) == 0 {
      tree.readings.append(read_stage(each.name, [0, items], step: 60))
    }

    for k, link in links {
      sent = if each.fan_out is :split { (items + k) / links.size } else { items }
      change = if link != faulty or fault is none { 0 } else if fault == :loss { -1 } else { 1 }
      arrived.get_or_insert(link.to, 0) += sent + change * (sent / 2)
    }
  }

  tree
}

fn check_orders(seed: Int, fault: Fault) {
  var rng = random.new(seed)
  (count, has_merges, rarity) = (2 + rng.below(9), rng.below(2) == 0, 1 + rng.below(10))
  tree = draw_tree(edit rng, count, 4, has_merges, rarity, fault)
  first = total(tree.report(false, 0), fault)
  for _ in 0..3 {
    report = tree.shuffled(edit rng)
    expect report.findings.all(each => each.fault == fault)
    expect (total(report, fault) > 0) == (first > 0)
  }
}

test "with splits and merges too, the order doesn't decide whether a fault is reported" (
  seed: u32,
  fault: Fault,
) {
  check_orders(seed, fault)
}

test "nor does it where two broadcasts' routes meet, so that only one can cancel" {
  check_orders(each(23_658, 25_118), :loss)
}

test "a pipeline whose ratios are all 1 to 1 gets a report, and is tested as a whole" (seed: u32) {
  set_time_limit(120s)
  var rng = random.new(seed)
  (firsts, has_merges, rarity) = (1 + rng.below(40), rng.below(2) == 0, 1 + rng.below(20))
  var tree = draw_tree(edit rng, firsts + rng.below(15), 50, has_merges, rarity, none, firsts)

  // A root splits among those first stages.
  tree.add("root", none, firsts << 32)
  tree.stages[tree.stages.size - 1].fan_out = :split
  for i in 0..firsts { tree.connections.push(connection("root", "{i}", 500)) }

  // These are loops for retries, which no item took.
  for each in tree.stages {
    if each.fan_out is :split
        and not each.name.has('.')
        and rng.below(4) == 0
        and tree.connections.any(link => link.to == each.name) {
      tree.connections.push(connection(each.name, each.name, 500))
    }
  }

  expect tree.shuffled(edit rng).findings.is_empty()

  // Only the ends are read, and either nothing came in or nothing left.
  (fed, feeding) =
    (Set.of(tree.connections.map(link => link.to)), Set.of(tree.connections.map(link => link.from)))
  for fault in Fault.all {
    tree.readings = tree.stages.flat_map(each => {
      (is_first, is_last) = (not fed.has(each.name), not feeding.has(each.name))
      items = if is_first == (fault is :loss) { 1 << 50 } else { 0 }
      if is_first or is_last { read_stage(each.name, [0, items], step: 60) } else { [] }
    })

    expect total(tree.shuffled(edit rng), fault) > 0
  }
}
