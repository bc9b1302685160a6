// Routes with different ratios that part and meet again, with no counter on any of them.

import random
import reconciler { Connection, Fault, Pipeline, Ratio, Stage }
import ./helpers { connection, read, read_stage, stage }

// Stage a shares 100 items among routes that each make this many copies, and z receives `arrived`.
fn faults_with(copies: [Int], arrived: Int) -> List<Fault> {
  routes = copies.map(outputs => Stage { ..stage("{outputs}"), ratio: Ratio { outputs } })
  connections =
    routes.flat_map(route => [connection("a", route.name), connection(route.name, "z")][..])
  report = Pipeline(routes + [stage("a"), stage("z")], connections)
    .reconcile(read_stage("a", [0, 100]) + read_stage("z", [0, arrived]))
  report.findings.map(finding => finding.fault)
}

test "what no choice of routes can explain is reported, whichever is described first" {
  copies = each<List<Int>>([1, 3], [3, 1], [2, 1, 3])
  expect faults_with(copies, 99) == [Fault.loss]
  expect faults_with(copies, 100).is_empty() and faults_with(copies, 300).is_empty()
  expect faults_with(copies, 301) == [Fault.duplication]
}

// This stays whole through eight ratios, and dwarfs the buffers.
const items = 6.pow(8) * 10_000

test "a fault shows once the output is beyond what any route could make" (seed: u32) {
  var rng = random.new(seed), stages = List<Stage>(), connections = List<Connection>()
  last = 2 + rng.below(6)

  // The fewest and the most that each stage could emit, if every item passed through it.
  var fewest = List<Int>(), most = List<Int>()
  for i in 0..=last {
    feeder = rng.below(max(i, 1))
    feeders = List.filled_by(i, from => from).filter(from => {
      is_dead_end = i == last and not connections.any(link => link.from == "{from}")
      from == feeder or is_dead_end or rng.below(3) == 0
    })

    ratio = Ratio { inputs: 1 + rng.below(3), outputs: 1 + rng.below(3) }
    stages.push(Stage { ..stage("{i}", ratio.inputs), ratio })
    connections.extend(feeders.map(from => connection("{from}", "{i}")))
    fewest.push((feeders.map(from => fewest[from]).min() else items) / ratio.inputs * ratio.outputs)
    most.push((feeders.map(from => most[from]).max() else items) / ratio.inputs * ratio.outputs)
  }

  rng.shuffle(edit stages)
  rng.shuffle(edit connections)
  cases: List<(Int, List<Fault>)> = [
    (fewest[last] / 100 * 99, [:loss]),
    (fewest[last], []),
    (most[last], []),
    (most[last] / 100 * 101, [:duplication]),
  ]
  for (emitted, faults) in cases {
    readings = read(:received("0"), [0, items]) + read(:emitted("{last}"), [0, emitted])
    report = Pipeline(stages, connections).reconcile(readings)
    expect report.findings.map(finding => finding.fault) == faults
    expect not report.advice.any(each => each.reason is :hides(_))
  }
}
