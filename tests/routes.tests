// Routes with different ratios that part and meet again, with no counter on any of them.

import reconciler { Fault, Pipeline, Ratio, Stage }
import ./helpers { connection, passed, stage }

// Stage a shares 100 items among routes that each make this many copies, and z receives `arrived`.
fn faults_with(copies: [Int], arrived: Int) -> List<Fault> {
  routes = copies.map(outputs => Stage { ..stage("{outputs}"), ratio: Ratio { outputs } })
  connections =
    routes.flat_map(route => [connection("a", route.name), connection(route.name, "z")][..])
  report = Pipeline(routes + [stage("a"), stage("z")], connections)
    .reconcile(passed("a", [0, 100]) + passed("z", [0, arrived]))
  report.findings.map(finding => finding.fault)
}

test "what no choice of routes can explain is reported, whichever is described first" {
  copies = each<List<Int>>([1, 3], [3, 1], [2, 1, 3])
  expect faults_with(copies, 99) == [Fault.loss]
  expect faults_with(copies, 100).is_empty() and faults_with(copies, 300).is_empty()
  expect faults_with(copies, 301) == [Fault.duplication]
}
