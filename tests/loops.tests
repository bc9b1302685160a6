// Items come in only at first stages and leave only from last ones, so a loop needs both.

import reconciler { Connection, Pipeline }
import ./helpers { connection, passes, stage }

fn refusal(names: [Str], connections: [Connection]) -> Text? {
  _ = Pipeline(names.map(name => stage(name)), connections) catch problem { return "{problem}" }
  none
}

test "a retry loop on the first stage is refused, and needs a stage before it" {
  connections = [connection("a", "b"), connection("b", "a"), connection("b", "c")]
  expect refusal(["c", "a", "b"], connections)
    == "a is on a loop that nothing feeds, so add a stage before it"
}

test "a retry loop on the last stage is refused until there's a stage after it" {
  connections = [connection("a", "b"), connection("b", "b")]
  expect refusal(["a", "b"], connections)
    == "b is on a loop with no way out, so add a stage after it"

  pipeline = Pipeline([stage("a"), stage("b"), stage("c")], connections + [connection("b", "c")])
  expect pipeline.reconcile(passes("a", 100) + passes("b", 110) + passes("c", 100)).findings
    .is_empty()
}

expect refusal(["alone"], []) is none
