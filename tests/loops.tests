// Items come in only at first stages and leave only from last ones, so a loop needs both.

import reconciler { Connection, Pipeline }
import ./helpers { connection, stage, stage_in_a_minute }

fn refusal(names: [Text], connections: [Connection]) -> Text? {
  _ = Pipeline(names.map(name => stage(name)), connections) catch problem { return "{problem}" }
  none
}

test "a retry loop on the first stage is refused, and needs a stage before it" {
  connections = [connection("a", "b"), connection("b", "a"), connection("b", "c")]
  expect refusal(["c", "a", "b"], connections)
    == "a is on a loop that nothing feeds, so add a stage before it"
}

test "a retry loop on the last stage is refused until there's a stage after it" {
  connections = [connection("a", "b"), connection("b", "b")]
  expect refusal(["a", "b"], connections)
    == "b is on a loop with no way out, so add a stage after it"

  pipeline = Pipeline([stage("a"), stage("b"), stage("c")], connections + [connection("b", "c")])
  expect pipeline.reconcile(
    stage_in_a_minute("a", 100) + stage_in_a_minute("b", 110) + stage_in_a_minute("c", 100)
  ).findings.is_empty()
}

expect refusal(["alone"], []) is none

type Name = a | b | c | d | e

// The stages that an item can get to from this one, by one connection or more.
fn after(name: Str, connections: [Connection]) -> Set<Text> {
  var reached = Set<Text>()
  for _ in connections {
    for link in connections {
      if link.from == name or reached.has(link.from) { reached.add(link.to) }
    }
  }

  reached
}

// How many of the drawn stages no item can get to from a first stage, and how many it can't leave
// for a last one.
fn count_stranded(names: [Text], connections: [Connection]) -> Int {
  firsts = names.filter(name => not connections.any(link => link.to == name))
  lasts = names.filter(name => not connections.any(link => link.from == name))
  drawn = names[..Name.all.size]
  drawn.count(name => not firsts.any(first => first == name or after(first, connections).has(name)))
    + drawn.count(name => not lasts.any(last => last == name or after(name, connections).has(last)))
}

test "a description is refused just if a stage is off every route, and doing as told mends it" (
  links: List<(Name, Name)>,
) {
  var names = Name.all.map(each => Text(each.name))
  var connections = Set.of(links).keys().map(((from, to)) => connection(from.name, to.name))
  while refusal(names, connections) is some(problem) {
    stranded = count_stranded(names, connections)
    (named, added) = (problem.cut(' ').0, "added{names.size}")
    expect after(named, connections).has(named)
    connections.push(
      if problem.ends_with("before it") {
        connection(added, named)
      } else {
        connection(named, added)
      }
    )
    names.push(added)
    expect count_stranded(names, connections) < stranded
  }

  expect count_stranded(names, connections) == 0
}
