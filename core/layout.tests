import ./description { FanOut, Ratio }

fn stage(name: Str) -> Stage { Stage { name, buffer: 0, may_discard: false } }
fn connection(from: Str, to: Str) -> Connection { Connection { from, to, buffer: 4 } }

fn laws(layout: Layout) -> List<Text> {
  layout.nodes.map(node => {
    terms = node.balance.terms.map(term => "{term.factor} {layout.counters[term.counter]}")
    "{terms.join(", ")} within {node.balance.capacity}"
  })
}

test "a stage's law is in lowest terms, and counts discards before they're copied" {
  layout = Layout([Stage { name: "a", buffer: 5, ratio: Ratio { inputs: 4, outputs: 6 } }], [])
  expect laws(layout) == ["3 received(a), -2 emitted(a), -3 discarded(a) within 15"]
}

test "a split shares its items among its connections, and a broadcast gives each all of them" {
  fan_out = each(FanOut.all)
  layout = Layout(
    [Stage { ..stage("a"), fan_out }, stage("b"), stage("c")],
    [connection("a", "b"), connection("a", "c")],
  )
  expect laws(layout).filter(law => law.starts_with("1 emitted(a)")) == match fan_out {
    :split => ["1 emitted(a), -1 sent(a -> b), -1 sent(a -> c) within 0"]
    :broadcast => [
      "1 emitted(a), -1 sent(a -> b) within 0",
      "1 emitted(a), -1 sent(a -> c) within 0",
    ]
  }
}

test "a stage receives what all of its connections deliver" {
  layout = Layout([stage("a"), stage("b")], [connection("a", "b"), connection("b", "b")])
  expect laws(layout).has("1 delivered(a -> b), 1 delivered(b -> b), -1 received(b) within 0")
  expect laws(layout).has("1 sent(a -> b), -1 delivered(a -> b) within 4")
}

test "names have to be unique and known" {
  both = [stage("a"), stage("b")]
  expect Layout([stage("a"), stage("a")], []) fails :repeated_place(:stage("a"))
  expect Layout(both, [connection("a", "c")]) fails :unknown_stage("c")
  expect Layout(both, [connection("c", "a")]) fails :unknown_stage("c")
  expect Layout(both, [connection("a", "b"), connection("a", "b")]) fails :repeated_place(
    :connection("a", "b")
  )
}

test "buffers and ratios have to be possible" {
  expect Layout([Stage { name: "a", buffer: -1 }], []) fails :negative_buffer(:stage("a"))
  expect Layout(
    [stage("a")],
    [Connection { from: "a", to: "a", buffer: -1 }],
  ) fails :negative_buffer(:connection("a", "a"))

  bad = each(0, -1, (1 << 40) + 1)
  expect Layout([Stage { ..stage("a"), ratio: Ratio { inputs: bad } }], []) fails :invalid_ratio(
    "a"
  )
  expect Layout([Stage { ..stage("a"), ratio: Ratio { outputs: bad } }], []) fails :invalid_ratio(
    "a"
  )
}

test "a buffer has to hold an unfinished batch" {
  ratio = Ratio { inputs: 10 }
  expect Layout([Stage { name: "a", buffer: 8, ratio }], []) fails :buffer_below_batch("a", 9)
  expect Layout([Stage { name: "a", buffer: 9, ratio }], []) succeeds
}
