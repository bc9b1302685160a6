test "an allowance is the burst and what the rate comes to, rounded up, or 0 for no time" {
  rate = Rate { items: 7, per: 2s, burst: 100 }
  expect [0s, 1us, 1s, 2s, 2s + 1us].map(time => rate.allowance(time)) == [0, 101, 104, 107, 108]
}

test "the fastest rate has an allowance for the longest time" {
  most = Int.max_value()
  longest = Duration.from_seconds(most)
  expect Rate { items: most, per: 1us, burst: most }.allowance(longest)
    == i128(most) * (longest.micros() + 1)
}
