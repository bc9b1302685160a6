import ./samples { place, read_at, read_every_10s, seconds }

fn lost(balance: Balance, came: Int, went: Int) -> (i128, i128?)? {
  all_series = [read_every_10s([0, came]), read_every_10s([0, went])]
  balance.shortfall(all_series, seconds(0, 10)).map(size => (size.at_least, size.at_most))
}

test "a buffer explains a difference up to its limit, and widens the bounds both ways" {
  expect lost(place(0, 1, 10), 100, 90) is none
  expect lost(place(0, 1, 10), 100, 89) == (1, 21)
  expect lost(place(0, 1, 0), 100, 89) == (11, 11)
}

test "a period that shows no loss has an upper bound too, unless the inflow restarted" {
  came = read_every_10s([0, 100, 200, 5])
  went = read_every_10s([0, 100, 230, 235])
  expect place(0, 1, 10).most_lost([came, went], seconds(0, 10)) == 10
  expect place(0, 1, 10).most_lost([came, went], seconds(10, 20)) == -20
  expect place(0, 1, 10).most_lost([came, went], seconds(20, 30)) is none
}

test "a duplication is a loss of the reversed balance" {
  expect lost(place(0, 1, 10), 100, 150) is none
  expect lost(place(0, 1, 10).reversed(), 100, 150) == (40, 60)
  expect lost(place(0, 1, 10).reversed(), 100, 110) is none
}

test "with a ratio, the bounds cover both lost inputs and lost outputs" {
  expect lost(place(0, 1, 0, outputs: 3), 100, 300) is none
  expect lost(place(0, 1, 0, outputs: 3), 100, 270) == (10, 30)
  expect lost(place(0, 1, 0, outputs: 3), 100, 299) == (1, 1)
  expect lost(place(0, 1, 9, inputs: 10), 109, 10) is none
  expect lost(place(0, 1, 9, inputs: 10), 130, 10) == (3, 39)
}

test "an outflow that's read at other times is given the benefit of the doubt" {
  all_series = [read_at([(10, 0), (20, 100)]), read_at([(5, 0), (15, 30), (25, 70)])]
  expect place(0, 1, 0).shortfall(all_series, seconds(10, 20))
    == Shortfall { at_least: 30, at_most: 100 }
}

test "a restart of the outflow hides a loss, and one of the inflow removes its upper bound" {
  steady = read_every_10s([0, 20])
  restarted = read_every_10s([500, 50])
  expect place(1, 0, 0).shortfall([restarted, read_every_10s([0, 900])], seconds(0, 10)) is none
  expect place(0, 1, 0).shortfall([restarted, steady], seconds(0, 10))
    == Shortfall { at_least: 30, at_most: none }
}
