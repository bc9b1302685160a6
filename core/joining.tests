import ./balance { Term }
import ./samples { junction, place, read_every_10s }

fn counted(count: Size) -> List<Series> { List.filled(count, read_every_10s([0, 0])) }

fn factors(joined: Balance?) -> List<(Int, Int)> {
  (joined else panic("the ratios are small")).terms.map(term => (term.counter, term.factor))
}

test "a chain's inner counters cancel, and its ratios multiply" {
  parts = [place(0, 1, 5, outputs: 3), place(1, 2, 7), place(2, 3, 1, inputs: 2)]
  expect join(parts, counted(4)) == Balance {
    terms: [Term { counter: 0, factor: 3 }, Term { counter: 3, factor: -2 }],
    capacity: 5 * 3 + 7 + 1,
    smallest: 1,
    largest: 3,
  }
}

test "an item before a broadcast is worth all of its copies" {
  parts = [place(0, 1, 0), place(1, 2, 0), place(1, 3, 0, outputs: 2), junction([2, 3], [4])]
  expect factors(join(parts, counted(5))) == [(0, 3), (4, -1)]
  expect factors(join(parts.map(part => part.reversed()), counted(5))) == [(0, -3), (4, 1)]
}

test "where routes with different ratios meet, a counter that has readings stays" {
  parts = [junction([0], [1, 2]), place(1, 3, 0), place(2, 4, 0, outputs: 2), junction([3, 4], [5])]
  kept = each(1..=4)
  var all_series = List.filled(6, read_every_10s([]))
  for counter in [0, kept, 5] { all_series[counter] = read_every_10s([0, 0]) }
  expect factors(join(parts, all_series)).map(term => term.0) == [0, kept, 5]
}

test "ratios that multiply past the limit are refused" {
  step = 1 << 20
  parts = List.filled_by(4, i => place(i, i + 1, 0, outputs: step))
  expect factors(join(parts[..2], counted(5))) == [(0, 1 << 40), (2, -1)]
  expect join(parts[..3], counted(5)) is none
  expect join(parts, counted(5)) is none
}
