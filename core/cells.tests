import ./samples { junction, place, read_every_10s }

fn cells_with(nodes: [Balance], counted: [Int]) -> List<List<Size>> {
  all_series = List.filled_by(9, i => if counted.has(i) {
    read_every_10s([0, 0])
  } else {
    read_every_10s([0])
  })

  (cells_of(nodes, all_series) else panic("the ratios are small")).map(cell => cell.nodes)
}

test "nodes merge across a counter without readings" {
  chain = [place(0, 1, 0), place(1, 2, 0), place(2, 3, 0)]
  expect cells_with(chain, [0, 1, 2, 3]) == [[0], [1], [2]]
  expect cells_with(chain, [0, 2, 3]) == [[0, 1], [2]]
  expect cells_with(chain, [3]) == [[0, 1, 2]]
}

test "nodes after the last counter are left out" {
  chain = [place(0, 1, 0), place(1, 2, 0), place(2, 3, 0)]
  expect cells_with(chain, [0, 1]) == [[0]]
  expect cells_with(chain, [0]).is_empty()
}

test "a blind node doesn't blind the node that it feeds" {
  leaky = junction([0], [1, 2])
  expect cells_with([leaky, junction([1, 3], [4])], [0, 3, 4]) == [[1]]
}

test "a broadcast is blind only if all of its branches are" {
  nodes = [place(0, 1, 0), place(1, 2, 0), place(1, 3, 0)]
  expect cells_with(nodes, [0, 2, 3]) == [[0], [1], [2]]
  expect cells_with(nodes, [0, 2]) == [[0, 1]]
  expect cells_with(nodes, [0]).is_empty()
}

test "an uncounted loop isn't a way out" {
  expect cells_with([junction([0, 2], [1]), junction([1], [2, 3])], [0, 3]) == [[0, 1]]
}
