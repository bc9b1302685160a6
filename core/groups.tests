import ./samples { junction, place, read_every_10s }

// Cell 0 shares its items among the workers, which are cells 1 to `workers`. The next cell gathers
// them, and feeds one more.
fn pool(workers: Size) -> List<Balance> {
  jobs = List<Size>.filled_by(workers, i => 3 + 2 * i)
  results = List<Size>.filled_by(workers, i => 4 + 2 * i)
  var cells: List<Balance> = [junction([0], jobs)]
  for i in 0..workers { cells.push(place(jobs[i], results[i], 0)) }
  cells + [junction(results, [1]), place(1, 2, 0)]
}

test "a chain's groups are its runs, smallest first" {
  choice = choose_groups([place(0, 1, 0), place(1, 2, 0), place(2, 3, 0)], 2, _ => 1)
  expect choice.groups == [[0], [1], [2], [0, 1], [1, 2], [0, 1, 2]] and choice.is_exhaustive
}

test "single cells and whole pipelines are tested whatever the limit" {
  choice =
    choose_groups([place(0, 1, 0), place(1, 2, 0), place(2, 3, 0), place(8, 9, 0)], 0, _ => 1)
  expect choice.groups == [[0], [1], [2], [3], [0, 1, 2]] and not choice.is_exhaustive
  expect choose_groups([], 0, _ => 1) == Choice { groups: [], is_exhaustive: true }
}

test "a wide pool gets its small groups, and its band" {
  choice = choose_groups(pool(50), 200, _ => 1)
  expect not choice.is_exhaustive and choice.groups.size == 53 + 1 + 200
  expect choice.groups.has([0, 50]) and choice.groups.has([50, 51])
  expect choice.groups.has(List<Size>.filled_by(52, cell => cell))
}

test "a group's work grows with the readings at its edge, and it's left out if that's too much" {
  cells = [place(0, 1, 0), place(1, 2, 0), place(2, 3, 0)]
  all_series = [1, 100, 2, 1000].map(count => read_every_10s(List.filled(count, 0)))
  expect work_of([0, 1], cells, all_series) == 3 * 20 + 1 + 2

  choice = choose_groups(cells, 1000, group => work_of(group, cells, all_series))
  expect choice.groups == [[0], [1], [2], [0, 1], [0, 1, 2]] and not choice.is_exhaustive
}

type Cell = Int where 0 <= it < 6

fn linked_cells(links: [(Cell, Cell)]) -> List<Balance> {
  var inflows = List.filled(6, List<Size>()), outflows = List.filled(6, List<Size>())
  for counter, (from, to) in links {
    outflows[from].push(counter)
    inflows[to].push(counter)
  }

  List.filled_by(6, cell => junction(inflows[cell], outflows[cell]))
}

// Whether every way of cutting the group in two cuts a link.
fn is_connected(group: [Size], links: [(Cell, Cell)]) -> Bool {
  for cut in 1..(1 << group.size) - 1 {
    var sides = Map<Int, Int>()
    for i, cell in group { sides[cell] = (cut >> i) & 1 }
    if not links.any(((a, b)) => sides.has(a) and sides.has(b) and sides.get(a) != sides.get(b)) {
      return false
    }
  }

  true
}

test "the groups are connected, and are all of them exactly when it says so" (
  links: List<(Cell, Cell)>,
  limit: u8,
) {
  var connected = Set<Group>()
  for mask in 1..64 {
    group = List<Size>.filled_by(6, cell => cell).filter(cell => (mask >> cell) & 1 == 1)
    if is_connected(group, links) { connected.add(group) }
  }

  choice = choose_groups(linked_cells(links), limit, _ => 1)
  expect connected.has_all(Set.of(choice.groups))
    and Set.of(choice.groups).size == choice.groups.size
  expect choice.is_exhaustive == (choice.groups.size == connected.size)
  expect choice.is_exhaustive or choice.groups.size > limit
}

// A group that's known already is free, so the budget only limits bands that each bring a new one.
test "every run of tiers has a group that reaches from its first tier to its last" (
  links: List<(Cell, Cell)>,
) {
  between = Links.between(linked_cells(links))
  tiers = between.tiers()
  expect tiers.flat_map(tier => tier).sorted() == [0, 1, 2, 3, 4, 5]
  for last in 0..tiers.size {
    for first in 0..last {
      expect between.connected_parts(tiers[first..=last].flat_map(tier => tier)).any(group => {
        group.any(cell => tiers[first].has(cell)) and group.any(cell => tiers[last].has(cell))
      })
    }
  }
}
