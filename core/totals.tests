import ./samples { seconds }

fn contribution(items: i128, nodes: [Size], from: Int, to: Int) -> Contribution {
  Contribution { spots: nodes.map(node => Spot { node }), period: seconds(from, to), items }
}

test "contributions add up unless they overlap in both place and time" {
  first = contribution(5, [0, 1], 0, 10)
  expect total_of([first, contribution(7, [2], 0, 10)]) == 12
  expect total_of([first, contribution(7, [1], 10, 20)]) == 12
  expect total_of([first, contribution(7, [1, 2], 9, 20)]) == 7
}

test "a contribution that's skipped keeps no other out" {
  expect total_of([
    contribution(3, [2], 0, 10),
    contribution(5, [1, 2], 0, 10),
    contribution(7, [0, 1], 0, 10),
  ]) == 10
}

test "the earlier of two equal contributions is taken" {
  expect total_of([
    contribution(5, [0], 5, 15),
    contribution(5, [0], 0, 10),
    contribution(1, [0], 10, 20),
  ]) == 6
}

test "contributions that follow each other are taken in place of a long one, with any elsewhere" {
  in_turn = [contribution(4, [0], 0, 10), contribution(4, [0], 10, 20), contribution(1, [1], 5, 15)]
  expect total_of(in_turn + [contribution(7, [0], 0, 20)]) == 9
  expect total_of(in_turn + [contribution(9, [0], 0, 20)]) == 10
}

data Drawn { items: u8, nodes: List<u8>, from: u8, length: u8 }

fn contributions_of(drawn: [Drawn]) -> List<Contribution> {
  drawn.map(each => {
    from = Int(each.from % 16)
    nodes = Set.of(each.nodes.map(node => Size(node % 8))).keys()
    contribution(1 + each.items % 8, nodes, from, from + 1 + each.length % 6)
  })
}

// Tries every choice.
fn most_in_turn(contributions: [Contribution]) -> i128 {
  [first, ..] = contributions else return 0
  rest = contributions[1..]
  others = rest.filter(each => not each.period.overlaps(first.period))
  max(most_in_turn(rest), first.items + most_in_turn(others))
}

test "the total is at least the sum of any contributions whose periods don't overlap" (
  drawn: List<Drawn>,
) {
  contributions = contributions_of(drawn.first_items(12))
  expect total_of(contributions) >= most_in_turn(contributions)
}

// Marks each second of each node.
fn taken_by_marking(in_order: [Contribution]) -> i128 {
  var marked = Set<(Spot, Int)>(), total: i128 = 0
  for each in in_order {
    var wanted = Set<(Spot, Int)>()
    for second in each.period.from.seconds()..each.period.to.seconds() {
      wanted.extend(each.spots.map(spot => (spot, second)))
    }

    if marked.has_any(wanted) { continue }
    marked.add_all(wanted)
    total += each.items
  }

  total
}

test "the total matches a plain model of both ways to take the contributions" (drawn: List<Drawn>) {
  contributions = contributions_of(drawn)
  in_order = contributions.sorted_by(each => each.period.from).sorted_by(each => -each.items)
  periods = best_in_turn(contributions)
  in_turn = in_order.filter(each => periods.has(each.period))
    + in_order.filter(each => not periods.has(each.period))
  expect total_of(contributions) == max(taken_by_marking(in_order), taken_by_marking(in_turn))
}
