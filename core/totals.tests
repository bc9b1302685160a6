import ./samples { seconds }

fn share(items: i128, nodes: [Size], from: Int, to: Int) -> Share {
  Share { spots: nodes.map(node => Spot { node }), period: seconds(from, to), items }
}

test "shares add up unless they overlap in both place and time" {
  first = share(5, [0, 1], 0, 10)
  expect total_of([first, share(7, [2], 0, 10)]) == 12
  expect total_of([first, share(7, [1], 10, 20)]) == 12
  expect total_of([first, share(7, [1, 2], 9, 20)]) == 7
}

test "a share that's skipped keeps no other out" {
  expect total_of([share(3, [2], 0, 10), share(5, [1, 2], 0, 10), share(7, [0, 1], 0, 10)]) == 10
}

test "the earlier of two equal shares is taken" {
  expect total_of([share(5, [0], 5, 15), share(5, [0], 0, 10), share(1, [0], 10, 20)]) == 6
}

test "shares that follow each other are taken in place of a long one, with any elsewhere" {
  in_turn = [share(4, [0], 0, 10), share(4, [0], 10, 20), share(1, [1], 5, 15)]
  expect total_of(in_turn + [share(7, [0], 0, 20)]) == 9
  expect total_of(in_turn + [share(9, [0], 0, 20)]) == 10
}

data Drawn { items: u8, nodes: List<u8>, from: u8, length: u8 }

fn shares_of(drawn: [Drawn]) -> List<Share> {
  drawn.map(each => {
    from = Int(each.from % 16)
    nodes = Set.of(each.nodes.map(node => Size(node % 8))).keys()
    share(1 + each.items % 8, nodes, from, from + 1 + each.length % 6)
  })
}

// Tries every choice.
fn most_in_turn(shares: [Share]) -> i128 {
  [first, ..] = shares else return 0
  rest = shares[1..]
  others = rest.filter(each => not each.period.overlaps(first.period))
  max(most_in_turn(rest), first.items + most_in_turn(others))
}

test "the total is at least the sum of any shares whose periods don't overlap" (
  drawn: List<Drawn>,
) {
  shares = shares_of(drawn.first_items(12))
  expect total_of(shares) >= most_in_turn(shares)
}

// Marks each second of each node.
fn taken_by_marking(in_order: [Share]) -> i128 {
  var marked = Set<(Spot, Int)>(), total: i128 = 0
  for each in in_order {
    var wanted = Set<(Spot, Int)>()
    for second in each.period.from.seconds()..each.period.to.seconds() {
      wanted.extend(each.spots.map(spot => (spot, second)))
    }

    if marked.has_any(wanted) { continue }
    marked.add_all(wanted)
    total += each.items
  }

  total
}

test "the total matches a plain model of both ways to take the shares" (drawn: List<Drawn>) {
  shares = shares_of(drawn)
  in_order = shares.sorted_by(each => each.period.from).sorted_by(each => -each.items)
  periods = best_in_turn(shares)
  in_turn = in_order.filter(each => periods.has(each.period))
    + in_order.filter(each => not periods.has(each.period))
  expect total_of(shares) == max(taken_by_marking(in_order), taken_by_marking(in_turn))
}
