type RowSize = Int where 1 <= it <= 20

test "the scores agree with a plain list" (
  size: RowSize,
  additions: List<(u8, i8)>,
  threshold: u8,
) {
  var scores = Scores(size), plain = List.filled(size, 0)
  for (pick, amount) in additions {
    position = Int(pick) % size
    scores.add_up_to(position, amount)
    for i in 0..=position { plain[i] += amount }

    for i, score in plain { expect scores.get(i) == score }
    expect scores.last_above(threshold) == plain.find_last_where(score => score > threshold)
    for end in 0..size {
      expect scores.last_above_before(threshold, end)
        == plain[..end].find_last_where(score => score > threshold)
    }
  }
}

test "adding later and catching up is the same as adding at once" (
  size: RowSize,
  additions: List<(u8, i8)>,
) {
  var at_once = Scores(size), later = Scores(size), first = Int(size) - 1, last = 0
  for (pick, amount) in additions {
    position = Int(pick) % size
    at_once.add_up_to(position, amount)
    later.add_later(position, amount)
    (first, last) = (min(first, position), max(last, position))
  }

  later.catch_up(first, last)
  expect later == at_once
}
