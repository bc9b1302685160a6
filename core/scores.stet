// A row of scores that start at zero. It can add to all of them up to a position, and find the last
// one that's high enough, each in logarithmic time.

// This is a segment tree. A leaf holds what was added up to its position, so a score is the sum of
// the leaves from its own to the last. Span 1 is the root, and span n's halves are 2n and 2n + 1.
pub type Scores { leaf_count: Size, spans: List<Span> }

// `best` is the highest score in the span, counting only the span's own leaves.
data Span { sum: i128 = 0, best: i128 = 0 }

pub fn Scores.new(size: Size) -> Scores {
  var leaf_count = 1
  while leaf_count < size { leaf_count *= 2 }
  Scores { leaf_count, spans: List.filled(2 * leaf_count, Span {}) }
}

// Adds to the scores from the first up to and including the one at `position`.
pub fn Scores.add_up_to(edit self, position: Size, amount: i128) {
  var span = @leaf_count + position
  sum = @spans[span].sum + amount
  @spans[span] = Span { sum, best: sum }
  while span > 1 {
    span /= 2
    @spans[span] = joined(@spans[2 * span], @spans[2 * span + 1])
  }
}

// The same, but no score may be asked for until `catch_up` has covered the position. That's faster
// for many positions that are close together.
pub fn Scores.add_later(edit self, position: Size, amount: i128) {
  edit leaf = @spans[@leaf_count + position]
  leaf.sum += amount
  leaf.best = leaf.sum
}

pub fn Scores.catch_up(edit self, first: Size, last: Size) {
  var low = @leaf_count + first, high = @leaf_count + last
  while low > 1 {
    (low, high) = (low / 2, high / 2)
    for span in low..=high {
      @spans[span] = joined(@spans[2 * span], @spans[2 * span + 1])
    }
  }
}

fn joined(left: Span, right: Span) -> Span {
  Span { sum: left.sum + right.sum, best: max(left.best + right.sum, right.best) }
}

// Takes back what was added up to exactly this position, which leaves the later scores as they are.
pub fn Scores.forget(edit self, position: Size) {
  @add_up_to(position, -@spans[@leaf_count + position].sum)
}

pub fn Scores.get(self, position: Size) -> i128 {
  var span = @leaf_count + position
  var score = @spans[span].sum
  while span > 1 {
    if span % 2 == 0 { score += @spans[span + 1].sum }
    span /= 2
  }

  score
}

// The last position whose score is above `threshold`, which can't be negative.
pub fn Scores.last_above(self, threshold: i128) -> Size? {
  require threshold >= 0

  if @spans[1].best <= threshold { return none }
  @last_within(1, 0, threshold)
}

// The same, among the positions before `end`.
pub fn Scores.last_above_before(self, threshold: i128, end: Size) -> Size? {
  var span = @leaf_count + end, later = @get(end)
  while span > 1 {
    if span % 2 == 1 {
      left = @spans[span - 1]
      if later + left.best > threshold { return @last_within(span - 1, later, threshold) }
      later += left.sum
    }

    span /= 2
  }

  none
}

// The span has to have such a position. `after` is the sum of the leaves that come after it.
fn Scores.last_within(self, top: Size, after: i128, threshold: i128) -> Size {
  var span = top, later = after
  while span < @leaf_count {
    right = @spans[2 * span + 1]
    if later + right.best > threshold {
      span = 2 * span + 1
    } else {
      later += right.sum
      span = 2 * span
    }
  }

  span - @leaf_count
}
