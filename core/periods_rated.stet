// Keeps the search's scores up to date for the counters with top rates. Their bounds for a part of
// a step change at every moment, and not just at their own readings.

part of periods

type RatedTerm {
  factor: Int,
  series: read Series,
  rate: Rate,

  // The step that the end is in, and the reading that will finish it.
  step: Step = Step {},
  number: Size = 0,
  until: Moment?,

  // The first start inside that step. Periods from there have no reading, and don't use the rate.
  inside: Size = 0,

  // What the step has added to the starts before that.
  tail: i128 = 0,

  // For an outflow whose upper bound may be too large to hold, the first start for which it isn't.
  first_fitting: Size?,
}

fn rated_terms(terms: [Term], all_series: [Series], moments: [Moment]) -> List<RatedTerm> {
  var rated = List<RatedTerm>()
  for Term { counter, factor } in terms {
    rate = all_series[counter].rate else continue
    whole = Period { from: moments[0], to: moments[moments.size - 1] }
    may_not_fit = factor < 0 and all_series[counter].during(whole).at_most is none
    rated.push(RatedTerm {
      factor,
      series: all_series[counter],
      rate,
      until: all_series[counter].points[0].at,
      first_fitting: if may_not_fit { 0 } else { none },
    })
  }

  rated
}

// The least that it adds for a part of its step, at either end of that step.
inline fn RatedTerm.amount(self, part: Duration) -> i128 {
  if @factor > 0 { return i128(@factor) * @step.least(@rate, part) }

  // A start whose bound doesn't fit is ruled out, so its score doesn't matter.
  i128(@factor) * (Count.of(@step.most(@rate, part)) else 0)
}

// What it adds for a period inside its step. All of an outflow's step counts against that.
fn RatedTerm.unrated_amount(self) -> i128 {
  if @factor < 0 and @step.is_exact { i128(@factor) * @step.known } else { 0 }
}

fn RatedTerm.is_idle(self) -> Bool { @step.is_exact and @step.known == 0 }

// The `changes` are those of the counters that have no rates.
fn Search.try_every_end(edit self, changes: [Change], take terms: List<RatedTerm>) {
  var applied = 0
  for end in 0..@moments.size {
    while changes.get(applied) is some(change) and change.due == end {
      @apply(change)
      applied += 1
    }

    too_late = @follow(edit terms, end)
    if end > 0 {
      @try_end(end, @scores.last_above_before(@capacity, too_late))
    }
  }
}

// Moves each term on to `end`. Returns the first start from which a period would have an outflow
// with no upper limit, for want of a reading.
fn Search.follow(edit self, edit terms: List<RatedTerm>, end: Size) -> Size {
  now = @moments[end]
  @first_recent = max(end - 2 * terms.size, 0)
  var too_late = end
  for edit term in terms {
    if term.inside > 0 and not term.is_idle() {
      tail = term.amount(now - @moments[term.inside - 1])
      @add(term.inside - 1, tail - replace(edit term.tail, tail))
    }

    if term.until == now {
      if not term.is_idle() { @finish_step(term, end) }
      @begin_step(edit term, end)
    } else if term.factor < 0 and not term.step.is_exact {
      too_late = min(too_late, term.inside)
    }

    if term.first_fitting is some(start) { term.first_fitting = @skip_unfitting(term, start, end) }
  }

  @scores.catch_up(@first_recent, end)
  too_late
}

// Counters that are read about as often as each other change the same few starts at every end.
inline fn Search.add(edit self, last_start: Size, amount: i128) {
  if last_start >= @first_recent {
    @scores.add_later(last_start, amount)
  } else if amount != 0 {
    @scores.add_up_to(last_start, amount)
  }
}

// The starts inside the step now have a reading after them, and each gets its own part of the step.
fn Search.finish_step(edit self, term: RatedTerm, end: Size) {
  unrated = term.unrated_amount()
  var later: i128 = 0
  for start in reverse term.inside..end {
    gain = term.amount(@moments[end] - @moments[start]) - unrated
    @add(start, gain - later)
    later = gain
  }

  if term.inside > 0 { @add(term.inside - 1, -later) }
}

fn Search.begin_step(edit self, edit term: RatedTerm, end: Size) {
  term.number += 1
  term.step = term.series.step_at(term.number)
  term.until = term.series.points.get(term.number)?.at
  term.inside = end + 1
  term.tail = 0

  amount = term.unrated_amount()
  if amount == 0 { return }
  next = @moments.partition_point(moment => moment < @moments[end] + term.step.length)
  @scores.add_up_to(next - 1, amount)
  @add(end, -amount)
}

// Rules out the starts from which an outflow's upper bound is too large to hold. Returns the next.
fn Search.skip_unfitting(edit self, term: RatedTerm, first: Size, end: Size) -> Size {
  var start = first
  while start < min(term.inside, end)
      and term.series.during(Period { from: @moments[start], to: @moments[end] }).at_most is none {
    // Otherwise the scores that are ruled out would go on growing, until they overflowed.
    @scores.forget(start)
    start += 1
  }

  @first_start = max(@first_start, start)
  start
}
