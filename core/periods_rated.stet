// Keeps the search's scores up to date for a counter with a top rate. Its bound for a part of a
// step changes at every moment, and not just at its own readings.

part of periods

type RatedTerm {
  factor: Int,
  series: read Series,
  rate: Rate,

  // The step that the end is in, and the first start inside that step. Periods from there on have
  // none of its readings, and so don't use the rate.
  step: Size = 0,
  inside: Size = 0,

  // What that step has added to the starts inside it, and to those before. The first is none for an
  // outflow that has no upper limit there.
  unrated: i128?,
  tail: i128 = 0,

  // If it's an outflow whose upper bound can be too large to hold, the first start for which it
  // isn't.
  first_fitting: Size?,
}

fn rated_terms(terms: [Term], readings: [Series], moments: [Moment]) -> List<RatedTerm> {
  var rated = List<RatedTerm>()
  for Term { counter, factor } in terms {
    rate = readings[counter].rate else continue
    whole = Period { from: moments[0], to: moments[moments.size - 1] }
    may_not_fit = factor < 0 and readings[counter].during(whole).at_most is none
    rated.push(RatedTerm {
      factor,
      series: readings[counter],
      rate,
      unrated: if factor < 0 { none } else { 0 },
      first_fitting: if may_not_fit { 0 } else { none },
    })
  }

  rated
}

// The least that it adds for a part of its step, at either end of that step.
fn RatedTerm.amount(self, part: Duration) -> i128 {
  if @factor > 0 {
    return i128(@factor) * @series.least_in_step(@rate, @step, part)
  }

  // A start whose bound doesn't fit is ruled out, so its score doesn't matter.
  i128(@factor) * (Count.of(@series.most_in_step(@rate, @step, part)) else 0)
}

// Moves each term on to `end`. Returns the first start from which a period would have an outflow
// with no upper limit, for want of a reading.
fn Search.follow(edit self, edit terms: List<RatedTerm>, end: Size) -> Size {
  now = @moments[end]
  var too_late = end
  for edit term in terms {
    if term.step > 0 {
      tail = term.amount(now - @moments[term.inside - 1])
      if tail != term.tail { @scores.add_up_to(term.inside - 1, tail - term.tail) }
      term.tail = tail
    }

    if term.series.points.get(term.step)?.at == now {
      @finish_step(term, end)
      @begin_step(edit term, end)
    } else if term.unrated is none {
      too_late = min(too_late, term.inside)
    }

    if term.first_fitting is some(start) { term.first_fitting = @skip_unfitting(term, start, end) }
  }

  too_late
}

// The starts inside the step now have a reading after them, and each gets its own part of the step.
fn Search.finish_step(edit self, term: RatedTerm, end: Size) {
  var later: i128 = 0
  for start in reverse term.inside..end {
    gain = term.amount(@moments[end] - @moments[start]) - (term.unrated else 0)
    if gain != later { @scores.add_up_to(start, gain - later) }
    later = gain
  }

  if term.inside > 0 { @scores.add_up_to(term.inside - 1, -later) }
}

fn Search.begin_step(edit self, edit term: RatedTerm, end: Size) {
  term.step += 1
  term.inside = end + 1
  term.tail = 0
  if term.factor > 0 { return }

  // All of an outflow's step counts against a period that's inside it.
  term.unrated = term.series.exact_step(term.step).map(items => i128(term.factor) * items)
  amount = term.unrated else return
  next = @moments.partition_point(moment => moment < term.series.points[term.step].at)
  @scores.add_up_to(next - 1, amount)
  @scores.add_up_to(end, -amount)
}

// Rules out the starts from which an outflow's upper bound is too large to hold, and returns the
// next.
fn Search.skip_unfitting(edit self, term: RatedTerm, first: Size, end: Size) -> Size {
  var start = first
  while start < min(term.inside, end)
      and term.series.during(Period { from: @moments[start], to: @moments[end] }).at_most is none {
    // Otherwise the scores that are ruled out would go on growing, until they overflowed.
    @scores.forget(start)
    start += 1
  }

  @first_start = max(@first_start, start)
  start
}
