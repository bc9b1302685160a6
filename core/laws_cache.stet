// Lets the lanes at a wide merge be searched without reading their tail's counters again for each.

part of laws

// Using the cache costs about as much as searching two counters does.
const fewest_cached = 3

// What has been worked out for the latest tail's counted terms. Lanes with the same ones come one
// after another, and keeping this for every tail could take far more memory than the readings do.
pub type TailCache {
  // The first and last readings of all.
  ends: List<Moment>,
  terms: List<Term> = [],
  flow: CommonFlow? = none,
  sum: CounterSum? = none,
}

pub fn TailCache.new(all_series: [Series]) -> TailCache {
  moments = all_series
    .flat_map(series => series.points.first_items(1) + series.points.last_items(1))
    .map(point => point.at)
    .sorted()
  TailCache { ends: moments.first_items(1) + moments.last_items(1) }
}

// The same law in the form that's fastest to search, or none if it's seen at once to show nothing.
pub fn TailCache.prepare(edit self, law: Law, all_series: [Series]) -> Law? {
  if law.has_way_out(all_series) { return none }
  link = law.link else return law
  (own, crossed, terms) = (law.own, link.crossed, link.tail.counted)
  if terms.size < fewest_cached { return Law.of(law.balance()) }

  if terms != @terms {
    @terms = terms
    @flow = CommonFlow.of(terms, all_series, reading_moments(terms, all_series, @ends))
    @sum = none
  }

  if @flow is some(flow) {
    moments = reading_moments(own.terms + crossed, all_series)
    if flow.holds_with(own, crossed, all_series, moments) { return none }
  }

  // A sum can't be searched with top rates, and has to have an outflow.
  has_rates = (own.terms + terms).any(term => all_series[term.counter].rate is not none)
  if has_rates or terms.all(term => term.factor > 0) { return Law.of(law.balance()) }

  if @sum is none { @sum = CounterSum.of(terms, all_series) }
  Law { own, link: Link { ..link, sum: @sum?.without(crossed, all_series) } }
}
