// Checks the top rates in a description, and gives each to its counter's series.

import ./allowances { Rate }
import ./balance { is_possible }
import ./description { Counter, TopRate }
import ./layout { Layout }
import ./problem { Problem }
import ./report { Advice }
import ./series { Series, agrees, bounds_hold, keeps }
import ./story { Story }

pub fn check_rates(layout: Layout, rates: [TopRate]) fails Problem {
  var rated = Set<Counter>()
  for rate in rates {
    counter = rate.counter
    if layout.position_of(counter) is none { fail :unknown_counter(counter) }
    if not rated.add(counter) { fail :repeated_rate(counter) }
    if rate.items < 1 or rate.per <= 0s or rate.burst < 0 { fail :invalid_rate(counter) }
  }
}

// The rates have to have been checked.
pub fn apply_rates(edit all_series: List<Series>, layout: Layout, rates: [TopRate]) {
  proved require all_series.size == layout.counters.size,
    every series in all_series { series.rate is none }

  claim all_series.size == layout.counters.size and are_rated_by(all_series, layout, rates)
  claim every c, series in all_series { series.points == (old all_series)[c].points }

  for top in rates {
    position = layout.position_of(top.counter) else panic("the pipeline has the counter")
    all_series[position].limit_to(Rate { items: top.items, per: top.per, burst: top.burst })
  }
}

// Whether each rate that's used was given for that counter.
pub spec fn are_rated_by(all_series: [Series], layout: Layout, rates: [TopRate]) -> Bool {
  every c, series in all_series {
    if series.rate is some(rate) {
      c < layout.counters.size
        and any top in rates { top.counter == layout.counters[c] and is_same(top, rate) }
    }
  }
}

spec fn is_same(top: TopRate, rate: Rate) -> Bool {
  top.items == rate.items and top.per == rate.per and top.burst == rate.burst
}

// Whether each rate that's advised as too low is one that isn't used.
pub spec fn is_heeded(advice: [Advice], layout: Layout, all_series: [Series]) -> Bool {
  every each in advice {
    if each.reason is :rate_too_low(_, _) {
      every c, series in all_series {
        if layout.counters.get(c) == each.counter { series.rate is none }
      }
    }
  }
}

pub proof fn kept_rates_bound_the_traffic(
  story: Story,
  layout: Layout,
  all_series: [Series],
  rates: [TopRate],
  advice: [Advice],
) {
  require all_series.size == layout.counters.size, are_rated_by(all_series, layout, rates)
  require every c, series in all_series { agrees(series.points, story.history(layout.counters[c])) }
  require story.keeps_rates(rates, advice), is_heeded(advice, layout, all_series)

  claim is_possible(layout.traffic(story), all_series, story.period)

  prove every c, series in all_series {
    series.during(story.period).allows(story.items(layout.counters[c]))
  } by {
    bounds_hold(series, story.history(layout.counters[c]), story.period)
  }
}
