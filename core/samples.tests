// Shorthand for the tests of this folder, in which time is counted in seconds.

import ./allowances { Rate }
import ./balance { Balance, Term, Worth }
import ./incidents { Incident, incident_in }
import ./laws { Law }
import ./periods { short_periods }
import ./series { Period, Sample, Series }

pub fn seconds(from: Int, to: Int) -> Period {
  Period { from: Moment.from_seconds(from), to: Moment.from_seconds(to) }
}

// A counter's readings, as pairs of a second and a value.
pub fn read_at(pairs: [(Int, Int)]) -> Series {
  samples = pairs.map(((second, value)) => Sample { at: Moment.from_seconds(second), value })
  Series.of(samples) else panic("the total is small")
}

// A counter that was read at 0 s, 10 s, 20 s and so on.
pub fn read_every_10s(values: [Int]) -> Series {
  read_at(List.filled_by(values.size, i => (10 * i, values[i])))
}

// The same readings, with a top rate.
pub fn rated(take series: Series, items: Int, per: Duration = 1s, burst: Int = 0) -> Series {
  series.limit_to(Rate { items, per, burst })
  series
}

// A counter that passes 100 items every 10 s, less these amounts.
pub fn passing(losses: [Int]) -> Series {
  read_every_10s(List.filled_by(losses.size + 1, i => 100 * i - losses[..i].sum()))
}

// A place that's entered by one counter and left by another, and turns `inputs` into `outputs`.
pub fn place(
  inflow: Size,
  outflow: Size,
  buffer: Int,
  inputs: Worth = 1,
  outputs: Worth = 1,
) -> Balance {
  Balance {
    terms: [Term { counter: inflow, factor: outputs }, Term { counter: outflow, factor: -inputs }],
    capacity: buffer * outputs,
    smallest: min(inputs, outputs),
    largest: max(inputs, outputs),
  }
}

// A place that items enter and leave unchanged, by any number of counters.
pub fn junction(inflows: [Size], outflows: [Size]) -> Balance {
  terms = inflows.map(counter => Term { counter, factor: 1 })
    + outflows.map(counter => Term { counter, factor: -1 })
  Balance { terms, capacity: 0 }
}

pub fn law_of(balance: Balance) -> Frozen<Law> { Frozen.of(Law.of(balance)) }

pub fn incidents_of(balance: Balance, all_series: [Series], subject: Size = 0) -> List<Incident> {
  law = law_of(balance)
  short_periods(balance, all_series).grown
    .map(period => incident_in(period, subject, law, all_series))
}
