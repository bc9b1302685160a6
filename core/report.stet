// What a reconciliation returns.

import ./description { Counter, Place }
import ./series { Period }

pub type Fault = loss | duplication

// Items that must have been lost, or duplicated, somewhere among `places` during `period`.
pub data Finding {
  fault: Fault,
  places: List<Place>,
  period: Period,

  // This is 1 or more, and holds whatever else went wrong.
  at_least: i128,

  // This is none if a counter restarted or wasn't read. It's a bound on the net amount, since no
  // counter can show a loss that a duplication in the same places and period made up for.
  at_most: i128?,

  // The traffic during the period at each counter that the finding rests on.
  evidence: List<Traffic>,
}

// `at_most` is none if the readings set no upper limit.
pub data Traffic { counter: Counter, at_least: Int, at_most: Int? }

pub data Report {
  // These are in order of time. Findings with places and times in common may count the same items.
  findings: List<Finding>,

  // This is false if the pipeline has more connected groups than `max_groups` let it test.
  is_exhaustive: Bool,
}
