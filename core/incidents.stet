// Joins the incidents that the readings can't tell from one leak that went on.

import ./balance { Balance, Shortfall }
import ./periods { short_periods }
import ./series { Period, Series }

pub data Incident { period: Period, size: Shortfall }

// The search only proposes periods. Each size comes from `shortfall`, which is proved.
pub fn incidents_of(balance: Balance, readings: [Series]) -> List<Incident> {
  short_periods(balance, readings).map(period => Incident {
    period,
    size: balance.shortfall(readings, period) else panic("the search finds only short periods"),
  })
}

// The incidents have to be in order of time. No two that are left side by side can be joined.
pub fn joined(incidents: [Incident], balance: Balance, readings: [Series]) -> List<Incident> {
  var apart = List<Incident>()
  for incident in incidents {
    var latest = incident
    while apart.last() is some(last) and as_one(last, latest, balance, readings) is some(both) {
      _ = apart.pop()
      latest = both
    }

    apart.push(latest)
  }

  apart
}

// Returns none if the readings show a pause between the two, or one period would show less.
fn as_one(first: Incident, second: Incident, balance: Balance, readings: [Series]) -> Incident? {
  if first.period.gap_to(second.period) is some(gap)
      and (first.paused(gap, balance, readings) or second.paused(gap, balance, readings)) {
    return none
  }

  period = first.period.hull(second.period)
  size = try balance.shortfall(readings, period)
  if size.at_least < first.size.at_least + second.size.at_least { return none }
  Incident { period, size }
}

// Whether the upper bound for some other time is less than it would have come to at its own rate.
pub fn Incident.paused(self, time: Period, balance: Balance, readings: [Series]) -> Bool {
  most = balance.most_lost(readings, time) else return false
  is_slower(most, time.micros(), @size.at_least, @period.micros())
}

// Compares two rates exactly. An amount times a time may not fit in an i128, but a remainder does.
fn is_slower(amount: i128, time: Int, other_amount: i128, other_time: Int) -> Bool {
  require time > 0, other_time > 0

  claim never panics
  claim result == (amount * other_time < other_amount * time)

  (amount.floor_div(time), amount.floor_mod(time) * other_time)
    < (other_amount.floor_div(other_time), other_amount.floor_mod(other_time) * time)
}
