// How much traffic a counter's top rate allows in a length of time.

pub data Rate { items: Int, per: Duration, burst: Int } where items >= 1, per > 0s, burst >= 0

// An i128 has room for the fastest rate over the longest time.
pub inline fn Rate.allowance(self, time: Duration) -> i128 {
  claim never panics
  claim 0 <= result <= 1 << 124
  claim result
    == if time <= 0s { 0 } else { @burst + (@items * time.micros()).ceil_div(@per.micros()) }

  if time <= 0s { return 0 }

  // Dividing an i128 is slow, and is seldom needed.
  if @items.checked_mul(time.micros()) is some(amount) {
    return i128(@burst) + ((amount - 1) / @per.micros() + 1)
  }

  @burst + (i128(@items) * time.micros() + @per.micros() - 1) / @per.micros()
}

// Cutting a time in two never lowers its allowance.
pub proof fn parts_allow_as_much(rate: Rate, whole: Duration, part: Duration) {
  require 0s <= part <= whole

  claim rate.allowance(whole) <= rate.allowance(part) + rate.allowance(whole - part)

  // Each part's allowance is rounded up, so together they cover what the whole comes to.
  if 0s < part < whole {
    prove (rate.allowance(part) - rate.burst) * rate.per.micros() >= rate.items * part.micros()
    prove (rate.allowance(whole - part) - rate.burst) * rate.per.micros()
      >= rate.items * (whole - part).micros()
    prove (rate.allowance(whole) - rate.burst - 1) * rate.per.micros() < rate.items * whole.micros()
    prove rate.items * whole.micros()
      == rate.items * part.micros() + rate.items * (whole - part).micros()
  }
}

// The time between two readings in a row, and the traffic that's known to have passed in it. The
// default is for a time outside the readings.
pub data Step { length: Duration = 0s, known: Int = 0, is_exact: Bool = false } where known >= 0

// The least traffic in a part that's at either end of the step.
pub inline fn Step.least(self, rate: Rate, part: Duration) -> Int {
  Int(max(@known - rate.allowance(@length - part), 0))
}

pub inline fn Step.most(self, rate: Rate, part: Duration) -> i128 {
  if @is_exact { min(rate.allowance(part), @known) } else { rate.allowance(part) }
}
