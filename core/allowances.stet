// How much traffic a counter's top rate allows in a length of time.

pub data Rate { items: Int, per: Duration, burst: Int } where items >= 1, per > 0s, burst >= 0

// An i128 has room for the fastest rate over the longest time.
pub fn Rate.allowance(self, time: Duration) -> i128 {
  if time <= 0s { return 0 }
  @burst + (i128(@items) * time.micros() + @per.micros() - 1) / @per.micros()
}
