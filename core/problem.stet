// The reasons why a description or its readings can be refused.

import ./description { Counter, Place }

pub type Problem =
  | repeated_place(Place)
  | unknown_stage(Text)
  | negative_buffer(Place)
  | invalid_ratio(Text)
  | buffer_below_batch(Text, Int)
  | loop_without_entry(Text)
  | loop_without_exit(Text)
  | unknown_counter(Counter)
  | repeated_rate(Counter)
  | invalid_rate(Counter)
  | negative_reading(Counter, Moment)
  | conflicting_readings(Counter, Moment)
  | total_too_large(Counter)
  | ratios_too_large

pub Problem is Shown {
  fn text(self) -> Text {
    match self {
      :repeated_place(place) => "{place} is described twice"
      :unknown_stage(name) => "a connection names {name}, which isn't a stage"
      :negative_buffer(place) => "the buffer limit of {place} is negative"
      :invalid_ratio(stage) => "both sides of the ratio of {stage} have to be from 1 to 2^40"
      :buffer_below_batch(stage, least) =>
        "{stage} needs a buffer of at least {least} to fill a batch"
      :loop_without_entry(stage) =>
        "{stage} is on a loop that nothing feeds, so add a stage before it"
      :loop_without_exit(stage) => "{stage} is on a loop with no way out, so add a stage after it"
      :unknown_counter(counter) => "the pipeline has no counter {counter}"
      :repeated_rate(counter) => "{counter} has two top rates"
      :invalid_rate(counter) =>
        "the top rate of {counter} needs 1 item or more, a positive time and a burst of 0 or more"
      :negative_reading(counter, at) => "the reading of {counter} at {at} is negative"
      :conflicting_readings(counter, at) => "{counter} has two different values at {at}"
      :total_too_large(counter) => "the traffic of {counter} adds up to 2^63 or more"
      :ratios_too_large => "the ratios of connected stages multiply up to more than 2^40"
    }
  }
}
