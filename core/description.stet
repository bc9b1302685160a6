// The words in which a user describes a pipeline and its readings.

// A stage emits `outputs` items for every `inputs` items that it receives and doesn't discard.
pub data Ratio { inputs: Int = 1, outputs: Int = 1 }

// With `:split`, each emitted item takes one of the stage's connections. With `:broadcast`, it's
// counted as emitted once, and each connection gets a copy.
pub type FanOut = split | broadcast

pub data Stage {
  name: Text,

  // The most items that it ever holds, counted as it received them. That includes a batch that
  // isn't full yet, and an item whose copies haven't all been emitted.
  buffer: Int,
  ratio: Ratio = Ratio {},
  fan_out: FanOut = :split,

  // Unless this is false, a stage with no `:discarded` readings may have discarded any amount.
  may_discard: Bool = true,
}

// `buffer` is the most items that are ever on their way, such as in a queue.
pub data Connection { from: Text, to: Text, buffer: Int }

// A stage's counters, by its name. `:sent` and `:delivered` count one connection's traffic at its
// start and at its end, and are only needed to tell apart connections that fork or merge.
pub type Counter =
  | received(Text)
  | emitted(Text)
  | discarded(Text)
  | sent(Text, Text)
  | delivered(Text, Text)

// Set `restarted` if the counter began again from zero since its previous reading. A value that
// falls is taken as a restart even without it. Either way, its stage's other counters may have
// restarted with it, except those that the pipeline describes as `outlasting`.
pub data Reading { counter: Counter, at: Moment, value: Int, restarted: Bool = false }

// A promise that no period has more traffic at the counter than its allowance, restarts or not.
// That's `burst`, plus what `items` in each `per` comes to in that time, rounded up. A counter
// that's updated in lumps needs a burst.
pub data TopRate { counter: Counter, items: Int, per: Duration, burst: Int = 0 }

// A stage's `:exit` lies between its `:emitted` and `:sent` counters, and its `:entry` between its
// `:delivered` and `:received` ones. Either goes without saying in a finding that has all of its
// connections, and is named in one that has only some of them, or none.
pub type Place = stage(Text) | connection(Text, Text) | entry(Text) | exit(Text)

// A broadcast has an exit for each connection, and `branch` is the stage that it leads to.
pub data Site { place: Place, branch: Text? = none }

// The name of the stage that keeps the counter.
pub fn Counter.stage(self) -> Str {
  match self {
    :received(stage) | :emitted(stage) | :discarded(stage) => stage
    :sent(stage, _) | :delivered(_, stage) => stage
  }
}

// Whether it counts all of a stage's traffic, and not one connection's.
pub fn Counter.is_of_stage(self) -> Bool { self is :received(_) | :emitted(_) | :discarded(_) }

pub Counter is Shown {
  fn text(self) -> Text {
    match self {
      :received(stage) => "received({stage})"
      :emitted(stage) => "emitted({stage})"
      :discarded(stage) => "discarded({stage})"
      :sent(from, to) => "sent({from} -> {to})"
      :delivered(from, to) => "delivered({from} -> {to})"
    }
  }
}

pub Place is Shown {
  fn text(self) -> Text {
    match self {
      :stage(name) => name
      :connection(from, to) => "{from} -> {to}"
      :entry(stage) => "the entry of {stage}"
      :exit(stage) => "the exit of {stage}"
    }
  }
}
