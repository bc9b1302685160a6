// Proves that each ledger holds in every story that fits the description.

part of ledgers

pub spec fn Ledger.net(self, story: Story) -> Int {
  @flows.sum(flow => flow.factor * story.items(flow.counter))
}

// This is `Balance.explains`, for what happened at the ledger's site.
pub spec fn Ledger.explains(self, story: Story) -> Bool {
  (lost, duplicated) = (story.faults(:loss, @site), story.faults(:duplication, @site))
  @net(story) <= @capacity + lost * @largest - duplicated * @smallest
    and @net(story) >= -@capacity + lost * @smallest - duplicated * @largest
}

// Only an entry or an exit has connections, and it has all those that meet there.
pub spec fn Ledger.has_its_connections(self, connections: [Connection]) -> Bool {
  (@connections.is_empty() or @site.place is :entry(_) | :exit(_)) and every link in connections {
    if meets(@site, link) {
      any own in @connections { own.from == link.from and own.to == link.to }
    }
  }
}

pub spec fn Ledger.follows_from(self, stages: [Stage], connections: [Connection]) -> Bool {
  (@site.branch is none or is_broadcast_exit(@site.place, stages))
    and @has_its_connections(connections)
    and every story: Story {
      if story.fits_description(stages, connections) { @explains(story) }
    }
}

proof fn stage_is_explained(ledger: Ledger, stage: Stage, input: Int, output: Int, story: Story) {
  spec site = Site { place: :stage(stage.name) }
  spec discarded = if stage.may_discard { story.items(:discarded(stage.name)) } else { 0 }
  spec (received, emitted) = (story.items(:received(stage.name)), story.items(:emitted(stage.name)))

  require story.fits_stage(stage), ledger.site == site
  require input > 0, output > 0, stage.ratio.outputs > 0
  require input * stage.ratio.inputs == output * stage.ratio.outputs
  require ledger.net(story) == input * received - output * emitted - input * discarded
  require ledger.capacity == stage.buffer * input
  require ledger.smallest == min(input, output), ledger.largest == max(input, output)

  claim ledger.explains(story)

  (lost, lost_outputs) = (story.faults(:loss, site), story.faults_of_outputs(:loss, site))
  (extra, extra_outputs) =
    (story.faults(:duplication, site), story.faults_of_outputs(:duplication, site))
  kept = received - discarded - (lost - extra - (lost_outputs - extra_outputs))
  made = emitted + lost_outputs - extra_outputs
  in_lowest_terms(kept, made, stage.buffer, stage.ratio.inputs, stage.ratio.outputs, input, output)
  worth_is_between(lost, lost_outputs, input, output)
  worth_is_between(extra, extra_outputs, input, output)
}

proof fn in_lowest_terms(
  kept: Int,
  made: Int,
  buffer: Int,
  inputs: Int,
  outputs: Int,
  input: Int,
  output: Int,
) {
  require input > 0, outputs > 0, input * inputs == output * outputs
  require -buffer * outputs <= kept * outputs - made * inputs <= buffer * outputs

  claim -buffer * input <= kept * input - made * output <= buffer * input

  // The two laws differ only by a positive factor.
  prove (kept * input - made * output) * outputs == input * (kept * outputs - made * inputs)
}

proof fn worth_is_between(items: Int, outputs: Int, input: Int, output: Int) {
  require 0 <= outputs <= items

  claim items * min(input, output)
    <= (items - outputs) * input + outputs * output
    <= items * max(input, output)
}
