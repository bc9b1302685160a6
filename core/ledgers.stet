// Turns a description into sites that each obey one conservation law, with a counter wherever items
// pass from one site to the next. An item on its way from stage A to stage B passes these:
//
//     A --emitted--> exit --sent--> connection --delivered--> entry --received--> B

part ledgers_proof

import ./balance { Worth }
import ./description { Connection, Counter, Place, Site, Stage }
import ./problem { Problem }
import ./story { Story, is_broadcast_exit, meets }

// `factor` is the worth of each item that passes the counter, and is negative for an outflow.
pub data Flow { counter: Counter, factor: Int }

// A site's law, which is a `Balance` whose counters have names. An entry or an exit also has the
// connections that meet there.
pub data Ledger {
  site: Site,
  flows: List<Flow>,
  capacity: i128 = 0,
  smallest: Worth = 1,
  largest: Worth = 1,
  connections: List<Connection> = [],
}

pub fn ledgers_of(stages: [Stage], connections: [Connection]) -> List<Ledger> fails Problem {
  claim if succeeds {
    every ledger in result { ledger.follows_from(stages, connections) }
  }

  names = Set.of(stages.map(stage => stage.name))
  for connection in connections {
    for name in [connection.from, connection.to] {
      if not names.has(name) { fail :unknown_stage(name) }
    }
  }

  leaving = connections.group_by(connection => connection.from)
  arriving = connections.group_by(connection => connection.to)
  var ledgers = List<Ledger>()
  for stage in stages {
    invariant every ledger in ledgers { ledger.follows_from(stages, connections) }

    ledgers.push(stage_ledger(stage))
    for link in leaving.get(stage.name) else continue {
      invariant every ledger in ledgers { ledger.follows_from(stages, connections) }

      ledgers.push(connection_ledger(link))
    }
  }

  for stage in stages {
    invariant every ledger in ledgers { ledger.follows_from(stages, connections) }

    if arriving.get(stage.name) is some(links) { ledgers.push(entry_ledger(stage.name, links)) }
    links = leaving.get(stage.name) else continue
    match stage.fan_out {
      :split => ledgers.push(exit_ledger(stage.name, none, links))
      :broadcast => for link in links { ledgers.push(exit_ledger(stage.name, link.to, [link])) }
    }
  }

  ledgers
}

fn stage_ledger(stage: Stage) -> Ledger fails Problem {
  claim if succeeds {
    result.site == Site { place: :stage(stage.name) } and result.connections.is_empty()
  }

  claim if succeeds {
    every story: Story {
      if story.fits_stage(stage) { result.explains(story) }
    }
  }

  if stage.buffer < 0 { fail :negative_buffer(:stage(stage.name)) }
  (input, output) = worths(stage) else fail :invalid_ratio(stage.name)

  // A smaller buffer would turn every unfinished batch into a loss.
  unfinished = (output - 1).ceil_div(input)
  if stage.buffer < unfinished { fail :buffer_below_batch(stage.name, unfinished) }

  var flows: List<Flow> = [
    Flow { counter: :received(stage.name), factor: input },
    Flow { counter: :emitted(stage.name), factor: -output },
  ]
  if stage.may_discard {
    flows.push(Flow { counter: :discarded(stage.name), factor: -input })
  }

  ledger = Ledger {
    site: Site { place: :stage(stage.name) },
    flows,
    capacity: i128(stage.buffer) * input,
    smallest: min(input, output),
    largest: max(input, output),
  }

  prove every story: Story {
    if story.fits_stage(stage) { ledger.explains(story) }
  } by {
    stage_is_explained(ledger, stage, input, output, story)
  }

  ledger
}

// What an item is worth as the stage receives it and as it emits it, in lowest terms.
fn worths(stage: Stage) -> (Worth, Worth)? {
  claim if result is some((input, output)) {
    stage.ratio.outputs > 0 and input * stage.ratio.inputs == output * stage.ratio.outputs
  }

  inputs = try Worth.of(stage.ratio.inputs)
  outputs = try Worth.of(stage.ratio.outputs)
  common = inputs.gcd(outputs)
  (outputs / common, inputs / common)
}

fn connection_ledger(link: Connection) -> Ledger fails Problem {
  claim if succeeds {
    result.site == Site { place: :connection(link.from, link.to) } and result.connections.is_empty()
  }

  claim if succeeds {
    every story: Story {
      if story.fits_connection(link) { result.explains(story) }
    }
  }

  place = Place.connection(link.from, link.to)
  if link.buffer < 0 { fail :negative_buffer(place) }
  flows: List<Flow> = [
    Flow { counter: :sent(link.from, link.to), factor: 1 },
    Flow { counter: :delivered(link.from, link.to), factor: -1 },
  ]
  Ledger { site: Site { place }, flows, capacity: link.buffer }
}

fn entry_ledger(stage: Text, links: [Connection]) -> Ledger {
  claim result.site == Site { place: :entry(stage) } and result.connections == links
  claim every story: Story {
    if links.size > 0 and story.fits_entry(stage, links) { result.explains(story) }
  }

  flows = links.map(link => Flow { counter: :delivered(link.from, link.to), factor: 1 })
    + [Flow { counter: :received(stage), factor: -1 }]
  Ledger { site: Site { place: :entry(stage) }, flows, connections: links }
}

fn exit_ledger(stage: Text, branch: Text?, links: [Connection]) -> Ledger {
  claim result.site == Site { place: :exit(stage), branch } and result.connections == links
  claim every story: Story {
    if story.shares_out(stage, branch, links) { result.explains(story) }
  }

  flows = [Flow { counter: :emitted(stage), factor: 1 }]
    + links.map(link => Flow { counter: :sent(link.from, link.to), factor: -1 })
  Ledger { site: Site { place: :exit(stage), branch }, flows, connections: links }
}
