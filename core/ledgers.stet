// Turns a description into sites that each obey one conservation law, with a counter wherever items
// pass from one site to the next. An item on its way from stage A to stage B passes these:
//
//     A --emitted--> exit --sent--> connection --delivered--> entry --received--> B

import ./balance { Worth }
import ./description { Connection, Counter, Place, Stage }
import ./problem { Problem }

// A broadcast has an exit for each connection, and `branch` is the stage that it leads to.
pub data Site { place: Place, branch: Text? = none }

// `factor` is the worth of each item that passes the counter, and is negative for an outflow.
pub data Flow { counter: Counter, factor: Int }

// A site's law, which is a `Balance` whose counters have names. An entry or an exit also has the
// connections that meet there.
pub data Ledger {
  site: Site,
  flows: List<Flow>,
  capacity: i128 = 0,
  smallest: Worth = 1,
  largest: Worth = 1,
  connections: List<Connection> = [],
}

pub fn ledgers_of(stages: [Stage], connections: [Connection]) -> List<Ledger> fails Problem {
  names = Set.of(stages.map(stage => stage.name))
  for connection in connections {
    for name in [connection.from, connection.to] {
      if not names.has(name) { fail :unknown_stage(name) }
    }
  }

  leaving = connections.group_by(connection => connection.from)
  arriving = connections.group_by(connection => connection.to)
  var ledgers = List<Ledger>()
  for stage in stages {
    ledgers.push(stage_ledger(stage))
    for link in leaving.get(stage.name) else continue { ledgers.push(connection_ledger(link)) }
  }

  for stage in stages {
    if arriving.get(stage.name) is some(links) { ledgers.push(entry_ledger(stage.name, links)) }
    links = leaving.get(stage.name) else continue
    match stage.fan_out {
      :split => ledgers.push(exit_ledger(stage.name, none, links))
      :broadcast => for link in links { ledgers.push(exit_ledger(stage.name, link.to, [link])) }
    }
  }

  ledgers
}

fn stage_ledger(stage: Stage) -> Ledger fails Problem {
  if stage.buffer < 0 { fail :negative_buffer(:stage(stage.name)) }
  (input, output) = worths(stage) else fail :invalid_ratio(stage.name)

  // A smaller buffer would turn every unfinished batch into a loss.
  unfinished = (output - 1).ceil_div(input)
  if stage.buffer < unfinished { fail :buffer_below_batch(stage.name, unfinished) }

  var flows: List<Flow> = [
    Flow { counter: :received(stage.name), factor: input },
    Flow { counter: :emitted(stage.name), factor: -output },
  ]
  if stage.may_discard {
    flows.push(Flow { counter: :discarded(stage.name), factor: -input })
  }

  Ledger {
    site: Site { place: :stage(stage.name) },
    flows,
    capacity: i128(stage.buffer) * input,
    smallest: min(input, output),
    largest: max(input, output),
  }
}

// What an item is worth as the stage receives it and as it emits it, in lowest terms.
fn worths(stage: Stage) -> (Worth, Worth)? {
  inputs = try Worth.of(stage.ratio.inputs)
  outputs = try Worth.of(stage.ratio.outputs)
  common = inputs.gcd(outputs)
  (outputs / common, inputs / common)
}

fn connection_ledger(link: Connection) -> Ledger fails Problem {
  place = Place.connection(link.from, link.to)
  if link.buffer < 0 { fail :negative_buffer(place) }
  flows: List<Flow> = [
    Flow { counter: :sent(link.from, link.to), factor: 1 },
    Flow { counter: :delivered(link.from, link.to), factor: -1 },
  ]
  Ledger { site: Site { place }, flows, capacity: link.buffer }
}

fn entry_ledger(stage: Str, links: [Connection]) -> Ledger {
  flows = links.map(link => Flow { counter: :delivered(link.from, link.to), factor: 1 })
    + [Flow { counter: :received(stage), factor: -1 }]
  Ledger { site: Site { place: :entry(stage) }, flows, connections: links }
}

fn exit_ledger(stage: Str, take branch: Text?, links: [Connection]) -> Ledger {
  flows = [Flow { counter: :emitted(stage), factor: 1 }]
    + links.map(link => Flow { counter: :sent(link.from, link.to), factor: -1 })
  Ledger { site: Site { place: :exit(stage), branch }, flows, connections: links }
}
