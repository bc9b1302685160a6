// Turns a description into nodes that each obey one conservation law, with a counter wherever items
// pass from one node to the next. An item on its way from stage A to stage B passes these:
//
//     A --emitted--> exit --sent--> connection --delivered--> entry --received--> B

import ./balance { Balance, Term, Worth }
import ./description { Connection, Counter, Place, Stage }
import ./problem { Problem }

// An entry or an exit also has the nodes of the connections that meet there.
pub data Node { balance: Balance, place: Size, connections: List<Size> = [] }

// Nodes refer to places and counters by their positions here.
pub type Layout {
  pub readonly nodes: List<Node> = [],
  pub readonly places: List<Place> = [],
  pub readonly counters: List<Counter> = [],
  positions: Map<Counter, Size> = Map(),
}

// A connection's node, and its `:sent` and `:delivered` counters.
data Link { node: Size, sent: Size, delivered: Size }

pub fn Layout.new(stages: [Stage], connections: [Connection]) -> Layout fails Problem {
  check_names(stages, connections)

  var layout = Layout {}
  var arriving = Map<Text, List<Link>>(), leaving = Map<Text, List<Link>>()
  outgoing = connections.group_by(connection => connection.from)
  var ends = List<(Size, Size)>()
  for stage in stages {
    entry = layout.add_place(:entry(stage.name))
    layout.add_stage(stage)
    ends.push((entry, layout.add_place(:exit(stage.name))))
    for connection in outgoing.get(stage.name) else continue {
      link = layout.add_connection(connection)
      leaving.get_or_insert(connection.from, []).push(link)
      arriving.get_or_insert(connection.to, []).push(link)
    }
  }

  for i, stage in stages {
    (entry, exit) = ends[i]
    if arriving.get(stage.name) is some(links) { layout.add_entry(stage, entry, links) }
    if leaving.get(stage.name) is some(links) {
      match stage.fan_out {
        :split => layout.add_exit(stage, exit, links)
        :broadcast => for link in links { layout.add_exit(stage, exit, [link]) }
      }
    }
  }

  layout
}

pub fn Layout.position_of(self, counter: Counter) -> Size? { try @positions.get(counter) }

// The places of some nodes, in the order of the description.
pub fn Layout.places_of(self, nodes: [Size]) -> List<Place> {
  Set.of(@named(nodes).map(node => @nodes[node].place)).keys().sorted().map(place => @places[place])
}

// Leaves out an entry or an exit that goes without saying, as all of its connections are there.
pub fn Layout.named(self, nodes: [Size]) -> List<Size> {
  members = Set.of(nodes)
  nodes.sorted().filter(node => {
    connections = @nodes[node].connections
    connections.is_empty() or not connections.all(each => members.has(each))
  })
}

fn check_names(stages: [Stage], connections: [Connection]) fails Problem {
  var seen = Set<Place>()
  for stage in stages {
    place = Place.stage(stage.name)
    if not seen.add(place) { fail :repeated_place(place) }
  }

  for connection in connections {
    for name in [connection.from, connection.to] {
      if not seen.has(Place.stage(name)) { fail :unknown_stage(name) }
    }

    place = Place.connection(connection.from, connection.to)
    if not seen.add(place) { fail :repeated_place(place) }
  }
}

fn Layout.add_stage(edit self, stage: Stage) fails Problem {
  if stage.buffer < 0 { fail :negative_buffer(:stage(stage.name)) }
  (input, output) = worths(stage) else fail :invalid_ratio(stage.name)

  // A smaller buffer would turn every unfinished batch into a loss.
  unfinished = (output - 1).ceil_div(input)
  if stage.buffer < unfinished { fail :buffer_below_batch(stage.name, unfinished) }

  var terms: List<Term> = [
    Term { counter: @counter(:received(stage.name)), factor: input },
    Term { counter: @counter(:emitted(stage.name)), factor: -output },
  ]
  if stage.may_discard {
    terms.push(Term { counter: @counter(:discarded(stage.name)), factor: -input })
  }

  balance = Balance {
    terms,
    capacity: i128(stage.buffer) * input,
    smallest: min(input, output),
    largest: max(input, output),
  }

  @nodes.push(Node { balance, place: @add_place(:stage(stage.name)) })
}

// What an item is worth as the stage receives it and as it emits it, in lowest terms.
fn worths(stage: Stage) -> (Worth, Worth)? {
  inputs = try Worth.of(stage.ratio.inputs)
  outputs = try Worth.of(stage.ratio.outputs)
  common = inputs.gcd(outputs)
  (outputs / common, inputs / common)
}

fn Layout.add_connection(edit self, connection: Connection) -> Link fails Problem {
  place = Place.connection(connection.from, connection.to)
  if connection.buffer < 0 { fail :negative_buffer(place) }
  sent = @counter(:sent(connection.from, connection.to))
  delivered = @counter(:delivered(connection.from, connection.to))
  @nodes.push(Node {
    balance: passage([sent], [delivered], connection.buffer),
    place: @add_place(place),
  })

  Link { node: @nodes.size - 1, sent, delivered }
}

fn Layout.add_exit(edit self, stage: Stage, place: Size, links: [Link]) {
  balance = passage([@counter(:emitted(stage.name))], links.map(link => link.sent), 0)
  @nodes.push(Node { balance, place, connections: links.map(link => link.node) })
}

fn Layout.add_entry(edit self, stage: Stage, place: Size, links: [Link]) {
  balance = passage(links.map(link => link.delivered), [@counter(:received(stage.name))], 0)
  @nodes.push(Node { balance, place, connections: links.map(link => link.node) })
}

// The law of a node that passes items on unchanged.
fn passage(inflows: [Size], outflows: [Size], buffer: Int) -> Balance {
  terms = inflows.map(counter => Term { counter, factor: 1 })
    + outflows.map(counter => Term { counter, factor: -1 })
  Balance { terms, capacity: buffer }
}

fn Layout.add_place(edit self, take place: Place) -> Size {
  @places.push(place)
  @places.size - 1
}

// The counter's position, which it's given when it's first mentioned.
fn Layout.counter(edit self, take counter: Counter) -> Size {
  if @position_of(counter) is some(position) { return position }
  @positions[counter] = @counters.size
  @counters.push(counter)
  @counters.size - 1
}
