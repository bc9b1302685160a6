// Numbers a pipeline's sites and counters, and turns those numbers back into places.

import ./balance { Balance, Term }
import ./description { Connection, Counter, Place, Site, Stage }
import ./ledgers { Ledger, ledgers_of }
import ./problem { Problem }

// Places are listed in order of `rank`. An entry or an exit also has the nodes of the connections
// that meet there.
pub data Node { site: Site, rank: Int, balance: Balance, connections: List<Size> }

// Nodes refer to each other and to counters by their positions here.
pub type Layout {
  pub readonly nodes: List<Node>,
  pub readonly counters: List<Counter>,
  positions: Map<Counter, Size>,
}

pub fn Layout.new(stages: [Stage], connections: [Connection]) -> Layout fails Problem {
  ledgers = ledgers_of(stages, connections)
  var sites = Map<Site, Size>(), counters = List<Counter>(), positions = Map<Counter, Size>()
  for node, ledger in ledgers {
    if sites.put(ledger.site, node) is not none { fail :repeated_place(ledger.site.place) }
    for flow in ledger.flows {
      if positions.has(flow.counter) { continue }
      positions[flow.counter] = counters.size
      counters.push(flow.counter)
    }
  }

  var order = Map<Text, Int>()
  for i, stage in stages { order[stage.name] = i }
  nodes = ledgers.map(ledger => Node {
    site: ledger.site,
    rank: rank(ledger.site.place, order),
    balance: numbered(ledger, positions),
    connections: ledger.connections.map(
      link => sites[Site { place: :connection(link.from, link.to) }]
    ),
  })

  Layout { nodes, counters, positions }
}

fn numbered(ledger: Ledger, positions: Map<Counter, Size>) -> Balance {
  Balance {
    terms: ledger.flows.map(flow => Term { counter: positions[flow.counter], factor: flow.factor }),
    capacity: ledger.capacity,
    smallest: ledger.smallest,
    largest: ledger.largest,
  }
}

// `order` has each stage's position in the description.
fn rank(place: Place, order: Map<Text, Int>) -> Int {
  match place {
    :entry(stage) => 4 * order[stage]
    :stage(stage) => 4 * order[stage] + 1
    :exit(stage) => 4 * order[stage] + 2
    :connection(from, _) => 4 * order[from] + 3
  }
}

pub fn Layout.position_of(self, counter: Counter) -> Size? { try @positions.get(counter) }

// The places of some nodes, in the order of the description.
pub fn Layout.places_of(self, nodes: [Size]) -> List<Place> {
  in_order = @named(nodes).sorted_by(node => @nodes[node].rank)
  Set.of(in_order.map(node => @nodes[node].site.place)).keys()
}

// Leaves out an entry or an exit that goes without saying, as all of its connections are there.
pub fn Layout.named(self, nodes: [Size]) -> List<Size> {
  members = Set.of(nodes)
  nodes.sorted().filter(node => {
    connections = @nodes[node].connections
    connections.is_empty() or not connections.all(each => members.has(each))
  })
}
