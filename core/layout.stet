// Numbers a pipeline's sites and counters, and turns those numbers back into places.

part layout_proof

import ./balance { Balance, Term, net }
import ./description { Connection, Counter, Place, Site, Stage }
import ./ledgers { Flow, Ledger, ledgers_of }
import ./problem { Problem }
import ./story { Story, is_broadcast_exit, meets }

// Places are listed in order of `rank`. An entry or an exit also has the nodes of the connections
// that meet there.
pub data Node { site: Site, rank: Int, balance: Balance, connections: List<Size> }

// Nodes refer to each other and to counters by their positions here.
pub type Layout {
  pub readonly nodes: List<Node>,
  pub readonly counters: List<Counter>,
  positions: Map<Counter, Size>,
}
  claim is_index(@positions, @counters)
  claim every j in 0..@nodes.size {
    every i in 0..j { @nodes[i].site != @nodes[j].site }
  }

pub fn Layout.new(stages: [Stage], connections: [Connection]) -> Layout fails Problem {
  claim if succeeds { result.follows_from(stages, connections) }

  ledgers = ledgers_of(stages, connections)
  sites = site_positions(ledgers)
  (counters, positions) = counters_of(ledgers)
  var order = Map<Text, Int>()
  for i, stage in stages { order[stage.name] = i }

  var nodes = List<Node>()
  for i, ledger in ledgers {
    invariant nodes.size == i
    invariant every k in 0..i {
      nodes[k].site == ledgers[k].site and is_numbered(nodes[k], ledgers[k], sites, counters)
    }

    nodes.push(Node {
      site: ledger.site,
      rank: rank(ledger.site.place, order),
      balance: numbered(ledger, positions),
      connections: ledger.connections.map(
        link => sites[Site { place: :connection(link.from, link.to) }]
      ),
    })
  }

  layout = Layout { nodes, counters, positions }
  prove every k, node in layout.nodes { layout.node_follows_from(node, stages, connections) } by {
    numbering_keeps_the_law(layout, node, ledgers[k], sites, stages, connections)
  }

  layout
}

fn site_positions(ledgers: [Ledger]) -> Map<Site, Size> fails Problem {
  claim if succeeds {
    every i, ledger in ledgers { result.get(ledger.site) == i }
  }

  claim if succeeds {
    every site, i in result { i < ledgers.size and ledgers[i].site == site }
  }

  var sites = Map<Site, Size>()
  for node, ledger in ledgers {
    if sites.put(ledger.site, node) is not none { fail :repeated_place(ledger.site.place) }
  }

  sites
}

// The counters in the order of their first mention, and each one's position.
fn counters_of(ledgers: [Ledger]) -> (List<Counter>, Map<Counter, Size>) {
  claim is_index(result.1, result.0)

  var counters = List<Counter>(), positions = Map<Counter, Size>()
  for flow in ledgers.flat_map(ledger => ledger.flows) {
    if positions.has(flow.counter) { continue }
    positions[flow.counter] = counters.size
    counters.push(flow.counter)
  }

  (counters, positions)
}

fn numbered(ledger: Ledger, positions: Map<Counter, Size>) -> Balance {
  Balance {
    terms: ledger.flows.map(flow => Term { counter: positions[flow.counter], factor: flow.factor }),
    capacity: ledger.capacity,
    smallest: ledger.smallest,
    largest: ledger.largest,
  }
}

// `order` has each stage's position in the description.
fn rank(place: Place, order: Map<Text, Int>) -> Int {
  match place {
    :entry(stage) => 4 * order[stage]
    :stage(stage) => 4 * order[stage] + 1
    :exit(stage) => 4 * order[stage] + 2
    :connection(from, _) => 4 * order[from] + 3
  }
}

pub fn Layout.position_of(self, counter: Counter) -> Size? {
  claim every i, each in @counters { (result == i) == (each == counter) }
  claim if result is some(i) { i < @counters.size }

  try @positions.get(counter)
}

// The places of some nodes, in the order of the description.
pub fn Layout.places_of(self, nodes: [Size]) -> List<Place> {
  require every node in nodes { node < @nodes.size }

  claim @names(nodes, result)

  in_order = @named(nodes).sorted_by(node => @nodes[node].rank)
  Set.of(in_order.map(node => @nodes[node].site.place)).keys()
}

// Each broadcast's exit among some nodes, as the stages at the two ends of its branch.
pub fn Layout.branches_of(self, nodes: [Size]) -> List<(Text, Text)> {
  var branches = List<(Text, Text)>()
  for node in nodes.sorted() {
    site = @nodes[node].site
    if site.place is :exit(from) and site.branch is some(to) { branches.push((from, to)) }
  }

  branches
}

// Leaves out an entry or an exit that goes without saying, as all of its connections are there.
pub fn Layout.named(self, nodes: [Size]) -> List<Size> {
  require every node in nodes { node < @nodes.size }

  claim every node in result { nodes.has(node) }
  claim every node in nodes {
    if @is_named(node, nodes) { result.has(node) }
  }

  members = Set.of(nodes)
  nodes.sorted().filter(node => {
    connections = @nodes[node].connections
    connections.is_empty() or not connections.all(each => members.has(each))
  })
}
