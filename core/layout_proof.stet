// Proves that numbering keeps each site's law.

part of layout

spec fn is_index(positions: Map<Counter, Size>, counters: [Counter]) -> Bool {
  (every counter, i in positions { i < counters.size and counters[i] == counter })
    and every i, counter in counters { positions.get(counter) == i }
}

// How many items passed each counter in a story's period.
pub spec fn Layout.traffic(self, story: Story) -> [Int] {
  @counters.map(counter => story.items(counter))
}

pub spec fn Layout.follows_from(self, stages: [Stage], connections: [Connection]) -> Bool {
  every node in @nodes { @node_follows_from(node, stages, connections) }
}

pub spec fn Layout.node_follows_from(
  self,
  node: Node,
  stages: [Stage],
  connections: [Connection],
) -> Bool {
  (node.site.branch is none or is_broadcast_exit(node.site.place, stages))
    and @has_its_connections(node, connections)
    and every story: Story {
      if story.fits_description(stages, connections) {
        node.balance.explains(
          @traffic(story),
          story.faults(:loss, node.site),
          story.faults(:duplication, node.site),
        )
      }
    }
}

pub spec fn Layout.has_its_connections(self, node: Node, connections: [Connection]) -> Bool {
  (node.connections.is_empty() or node.site.place is :entry(_) | :exit(_))
    and every link in connections {
      if meets(node.site, link) {
        any own in node.connections {
          own < @nodes.size and @nodes[own].site.place == :connection(link.from, link.to)
        }
      }
    }
}

pub spec fn Layout.is_named(self, node: Size, nodes: [Size]) -> Bool {
  node < @nodes.size
    and (@nodes[node].connections.is_empty()
      or any each in @nodes[node].connections { not nodes.has(each) })
}

spec fn is_numbered(
  node: Node,
  ledger: Ledger,
  sites: Map<Site, Size>,
  counters: [Counter],
) -> Bool {
  balance = node.balance
  (balance.capacity, balance.smallest, balance.largest)
      == (ledger.capacity, ledger.smallest, ledger.largest)
    and are_numbered(balance.terms, ledger.flows, counters)
    and node.connections.size == ledger.connections.size
    and every i, link in ledger.connections {
      sites.get(Site { place: :connection(link.from, link.to) }) == node.connections[i]
    }
}

spec fn are_numbered(terms: [Term], flows: [Flow], counters: [Counter]) -> Bool {
  terms.size == flows.size and every i, term in terms {
    term.factor == flows[i].factor and counters.get(term.counter) == flows[i].counter
  }
}

proof fn numbering_keeps_the_law(
  layout: Layout,
  node: Node,
  ledger: Ledger,
  sites: Map<Site, Size>,
  stages: [Stage],
  connections: [Connection],
) {
  require node.site == ledger.site, is_numbered(node, ledger, sites, layout.counters)
  require every site, i in sites { i < layout.nodes.size and layout.nodes[i].site == site }
  require ledger.follows_from(stages, connections)

  claim layout.node_follows_from(node, stages, connections)
}

// Whether the places are all those of the nodes, but for any that go without saying.
pub spec fn Layout.names(self, nodes: [Size], places: [Place]) -> Bool {
  (every place in places {
    any node in nodes { node < @nodes.size and @nodes[node].site.place == place }
  })
    and every node in nodes {
      node < @nodes.size and if @is_named(node, nodes) { places.has(@nodes[node].site.place) }
    }
}
