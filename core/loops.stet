// Refuses a loop that items can't enter or can't leave. Its real traffic has to come from outside
// or go there, and so all of it would look like a fault.

import graph
import ./description { Connection, Stage }
import ./problem { Problem }

// If every loop has a way in and a way out, every stage is on a route from a first stage to a last
// one. The connections have to be between these stages.
pub fn check_loops(stages: [Stage], connections: [Connection]) fails Problem {
  names = stages.map(stage => stage.name)
  links = connections.map(link => (link.from, link.to))
  var component_of = Map<Text, Size>()
  for component, members in graph.strongly_connected_components(names, links) {
    for name in members { component_of[name] = component }
  }

  var loops = Set<Size>(), entered = Set<Size>(), left = Set<Size>()
  for link in connections {
    (from, to) = (component_of[link.from], component_of[link.to])
    if from == to {
      loops.add(from)
    } else {
      left.add(from)
      entered.add(to)
    }
  }

  for name in names {
    component = component_of[name]
    if not loops.has(component) { continue }
    if not entered.has(component) { fail :loop_without_entry(name) }
    if not left.has(component) { fail :loop_without_exit(name) }
  }
}
