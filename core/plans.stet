// What's tested for one kind of fault.

import ./cells { Cell, cells_by_node }
import ./groups { Group }
import ./lanes { Lane }

// A part of the pipeline that's tested by a law of its own.
pub type Subject = group([Size]) | lane(read Lane)

pub data Plan {
  cells: [Cell],
  cell_of: Map<Size, Size>,

  // Each node as a cell by itself, so that any list of nodes is a group of these.
  singles: [Cell],

  // The groups from the smallest up, and then the lanes. So each comes after those that may account
  // for what it shows.
  subjects: List<Subject>,
}

pub fn Plan.new(cells: [Cell], singles: [Cell], groups: [Group], lanes: [Lane]) -> Plan {
  claim result.cells == cells and result.singles == singles
  claim every subject in result.subjects {
    match subject {
      :group(group) => groups.has(group)
      :lane(lane) => any each in lanes { identical(each, lane) }
    }
  }

  var subjects = List<Subject>()
  for group in groups { subjects.push(:group(group)) }
  for lane in lanes { subjects.push(:lane(lane)) }
  Plan { cells, cell_of: cells_by_node(cells), singles, subjects }
}

pub fn Plan.nodes_of(self, subject: Subject) -> List<Size> {
  match subject {
    :group(group) => group.flat_map(cell => @cells[cell].nodes)
    :lane(lane) => lane.nodes()
  }
}

// Where a subject lies: the cells that it has in full, and its other nodes. A cell may have
// thousands of nodes, so this is much faster to compare than a list of them is.
pub data Extent { cells: Set<Size>, other_nodes: Set<Size> }

pub fn Plan.extent_of(self, subject: Subject) -> Extent {
  match subject {
    :group(group) => Extent { cells: Set.of(group), other_nodes: Set() }
    :lane(lane) => {
      var extent = Extent { cells: Set(), other_nodes: Set() }
      for cell, nodes in lane.nodes().group_by(node => @cell_of[node]) {
        if nodes.size == @cells[cell].nodes.size {
          extent.cells.add(cell)
        } else {
          extent.other_nodes.extend(nodes)
        }
      }

      extent
    }
  }
}

pub fn Plan.is_inside(self, inner: Extent, outer: Extent) -> Bool {
  outer.cells.has_all(inner.cells)
    and inner.other_nodes.all(
      node => outer.other_nodes.has(node) or outer.cells.has(@cell_of[node])
    )
}
