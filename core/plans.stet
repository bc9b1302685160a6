// What's tested for one kind of fault.

import ./cells { Cell }
import ./groups { Group }
import ./lanes { Lane }

// A part of the pipeline that's tested by a law of its own.
pub type Subject = group([Size]) | lane(read Lane)

pub data Plan {
  cells: [Cell],

  // Each node as a cell by itself, so that any list of nodes is a group of these.
  singles: [Cell],

  // The groups from the smallest up, and then the lanes. So each comes after those that may account
  // for what it shows.
  subjects: List<Subject>,
}

pub fn Plan.new(cells: [Cell], singles: [Cell], groups: [Group], lanes: [Lane]) -> Plan {
  claim result.cells == cells and result.singles == singles
  claim every subject in result.subjects {
    if subject is :group(group) { groups.has(group) }
  }

  var subjects = List<Subject>()
  for group in groups { subjects.push(:group(group)) }
  for lane in lanes { subjects.push(:lane(lane)) }
  Plan { cells, singles, subjects }
}

pub fn Plan.nodes_of(self, subject: Subject) -> List<Size> {
  match subject {
    :group(group) => group.flat_map(cell => @cells[cell].nodes)
    :lane(lane) => lane.nodes()
  }
}
