// Chooses which connected groups of cells to test. A wide pipeline has exponentially many.

import ./balance { Balance }
import ./crossings { crossings }
import ./series { Series }

// Joining a counter into a group takes about as long as searching this many readings.
const work_per_counter = 20

// The positions of its cells, in rising order.
pub type Group = List<Size>

// The groups are in order of size. `is_exhaustive` says whether they're all that there are.
pub data Choice { groups: List<Group>, is_exhaustive: Bool }

// For each cell, the cells that it feeds, and those that it feeds or is fed by.
type Links { downstream: List<List<Size>>, neighbors: List<List<Size>> }

// The groups so far, and what there is left to spend on more.
type Chosen { groups: Set<Group>, budget: Int }
  claim every group in @groups { has_no_repeats(group) }

pub spec fn has_no_repeats(group: [Size]) -> Bool { group.all_distinct(cell => cell) }

// Chooses every single cell, every whole connected pipeline, and as many other groups as the budget
// pays for.
pub fn choose_groups(cells: [Balance], budget: Size, cost: fn(Group) -> Int) -> Choice {
  claim every group in result.groups { has_no_repeats(group) }

  links = Links.between(cells)
  singles = List<Group>.filled_by(cells.size, cell => [cell])
  wholes = links.connected_parts(List<Size>.filled_by(cells.size, cell => cell))

  // Bands may only spend half, so that some is left for the smallest groups.
  var chosen = Chosen { groups: Set.of(singles + wholes), budget: budget / 2 }
  links.add_bands(edit chosen, cost)
  chosen.budget += budget - budget / 2
  is_exhaustive = links.add_smallest_first(edit chosen, singles, cost)
  Choice { groups: chosen.groups.keys().sorted_by(group => group.size), is_exhaustive }
}

// Returns false if the group is new, and costs more than is left.
fn Chosen.add(edit self, group: Group, cost: fn(Group) -> Int) -> Bool {
  proved require has_no_repeats(group)

  if @groups.has(group) { return true }
  price = cost(group)
  if price > @budget { return false }
  @budget -= price
  @groups.add(group)
  true
}

// The work of testing a group, in readings. Only the counters at its edge are searched.
pub fn work_of(group: Group, cells: [Balance], all_series: [Series]) -> Int {
  var uses = Map<Size, Int>()
  for cell in group {
    for term in cells[cell].terms { uses.increment(term.counter) }
  }

  var work = work_per_counter * uses.size
  for counter, count in uses {
    if count == 1 { work += all_series[counter].points.size }
  }

  work
}

fn Links.between(cells: [Balance]) -> Links {
  var downstream = List.filled(cells.size, List<Size>())
  var neighbors = List.filled(cells.size, List<Size>())
  for _, crossing in crossings(cells) {
    for sender in crossing.senders {
      for receiver in crossing.receivers {
        downstream[sender.part].push(receiver.part)
        neighbors[sender.part].push(receiver.part)
        neighbors[receiver.part].push(sender.part)
      }
    }
  }

  Links { downstream, neighbors }
}

// Grows groups by a cell at a time. Returns false if there were more of them than it could pay for.
fn Links.add_smallest_first(
  self,
  edit chosen: Chosen,
  singles: [Group],
  cost: fn(Group) -> Int,
) -> Bool {
  proved require every group in singles { has_no_repeats(group) }

  var smaller = Set.of(singles)
  while not smaller.is_empty() {
    invariant every group in smaller { has_no_repeats(group) }

    var larger = Set<Group>()
    for group in smaller {
      invariant every each in larger { has_no_repeats(each) }

      for added in @border(group) {
        var grown = copy group
        grown.insert(group.partition_point(cell => cell < added), added)
        if not chosen.add(grown, cost) { return false }
        larger.add(grown)
      }
    }

    smaller = larger
  }

  true
}

// The cells that touch a group from outside.
fn Links.border(self, group: Group) -> Set<Size> {
  Set.of(group.flat_map(cell => @neighbors[cell])).difference(Set.of(group))
}

// A band is a run of whole tiers, such as a pool of workers with the queues on both sides. It's
// what shows a loss when all of the workers restart, and growing groups would take too long to
// reach it.
fn Links.add_bands(self, edit chosen: Chosen, cost: fn(Group) -> Int) {
  tiers = @tiers()
  for width in 2..tiers.size {
    for first in 0..=tiers.size - width {
      for group in @connected_parts(tiers[first..first + width].flat_map(tier => tier)) {
        if not chosen.add(group, cost) { return }
      }
    }
  }
}

// The cells, by their distance from those that nothing feeds.
fn Links.tiers(self) -> List<List<Size>> {
  fed = Set.of(@downstream.flat_map(cells => cells))
  all = List<Size>.filled_by(@downstream.size, cell => cell)
  var tiers = List<List<Size>>(), seen = Set<Size>()
  @add_tiers(edit tiers, edit seen, all.filter(cell => not fed.has(cell)))

  // A loop that nothing else feeds has no first cell, so any will do.
  for cell in all { @add_tiers(edit tiers, edit seen, [cell]) }
  tiers
}

// Puts the starts in the first tier and what they feed in the next ones, unless they've been seen.
fn Links.add_tiers(self, edit tiers: List<List<Size>>, edit seen: Set<Size>, starts: [Size]) {
  var tier = starts.filter(cell => seen.add(cell)), distance = 0
  while not tier.is_empty() {
    tiers.grow_to(distance + 1, [])
    tiers[distance].extend(tier)
    tier = tier.flat_map(cell => @downstream[cell]).filter(cell => seen.add(cell))
    distance += 1
  }
}

// Splits some cells into the groups that are connected without the help of any others.
fn Links.connected_parts(self, cells: [Size]) -> List<Group> {
  claim every group in result { has_no_repeats(group) }

  var left = Set.of(cells), parts = List<Group>()
  for seed in cells {
    if not left.swap_remove(seed) { continue }
    var group: Group = [seed], visited = 0
    while visited < group.size {
      invariant has_no_repeats(group), every cell in group { not left.has(cell) }

      for neighbor in @neighbors[group[visited]] {
        if left.swap_remove(neighbor) { group.push(neighbor) }
      }

      visited += 1
    }

    parts.push(group.sorted())
  }

  parts
}
