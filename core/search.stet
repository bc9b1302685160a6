// Tests each subject in turn, and lists what it shows beyond those before it. Nothing here is
// proved. It only proposes subjects and periods, and findings.stet works out what they show.

import ./covering { Reported, Showing, beyond_whole, in_full, uncovered }
import ./incidents { Incident, fold_repeats_and_join, joined }
import ./joining { join }
import ./lanes { Lane }
import ./laws { Law, TailCache }
import ./layout { Layout }
import ./plans { Extent, Plan, Subject }
import ./problem { Problem }
import ./series { Series }

// The incidents to report.
pub type Listing {
  // An entry or an exit often goes without saying, so several subjects can have the same places.
  by_places: Map<List<Size>, List<Incident>> = Map(),

  // What the subject that shows the most would report by itself.
  most: Showing? = none,
}

// What has been reported so far, by the first node of its subject.
type Register { by_first_node: List<List<Registered>> }
data Registered { subject: Size, extent: Extent, reported: Frozen<Reported> }

pub fn search(plan: Plan, layout: Layout, all_series: [Series]) -> Listing fails Problem {
  var listing = Listing {}, register = Register(plan), cache = TailCache(all_series)
  for position, subject in plan.subjects {
    law = law_of(subject, plan, edit cache, all_series) else continue
    showing = Showing.of(position, Frozen.of(law), all_series) else continue

    // Of two that show as much, the earlier is kept, which is the narrower.
    if showing.items() > listing.most_shown() { listing.most = showing }

    (nodes, extent) = (plan.nodes_of(subject), plan.extent_of(subject))
    var pieces = uncovered(showing, register.inside(nodes, extent, plan), all_series)
    if subject is :lane(lane) {
      pieces = beyond_whole(pieces, showing, register.wholes(lane, nodes, plan), all_series)
    }

    if pieces.is_empty() { continue }
    incidents = listing.add(layout.named(nodes), pieces, all_series)
    reported = Frozen.of(Reported { law: showing.law, pieces, incidents })
    register.by_first_node[nodes[0]].push(Registered { subject: position, extent, reported })
  }

  for _, edit same in listing.by_places { same = fold_repeats_and_join(same, all_series) }
  listing
}

// Returns none if it's seen at once to show nothing.
fn law_of(subject: Subject, plan: Plan, edit cache: TailCache, all_series: [Series]) -> Law?
    fails Problem {
  match subject {
    :lane(lane) => cache.prepare(lane.law, all_series)
    :group(group) => {
      // A cell's nodes can only be scaled together, so a group's may join though its cells don't.
      balance = join(group.map(cell => plan.cells[cell].balance), all_series)
        else join(plan.nodes_of(subject).map(node => plan.singles[node].balance), all_series)
        else fail :ratios_too_large
      Law.of(balance)
    }
  }
}

// Returns them in the order of their subjects.
pub fn Listing.incidents(self) -> List<Incident> {
  @by_places.values().flat_map(same => same).sorted_by(incident => incident.subject)
}

// What the lower bounds of the subject that shows the most would come to, with nothing left out.
pub fn Listing.most_shown(self) -> i128 { @most?.items() else 0 }

// Lists all of that subject's incidents, even those that the findings inside it could account for.
pub fn Listing.list_most_in_full(edit self, plan: Plan, layout: Layout, all_series: [Series]) {
  showing = @most else return
  places = layout.named(plan.nodes_of(plan.subjects[showing.subject]))
  edit same = @by_places.get_or_insert(places, [])
  same = in_full(showing, same, all_series)
}

// Adds one subject's pieces to the incidents in its places, and returns what they're joined into.
fn Listing.add(
  edit self,
  places: [Size],
  pieces: [Incident],
  all_series: [Series],
) -> List<Incident> {
  edit same = @by_places.get_or_insert(places, [])
  incidents = joined_between(same, pieces, all_series)
  same = joined((same + incidents).sorted_by(incident => incident.period.from), all_series)
  incidents
}

// Two pieces aren't successive if another finding in their places comes between them.
fn joined_between(others: [Incident], pieces: [Incident], all_series: [Series]) -> List<Incident> {
  pieces
    .chunks_by(piece => others.partition_point(other => other.period.from <= piece.period.from))
    .flat_map(successive => joined(successive, all_series))
}

fn Register.new(plan: Plan) -> Register {
  Register { by_first_node: List.filled(plan.singles.size, []) }
}

// What has been reported for the subjects that begin at any of these nodes, and pass the test.
fn Register.among(self, firsts: [Size], test: fn(Registered) -> Bool) -> List<Frozen<Reported>> {
  var found = List<Frozen<Reported>>()
  for first in firsts {
    for each in @by_first_node[first] {
      if test(each) { found.push(each.reported) }
    }
  }

  found
}

// What has been reported inside a subject, which has these nodes and this extent.
fn Register.inside(self, nodes: [Size], extent: Extent, plan: Plan) -> List<Frozen<Reported>> {
  @among(nodes, inner => plan.is_inside(inner.extent, extent))
}

// What has been reported for a lane's whole merge. That's each group that has the merge's cell, and
// only cells in which the lane has one of its `nodes`.
fn Register.wholes(self, lane: Lane, nodes: [Size], plan: Plan) -> List<Frozen<Reported>> {
  touched = Set.of(nodes.map(node => plan.cell_of[node]))
  @among(touched.keys().map(cell => plan.cells[cell].nodes[0]), whole => {
    plan.subjects[whole.subject] is :group(_)
      and whole.extent.cells.has(plan.cell_of[lane.approach.merge])
      and touched.has_all(whole.extent.cells)
  })
}
