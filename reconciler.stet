// Checks the counters of a pipeline's stages for items that vanished or multiplied, allowing for
// readings that were taken at different times, for restarts, and for work that's still buffered.
//
// Describe the pipeline with `Pipeline(stages, connections)`, and pass its readings to `reconcile`.

pub module

import ./core/advice { blind_spots, weak_counters }
import ./core/balance { is_possible }
import ./core/cells { cells_of, single_cells }
import ./core/description
import ./core/findings { Description, cells_keep_the_laws, find, is_true, node_balances }
import ./core/groups { choose_groups, work_of }
import ./core/lanes { lanes_of }
import ./core/layout { Layout }
import ./core/loops { check_loops }
import ./core/plans { Plan }
import ./core/problem
import ./core/rates { apply_rates, check_rates, kept_rates_bound_the_traffic }
import ./core/readings { to_series }
import ./core/report { is_within_sizes }
import ./core/series
import ./core/story { Story }

pub type Stage = description.Stage
pub type Ratio = description.Ratio
pub type FanOut = description.FanOut
pub type Connection = description.Connection
pub type Counter = description.Counter
pub type TopRate = description.TopRate
pub type Reading = description.Reading
pub type Place = description.Place
pub type Period = series.Period
pub type Report = report.Report
pub type Finding = report.Finding
pub type Fault = report.Fault
pub type Traffic = report.Traffic
pub type Advice = report.Advice
pub type Reason = report.Reason
pub type Problem = problem.Problem

// This is some seconds of work, and enough to test every group of a 30-stage chain over a day.
// Top rates can make the same groups take many times as long.
pub const default_max_work = 50_000_000

// A description that has been checked. It can reconcile any number of sets of readings.
pub type Pipeline {
  layout: Layout,
  pub readonly outlasting: List<Counter>,
  pub readonly rates: List<TopRate>,
  description: ProofOnly<Description>,
}
  claim @layout.follows_from(@description.stages, @description.connections)

pub spec fn Pipeline.is_described_by(self, stages: [Stage], connections: [Connection]) -> Bool {
  @description.stages == stages and @description.connections == connections
}

// A stage with no connection into it receives from outside, and one with none out emits to outside.
// Connections may fork, merge and loop, but every stage has to be on a route from one to the other.
//
// The `outlasting` counters keep their values when their stages restart, so another counter's
// restart never puts them in doubt. Any counter may have one of the `rates`, which narrows its
// traffic between readings and across restarts.
pub fn Pipeline.new(
  stages: [Stage],
  connections: [Connection],
  outlasting: [Counter] = [],
  rates: [TopRate] = [],
) -> Pipeline fails Problem {
  claim if succeeds {
    result.is_described_by(stages, connections)
      and result.outlasting == outlasting
      and result.rates == rates
  }

  layout = Layout(stages, connections)
  check_loops(stages, connections)
  for counter in outlasting {
    if layout.position_of(counter) is none { fail :unknown_counter(counter) }
  }

  check_rates(layout, rates)
  Pipeline {
    layout,
    outlasting,
    rates,
    description: proof_only(Description { stages, connections }),
  }
}

// Finds the losses and duplications that nothing else can explain, and says where another counter
// would help. The readings may be in any order.
//
// Single places, whole pipelines and each connection at a merge or a split are always tested. A
// wide pipeline has too many other groups, so `max_work` limits roughly how many readings are
// searched in those, for each kind of fault.
pub fn Pipeline.reconcile(self, readings: [Reading], max_work: Size = default_max_work) -> Report
    fails Problem {
  // Whatever really happened, if it fits the description and the readings, each finding is true.
  // A rate that's advised as too low needn't have been kept.
  claim if succeeds {
    every finding in result.findings {
      every story: Story {
        if story.period == finding.period
            and story.fits_description(@description.stages, @description.connections)
            and story.fits_readings(readings, @outlasting)
            and story.keeps_rates(@rates, result.advice) {
          story.bears_out(finding, @description.stages, @description.connections)
        }
      }
    }
  }

  claim if succeeds {
    is_within_sizes(result.total_lost, :loss, result.findings)
      and is_within_sizes(result.total_duplicated, :duplication, result.findings)
  }

  var all_series = to_series(@layout, readings, @outlasting)
  apply_rates(edit all_series, @layout, @rates)
  var findings = List<Finding>(), blind = List<Advice>(), is_exhaustive = true
  var total_lost: i128 = 0, total_duplicated: i128 = 0
  for i, fault in Fault.all {
    invariant every finding in findings { Int(finding.fault) < i }
    invariant is_within_sizes(total_lost, :loss, findings)
    invariant is_within_sizes(total_duplicated, :duplication, findings)
    invariant every finding in findings { is_true(finding, @layout, all_series) }

    // So any advice on a rate comes from `weak_counters`.
    invariant every each in blind { each.reason is :hides(_) }

    nodes = node_balances(@layout, fault)
    cells = cells_of(nodes, all_series) else fail :ratios_too_large
    proof cells_keep_the_laws(cells, nodes, @layout, all_series, fault)
    balances = cells.map(cell => cell.balance)
    choice = choose_groups(balances, max_work, group => work_of(group, balances, all_series))
    lanes = lanes_of(@layout, nodes, cells, all_series)
    singles = single_cells(nodes)
    found = find(Plan(cells, singles, choice.groups, lanes.all), @layout, all_series, fault)
    match fault {
      :loss => total_lost = found.total
      :duplication => total_duplicated = found.total
    }

    findings.append(found.findings)
    blind.append(
      blind_spots(@layout, all_series, fault, nodes, cells, lanes.seen(nodes, all_series))
    )
    if not choice.is_exhaustive { is_exhaustive = false }
  }

  findings.sort_by(finding => finding.period.from)
  advice = blind + weak_counters(@layout, all_series, blind)
  prove every story: Story {
    if story.fits_readings(readings, @outlasting) and story.keeps_rates(@rates, advice) {
      is_possible(@layout.traffic(story), all_series, story.period)
    }
  } by {
    kept_rates_bound_the_traffic(story, @layout, all_series, @rates, advice)
  }

  Report { findings, total_lost, total_duplicated, advice, is_exhaustive }
}
