// What a reconciliation returns.

import ./description { Counter, Place }
import ./series { Period }

pub type Fault = loss | duplication

// Items that must have been lost, or duplicated, somewhere among `places` during `period`.
pub data Finding {
  fault: Fault,
  places: List<Place>,

  // A broadcast has an exit for each branch. These are the ones that the finding counts, each as
  // the broadcast and the stage that the branch leads to.
  branches: List<(Text, Text)> = [],
  period: Period,

  // This is 1 or more, and holds whatever else went wrong.
  at_least: i128,

  // This is none if a counter is missing, or restarted or wasn't read with no top rate to bound it.
  // It's a bound on the net amount, since no counter can show a loss that a duplication in the same
  // places and period made up for.
  at_most: i128?,

  // The traffic during the period at each counter that the finding rests on.
  evidence: List<Traffic>,

  // Counters among the places that were missing, restarted or read too seldom to say which it was.
  would_narrow: List<Counter>,
}

// `at_most` is none if the readings set no upper limit.
pub data Traffic { counter: Counter, at_least: Int, at_most: Int? }

// A counter that would help at `places`, if it were added, kept running or given a truer top rate.
pub data Advice { counter: Counter, reason: Reason, places: List<Place> }

pub type Reason =
  // It's missing, and so this kind of fault can't be shown in the places, however large.
  | hides(Fault)
  // It's missing, and so the places can only be tested together.
  | merges_places
  // It restarted in this period, or may have, which a counter that's kept elsewhere would outlast.
  | restarted(Period)
  // Its readings start late, have a gap or stop early, and leave out this period.
  | unread(Period)
  // At least this many items passed it in this period. Its top rate allows fewer, so it wasn't
  // used.
  | rate_too_low(Period, Int)

pub data Report {
  // These are in order of time. Findings with places and times in common may count the same items.
  findings: List<Finding>,

  // At least this many items were lost in all, and this many duplicated. Each adds up the lower
  // bounds of its kind of findings, but of two that may count the same items, it has only one.
  // It's at least half of what any tested place or group would show by itself.
  total_lost: i128,
  total_duplicated: i128,

  // The counters that hide a kind of fault come first.
  advice: List<Advice>,

  // This is false if the pipeline has more connected groups than `max_work` let it test.
  is_exhaustive: Bool,
}

// Whether a total is at least each lower bound among one kind's findings, and at most their sum.
pub spec fn is_within_sizes(total: Int, fault: Fault, findings: [Finding]) -> Bool {
  0 <= total <= findings.sum(each => if each.fault == fault { each.at_least } else { 0 })
    and every each in findings {
      if each.fault == fault { each.at_least <= total }
    }
}

pub Report is Shown {
  fn text(self) -> Text {
    var lines = @findings.map(finding => "{finding}")
    if lines.is_empty() { lines.push("The readings show no loss or duplication.") }
    for (fault, total) in [(Fault.loss, @total_lost), (Fault.duplication, @total_duplicated)] {
      if @findings.count(finding => finding.fault == fault) >= 2 {
        lines.push("{verb(fault)} at least {total} in all.")
      }
    }

    lines.append(@advice.map(advice => "{advice}"))
    if not @is_exhaustive {
      lines.push("Some groups weren't tested. Raise max_work to test more.")
    }

    lines.join("\n")
  }
}

pub Finding is Shown {
  fn text(self) -> Text {
    size = match @at_most {
      none => "at least {@at_least}"
      some(most) if most == @at_least => "{most}"
      some(most) => "{@at_least} to {most}"
    }

    preposition = if @places.size > 1 { "somewhere in" } else { "in" }
    places = @places.map(place => @with_branches(place)).join(", ")
    var line = "{verb(@fault)} {size} {preposition} [{places}] {during(@period)}."
    if not @would_narrow.is_empty() {
      line.add(" To narrow that down, read {@would_narrow.map(counter => "{counter}").join(", ")}.")
    }

    line
  }
}

// Such as "the exit of a to b and to c".
fn Finding.with_branches(self, place: Place) -> Text {
  :exit(stage) = place else return "{place}"
  own = @branches.filter(branch => branch.0 == stage).map(branch => " to {branch.1}")
  "{place}{own.join(" and")}"
}

pub Advice is Shown {
  fn text(self) -> Text {
    places = listed(@places)
    match @reason {
      :hides(fault) => "Add {@counter}, without which a {fault.name} in {places} can't be seen."
      :merges_places => "Add {@counter} to test {places} separately."
      :restarted(period) => "{@counter} may have restarted {during(period)}. One that outlasts restarts would help in {places}."
      :unread(period) =>
        "{@counter} wasn't read {during(period)}, which limits the tests of {places}."
      :rate_too_low(period, items) => "{@counter} passed at least {items} {during(period)}. Its top rate allows fewer, so that rate wasn't used in {places}."
    }
  }
}

fn verb(fault: Fault) -> Str {
  if fault is :loss { "Lost" } else { "Duplicated" }
}

fn listed(places: [Place]) -> Text { "[{places.map(place => "{place}").join(", ")}]" }
fn during(period: Period) -> Text { "between {period.from} and {period.to}" }
