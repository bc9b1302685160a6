# reconciler

A Stet package that checks the counters of a pipeline's stages for items that vanished or multiplied. It allows for readings taken at different times, for restarts and for work that's still buffered. It reports a loss or a duplication only when nothing else can explain the readings, and says where another counter would help.

Add it with `stet add PATH/TO/THIS/FOLDER local/reconciler`. It uses no files, clock or network.

```stet
import local/reconciler { Connection, Counter, Pipeline, Reading, Stage }

fn reading(counter: Counter, second: Int, value: Int) -> Reading {
  Reading { counter, at: Moment.from_seconds(second), value }
}

fn main() {
  pipeline = Pipeline(
    [Stage { name: "parse", buffer: 10, may_discard: false }, Stage { name: "store", buffer: 10 }],
    [Connection { from: "parse", to: "store", buffer: 50 }],
  )
  report = pipeline.reconcile([
    reading(:received("parse"), 0, 0),
    reading(:received("parse"), 60, 1000),
    reading(:emitted("parse"), 0, 0),
    reading(:emitted("parse"), 60, 995),
    reading(:received("store"), 0, 0),
    reading(:received("store"), 65, 800),
    reading(:emitted("store"), 0, 0),
    reading(:emitted("store"), 65, 800),
  ])
  Console.print("{report}")
}
```
```
Lost 145 to 1045 in [parse -> store] between 1970-01-01T00:00:00.000Z and 1970-01-01T00:01:00.000Z.
Add discarded(store), without which a loss in [store] can't be seen.
```
demo/main.stet has a larger example, with a broadcast, batches and a restart.

## What you give it
| | |
|-|-|
| `Stage` | A `name`, and a `buffer`, the most items that it ever holds. Optionally a `ratio`, such as `Ratio { outputs: 3 }` for copies or `Ratio { inputs: 50 }` for batches. With `fan_out: :broadcast`, each connection gets every emitted item, and otherwise they share them. Set `may_discard: false` if it never discards. |
| `Connection` | `from`, `to`, and a `buffer`, the most items that are ever on their way. Connections may fork, merge and loop, but a loop needs a stage before it and one after. A description is refused unless every stage is on a route from a stage with no connection into it to one with none out, as a lone stage is. |
| `Reading` | A `counter`, its running `value` and when it was read, `at`. Set `restarted: true` if it began again from zero since its last reading. |
| `Counter` | `:received(stage)`, `:emitted(stage)` or `:discarded(stage)`. To tell connections apart, also `:sent(from, to)` or `:delivered(from, to)`. Any of them may be left out. |
| `TopRate` | Optionally, the fastest that a `counter` goes: `items` in each `per`, and a `burst`, which is 0 unless you give one. See below. |

A restart of one counter, whether it's marked or the value falls, puts its stage's other counters in doubt at that time. If some keep their values when their stage restarts, say so with `Pipeline(stages, connections, outlasting: [:emitted("parse")])`. Another counter's restart then never puts those in doubt.

`Pipeline(…)` and `reconcile` fail with a `Problem` that says what's wrong with their input.

## Top rates
If two stages are never read at the same instant, a whole step's traffic could lie between their readings, and hide a loss that large. A restart can hide any loss. Giving a counter's top rate narrows both.

```stet
import local/reconciler { Connection, Counter, Pipeline, Reading, Stage, TopRate }

fn both(stage: Str, second: Int, value: Int) -> List<Reading> {
  at = Moment.from_seconds(second)
  [Counter.received(stage), :emitted(stage)].map(counter => Reading { counter, at, value })
}

fn main() {
  pipeline = Pipeline(
    ["a", "b"].map(name => Stage { name, buffer: 0, may_discard: false }),
    [Connection { from: "a", to: "b", buffer: 500 }],
    rates: [TopRate { counter: :received("b"), items: 2000, per: 1s, burst: 1000 }],
  )
  readings = both("a", 0, 0) + both("a", 60, 60_000) + both("b", 1, 0) + both("b", 61, 55_000)
  Console.print("{pipeline.reconcile(readings)}")
}
```
```
Lost 1500 to 8500 in [a -> b] between 1970-01-01T00:00:00.000Z and 1970-01-01T00:01:00.000Z.
```
A counter's *allowance* for a length of time is its burst plus what its rate comes to in that time, rounded up. You promise that no period has more traffic than that, restarts or not. So a counter that's updated in lumps needs a burst, at least as large as a lump. A rate says nothing of any other counter, and one with fewer than two readings is still missing.

The allowance bounds a counter's traffic in part of a step between readings, in a step with a restart, and before its first reading or after its last. The rate isn't used for a period that has none of the counter's readings in it, at its start or at its end.

If the known traffic between any two of a counter's readings is more than the allowance, its rate isn't used anywhere in that report, and the advice says so once, as `:rate_too_low(period, items)`. A rate that the readings don't contradict is taken on trust, so one that's too low can still cause a false finding.

## What you get
A `Report` prints as above, and has these fields (core/report.stet):
- `findings`: each has a `fault` (`:loss` or `:duplication`), `places`, a `period`, and the bounds `at_least` and `at_most`. `at_most` is none if a missing counter leaves it open, or a restart that no top rate bounds. `evidence` has the counters' traffic, and `would_narrow` the counters that could place it more closely. At a broadcast's exit, `branches` and the text say which branches it counts. Findings that overlap may count the same items, so use the totals and don't add them up yourself.
- `total_lost` and `total_duplicated`: at least how many items were lost in all, and how many were duplicated. See below.
- `advice`: counters that are missing, restarted, started late, stopped early, had a gap of more than five times their usual step or outran their top rates, with the places that they affect. It says where a loss or a duplication can't be seen at all, though for a broadcast on a loop it may only ask for `emitted`.
- `is_exhaustive`: whether every connected group was tested. Single places, the whole pipeline and each connection at a merge or a split (below) always are, and then others until `reconcile`'s `max_work` is spent. Places with no counter between them count as one here, except for a broadcast and its branches.

## Totals
`total_lost` and `total_duplicated` are whole numbers of type i128, like a finding's bounds.

```stet
import local/reconciler { Counter, Pipeline, Reading, Stage }

fn each_minute(counter: Counter, values: [Int]) -> List<Reading> {
  List.filled_by(values.size, i => Reading { counter, at: Moment.from_seconds(60 * i), value: values[i] })
}

fn main() {
  pipeline = Pipeline([Stage { name: "parse", buffer: 10, may_discard: false }], [])
  report = pipeline.reconcile(
    each_minute(:received("parse"), [0, 1000, 2000, 3000])
      + each_minute(:emitted("parse"), [0, 500, 1500, 2300])
  )
  Console.print("{report}")
  if report.total_lost > 600 or report.total_duplicated > 0 {
    Console.print("Alert: {report.total_lost} lost, {report.total_duplicated} duplicated")
  }
}
```
```
Lost 490 to 510 in [parse] between 1970-01-01T00:00:00.000Z and 1970-01-01T00:01:00.000Z.
Lost 190 to 210 in [parse] between 1970-01-01T00:02:00.000Z and 1970-01-01T00:03:00.000Z.
Lost at least 680 in all.
Alert: 680 lost, 0 duplicated
```
Each adds up the lower bounds of the findings of its kind, and is 0 if there are none. Losses and duplications never cancel each other. Items count as they do in their findings, with no converting for copies or batches. The text has a line for each kind with two or more findings.

**Findings that may count the same items aren't added together,** since their sum could be more than really went wrong. That's when they overlap in both place and time, as a place's finding and a wider group's may. NOTES.md has the details for broadcasts, merges and splits. So a total can be less than the sum of the lower bounds, but it has two floors:
- It's at least the sum of any findings of its kind whose periods don't overlap.
- It's at least half of what any tested place or group *shows*, which is the sum of the lower bounds of the findings that it would have if nothing inside it were reported. If a total would be less, the findings of the one that shows the most are listed too, and count toward it.

## One leak, one finding
Readings can't always tell a pause from a leak that went on, so incidents which the readings can't separate are reported together. Two successive findings of the same fault in the same places become one, unless either of these holds:
- There's time between them, and the upper bound for that time is less than the faster of them would have come to in it. A finding's rate is its lower bound divided by its length. If that time has no upper bound, it's never less.
- One period over both would have a lower bound below the sum of theirs.

The joined finding runs from the first's start to the second's end, and its bounds, `evidence` and `would_narrow` are those of that whole period. It may join its neighbors again.

A wider group can still have a finding for the same leak, if its counters show more than the finding inside it accounts for, or show it at a time when the counters inside had restarted or stopped being read, or if the total needs it, as above. So can each of several overlapping groups, if nothing inside them shows it. Rarely, two sets of counters around the same places each give a finding, since reporting every loss and keeping incidents apart come first.

A finding overlaps the time at which the counters show a fault, but a leak's first or last minutes may lie outside it. A slow finding may take in a later burst, even if the readings show the quiet between them.

## Merges and splits
Connections that no counter tells apart are tested together, with all of their buffers. Each connection at a merge is also tested for a loss with only its own buffer, supposing that all that the stage received came by it, but for what the others' `delivered` readings show. So is each at a split for a duplication, supposing that it got all that was emitted, but for the others' `sent` readings. Such a finding has no upper bound, and is left out where the one for the whole merge or split shows as much at that time. If all of the other connections have their own counters there, this is a group like any other, which `max_work` may leave out.

A large buffer can still hold what's lost beside it at a split, or duplicated beside it at a merge. So among the connections with no `sent` readings at a split, or no `delivered` readings at a merge, the advice asks for that counter on each whose buffer is more than ten times the smallest.

## Broadcasts
Each branch of a broadcast is tested by itself, if `emitted` has readings. A group that has several branches counts an item before them as all of its copies, through any later broadcasts and in any order of the description. If every ratio is 1 to 1, you get a report so long as no item can become more than 2^40 copies.

## Speed
With a day of readings a minute apart, a chain of 30 stages takes about 4 s and is tested exhaustively. A pool of 100 workers takes about 13 s and isn't. With `max_work: 0`, either takes under a second. bench/main.stet measures these. The totals add about 10% to a report with thousands of findings.

With `max_work: 0`, a broker with no readings between 500 producers and 500 consumers takes about 2 s for a day, against just over 1 s with them, and twice as many take about twice as long. If no two readings coincide, it's 3 to 5 s. bench/broker.stet measures these.

With every counter rated, the same groups are tested. The chain then takes about 10 s and the pool about 11 s, and with `max_work: 0` either still takes under a second. That's for steady traffic with one leak, where most groups are seen at once to show nothing. Any other group is searched at a cost that grows with the square of the number of rated counters around it. If every group has to be, as with very uneven traffic, the two take about 20 s and 4 minutes, so lower `max_work` for a wide pipeline.

## What it takes on trust
- The buffer limits hold, and the readings' times come from one clock. If the clocks differ, add the traffic of that difference to the buffers.
- A top rate that the readings don't contradict is kept, in every period.
- Items come in only at stages with no connection into them. Discards aside, they leave only from stages with none out. Any other traffic from or to the outside needs such a stage of its own too. Leaving that out isn't detected, and the traffic then looks like a fault.
- A restart shows on at least one of its stage's counters, as a mark or as a fall. One that leaves no trace can look like a loss. An `outlasting` counter restarts only if it shows that itself.
- A value that falls is a restart, and not a stale reading. A stale one can look like a fault as large as the counter's whole value.

An empty report doesn't show that nothing was lost. A loss can hide between readings, behind a duplication in the same place, or in a buffer, even that of a neighbor with no counter in between. A counter with an uncounted route around it may go unused, except to test its connection at a merge or a split.

## Limits
A report can show much less than went wrong:
- The floor of a half is on the whole total. If it's met, a small finding may still stand in for a larger loss in its own places or beside them, such as the lesser of two large losses in separate pipelines.
- Two connections' findings at a merge aren't added together if both count what a third delivered. So reading one connection's deliveries can still lower a total, though not below half of what any one connection shows. The same goes for a split.
- Where broadcasts have no `emitted` readings, a loss in one branch may be shown only by a group with many. Its lower bound is then just that branch's share, and the others' buffers can hide it. A higher `max_work` tests narrower groups.
- A total of 0 may mean that nothing could be seen, as in a stage that may discard and has no `discarded` readings. Only the advice says so.

It can also be slow:
- At a merge or a split, the time grows with the square of the number of connections that show a fault, if each gets a finding, if the counters have top rates, or if the others' `delivered` or `sent` counters are all read at different times. It does so even with no fault if each has a ratio or a broadcast between its nearest counters and the merge.
- Many findings in a long chain take long. With 30 stages that each have 720 in a day, it's about 12 s, or under a second with `max_work: 0`.

## What's proved
Every finding that `reconcile` returns is true, from your description and readings to its `places`, `period` and bounds (proved.stet). Take anything that could have happened: any traffic and restarts that could have given the readings, with every buffer within its limit, and every counter within its top rate, unless the report advises that rate as too low. Then, for a loss:
- At least `at_least` items were lost in those places in that period, and that's 1 or more. A stage's entry or exit counts as one of the places if all of its connections do, even though it isn't named.
- No more than `at_most` were lost in the places that are named, unless something was also duplicated there in that period. This isn't proved for a broadcast's exit, where a finding may be about only some of the branches.
- The traffic of each counter in `evidence` was within the bounds that are given for it.

The same holds for a duplication. So no finding comes from reading counters at different times, from a restart that shows on any of its stage's counters, or from taking a missing counter to be zero. core/story.stet says exactly what "could have happened" means, and that assumes what's listed above as taken on trust.

For the totals, less is proved:
- A total is never less than the largest lower bound among the findings of its kind, nor more than their sum. It's 0 if there are none.
- A total should never be more than was really lost or duplicated, but only the adding up is proved (`total_of` in core/totals.stet). Told where and when each finding counts its items, it counts no item twice, and gives the whole sum if no two findings overlap. That it's told correctly, and that the report gets its answer, are only tested.

These are proved of the parts:
- A finding's bounds, joined or not, are exactly what the counters, ratios and buffers around its places give for its whole period (`find` in core/findings.stet). They may not be the tightest bounds, as at a fork or a merge.
- A counter's bounds for a period are never negative, the lower is never above the upper, and working them out never panics, whatever its rate.
- A counter's bounds use a top rate only if the known traffic between every two of its readings is within the allowance.
- When findings are joined, the upper bound for the time between them is no less than what was lost then, unless something was also duplicated. Their rates are compared exactly, without overflow.

**Nothing proves that a report has all that the counters show.** An empty report would meet the proofs. A total's two floors are only tested, and the limits above remain.

The proofs are about calls that return. Overflow and indexes are checked at run time, and so is that each period which the search proposes does show a fault. If one didn't, `reconcile` would panic and not report it.

## What's only tested
- That a fault which the counters show is reported there, at that time. A plain model tries every period of random regions, in pipelines that are simulated an item at a time, and with a burst during or beside a leak. The search for periods is also compared with trying every period, and the choice of groups with trying every group. There's one known miss, in about 1 draw of 20,000: a leak's start or end is left to a finding inside it, which is then joined into one whose bounds don't cover that time.
- That a counter's bounds are as tight as its top rate allows by NOTES.md, and that a fault which they show is reported. The plain models run with drawn rates as well as without.
- That a rate which is too low is advised with the right period and traffic, and that the findings and the other advice are then just those without it.
- That what one connection shows at a merge or a split, with the others' known traffic, is reported, whatever the other buffers. A plain model tries every period of each such connection. Its size, and that it isn't added where the whole shows as much, are tested on drawn hubs and steady leaks.
- That a total is at least half of what a group shows, by leaving out the readings inside drawn groups, and at least the sum of any findings whose periods don't overlap, by trying every choice.
- That the order of the description doesn't decide whether a fault is reported, and that a pipeline whose ratios are all 1 to 1 isn't refused. Both are drawn with splits, broadcasts and merges.
- That the connections at a wide merge get the same laws and periods as if each were searched in full, and that test/broker.sh's brokers take at most six times as long without their readings.
- That a total is never more than was really lost or duplicated, in the simulated pipelines, nor than the fewest items that would explain a drawn merge or split. Which of several overlapping findings it takes is compared with a plain model.
- Which findings are joined, and which of a group's are left out. Each is compared with a plain model of its rules.
- That a steady leak is one finding in its places. Leaks are drawn in pipelines with ratios, discards, splits, broadcasts and merges, but no loops, with uneven readings and moving buffers.
- That where uncounted routes with different ratios meet, a fault shows once no route could explain it. They're drawn with splits and merges, from one first stage to one last.
- That a fault in each stage and connection can be reported, or else the advice says that it can't be seen. This leaves out a broadcast on a loop with no `emitted` readings.
- That `evidence` has all the counters around a finding, its `branches`, `would_narrow`, and the advice. They're compared with a plain model in random pipelines.
- That the order of the readings doesn't matter, that bad input is refused, including a loop with no way in or out, and that extreme input doesn't cause a panic.
- That what really happens in the simulated pipelines is among what the proof says could have happened.
- The report's text, and the examples above, which test/readme.sh runs.
