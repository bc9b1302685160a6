# reconciler

This Stet package checks a processing pipeline for items that vanished or multiplied. Each stage of a pipeline counts what it receives, emits and discards, but the totals never quite agree, because counters are read at different times, stages restart and work waits in buffers.

You describe the stages and their connections, and pass in timed readings of their counters. The package reports a loss or a duplication only when nothing else can explain those readings. It says where and when that happened, how many items it affected, and where another counter would help. It uses no files, clock or network.

## Getting started
Make a program and add this package to it, with the path of this folder in place of `RECONCILER`.

```sh
stet new app tool empty
cd app
stet add RECONCILER local/reconciler
```

Put this in src/main.stet, and run it with `stet run`.

```stet
import local/reconciler { Connection, Counter, Pipeline, Reading, Stage }

fn reading(counter: Counter, second: Int, value: Int) -> Reading {
  Reading { counter, at: Moment.from_seconds(second), value }
}

fn main() {
  pipeline = Pipeline(
    [Stage { name: "parse", buffer: 10, may_discard: false }, Stage { name: "store", buffer: 10 }],
    [Connection { from: "parse", to: "store", buffer: 50 }],
  )
  report = pipeline.reconcile([
    reading(:received("parse"), 0, 0),
    reading(:received("parse"), 60, 1000),
    reading(:emitted("parse"), 0, 0),
    reading(:emitted("parse"), 60, 995),
    reading(:received("store"), 0, 0),
    reading(:received("store"), 65, 800),
    reading(:emitted("store"), 0, 0),
    reading(:emitted("store"), 65, 800),
  ])
  Console.print("{report}")
}
```
```
Lost 145 to 1045 in [parse -> store] between 1970-01-01T00:00:00.000Z and 1970-01-01T00:01:00.000Z.
Add discarded(store), without which a loss in [store] can't be seen.
```

The first line is a *finding*. In that minute, parse emitted 995 items, but store had received only 800 five seconds later, and the connection can hold only 50. So at least 145 were lost. The second line is *advice*: store may discard items, and nothing counts those.

An empty report doesn't show that nothing was lost, so read the advice too. demo/main.stet has a larger example, with a broadcast, batches and a restart.

## What's proved
**Every finding is true.** Take anything that could have given your readings, within the assumptions in the next section. Then, for each reported loss:
- At least `at_least` items were lost in its `places` during its `period`, and that's 1 or more. A stage's entry or exit counts as one of the places if all of its connections do, even though it isn't named.
- No more than `at_most` were lost in the places that are named, unless something was also duplicated there in that period. This isn't proved for a broadcast's exit, where a finding may be about only some of the branches.
- The traffic of each counter in its `evidence` was within the bounds that are given for it.

The same holds for a duplication. So no finding comes from reading counters at different times, from a restart that shows on any of its stage's counters, or from taking a missing counter to be zero. proved.stet has this claim, and core/story.stet says exactly what could have happened.

**Less is proved of the totals.** A total is never less than the largest lower bound among the findings of its kind, nor more than their sum, and it's 0 if there are none. The adding up is proved to count no item twice, and to give the whole sum if no two findings overlap, so long as it's told where and when each finding counts its items. That it's told correctly, and that the report gets its answer, are only tested.

**These smaller things are proved too:**
- A finding's bounds are exactly what the counters, ratios and buffers around its places give for its whole period. They may not be the tightest bounds, as at a fork or a merge.
- A counter's bounds for a period are never negative, the lower is never above the upper, and working them out never panics. They use a top rate only if no two of the counter's readings contradict it.
- When findings are joined into one, the upper bound for the time between them is no less than what was lost then, unless something was also duplicated. Their rates are compared exactly, without overflow.

The proofs are about calls that return. Overflow and indexes are checked at run time, and so is that each period which the search proposes does show a fault. If one didn't, `reconcile` would panic and not report it.

## What it takes on trust
- The buffer limits hold, and the readings' times come from one clock. If the clocks differ, add the traffic of that difference to the buffers.
- If you give a counter a top rate, it keeps that rate in every period, unless the report advises the rate as too low.
- Items come in only at stages with no connection into them. Discards aside, they leave only from stages with none out. Any other traffic from or to the outside needs such a stage of its own too. Leaving that out isn't detected, and the traffic then looks like a fault.
- A restart shows on at least one of its stage's counters, as a mark or as a fall. One that leaves no trace can look like a loss. An `outlasting` counter restarts only if it shows that itself.
- A value that falls is a restart, and not a stale reading. A stale one can look like a fault as large as the counter's whole value.

## What's only tested
**Nothing proves that a report has all that the counters show.** An empty report would meet the proofs. The tests check the following, mostly by simulating random pipelines and comparing each report with what really happened, or with a slow, plain model.

- **A fault that the counters show is reported in that place, at that time.** That's tested with and without top rates, for a burst during or beside a leak, and for each connection at a merge or a split, whatever the other buffers. There's one known miss, which is among the [limits](#limits).
- **A steady leak is one finding in its places,** with the exceptions in the limits. Those leaks are drawn with ratios, discards, splits, broadcasts and merges, but no loops. Which findings are joined, and which are left out, follows the rules below and in NOTES.md.
- **A total is never more than was really lost or duplicated,** and it meets its two [floors](#totals).
- **A fault in any stage or connection can be reported, or else the advice says that it can't be seen.** This leaves out a broadcast on a loop with no `emitted` readings. Where uncounted routes with different ratios meet, a fault shows once no route could explain it.
- **Top rates narrow a counter's bounds as far as NOTES.md says.** One that's too low is advised with the right period and traffic, and the rest of the report is then just what it would be without that rate.
- **The rest of a report is right.** That covers the advice, the text, a finding's `branches` and `would_narrow`, and that its `evidence` has all the counters around it.
- **The order of the readings changes nothing,** and the order of the description doesn't decide whether a fault is reported.
- **Bad input is refused,** extreme input causes no panic, and a pipeline whose ratios are all 1 to 1 gets a report.
- **The shortcuts for a wide merge change no answer.** With them, test/broker.sh's brokers take at most six times as long without their readings.
- **The proof is about the right things.** What happens in the simulated pipelines is among what it says could have happened.

test/readme.sh runs the examples on this page, and checks what they print.

## Using it
### What you give it
- A `Stage` has a `name` and a `buffer`, which is the most items that it ever holds. It may have a `ratio`, such as `Ratio { outputs: 3 }` for copies or `Ratio { inputs: 50 }` for batches. With `fan_out: :broadcast`, each of its connections gets every emitted item, and otherwise each item takes one of them. Set `may_discard: false` if it never discards.
- A `Connection` leads `from` one stage `to` another, and its `buffer` is the most items that are ever on their way. Connections may fork, merge and loop, but a loop needs a stage before it and one after. A description is refused unless every stage is on a route from a stage with no connection into it to one with none out, as a lone stage is.
- A `Counter` is `:received(stage)`, `:emitted(stage)` or `:discarded(stage)`. To tell connections apart, there are also `:sent(from, to)` and `:delivered(from, to)`. Any of them may be left out, and one with fewer than two readings counts as missing.
- A `Reading` has a `counter`, its running `value` and the time `at` which it was read. Set `restarted: true` if it began again from zero since its last reading.
- A `TopRate` is optional, and gives the [fastest](#top-rates) that a `counter` goes. That's `items` in each `per`, plus a `burst`, which is 0 unless you give one.

A restart of one counter, whether it's marked or the value falls, puts its stage's other counters in doubt at that time. If some keep their values when their stage restarts, say so with `Pipeline(stages, connections, outlasting: [:emitted("parse")])`. Another counter's restart then never puts those in doubt.

`Pipeline(…)` and `reconcile` fail with a `Problem` that says what's wrong with their input.

### What you get
A `Report` prints as above, and core/report.stet describes all of its fields.
- `findings` lists what went wrong. Each has a `fault`, which is `:loss` or `:duplication`, its `places`, a `period`, and the bounds `at_least` and `at_most`. `at_most` is none if a missing counter leaves it open, or a restart that no top rate bounds. `evidence` has the counters' traffic, and `would_narrow` has the counters that could place the fault more closely. At a broadcast's exit, `branches` and the text say which branches it counts.
- `total_lost` and `total_duplicated` say at least how many items were lost in all, and how many were duplicated. Findings that overlap may count the same items, so use these and don't add the findings up yourself.
- `advice` names the counters that are missing, restarted, started late, stopped early, had a gap of more than five times their usual step or outran their top rates, with the places that they affect. It says where a loss or a duplication can't be seen at all, though for a broadcast on a loop it may only ask for `emitted`.
- `is_exhaustive` says whether every connected group of places was tested. Single places, the whole pipeline and each connection at a merge or a split always are, and then other groups are until `reconcile`'s `max_work` is spent. Places with no counter between them count as one here, except for a broadcast and its branches.

### Totals
`total_lost` and `total_duplicated` are whole numbers of type i128, like a finding's bounds.

```stet
import local/reconciler { Counter, Pipeline, Reading, Stage }

fn each_minute(counter: Counter, values: [Int]) -> List<Reading> {
  List.filled_by(values.size, i => Reading { counter, at: Moment.from_seconds(60 * i), value: values[i] })
}

fn main() {
  pipeline = Pipeline([Stage { name: "parse", buffer: 10, may_discard: false }], [])
  report = pipeline.reconcile(
    each_minute(:received("parse"), [0, 1000, 2000, 3000])
      + each_minute(:emitted("parse"), [0, 500, 1500, 2300])
  )
  Console.print("{report}")
  if report.total_lost > 600 or report.total_duplicated > 0 {
    Console.print("Alert: {report.total_lost} lost, {report.total_duplicated} duplicated")
  }
}
```
```
Lost 490 to 510 in [parse] between 1970-01-01T00:00:00.000Z and 1970-01-01T00:01:00.000Z.
Lost 190 to 210 in [parse] between 1970-01-01T00:02:00.000Z and 1970-01-01T00:03:00.000Z.
Lost at least 680 in all.
Alert: 680 lost, 0 duplicated
```
Each adds up the lower bounds of the findings of its kind, and is 0 if there are none. Losses and duplications never cancel each other. Items count as they do in their findings, with no converting for copies or batches. The text has a line for each kind with two or more findings.

**Findings that may count the same items aren't added together,** since their sum could be more than really went wrong. That's when they overlap in both place and time, as a place's finding and a wider group's may. NOTES.md has the details for broadcasts, merges and splits. So a total can be less than the sum of the lower bounds, but it has two floors:
- It's at least the sum of any findings of its kind whose periods don't overlap.
- It's at least half of what any tested place or group *shows*, which is the sum of the lower bounds of the findings that it would have if nothing inside it were reported. If a total would be less, the findings of the one that shows the most are listed too, and count toward it.

### Top rates
If two stages are never read at the same instant, a whole step's traffic could lie between their readings, and hide a loss that large. A restart can hide any loss. Giving a counter's top rate narrows both.

```stet
import local/reconciler { Connection, Counter, Pipeline, Reading, Stage, TopRate }

fn both(stage: Str, second: Int, value: Int) -> List<Reading> {
  at = Moment.from_seconds(second)
  [Counter.received(stage), :emitted(stage)].map(counter => Reading { counter, at, value })
}

fn main() {
  pipeline = Pipeline(
    ["a", "b"].map(name => Stage { name, buffer: 0, may_discard: false }),
    [Connection { from: "a", to: "b", buffer: 500 }],
    rates: [TopRate { counter: :received("b"), items: 2000, per: 1s, burst: 1000 }],
  )
  readings = both("a", 0, 0) + both("a", 60, 60_000) + both("b", 1, 0) + both("b", 61, 55_000)
  Console.print("{pipeline.reconcile(readings)}")
}
```
```
Lost 1500 to 8500 in [a -> b] between 1970-01-01T00:00:00.000Z and 1970-01-01T00:01:00.000Z.
```
A counter's *allowance* for a length of time is its burst plus what its rate comes to in that time, rounded up. You promise that no period has more traffic than that, restarts or not. So a counter that's updated in lumps needs a burst, at least as large as a lump. A rate says nothing of any other counter, and one with fewer than two readings is still missing.

The allowance bounds a counter's traffic in part of a step between readings, in a step with a restart, and before its first reading or after its last. The rate isn't used for a period that has none of the counter's readings in it, at its start or at its end.

If the known traffic between any two of a counter's readings is more than the allowance, its rate isn't used anywhere in that report, and the advice says so once, as `:rate_too_low(period, items)`. A rate that the readings don't contradict is taken on trust, so one that's too low can still cause a false finding.

## Fine points
NOTES.md has the exact rules that this page leaves out.

### One leak, one finding
Readings can't always tell a pause from a leak that went on, so incidents which the readings can't separate are reported together. Two successive findings of the same fault in the same places become one, unless either of these holds:
- There's time between them, and the upper bound for that time is less than the faster of them would have come to in it. A finding's rate is its lower bound divided by its length. If that time has no upper bound, it's never less.
- One period over both would have a lower bound below the sum of theirs.

The joined finding runs from the first's start to the second's end, and its bounds, `evidence` and `would_narrow` are those of that whole period. It may join its neighbors again.

A wider group can still have a finding for the same leak, if its counters show more than the finding inside it accounts for, or show it at a time when the counters inside had restarted or stopped being read, or if the total needs it, as above. So can each of several overlapping groups, if nothing inside them shows it.

A finding overlaps the time at which the counters show a fault, but a leak's first or last minutes may lie outside it. A slow finding may take in a later burst, even if the readings show the quiet between them.

### Merges and splits
Connections that no counter tells apart are tested together, with all of their buffers. Each connection at a merge is also tested for a loss with only its own buffer, supposing that all that the stage received came by it, but for what the others' `delivered` readings show. So is each at a split for a duplication, supposing that it got all that was emitted, but for the others' `sent` readings. Such a finding has no upper bound, and is left out where the one for the whole merge or split shows as much at that time. If all of the other connections have their own counters there, this is a group like any other, which `max_work` may leave out.

A large buffer can still hold what's lost beside it at a split, or duplicated beside it at a merge. So among the connections with no `sent` readings at a split, or no `delivered` readings at a merge, the advice asks for that counter on each whose buffer is more than ten times the smallest.

### Broadcasts
Each branch of a broadcast is tested by itself, if `emitted` has readings. A group that has several branches counts an item before them as all of its copies, through any later broadcasts and in any order of the description. If every ratio is 1 to 1, you get a report so long as no item can become more than 2^40 copies.

### Speed
With a day of readings a minute apart, a chain of 30 stages takes about 4 s and is tested exhaustively. A pool of 100 workers takes about 13 s and isn't. With `max_work: 0`, either takes under a second. bench/main.stet measures these. The totals add about 10% to a report with thousands of findings.

With `max_work: 0`, a broker with no readings between 500 producers and 500 consumers takes about 2 s for a day, against just over 1 s with them, and twice as many take about twice as long. If no two readings coincide, it's 3 to 5 s. bench/broker.stet measures these.

With every counter rated, the same groups are tested. The chain then takes about 10 s and the pool about 11 s, and with `max_work: 0` either still takes under a second. That's for steady traffic with one leak, where most groups are seen at once to show nothing.

**Top rates make a wide pipeline slow unless its traffic is steady.** An ordinary wave of 30% every ten minutes is enough: a day of a pool of 20 rated workers took 70 s, against 9 s without rates. Each group then has to be searched, at a cost that grows with the square of the number of rated counters around it. If every group is, the chain and the pool above take about 20 s and 4 minutes. So lower `max_work` for a wide pipeline with rates.

## Limits
A report can show much less than went wrong:
- A loss can hide between readings, behind a duplication in the same place, or in a buffer, even that of a neighbor with no counter in between. A counter with an uncounted route around it may go unused, except to test its connection at a merge or a split.
- The floor of a half is on the whole total. If it's met, a small finding may still stand in for a larger loss in its own places or beside them, such as the lesser of two large losses in separate pipelines.
- Two connections' findings at a merge aren't added together if both count what a third delivered. So reading one connection's deliveries can still lower a total, though not below half of what any one connection shows. The same goes for a split.
- Where broadcasts have no `emitted` readings, a loss in one branch may be shown only by a group with many. Its lower bound is then just that branch's share, and the others' buffers can hide it. A higher `max_work` tests narrower groups.
- A total of 0 may mean that nothing could be seen, as in a stage that may discard and has no `discarded` readings. Only the advice says so.

A leak isn't always one finding that covers it:
- Rarely, one steady leak is reported more than once in the same places, since reporting every loss and keeping incidents apart come first. Usually those findings rest on different counters, but not always. `check_steady_leak(38014)` in tests/shapes.tests gives three findings in the same places, two of them on the same counters.
- A leak's start or end can be missed. It's left to a finding inside the group that shows it, which is then joined into one whose bounds don't cover that time. That happens in about 1 of 20,000 of the tests' draws.

It can also be slow:
- Top rates slow a wide pipeline down many times over, even with an ordinary wave in its traffic. [Speed](#speed) has the times.
- At a merge or a split, the time grows with the square of the number of connections that show a fault, if each gets a finding, if the counters have top rates, or if the others' `delivered` or `sent` counters are all read at different times. It does so even with no fault if each has a ratio or a broadcast between its nearest counters and the merge.
- Many findings in a long chain take long. With 30 stages that each have 720 in a day, it's about 12 s, or under a second with `max_work: 0`.
