# Notes

## Rules that must always hold
1. I'm never told of a loss or a duplication that the readings and buffer limits could explain, within the top rates that I gave. That includes a restart that shows on any of its stage's counters.
2. What really went missing lies within the whole-number bounds that I'm given. This and rule 1 hold for a total as they do for a finding.
3. A restart never counts as negative traffic. It only makes the answer less certain.
4. If the counters around a stage or a tested group show a loss, with their top rates, I'm told of one there, at that time. That means that the periods overlap, and a leak's first or last minutes may lie outside its finding. The same goes for a loss that one connection at a merge shows with the others' known deliveries, and for such a duplication at a split, however large the other connections' buffers are.
5. A counter that I didn't supply is never taken to be zero, and I'm told what it would reveal. For a broadcast on a loop with no `emitted` readings, it's enough that the advice asks for them, even if it only says that they'd separate places.
6. The order in which I supply the readings makes no difference.
7. A leak that keeps one rate in the same places, while its counters keep being read and don't restart, is one finding there, however its readings are timed and its buffers move. So is a steady duplication. But rule 4 comes first, and incidents that README.md's rule for joining keeps apart are always reported apart.
8. A top rate that the readings contradict is never relied on: the findings are just those that I'd get without it.
9. A total adds up only findings that are listed, and has two floors, which outrank the rules below for leaving out and adding up. It's never less than the sum of the lower bounds of any findings of its kind whose periods don't overlap. Nor is it less than half of what any tested place or group *shows*, which is that sum for the findings that it would have if nothing inside it were reported.
10. If every ratio is 1 to 1, and no item can become more than 2^40 copies, I get a report, in any order of the description, and the whole pipeline is tested.

README.md's limits give the two rare cases in which rules 4 and 7 are known not to be met.

## Other rules
These are the rules that neither SPEC.md nor README.md gives. What's said of a loss at a merge also goes for a duplication at a split.

### Readings and bounds
- A period is the time after its `from`, up to and including its `to`, and both are times of readings. The periods that are tried for a group begin and end at readings of the counters around it.
- A buffer may hold anything up to its limit at the first reading. There's no unlimited buffer, so give a large number.
- Discards are counted as they were received, before the stage's ratio applies. A broadcast counts each item as emitted once.
- When a stage copies or batches, the bounds cover both lost inputs and lost outputs. If it makes 3 copies and 30 are missing, they're 10 to 30.
- A mark or a fall on any counter removes the upper limit from it, and from those of its stage's counters that aren't `outlasting`, for the time since that counter's previous reading. A mark on a counter's first reading does so for all the time before it. A top rate's limit stays.
- A rated counter's traffic in a period is added up over its steps. In all or part of a step, it's at most the allowance for that part, and no more than the step's traffic where that's exact. It's at least the step's known traffic, less the allowances for the step's parts before and after the period, and never below 0. Before the first reading or after the last, it's from 0 to the allowance for that time. An upper bound of 2^63 or more is none.
- Those bounds serve for findings, their sizes, `evidence` and `would_narrow`, joining and leaving out. A rate has no say in the advice on restarts, gaps and missing counters.
- If routes with different ratios meet and none of them has a counter, a fault shows there once it's beyond what any route could make, and has no upper bound. But if they loop, or pass a broadcast with no `emitted` readings, a kind of fault may not show at all, and the advice names a counter.

### Places
- A stage's entry or exit is named as a place only when a finding has it without all of its connections, or when a missing counter hides a fault there but not in all of them.
- Each branch of a broadcast has an exit of its own, though they're one `Place`. A finding's text names its branches, as in "the exit of a to b and to c".
- A connection at a merge is tested alone between the nearest counters with readings on each side, and again without its own `sent` and `delivered`. The others' known deliveries decide whether its finding is found and kept, as well as its lower bound.

### Joining
- Before any joining, a finding grows for as long as more is shown within the time that it took to show it. Joining never splits one, and goes from the earliest to the latest.
- Findings in the same places may rest on different counters. If they follow each other, either's counters can keep them apart, and those that show more give the joined finding its bounds. If they all overlap, they count the same items, and become one if their whole period shows as much as each of them. They stay apart if no one period shows enough to stand for them all.

### Leaving out
- A group's finding is left out if the findings inside it at that time could add up to as much. One with no upper bound counts as its lower bound. A joined one counts only for that time and its own pieces in it. But a part of the group's finding that shows a loss by itself is kept, if nothing inside is reported at that part's time.
- The start or end of a group's leak is left out too, if the findings inside could add up to all of that leak, and one of them may have gone on until then. It's kept if it's faster than that finding can be, or if the counters inside show too little then, show a pause, restarted or stopped being read. That's so even if a top rate bounds the restart or the stop. It's also kept if a finding inside during that leak has an upper bound only because a rate bounds one.
- The finding of one connection at a merge is left out if the whole merge's findings overlap it and their lower bounds come to as much, or their counters show as much in its period. A part of it is kept if it shows more than they do, or if none of them overlaps it.

### Totals
- A total takes the findings of its kind from the largest lower bound down, and in the report's order if they tie. It skips each that may count the same items as one that it has taken. It then does that again, beginning with the findings that come to the most with no two at the same time, and is the larger of the two sums. Another choice of findings may come to more.
- Two findings may count the same items if their periods overlap and they have a place in common, even an entry or an exit that isn't named. Periods that only touch don't overlap. A merge's entry is in common only if they both count the items of one connection there, by having that connection or its known deliveries.
- The floor of a half also goes by what each connection at a merge shows. Where several show the most, the smallest is the one that's listed in full, and its findings take in any parts of them that were kept. No other finding is added, and none at all if the total has half already.

### Advice
- A missing counter hides a fault on both of its sides: where items could leave uncounted, and where none are known to have come. A connection's own counter is asked for beside a branch that nobody counts.
- A counter's usual step is the median time between its readings, or the lower of the middle two. A gap is advised as unread, though its traffic keeps its bounds. So is starting late or stopping early by more than the counter's longest step that isn't a gap.
- A rate that's too low is advised with the period that shows it and ends first, and the shortest of those.

### Refusals
- A reading may be repeated, but two values for one counter at one time are refused. So is a negative value, or a counter that the pipeline doesn't have, including the discards of a stage that never discards.
- A top rate is refused for a counter that the pipeline doesn't have or that has one already, and for fewer than 1 item, a time that isn't positive or a negative burst.
- A stage's buffer has to hold an unfinished batch, and a counter's total traffic has to be below 2^63.
- Connected stages' ratios can't multiply up past 2^40. On routes that run side by side and meet, that can apply to their least common multiple. A broadcast's copies count toward that limit, but the common multiple of broadcasts' sizes doesn't. Where that's too large, branches share an item's worth as evenly as whole numbers allow, and a finding for such a group may have no upper bound if a counter inside it is missing.
