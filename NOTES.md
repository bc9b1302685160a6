# Notes

## Open questions
- **What is an item when a stage copies or batches?** If a stage makes 3 copies and 30 are missing, 10 inputs or 30 copies may have gone. The spec doesn't say which to count, so the bounds cover both: 10 to 30.
- **What is the upper bound after a restart?** Nobody knows what a counter reached before it restarted, and the spec gives no top rate. So such a finding has a lower bound only.
- **Do a stage's counters restart together?** When one falls without warning, the others may have restarted too and already passed their old values. We allow for both, which can hide a loss and can't invent one.

## Rules that must always hold
1. I'm never told of a loss or a duplication that the readings and buffer limits could explain.
2. What really went missing lies within the whole-number bounds that I'm given.
3. A restart never counts as negative traffic. It only makes the answer less certain.
4. If the counters around a stage or a tested group show a loss, I'm told of one there, at that time.
5. A counter that I didn't supply is never taken to be zero, and I'm told what it would reveal.
6. The order in which I supply the readings makes no difference.

## Other rules
- A period is the time after its `from`, up to and including its `to`, and both are times of readings.
- A buffer may hold anything up to its limit at the first reading. There's no unlimited buffer, so give a large number.
- A counter with only one reading counts as missing.
- Discards are counted as they were received, before the stage's ratio applies. A broadcast counts each item as emitted once.
- A stage with a connection into it receives nothing from outside, and one with a connection out of it emits nothing to outside.
- A restart that's marked applies to that counter alone. A fall that isn't marked removes the upper limit from all of its stage's counters for that time.
- A steady leak is one finding. Incidents are reported apart if there's more time between them than it took to show the first.
- A group's finding is left out if the findings inside it at that time could add up to as much. One with no upper bound counts as its lower bound.
- A stage's entry or exit is named as a place only when a finding has it without all of its connections.
- If routes with different ratios meet and none of them has a counter, one kind of fault can't be shown there, and the advice names a counter.
- A counter is advised as unread if it starts late or stops early by more than its longest time between readings.
- A reading may be repeated, but two values for one counter at one time are refused. So is a negative value, or a counter that the pipeline doesn't have, including the discards of a stage that never discards.
- A stage's buffer has to hold an unfinished batch. A counter's total traffic has to be below 2^63, and connected stages' ratios can't multiply up past 2^40.
