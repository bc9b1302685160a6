# Notes

## Open questions
- **What is an item when a stage copies or batches?** If a stage makes 3 copies and 30 are missing, 10 inputs or 30 copies may have gone. The spec doesn't say which to count, so the bounds cover both: 10 to 30.
- **What is the upper bound after a restart?** Nobody knows what a counter reached before it restarted, and the spec gives no top rate. So such a finding has a lower bound only.
- **Do a stage's counters restart together?** When one falls without warning, the others may have restarted too and already passed their old values. We allow for both, which can hide a loss and can't invent one.

## Rules that must always hold
1. I'm never told of a loss or a duplication that the readings and buffer limits could explain.
2. What really went missing lies within the whole-number bounds that I'm given.
3. A restart never counts as negative traffic. It only makes the answer less certain.
4. If the counters around a stage or a tested group show a loss, I'm told of one there, at that time.
5. A counter that I didn't supply is never taken to be zero, and I'm told what it would reveal.
6. The order in which I supply the readings makes no difference.
