# Reviews

Bugs 1 to 5 below have since been fixed. So have the points on a total that's a twentieth of its findings, a merge's known deliveries, losing one more item, and a true top rate.

## 2027-01-09, after the totals
Tried through a separate caller, which isn't committed:
- 60,000 simulated pipelines with known faults in stages, connections, entries and exits, and with ratios, broadcasts, restarts, missing counters and top rates. No lower bound or total was more than what really happened, and no total was below its largest finding.
- 40,000 sets of arbitrary readings, with loops, values and buffers up to 2^63 - 1, and times thousands of years apart. None panicked, and shuffling or repeating readings changed nothing.
- Hubs of 1,000 connections, a chain of 2,000 stages, 400,000 readings a counter, and up to 200,000 findings.
- Changing one leak, buffer or counter, and comparing the reports. That found both bugs, in which a report is true but leaves out much of a loss that its counters show.

Below, stages have no buffers and don't discard, and a stage's `received` and `emitted` have the same readings.

### Bugs
**1. A small, long leak hides a far larger one beside it.** The pipeline is a -> b -> c, with buffers of 500. Every counter is read each minute for a day, b's 30 s after the others. a passes 60,000 a minute, b -> c loses 900 a minute, and c restarts 30 s before each hour. Compare that with the same day on which a -> b also loses 50 a minute.

| Input | Findings | `total_lost` |
|-|-|-|
| Only b -> c leaks | 24 of 52,100 to 54,100 in [a -> b, b, b -> c] | 1,250,400 |
| Both leak | One of 11,500 to 132,400 in [a -> b] | **11,500** |
| Both leak, and b's readings are left out | 24 of 55,050 to 57,050 in [a -> b, b, b -> c] | 1,321,200 |

- Right answer: with both leaks, the wider group's loss is still reported. The counters of a and c alone show 1,321,200 lost, and [a -> b] can account for 132,400 at most. README.md lets a group have a finding where its counters show more than the finding inside it accounts for.
- What it did: 1,368,000 items were lost, and the report gives 11,500, with no finding that takes in b -> c. It doesn't say that any group went untested, and the only advice is on c's restarts. So a worse day, or one more counter, turns an alert off. NOTES.md's rule for leaving out allows this if each hour is taken alone, but the one finding can't account for all 24.
- The ticket's own day does the same. With a 5% leak in b -> c and b read hourly, the total is 4,224,000. Add a leak of 140 a minute in a -> b, and it's 201,100.
- A small case, with buffers of 0: each minute, a reads 0, 1000, … 6000, and c reads 0, 600, 300, 900, 300, 900, 300. b reads 0 at first and 5400 at six minutes. The only finding is "Lost 600 in [a -> b]", and the total is 600. But a and c show 400 lost in each of the first, third and fifth minutes, which is 1,200.

**2. At a merge, one connection's `delivered` readings hide what another shows alone.** a, b and idle all feed h, with buffers of 500, 500 and 1,000,000. In one minute, a passes 60,000, b 50,000, idle 0 and h 10,000. The report has at least 49,500 for a -> h and at least 39,500 for b -> h, 89,000 in all, and says to read delivered(a -> h). Do so, with readings of 0 and 60,000.
- Right answer: at least 99,500 in [b -> h, the entry of h], since NOTES.md has that finding count what the others are known to have delivered. That's more than the 50,000 found inside it, so no rule leaves it out. With a buffer of 500 on idle -> h, the report does give 99,000, so the idle buffer hides b's loss, against rule 10.
- What it did: the only finding is "Lost at least 50000 in [the entry of h]", and the total falls from 89,000 to **50,000**. It's still 50,000 if b passes 60,500, and jumps to 110,001 if b passes 60,501.

### For the owner to decide
README.md or NOTES.md allows each of these, but they could hurt a user.
- **A total can be a twentieth of what its own findings show.** a broadcasts to b and c, with buffers of 500 and no emitted(a) readings. a receives 60,000 a minute for a day, a -> c loses 5%, and c restarts hourly. That's 24 findings and a total of 4,236,000. If a -> b also loses 140 a minute, its one finding is taken first, and the total is 201,100, though the same 24 are still listed. Should a total be the best choice of findings?
- **A merge's known deliveries aren't used to look for a loss.** In bug 2's pipeline, with delivered(a -> h), let h pass 60,000. All of that came from a, so at least 49,500 of b's items are gone. There's no finding, though the advice asks for delivered(idle -> h).
- **One stale reading can swamp a total.** If b's counters stand at about 1,000,000,000 and one reading is 1 below the last, `total_duplicated` is 1,000,059,500. The advice says only that b may have restarted.
- **A restart with no trace, or a top rate that's too low for a step with a restart, looks like a loss,** and goes into the total with no warning that it may be false.
- **A total of 0 may mean that nothing could be seen.** A stage that may discard, as is the default, and has no `discarded` readings, receives 1,000 and emits 0. `total_lost` is 0 and only the advice says why, so README.md's sample alert stays quiet.
- **Very many findings in a long chain are slow.** With 100 stages and a day of readings, where every connection loses 20 in every other minute, a report took 130 s. It took 4 s with no losses, and 0.3 s with `max_work: 0`, for the same number of findings and the same total. With 30 stages it took 11 s.

I didn't try to reproduce README.md's known miss, in 1 draw of 20,000.

## 2027-01-09, a second look: broadcasts, loops and brokers
The bugs above are still open. This looked where that review didn't, through a separate caller, which isn't committed:
- Chains and trees of broadcasts, and the same description in another order. That found bugs 3 and 4. In 10,000 random pipelines of up to 7 stages, reversing the order changed the findings of only 2, which had ratios, and their totals by 7% at most.
- The speed of brokers, meshes, wide broadcasts, rated pools, and counters read every second beside ones read hourly. That found bug 5. The others each took under 20 s.
- 16,000 steady leaks and duplications in pipelines with and without loops, with ratios, top rates and uneven readings. None was reported twice in the same places, in the wrong place, or where the advice said that it couldn't be seen.
- 8,000 pipelines with and without true top rates. No total was more than what was really lost.
- 60,000 short chains with leaks and bursts, against a separate model that tries every period. Each loss with no finding at its time was within the upper bounds of the findings inside its group. In 3 chains, one was a little faster than any of those findings. I didn't confirm that this is README.md's known miss.

Below, unless it says otherwise, ratios are 1 to 1, connections have buffers of 500, stages have no buffers and don't discard, and a stage's `received` and `emitted` have the same readings, taken each minute.

### Bugs
**3. With broadcasts in a row, whether a loss is reported depends on the order of the description.** Eight relays, s0 to s7, each broadcast to nine subscribers of their own and to the next relay, which makes 80 stages. s0 and all of the subscribers are read for a day, and s1 to s7 have no readings. 60,000 a minute pass everywhere, but s6 -> s7 loses half, so s7's subscribers get 30,000. Connections are listed from upstream down.

| The list of stages | `total_lost` | With `max_work: 0` |
|-|-|-|
| From upstream down: s0, its subscribers, s1, … | **0** | **0** |
| The same list, reversed | 6,168,929 | 5,397,750 |

- Right answer: a loss, in either order. s0 emitted 86,400,000, each of s7's subscribers received 43,200,000, and the buffers between them hold 4,000. README.md says that the whole pipeline is always tested, and the reversed list shows that its counters are enough, so this is against NOTES.md's rule 4.
- What it did: in the natural order, it printed "The readings show no loss or duplication." It does say that some groups weren't tested, but no advice says that a loss can't be seen. With seven relays, and the leak in the last link, the two orders give 1,105 and 7,197,750.

**4. A pipeline with no ratios at all is refused for its ratios.** `Pipeline(…)` accepts each of these, and then `reconcile` fails with "the ratios of connected stages multiply up to more than 2^40". Every stage is read at 0 and 60 s, and passes 60,000. Stages are listed from upstream down.

| Input | Refused | Gives a report |
|-|-|-|
| A root broadcasts to 12 regions, which broadcast to 20, 21, … 31 subscribers | In either order, even with `max_work: 0` | Without the last region |
| Bug 3's shape, with 13 relays | Even with `max_work: 0` | With the list reversed, or 12 relays |
| A chain of 42 stages, each of which also broadcasts to one audit log | Even with `max_work: 0` | With the list reversed, or 41 stages |

- Right answer: a report. Every ratio is 1 to 1 and no routes meet, so NOTES.md's limit on ratios doesn't apply. One item becomes at most 306 copies.
- What it did: there's no report at all, even of a plain loss in one connection, and the message names nothing that the user could change. Such trees aren't rare. Of 100 with 20 regions of 2 to 50 subscribers each, drawn at random, 53 were refused.

**5. A broker with no counters takes minutes, and `max_work` doesn't help.** n producers feed one stage, q, with a buffer of 500, which splits to n consumers. Each producer and consumer passes 6,000 a minute and is read for a day, at its own second of the minute. Nothing is lost, and `max_work` is 0.

| n | With q's readings | Without them |
|-|-|-|
| 100 | | 2.6 s |
| 500 | 1.2 s | 65 s |
| 1,000 | 2.5 s | **310 s** |

- Right answer: the same empty findings in seconds. It's the same pipeline with two counters fewer. README.md says that any counter may be left out, and its only remedy for a slow, wide pipeline is to lower `max_work`.
- What it did: the time grows with the square of n. With every counter read at the same instants, n = 500 still took 43 s. Other runs shared the machine, so these times are rough.

### For the owner to decide
README.md or NOTES.md allows each of these, but they could hurt a user.
- **Losing one more item can take the total from 59,500 to 1.** In a -> b -> c, a passes 60,000 a minute for half an hour, and b is read 30 s after the others. From 00:10 to 00:20, a -> b steadily loses 60,500, and the total is 59,500. If it loses 60,501, the only finding is "Lost 1 to 114950 in [a -> b]", and the total is 1, though a and c still show 59,501. The wider finding is left out because it's within the inner one's *upper* bound, but a total adds *lower* bounds. Unlike bug 1, this takes just one leak, so a fix for that may leave it. Should a wider finding be kept, or count toward the total, when its lower bound is much the larger?
- **A true top rate can turn an alert off in the same way.** In one minute of a -> b -> c, a passes 60,000, c passes 10,000, and b reads 90,000 and then 5,000, so it restarted. The total is 49,000. Give b's counters a top rate of 990 a second, and it's 100. True rates lowered 70 of the 4,069 totals above 0 in my random pipelines, by up to a third.
