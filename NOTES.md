# Notes

## Open questions
- **Should a set be refused if it fits at full speed, but has no room left for stalls?** It's admitted, and held at one speed, so it never stalls and never reclaims.
- **What should happen when a job overruns its declared cycles?** It runs to its end, with no extra speed, and later jobs of its task wait behind it. Any task may then be late, and a run counts the misses.
- **Should a slowdown be skipped if its stall costs more energy than it saves?** It isn't, since the spec lowers the speed "whenever" jobs finish under budget. So with costly stalls a run can use more energy than full speed, and then reports that.

## Rules that must always hold
1. If my tasks were admitted and their jobs stay within their declared cycles, no deadline is missed, stalls included.
2. The chosen speed is never below the demand that's reserved at that moment.
3. Each job gets exactly the cycles that it needs, however often the speed changes.
4. The job that runs is the one with the earliest deadline.
5. Cycles that a job didn't use are given back as it ends, and jobs run no faster than what's still reserved calls for.
6. No speed is used if finishing faster and sleeping would cost less.
7. The energy that's reported is that of the timeline, and is compared with the same work over the same time at full speed.

## Other rules
- Of two jobs with the same deadline, the one whose task is listed first runs, even if that preempts the other.
- A job that ends exactly at its deadline is on time.
- A job may need no cycles, but a task has to declare at least one. An empty set of tasks is admitted, and sleeps.
- A speed that only breaks even with a faster one is skipped. Of two speeds with the same rate, the cheaper is used.
- The speed isn't changed just to sleep.
- A stall can't be interrupted. A job that's released during one reserves its cycles when it ends, which may start another.
- A change of speed is counted in a run's summary even if its stall takes no ticks.
- A job that overruns reserves no more than its task declared.
- A run stops at its duration, even inside a job. The comparison with full speed counts just the cycles that were executed, and an unfinished job counts as missed only if it was due by then.
- Admission is exact if the periods' least common multiple is at most 2^62. Otherwise each task's demand is rounded up, by less than period / 2^62 of itself.
- So that nothing overflows, time goes up to 2^60 ticks, a period to 2^48, a stall to 2^32, a job to 2^56 cycles, a rate to 2^24 and a power to 2^32. The types enforce these.
