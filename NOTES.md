# Notes
README.md explains the terms that are used here.

## Open questions
None.

## Rules that must always hold
1. If my tasks were admitted and their jobs stay within their declared cycles, no deadline is missed, stalls included, whatever is requested and whenever. That stays so when decisions, requests and switches take time, if I add what README.md advises to my tasks.
2. The chosen speed is never below the demand that's reserved at that moment, or above the steady speed of the plan in force. Every speed of a plan is one of its processor's.
3. Each released job gets exactly the cycles that it needs, however often the speed changes, and even if its task leaves.
4. The job that runs is the one with the earliest deadline.
5. Unless the plan is steady, cycles that a job didn't use are given back as it ends, and jobs run no faster than what's still reserved calls for, unless rule 6 or rule 7 forbids slowing down.
6. The speed is never lowered unless the waiting jobs, as declared, would save more than two stalls cost. The one exception is a switch of plans, which goes to the new steady speed.
7. Each change of speed starts a hold, which lasts the processor's hold ticks from the end of its stall. During one, the speed changes only for a switch of plans, or to rise as rule 2 demands. If there are hold ticks, only a switch lowers the speed when a release would come before the end of the hold that this would start. A slowdown that was put off waits for the next release or end of a job.
8. No speed is used if finishing faster and sleeping would cost less: cycle for cycle, or for the declared jobs at a faster speed that isn't skipped. If every task starts at tick 0 and every job needs all its declared cycles, a run with no requests, over a common multiple of the periods, costs no more than full speed.
9. The energy that's reported is that of the timeline, and is compared with the same work over the same time at full speed.
10. A continuing task never loses its beat: each job is released at the deadline of the one before. A task that has been told to leave releases no job after that request's tick.
11. A request whose plan has room for its allowances never waits past a clear tick.
12. Asking for a step more often changes nothing, even at the end of a hold. So a device that follows README.md sets the speed once for each change, however often it's woken.
13. A decision never allocates, and only the one that switches plans may pass over the tasks.

## Other rules
Admission:
- A job may need no cycles, but a task has to declare at least one. An empty set of tasks is admitted, and sleeps.
- An id may be any Int. Ids are checked before the load, and a refusal names the first one that's repeated.
- If the periods' least common multiple is above 2^62, each task's demand is rounded up, by less than period / 2^62 of itself. So a set that only just fits may be refused, and a plan that only just has room may wait for a gap.
- A refusal gives the load at full speed only if that prints as more than 100.00%. Otherwise it says that the tasks are just over the limit, or too close to it to be sure.
- Of two speeds with the same rate, a plan uses the cheaper. They're still different speeds, both for a request's full speed and for whether a switch stalls.
- So that nothing overflows, time goes up to 2^60 ticks, a period to 2^48, a stall to 2^32, a job to 2^56 cycles, a rate to 2^24 and a power to 2^32. The types enforce these.

Jobs:
- Of two jobs with the same deadline, the one whose task is listed first runs, even if that preempts the other.
- A job that ends exactly at its deadline is on time.
- A job that overruns runs to its end. It reserves no more than its task declared, and its task's later jobs wait behind it.
- If `next` is called late, every job whose time has passed is released, and none is dropped. A leaving task still releases just the jobs up to its request's tick, and a switch happens no earlier than that call.

Changes of speed:
- The speed isn't changed just to sleep, except by a switch of plans.
- Every change of speed is counted in a run's summary and starts a hold, even if it's a switch's, comes at tick 0, or has a stall of no ticks.
- A release or the end of a job falls in a hold if the call of `next` that sees it does. A request is neither, so it doesn't bring on a slowdown that was put off.
- A joining task's first release can put a slowdown off as soon as the switch has happened, even if its offset hasn't passed.

Requests:
- An accepted request moves the scheduler's clock to its tick, as `next` does. It doesn't end a stall or a job, and it's too late for whatever a call of `next` has already done at that tick, such as releasing its jobs.
- A job that needs no cycles, even a leaving task's, doesn't cost a switch its tick: once the tick's jobs have all finished, it's clear.

The end of a run:
- A run stops at its duration, even inside a job. The comparison with full speed counts just the cycles that were executed, and an unfinished job counts as missed only if it was due by then.
- No request is made and no switch happens at or after the duration, though such a request is checked like the others.
