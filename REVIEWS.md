# Reviews

## 2027-01-09, of 3836e8c
**I found no bug.**

What I tried, through callers that aren't committed:
- 20,000 random processors with up to four task sets each, against a separate model in exact fractions. They had values up to the types' limits, common multiples above 2^62, ties, empty jobs, overruns, holds and requests. Admission, timelines, summaries and switch ticks all agreed. So did each step of a device that asks early, late and twice.
- README.md's advice on the cost of decisions, on 56,000 nearly full sets, with decisions of 2 to 40 ticks, with and without holds. No job was late.
- Runs that end at tick 2^60, a switch between two sets of a million tasks (under a second), and 10,000 speeds (0.1 s).
- Releasing three new importers: a device that switches plans, a simulation with requests and a hold, and one simulation inside another. All passed.
- README.md's figures for the demo's hold and for jobs at 1% of their budgets, which are right.

### For the owner to decide
README.md or NOTES.md names each of these limits. The first three matter most. Unless it's the demo, the chip has the speeds 25 at power 30, 50 at 100 and 100 at 400, a sleep power of 2, and a stall of 10 ticks at power 30. A task is written (period, cycles).

1. **A hold doesn't stop bursts, and the demo makes it look as if it does.** The ticket says that the speed stays where it is, but it rises for a release, which is NOTES.md's open question. With a hold of 5 ms, the demo has no change within 5 ms of the last, because its periods divide each other and start together. Make `stretch`'s period 50 ms in place of 48, and there are 208 in the minute (906 with no hold), the closest 126 µs after the last stall. With `display` at 100 ms there are 100. Two stalls can even touch. Take a hold of 1000, (4000, 120,000) whose job needs 10,000, (4000, 20,000), and (1000, 55,000) at offset 210. It stalls to 25 over 200–210, and to 100 over 210–220. Is that quiet enough, or should it not slow down when a release would cut the hold short?
2. **A light plan can hold up a switch for good.** (1000, 25,000) needs a quarter of full speed, so it runs at 25 and leaves no gap. At tick 500, request that task and (1000, 40,000). Ten million ticks later the request is still pending, and the new task has never run. To a listener, that's a button that does nothing. Should it speed up to make a gap?
3. **The time that a request takes can make a job late.** (1000, 95,000) is steady at 100, and its job ends at 950. If a request at 500 takes 76 ticks, the job ends at 1026. README.md measures 76 µs for a request with 1,000 tasks, and says that nothing reserves it, but not how to pay for it.
4. **Jobs far below their budgets can cost more than full speed.** With the speeds 50 and 100, a stall power of 400, and (1000, 50,000) and (3000, 60,000) at 1% of their cycles, 300,000 ticks take 2,110,600 against 1,435,800.
5. **A small overrun makes every job late, though full speed has room.** (1000, 40,000) is steady at 50. If its jobs need 50,400, all of them miss.
6. **A set with no room for stalls reclaims nothing.** With the speeds 50 and 100, (1000, 66,000) and (3000, 90,000) use 85% of full speed's energy if jobs need a fifth. With 67,000 they use 100%.

The owner has already accepted 4 to 6 in earlier tickets.

### What's called proved
No claim says that a plan's speeds are the processor's. In a scratch copy, I made `Plan.admit` accept overloaded sets at a speed that the processor lacks, and `stet prove` passed. The deadline proof takes a plan's speeds as given, so README.md now says that this is only tested. The committed code gave the right speeds for every set above.

## 2027-01-09, second review, of 426a532
**I found no bug.** I looked where the first review didn't, through callers that aren't committed:
- 200,000 random worlds with holds, requests and overruns, each run again with one thing changed: a shorter run, shuffled and repeated speeds, a constant added to every power, and other ids. Each answer changed only as it should. Reordering tasks never changed a plan's speeds, and requesting the plan in force lost no job or beat.
- 5,000 of those worlds gave the same timelines and summaries in development, plain, small and release builds, in JavaScript and in Wasm.
- More importers, which all released: a plan that's a constant, all four simulations in one program, a closure that waits, `must only panic explicitly`, 100 tasks that share a scheduler, another package, a web page, and libraries for C and JavaScript. Eight attempts to change or reach inside a plan or a scheduler were refused at compile time.
- README.md's advice on the cost of decisions, across 580,000 switches between nearly full sets, with costs that vary and fall before or after the clock is read. Requests themselves took no time. No job was late, though many were at three times the cost that was paid for.
- 20 million switches on one scheduler, and 200 million simulated jobs, with no growth in memory. Also a million requests in one run (1 s), and a million tasks with the same deadline (2 s).

### For the owner to decide
These follow the rules as they're written, and the first review's list still stands. The chip is the one above.

1. **A hold can cause the bursts that it's meant to stop.** Take (1000, 23,000) at offset 300 and (1000, 39,000) at offset 400, whose jobs need a fifth. With no hold, the speed changes 3 times in 120,000 ticks, and stays at 50 from tick 421. With a hold of 500 it changes 240 times, and energy is 5,138,640 in place of 3,157,522. In every period it slows down at 300, rises at 400, and is then held at 100. README.md says that a hold may give way, but not that it can add changes. It's rare: of 274,076 random sets, a hold clearly added close changes in 21, and removed them in 81,628. This bears on NOTES.md's open question, since it wouldn't happen if the speed weren't lowered just before such a release.
2. **One late wake-up can make jobs late for good, though full speed has room.** (1000, 50,000) is steady at 50. If the device first asks at tick 1, all 9,999 jobs of the next ten million ticks are late. With (1000, 49,000), a clock that jumps by 100,000 ticks, as after a suspend, makes 4,999 jobs late, up to tick 4,999,020. A pause that's requested on waking waits 98,980 ticks for the stale jobs. You've accepted this for overruns. Should it speed up to clear a backlog?
3. **An extra speed can still cost much more energy.** Take (2000, 30,000) at offset 200, (2000, 31,000), and (4000, 171,000) at offset 700, whose jobs need a tenth. 120,000 ticks take 1,672,200. Give the chip a speed of 75 at power 225, and the plan becomes steady there, and takes 2,862,480. It's the first review's item 6, but met by adding a speed. If the jobs need a fifth or all of their cycles, the extra speed saves energy.
4. **Other languages need a little care,** which matters only if you want them. A library for Python, Rust or Go can't export this package's types, not even `Tick`, so it has to declare its own. One for JavaScript that exports `Step` throws when no task has a release to come, since `until` is then too large for a number.
