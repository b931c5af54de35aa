# slowdown
A Stet package that schedules periodic tasks by earliest deadline, and lowers the processor's speed when jobs finish under budget. It allows for the time and the energy of the stall at each change of speed, and skips speeds where finishing quickly and sleeping would cost less. It can switch from one set of tasks to another while it runs, and give each new speed time to settle.

Add it with `stet add DIR power/slowdown`. Then:

```stet
import power/slowdown { Plan, Processor, Speed, Task }

fn main() {
  // A tick is a microsecond here, so a rate is in MHz.
  chip = Processor {
    speeds: [Speed { rate: 50, power: 100 }, Speed { rate: 100, power: 400 }],
    sleep_power: 2,
    stall_ticks: 10,
    stall_power: 30,
  }

  // This fails with Overloaded if the tasks don't fit at full speed.
  tasks = [Task { period: 1000, cycles: 50_000 }, Task { period: 3000, cycles: 60_000 }]
  plan = Plan.admit(chip, tasks)

  // Simulate 3 ms, in which each job needs a fifth of what its task declared.
  result = slowdown.run(plan, 3000, job => tasks[job.task].cycles / 5)
  for span in result.timeline { Console.print("{span.start} {span.speed.rate} {span.action}") }
  Console.print("{result.summary.energy} against {result.summary.full_speed_energy}")
}
```

It ends by printing `149480 against 173160`. demo/main.stet is a podcast player with a pause and a lighter mode, which `stet run demo/main.stet` runs. If your program runs a simulation, its first release spends about half a minute proving their claims.

| Call | What it does |
|-|-|
| `Plan.admit(processor, tasks)` | Admits the tasks, or fails with `Overloaded` or `DuplicateId`. The plan has `speeds()` and `is_steady()`. |
| `run(plan, duration, cycles_of)` | Simulates it, and returns a timeline and a summary of jobs, misses and energy. |
| `simulate(plan, duration, cycles_of, visit)` | The same, but passes each span to `visit` and keeps none. |
| `run_with_requests(plan, requests, …)`, `simulate_with_requests(plan, requests, …)` | The same two, with switches of plan. |
| `Scheduler.new(plan)` | Returns a scheduler for a real device. |
| `scheduler.next(now)` | Says whether to run a job, stall or sleep, at what speed and until when. |
| `scheduler.finish(used)` | Reports that the running job has ended, and reclaims its unused cycles. |
| `scheduler.request(now, plan)` | Asks to switch plans, and returns the new plan's number. |
| `scheduler.plan_number`, `scheduler.is_pending()` | Say which plan is in force, and whether a request is waiting. |

Time is in ticks of your choice, a speed is a whole number of cycles per tick, and power is energy per tick. A task releases a job at its `offset` and once in each period after that, and a job is due at the next release.

## On a device
Set the processor to `scheduler.speed`, start the clock at 0, and follow the steps. Here `device` is your own code.

```stet
var scheduler = Scheduler.new(plan)
var speed = scheduler.speed
device.set_speed(speed)
while device.is_on() {
  step = scheduler.next(device.now())
  match step.action {
    :run(job) => if device.run_until(job, step.until) is some(used) { scheduler.finish(used) }
    :stall => {
      if step.speed != speed { device.set_speed(step.speed) }
      speed = step.speed
      device.wait_until(step.until)
    }
    :sleep => device.wait_until(step.until)
  }
}
```

**Set the speed only when it changes,** as that loop does. A device that's woken during a stall is given the same stall again, and setting the speed again could start the stall afresh.

A job that ends inside a tick keeps the rest of that tick. Going back in time, or calling `finish` with no job running, panics. If no task has a release to come, the step's `until` is `Int.max_value()`, which is past the last tick.

**Decisions, preemptions and waking up are taken to cost nothing,** so you have to pay for them. If they take up to d ticks each time round that loop, and there are n tasks, add (2n + 2) × d ticks' worth of cycles at full speed to each task's `cycles`. Add the same to each `used`, or `finish` gives them back. That covers a decision at the job's release and at its end, one at a release by each other task, and one after the stall that each of those may cause. It doesn't cover asking before `until`, or making requests, which "Switching plans" has advice for.

## Switching plans
Admit a plan for each mode, and give a task the same `id` in each plan that it belongs to. No two tasks in a plan may share one. Then make a request in the device's loop, just before it asks for a step. Whatever changes the mode should also end `wait_until` and `run_until` early, since a switch can only happen in a call of `next`.

```stet
decode = Task { period: 1000, cycles: 50_000, id: 1 }
display = Task { period: 3000, cycles: 60_000, id: 2 }
playing = Plan.admit(chip, [decode, display])
paused = Plan.admit(chip, [display])

var scheduler = Scheduler.new(playing), is_paused = false
var speed = scheduler.speed
device.set_speed(speed)
while device.is_on() {
  if device.take_press() {
    is_paused = not is_paused
    _ = scheduler.request(device.now(), if is_paused { paused } else { playing })
  }

  step = scheduler.next(device.now())
  match step.action {
    :run(job) => if device.run_until(job, step.until) is some(used) { scheduler.finish(used) }
    :stall => {
      if step.speed != speed { device.set_speed(step.speed) }
      speed = step.speed
      device.wait_until(step.until)
    }
    :sleep => device.wait_until(step.until)
  }
}
```

The first plan is number 0, and accepted requests are numbered from 1. A job has its task's `id`, and its `plan`'s number. Its `task` is a position in that plan's list, so tell tasks apart by `id`. A request fails with `DifferentProcessor`, and changes nothing, unless its plan's processor has the same full speed, sleep power, stall ticks, stall power and hold ticks.

- A task *continues* if the requested plan has its id. It releases its next job when it would have anyway, and its job numbers go on. From the switch, its jobs have the new period and cycles. The new offset is ignored.
- Every other task *leaves*. It releases no job after the request's tick, and its earlier jobs run as ever. It stays gone even if a later request replaces this one, so a later plan with its id has it join afresh.
- The plan's other tasks *join*. Each releases job 0 at the switch's tick, plus the stall if there was one, plus its offset.

At the switch, the processor stalls into the new plan's steady speed, whether or not that pays, unless it's already there. From then on, all the rules below apply to the new plan. Until its next release, each task reserves only its allowance.

A tick is *clear* if no stall is going on, every job from before it has finished, and no leaving task releases a job at it. That's judged before the tick's own jobs are released, and any that already have been, such as those of tick 0, must finish first. From the request's tick on, the switch happens at the first clear tick, if either of these is so:
- The switch has no stall, or one of no ticks.
- The new plan has *room*: its declared jobs and both allowances (see "How it chooses a speed") fit at its steady speed. A steady plan may have room too.

A continuing task's job that's released at the switch's tick, or during its stall, belongs to the new plan and keeps its beat. As in any stall, it reserves its cycles when the stall ends.

**Otherwise the switch waits for a gap, and if none comes, the request stays pending.** A gap is a clear tick from which the switch's stall would end no later than every continuing task's next release. Meanwhile the tasks that were told to leave stay gone. If a continuing task takes 991 of every 1,000 ticks, a plan that needs a stall of 10 and has no room is held up for good. So watch `is_pending()`, or simulate your modes first.

**Requests and switches are taken to cost nothing,** so you have to pay for them too. `request` allocates, and passes over both plans' tasks. The decision that switches passes over the new tasks, and frees the old plan's memory. Say that a call of `request` takes up to r ticks, that those calls begin at least g ticks apart, and that a switch adds up to s ticks to the d of its decision. Then on top of what pays for decisions, add

    (⌈the task's period / g⌉ + 1) × (r + d) + s + d

ticks' worth of cycles at full speed to each task's `cycles`, in every plan. Add the same to each `used`, by the period in the job's own plan. That covers each request that can begin in a job's period, one that's already under way, and the extra time round the loop that each causes. It also covers one switch and the decision after its stall, since no other switch can come until the job has finished. A refused request counts too, and a press that comes too soon has to wait.

For example, with r = 150, g = 1000, and s and d too small to count, a task with a period of 1000 adds 300 ticks. At a full speed of 100, its 45,000 cycles become 75,000.

To simulate it, pass a list of `Request { tick, plan }` to `run_with_requests` or `simulate_with_requests`. Each is made before its tick's decisions. They fail with `BadRequest` before anything runs, if the ticks don't rise strictly or a request would be refused. The timeline and the summary cover the whole run, and a job that was never released isn't a miss. Each result has a `summary` and `switch_ticks`, which is the tick at which each request took effect, or none if it didn't.

## Letting a new speed settle
Bursts of changes can make a voltage regulator audible. To space them out, give the processor `hold_ticks`, from 0 to 2^32. They're 0 unless you give them.

```stet
quiet = Processor { ..chip, hold_ticks: 500 }
plan = Plan.admit(quiet, tasks)
```

Each change of speed then starts a *hold*, which lasts that many ticks from the end of its stall. After a stall over 100–110, a hold of 100 lets the next change begin at 210. The speed at tick 0 starts no hold. It works the same on a device and in every simulation, and admission and a plan's speeds don't depend on it.

- During a hold, the speed isn't lowered. Jobs run, the processor sleeps, and cycles are reserved and given back as ever.
- If hold ticks aren't 0, it isn't lowered either when any task's next release would come before the end of the hold that the change would start. That's now, plus the stall ticks, plus the hold ticks. A release just at that end doesn't count, nor does one by a task that has left or is yet to join.
- The end of a hold changes nothing by itself. A slowdown that was put off, for either reason, is judged afresh after the next release or end of a job.
- A switch of plans doesn't wait for a hold, or look ahead to the next release. If it changes the speed, it starts a new hold. Otherwise the old one goes on.

**The speed still rises during a hold if a release reserves more than it covers,** since waiting could miss a deadline. That starts a new hold. So a hold doesn't promise a gap between every two changes: a rise can come soon after another rise, or after a switch. Simulate your tasks to see how often it gives way.

**A hold as long as the shortest period can stop all slowing down,** since a release is then always too near. With one of 24 ms, the demo's first minute would stay at full speed.

A hold costs energy, since a job may run faster than what's reserved calls for. With one of 5 ms, the demo's first minute would have 3,145 changes instead of 3,957, and none within 5 ms of the last instead of 937. It would use 602 mJ instead of 561.

## How it chooses a speed
A speed is *skipped* if finishing faster and sleeping would cost no more. There are two tests:
- Its cost per cycle, which is (its power − sleep power) / its rate, is no less than that of a faster speed.
- The declared jobs cost no less there than at a faster speed that isn't skipped. That cost is (its power − sleep power) × the sum, over the tasks, of a job's whole ticks / its period. This test is left out if there are no tasks, and rounds as admission does if the periods' least common multiple is above 2^62.

A plan's *steady speed* is the slowest speed that isn't skipped and that the set fits in. It's the last of `plan.speeds()`, so nothing runs faster under that plan.

Each task reserves its declared cycles per period from a job's release, and only the cycles that the job used once it has ended. The demand calls for the slowest of the plan's speeds that covers the total. So the saving comes from the jobs that run after a short one, and a task that's alone gains nothing from finishing early.

Two allowances are always reserved too, counted in cycles at the steady speed:
- In each of a task's periods, two stalls, and one cycle less than a tick.
- In each length of the shortest period, one stall for every task but one.

If the allowances don't fit at the steady speed, or would keep every job that fast, the plan is *steady*. It stays at that speed, and never stalls or reclaims. Otherwise it has every speed up to that one that isn't skipped.

**Slowing down has to pay for itself.** Add up the declared cycles of every task that has a released, unfinished job, counting each task once, however much has been executed. When the demand calls for a slower speed, the scheduler changes to it only if no hold puts that off, and only if

    that sum × the fall in cost per cycle > 2 × stall ticks × (stall power − sleep power)

Otherwise it stays where it is, and judges afresh after the next release or end of a job. It always speeds up when the demand calls for that, even during a hold.

**Jobs far below their budgets can still lose energy to stalls,** since the saving is judged by what they declared. If the first example's chip stalled at its full power, and jobs needed 1% of their budgets, a run would use 146% of the energy of full speed. So simulate your own tasks first. To keep a set at its steady speed, admit it again without the slower speeds. Its runs are still compared with full speed.

```stet
steady = plan.speeds()[plan.speeds().size - 1]
speeds = chip.speeds.filter(speed => speed.rate >= steady.rate)
steady_plan = Plan.admit(Processor { ..chip, speeds }, tasks)
```

**Why no deadline is missed.** Suppose that a job is the first to miss. Take the longest interval that ends at its deadline, and throughout which some job that's due by then is waiting or running. The processor spends it on stalls and on m jobs, whose periods all lie inside it. Each stall after the first follows a release or the end of a job. There are m releases and at most m - 1 ends for those jobs, and for n tasks, at most n - 1 releases of jobs that are due later. That makes at most 2m + n - 1 stalls, which the allowances cover, since the interval is no shorter than the shortest period. Each job also had its own cycles and its last tick reserved over its period, and the speed never fell below the total. So every job was supplied with all its cycles, and none missed. core/ledger.stet has the form of this argument that the prover checks. A task that leaves keeps what it reserved until the switch, and no job is left over at a switch, so the argument starts afresh for each plan. The switch's stall only delays a release if the new plan has room, and is then the interval's first stall. A hold only keeps the speed higher, and its end causes no stall.

## What's proved, and what's tested
The proofs say what's true when a call returns.

Proved of a simulated run, with or without requests (core/simulation.stet):
- **An admitted set misses no deadline,** if no job needs more than its task declared. That includes stalls, any hold, and any requests. No job runs past its deadline, every job that has started and is due by the end has had all its cycles, and the summary counts no miss.
- With no requests and no overrun, no job is left out: each one that's due by the end has started.
- The summary's `overruns` is 0 just if `cycles_of` never answered with more than a task declared.
- **A job that has started gets exactly the cycles that it needs,** even after an overrun, or if its task leaves. None gets more. Only a task's last job in the run, under the last plan that ran any, can be unfinished.
- The timeline has no gap or overlap, and uses only the plans' speeds. A job runs at one of its own plan's speeds, never before its release, and executes no more cycles than that speed supplies.
- The summary's `energy` is that of the timeline.
- The simulated processor runs at the speed that the scheduler chose, and stalls for the declared time at each change. That the timeline still shows this, once its steps are joined into spans, is only tested.

Those are for `run` and `run_with_requests`. Less is proved of `simulate` and `simulate_with_requests`: if no job overruns, they count no miss, and no span that they pass on is late.

Proved of the scheduler, however you drive it (core/scheduler.stet, core/switching.stet and core/governor.stet):
- **The speed always covers the reserved demand,** and is one of the speeds of the plan in force. A job that's released during a stall reserves its cycles when the stall ends.
- A job runs at the slowest of the plan's speeds that covers the demand, unless slowing down to that wouldn't pay, or a hold has put it off.
- **The speed is never lowered unless the waiting jobs, as declared, would save more than two stalls cost,** or a switch goes to the new steady speed. The comparison is exact.
- An unfinished job has all its declared cycles reserved. After `finish(used)`, its task keeps just `used` and the job's allowance, and never more than it had. If its next job is already waiting, it gives nothing back.
- Apart from a switch, a task's reservation changes only when it releases or finishes a job. The running totals never drift.
- The job that runs is the waiting one with the earliest deadline, and the processor never sleeps while a job is waiting.
- Every change of speed is a stall of the declared length. Until it ends, `next` answers with that same stall.
- Once a job is running, the speed stays as it is until that job ends or another is released, however often you ask, and even if a hold ends.
- `next` always ends. It and `finish` never allocate, even in a switch. That's checked for this project's native build.

Of holds:
- Each change of speed starts a hold of the declared length, from the end of its stall. Nothing else starts or ends one.
- **During a hold, the rate changes only for a switch, or to rise because it no longer covers the demand.**
- **With hold ticks, only a switch lowers the speed when a release would come before the end of the new hold.**
- A slowdown is only put off for that reason or during a hold, and only until the next release or end of a job. With no hold ticks, none is put off.

Of requests and switches:
- A request is refused just if its processor has a different full speed, sleep power, stall ticks, stall power or hold ticks. A refused request changes nothing.
- A request tells just the tasks whose ids it lacks to leave, and they release no job after its tick.
- **A switch waits until every released job has finished.** It goes to the plan that was requested last. Its stall only delays a release if that plan has reserved time for stalls.
- **A call of `next` at a clear tick always switches** if the switch takes no time, the new plan has reserved time for stalls, or there's a gap. No other call does. That doesn't promise that such a tick ever comes.
- The processor only sleeps with a request pending if the switch's stall would delay a continuing task's release.
- **A continuing task keeps its beat.** Its first job under the new plan is released at the deadline of the one before, and has the next number.
- A joining task starts with job 0, at its offset after the switch and any stall. Until its first release under the new plan, each task reserves only its allowance.

Proved of admission (core/plan.stet):
- **Every speed of a plan is one that its processor has,** at the same power. That goes for any plan, however it was made.
- It fails with `DuplicateId` just if two tasks share an id.
- A plan has no speed at which finishing faster and sleeping would cost less per cycle.

Also proved of admission, if the periods' least common multiple is at most 2^62:
- A set with no repeated id is admitted if its jobs, each rounded up to whole ticks, fit at full speed.
- **A plan has no speed above its steady speed,** and none that's skipped. Unless it's steady, it has every slower speed that isn't skipped.
- **A plan that has room reserves time for stalls,** even if it's steady, so a switch to it needs no gap.
- If there are tasks, their declared jobs and the sleep between them cost less at each of a plan's speeds than at any faster speed that isn't skipped, such as full speed.

Where the proofs stop:
- The deadline proof is of the real scheduler on a simulated processor (core/device.stet). Your device has the promise only if it behaves the same way: it asks for its next step by `until`, reports each job's end and its true cycles at once, and loses no time but the declared stalls. That the advice above makes up for the time that decisions, requests and switches take is only tested.
- The rules about a run are proved for the closures that this project passes. For a call with your own closure, you can claim that nothing is late if `summary.overruns` is 0, as slow/importers.sh does. The prover can't tell from your closure that it will be 0.

Only tested, mostly against a plain model that takes one tick at a time:
- That a whole timeline keeps its holds, gives each slowdown its whole hold unless there's a switch, and, with requests, has every job on its beat and leaves none out. Those rules are proved only for each call of the scheduler.
- That the steps ask for a call at the first clear tick, and that a plan with no room waits for a gap.
- That asking for a step more often changes nothing, beyond what's proved above of a stall and a running job.
- Which sets are steady, and so that any set reclaims at all. Also admission with larger common multiples, and that no more is reserved than the rules above call for.
- That admission and a plan's speeds don't depend on the hold.
- That if every task starts at tick 0 and every job needs all its declared cycles, a run with no requests stays at the steady speed, and over a common multiple of the periods costs no more than full speed.
- That the two loops above set the speed once for each change, however often the device is woken.
- The way to keep a set at its steady speed, the words of a refusal, and which id or request it names.
- That a simulation checks its requests first, makes each at its tick, and reports the right `switch_ticks`. Also that a sleep or a stall in the timeline has a speed of the plan in force.
- That `simulate` passes on every span, and that its energy adds up.
- Which of two jobs with the same deadline runs. Also that `cycles_of` is asked only once for each job, and that its answer reaches the simulation unchanged.
- `full_speed_energy`, the counts of finished jobs and changes of speed, and the counts of overruns and misses once a job has overrun.
- That calls other than `next` end, that valid input never makes a call panic, and that the functions in slowdown.stet pass their arguments on to the proved ones. Indexes and sums that aren't proved safe are checked at run time.

Tests also check deadlines, cycles and that the speed covers the demand on the fullest sets that are admitted, and on patterns that cause the most stalls. They check deadlines and cycles on a set of 100,000 tasks. They try deadlines, beats and cycles across switches between such sets too. They do all of that with and without a hold.

An importer proves the claims again, without proofs/found/. test/importer.sh checks that the first example can be released that way. After a change to core/, also run slow/importers.sh, which tries other importers.

## Speed
A release or the end of a job takes O(log tasks) steps, and choosing a speed takes no division. However late `next` is called, all of a task's overdue jobs are released in one go. Only a request and the decision that switches pass over the tasks, in O(tasks × log tasks) steps. With 1,000 tasks they took 76 µs and 10 µs, and with a million, 230 ms and 30 ms. bench/main.stet simulates ten million jobs. On one core, a job took about 55 ns with 4 tasks, 75 ns with 1,000, and 700 ns with a million, which need 360 MB.
