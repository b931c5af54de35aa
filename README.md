# slowdown
This Stet package saves energy on a device that has periodic work with deadlines, such as a podcast player. You declare the most work that each job could need. The package runs the job with the earliest deadline, and slows the processor down when jobs turn out to need less. It can drive a real device, or simulate one and report its energy.

## A first run
Time is counted in *ticks*, whose length is your choice. Each of a processor's *speeds* has a rate, in cycles per tick, and a power, in energy per tick. The fastest is *full speed*. Each change of speed causes a *stall*, which is a few ticks in which nothing runs.

A *task* starts, or *releases*, a *job* at its `offset` and once in each period after that. The job is due at the next release. The task declares the most cycles that a job may need, which is its *budget*, and a job that needs more *overruns*. To *admit* a set of tasks is to check that they fit on the processor, and the result is a *plan*.

In your own Stet project, run `stet add DIR power/slowdown`, where DIR is this folder. Put this in src/main.stet, and run it with `stet run src/main.stet`.

```stet
import power/slowdown { Plan, Processor, Speed, Task }

fn main() {
  // A tick is a microsecond here, so a rate is in MHz.
  chip = Processor {
    speeds: [Speed { rate: 50, power: 100 }, Speed { rate: 100, power: 400 }],
    sleep_power: 2,
    stall_ticks: 10,
    stall_power: 30,
  }

  // This fails with Overloaded if the tasks don't fit at full speed.
  tasks = [Task { period: 1000, cycles: 50_000 }, Task { period: 3000, cycles: 60_000 }]
  plan = Plan.admit(chip, tasks)

  // Simulate 3 ms, in which each job needs a fifth of what its task declared.
  result = slowdown.run(plan, 3000, job => tasks[job.task].cycles / 5)
  for span in result.timeline { Console.print("{span.start} {span.speed.rate} {span.action}") }
  Console.print("{result.summary.energy} against {result.summary.full_speed_energy}")
}
```

The last argument of `run`, `cycles_of`, says how many cycles each job really needs. The program prints the *timeline*, in which each *span* is a stretch of running one job, stalling or sleeping. It ends with `149480 against 173160`, which is the run's energy and that of the same work at full speed. The summary also counts jobs, overruns, missed deadlines and changes of speed.

For a long run, `simulate(plan, duration, cycles_of, visit)` passes each span to `visit` and keeps none. For a larger example, `stet run demo/main.stet` runs the *demo*, a podcast player with a pause and a lighter mode.

## How it chooses a speed
A speed is *skipped* if finishing faster and sleeping would cost no more. That's so in either of these cases:
- Its *cost per cycle*, which is (its power − sleep power) / its rate, is no less than that of a faster speed.
- There are tasks, and their declared jobs cost no less there than at a faster speed that isn't skipped. That cost is (its power − sleep power) × the sum, over the tasks, of a job's whole ticks / its period. It's rounded if the periods' least common multiple is above 2^62, as NOTES.md says.

A plan's *steady speed* is the slowest speed that isn't skipped and that its tasks fit in. It's the last of `plan.speeds()`, so nothing runs faster under that plan.

From a job's release, its task *reserves* its whole budget per period. Once the job has ended, the task reserves only the cycles that it used, and the rest are *reclaimed*. A stall can't be interrupted, so a job that's released during one reserves its cycles at the end, which may start another stall.

Two *allowances* are always reserved too, for the time that can be lost. They're counted in cycles at the steady speed.
- In each of a task's periods, it allows for two stalls, and one cycle less than a tick.
- In each length of the shortest period, it allows for one stall for every task but one.

A plan has *room* if its budgets and both allowances fit at its steady speed. If it has no room, or the allowances would keep every job that fast, the plan is *steady*, as `plan.is_steady()` tells you. It stays at that speed, and never stalls or reclaims. Any other plan has every speed up to that one that isn't skipped.

The *demand* is all that's reserved, and it calls for the slowest of the plan's speeds that covers it. The scheduler always speeds up when the demand calls for that, but slowing down has to pay for itself. It adds up the budgets of the tasks that have an unfinished job, counting each task once however much has been executed, and slows down only if

    that sum × the fall in cost per cycle > 2 × stall ticks × (stall power − sleep power)

Otherwise it judges afresh after the next release or end of a job.

## Letting a new speed settle
Bursts of changes can make a voltage regulator audible. To space them out, give the processor `hold_ticks`, from the default of 0 up to 2^32. Admission and a plan's speeds don't depend on them.

```stet
quiet = Processor { ..chip, hold_ticks: 500 }
plan = Plan.admit(quiet, tasks)
```

Each change of speed then starts a *hold*, which lasts that many ticks from the end of its stall. After a stall over 100–110, a hold of 100 lets the next change begin at 210. There is no hold on the speed that the processor starts at.

- A slowdown is *put off* during a hold. The speed still rises if the demand calls for that, since waiting could miss a deadline.
- If hold ticks aren't 0, a slowdown is also put off when a task's next release would come before the end of the hold that it would start. A release just at that end doesn't count.
- A slowdown stays put off until the next release or end of a job, so the end of a hold changes nothing by itself.

## On a device
A `Scheduler` makes the decisions for a real device. Its `next` returns a *step*, which says whether to run a job, stall or sleep, at what speed and until when. Its `finish` takes the cycles that the running job used. Start the clock at 0, and follow the steps. Here `device` is your own code.

```stet
var scheduler = Scheduler.new(plan)
var speed = scheduler.speed
device.set_speed(speed)
while device.is_on() {
  step = scheduler.next(device.now())
  match step.action {
    :run(job) => if device.run_until(job, step.until) is some(used) { scheduler.finish(used) }
    :stall => {
      if step.speed != speed { device.set_speed(step.speed) }
      speed = step.speed
      device.wait_until(step.until)
    }
    :sleep => device.wait_until(step.until)
  }
}
```

**Set the speed only when it changes,** as that loop does. A device that's woken during a stall is given the same stall again, and setting the speed again could start the stall afresh.

A job that ends inside a tick keeps the rest of that tick. Going back in time, or calling `finish` with no job running, panics. If no task has a release to come, the step's `until` is `Int.max_value()`, which is past the last tick.

## Switching plans
A device can *switch* from one plan to another while it runs. Admit a plan for each mode, and give a task the same `id` in each plan that it belongs to. Admission fails with `DuplicateId` if two tasks in a plan share one. To ask for a switch, make a *request* just before asking for a step. Whatever changes the mode should also end `wait_until` and `run_until` early, since a switch can only happen in a call of `next`.

```stet
decode = Task { period: 1000, cycles: 50_000, id: 1 }
display = Task { period: 3000, cycles: 60_000, id: 2 }
playing = Plan.admit(chip, [decode, display])
paused = Plan.admit(chip, [display])

var scheduler = Scheduler.new(playing), is_paused = false
var speed = scheduler.speed
device.set_speed(speed)
while device.is_on() {
  if device.take_press() {
    is_paused = not is_paused
    _ = scheduler.request(device.now(), if is_paused { paused } else { playing })
  }

  step = scheduler.next(device.now())
  match step.action {
    :run(job) => if device.run_until(job, step.until) is some(used) { scheduler.finish(used) }
    :stall => {
      if step.speed != speed { device.set_speed(step.speed) }
      speed = step.speed
      device.wait_until(step.until)
    }
    :sleep => device.wait_until(step.until)
  }
}
```

A request fails with `DifferentProcessor`, and changes nothing, unless its plan's processor has the same full speed, sleep power, stall ticks, stall power and hold ticks. An accepted request replaces any request that's waiting, and returns its plan's number, counting from 1. The first plan is number 0, and `scheduler.plan_number` is the one in force. A job has its `plan`'s number, and its `task` is a position in that plan's list, so tell tasks apart by the job's `id`.

- A task *continues* if the requested plan has its id. It keeps its *beat*: it releases its next job when it would have anyway, and its job numbers go on. From the switch's tick on, its jobs belong to the new plan, and have the new period and budget. The new offset is ignored.
- Every other task *leaves*. It releases no job after the request's tick, and its earlier jobs run as ever. It stays gone even if the request is replaced, so a later plan with its id starts it afresh.
- The plan's other tasks *join*. Each releases job 0 at the switch's tick, plus the stall if there was one, plus its offset.

At the switch, the processor stalls into the new plan's steady speed, whether or not that pays, unless it's already there. Until its next release, each task reserves only its allowance. A switch doesn't wait for a hold or look ahead to the next release, and if it keeps the speed, the old hold goes on. A task that has left or is yet to join never puts a slowdown off.

A tick is *clear* if no stall is going on, every job from before it has finished, and no leaving task releases a job at it. That's judged before the tick's own jobs are released, and any that already have been, such as those of tick 0, must finish first. The switch happens at the first clear tick from the request's on, if it takes no time or the new plan has room, steady or not. Otherwise it waits for a *gap*, which is a clear tick from which its stall would end no later than every continuing task's next release.

To simulate switches, pass a list of `Request { tick, plan }` after the plan to `run_with_requests` or `simulate_with_requests`. Each is made before its tick's decisions. Both calls fail with `BadRequest` before anything runs, if the ticks don't rise strictly or a request would be refused. Their `summary` covers the whole run, and a job that was never released isn't a miss. Their `switch_ticks` has the tick at which each request took effect, or none if it didn't.

## Paying for the scheduler's own time
The package takes its own calls, preemptions and waking up to cost nothing, so on a device you have to pay for them. Add the ticks below, as cycles at full speed, to each task's `cycles` in every plan. Add the same to each `used`, by the job's own plan, or `finish` gives them back.

**For decisions, add (2n + 2) × d ticks,** if there are n tasks and those costs come to at most d ticks each time round the loop. That covers a decision at the job's release and at its end, one at a release by each other task, and one after the stall that each of those may cause. It doesn't cover asking before `until`.

**For requests and switches, also add (⌈the task's period / g⌉ + 1) × (r + d) + s + d ticks.** Here a call of `request` takes up to r ticks, and a switch adds up to s ticks to its decision. The calls have to begin at least g ticks apart, refused ones included, so a press that comes too soon has to wait. That covers each request that can begin in a job's period, one that's already under way, and the extra time round the loop that each causes. It also covers one switch and the decision after its stall, since no other can come until the job has finished.

For example, with r = 150, g = 1000, and s and d too small to count, a task with a period of 1000 adds 300 ticks. At a full speed of 100, its 45,000 cycles become 75,000.

## Limits
**A late wake-up, like an overrun, gets no extra speed.** Any task may then be late, and a set that fills its steady speed never catches up. If a task needs all of every period at that speed, and the device first asks for a step at tick 1, every job ends one tick late.

**A task that's alone gains nothing from finishing early,** since the saving comes from the jobs that run after a short one.

**Adding a speed to the chip can make a plan steady, and dearer when jobs are far below budget.** The new speed may become the steady speed, and have no room. In tests/limits.tests, adding a speed of 75 between 50 and 100 raises a run's energy by 71%.

**Jobs far below their budgets can lose energy to stalls,** since the saving is judged by what they declared. If the first example's chip stalled at its full power, and jobs needed 1% of their budgets, a run would use 146% of the energy of full speed. So simulate your own tasks first. To keep a set at its steady speed, admit it again without the slower speeds. Its runs are still compared with full speed.

```stet
steady = plan.speeds()[plan.speeds().size - 1]
speeds = chip.speeds.filter(speed => speed.rate >= steady.rate)
steady_plan = Plan.admit(Processor { ..chip, speeds }, tasks)
```

**If a switch needs a gap and none comes, the request waits for good,** and the tasks that were told to leave stay gone. That happens if the stall is 10 ticks and a continuing task takes 991 of every 1,000. So watch `scheduler.is_pending()`, or simulate your modes first.

**A hold doesn't keep every two changes apart.** A rise can come soon after another rise, or after a switch. Simulate your tasks to see how often.

**A hold costs energy,** since a job may run faster than the demand calls for. With one of 5 ms, the demo's first minute would use 602 mJ instead of 561. It would have 3,145 changes instead of 3,957, and none within 5 ms of the last instead of 937. A hold as long as the shortest period can stop all slowing down, as one of 24 ms would in that minute.

NOTES.md has the ranges of the numbers, and the rules for ties and other rare cases.

## What's proved
Each proof says what's true when a call returns.

These are proved of `run` and `run_with_requests`, in core/simulation.stet:
- **If no job overruns, no deadline is missed,** whatever the stalls, holds and requests. With no requests, no job that's due is left out either.
- **A job that has started gets exactly the cycles that it needs,** even after an overrun, or if its task leaves. Only a task's last job, under the last plan that ran any, can be unfinished.
- The timeline covers each tick once, and uses only the plans' speeds. A job runs at one of its own plan's, never before its release, and no faster than that speed allows.
- The summary's energy is the timeline's, and it counts no overrun just if there was none.

Of `simulate` and `simulate_with_requests`, it's proved that if no job overruns, they count no miss and pass on no late span.

These are proved of each call of a scheduler, however you drive it. core/rules.stet spells out the rules of `next`.
- **The speed always covers the demand,** and is one of those of the plan in force.
- An unfinished job has its whole budget reserved. `finish` reclaims what it didn't use, unless the task's next job is already waiting. Apart from releases and switches, nothing else changes the demand.
- The waiting job with the earliest deadline runs, and the processor never sleeps while one is waiting.
- A job runs at the speed that the demand calls for, unless slowing down wouldn't pay or has been put off. Only a switch lowers the speed when that wouldn't pay.
- Each change of speed is a stall of the declared length, however often you ask. A running job's speed stays as it is until that job ends or another is released.
- Holds start, put slowdowns off and give way as described above, and nothing else puts a slowdown off.
- Requests are refused, and tasks continue, leave and join, as described above.
- A call of `next` switches just if its tick is clear, and the switch takes no time, has a gap, or is to a plan that has reserved time for stalls. That doesn't promise that such a tick comes.
- `next` always ends. In this project's native build, it and `finish` never allocate.

These are proved of admission, in core/plan.stet:
- Every speed of a plan is one of its processor's, and none is skipped for its cost per cycle.
- It fails with `DuplicateId` just if two tasks share an id.
- If the periods' least common multiple is at most 2^62, a set with no repeated id is admitted if its jobs' whole ticks fit at full speed. Its plan has no speed that's skipped or above its steady speed, and unless it's steady, it has all the others. If it has room, it reserves time for stalls.

The deadline proof is of the real scheduler on a simulated processor, which takes the chosen speed and stalls for the declared time. core/ledger.stet gives the argument. Your device has the promise only if it behaves the same way: it asks for its next step by `until`, reports each job's end and its true cycles at once, and loses no time but the declared stalls.

The rules about a run are proved for the closures that this project passes. With your own closure, you can claim that nothing is late if `summary.overruns` is 0, as slow/importers.sh does. The prover can't tell from your closure that it will be 0.

## What's only tested
The rest is only tested, mostly against tests/model.tests, a plain model that takes one tick at a time. The tests check these things:
- This page's advice works. That covers the two loops, paying for the scheduler's time, and keeping a set at its steady speed.
- Admission makes the right sets steady, so that the others do reclaim. It reserves no more than is described here, ignores the hold, rounds safely above 2^62, and gives the right words and id in a refusal.
- A whole timeline shows each stall, respects each hold, and sleeps and stalls at speeds of the plan in force. With requests, it has every job on its beat and leaves none out.
- A simulation checks its requests first, names the bad one, makes each at its tick, and reports the right `switch_ticks`. The steps ask for a call at the first clear tick, and a plan with no room waits for a gap.
- The summary's other figures are right, such as `full_speed_energy` and its counts once a job has overrun. `simulate` passes on every span, and its energy adds up.
- Asking for a step more often changes nothing at all, and a tie between deadlines goes as NOTES.md says.
- If every task starts at tick 0 and every job needs its whole budget, a run with no requests stays at the steady speed. Over a common multiple of the periods, it costs no more than full speed.
- `cycles_of` is asked once for each job, and its answer is used unchanged. The functions in slowdown.stet pass their arguments on to the proved ones.
- Calls other than `next` end, and valid input never makes a call panic. Indexes and sums that aren't proved safe are checked at run time.

Tests also try deadlines, cycles and beats on the fullest sets, on the patterns that stall most and on 100,000 tasks, with and without holds and switches.

## How fast it is
A release or the end of a job takes O(log tasks) steps, and choosing a speed takes no division. However late `next` is called, a task's overdue jobs are released in one go. On one core, bench/main.stet took about 55 ns a job with 4 tasks, 75 ns with 1,000, and 700 ns with a million, which need 360 MB.

Only a request and the decision that switches pass over the tasks, in O(tasks × log tasks) steps. The request allocates, and the switch frees the old plan's memory. With 1,000 tasks they took 76 µs and 10 µs, and with a million, 230 ms and 30 ms.

Your program's first `stet release` proves the package's claims again, which takes up to about a minute. test/importer.sh checks that the first example can be released that way. After a change to core/, also run slow/importers.sh, which tries other programs.
