// Follows README.md's advice for a device whose decisions, requests and switches take time.

import random
import slowdown { Cycles, Job, Period, Plan, Processor, Request, Scheduler, Task }
import ./chips { chip, three_speed_chip }
import ./worlds { Verdict, fullest_tasks, verdict }

// In ticks. README.md calls these d, r, s and g.
data Costs { decision: Int = 0, request: Int = 0, switch: Int = 0, request_spacing: Int? = none }

// What README.md says to add to each task's declared cycles, and to what each job used.
fn overhead(processor: Processor, task_count: Size, period: Period, costs: Costs) -> Cycles {
  var ticks = (2 * task_count + 2) * costs.decision
  if costs.request_spacing is some(spacing) {
    ticks += (period.ceil_div(spacing) + 1) * (costs.request + costs.decision)
    ticks += costs.switch + costs.decision
  }

  ticks * processor.full_speed().rate
}

fn with_overhead(processor: Processor, tasks: [Task], costs: Costs) -> List<Task> {
  tasks.map(task => {
    Task { ..task, cycles: task.cycles + overhead(processor, tasks.size, task.period, costs) }
  })
}

fn admit_with_overhead(processor: Processor, tasks: [Task], costs: Costs) -> Plan {
  Plan.admit(processor, with_overhead(processor, tasks, costs))
}

fn verdict_with_overhead(processor: Processor, tasks: [Task], costs: Costs) -> Verdict {
  verdict(processor, with_overhead(processor, tasks, costs))
}

// A set of tasks, and the tick at which a press asks for it.
data Press { tick: Int, tasks: List<Task> }

// Runs README.md's loop on a device that does nothing else for a call's cost after it reads its
// clock, and returns the jobs that finished. The tasks and `cycles_of` give the jobs' own cycles.
fn finish_on_time(
  processor: Processor,
  tasks: [Task],
  presses: [Press],
  costs: Costs,
  duration: Int,
  cycles_of: fn(Job) -> Cycles,
) -> List<Job> {
  plans = [admit_with_overhead(processor, tasks, costs)]
    + presses.map(press => admit_with_overhead(processor, press.tasks, costs))
  var scheduler = Scheduler.new(plans[0]), now = 0, speed = scheduler.speed
  var made = 0, next_press = presses.first()?.tick else duration
  var executed = Map<Job, Int>(), finished = List<Job>()
  while now < duration {
    if next_press <= now {
      made = scheduler.request(now, plans[made + 1])
      spacing = costs.request_spacing else panic("a device that makes requests spaces them")
      next_press = max(presses.get(made)?.tick else duration, now + spacing)
      now += costs.request
    }

    plan_before = scheduler.plan_number
    step = scheduler.next(now)
    now += costs.decision + if scheduler.plan_number == plan_before { 0 } else { costs.switch }
    until = min(step.until, min(next_press, duration))
    match step.action {
      :run(job) => {
        required = cycles_of(job)
        edit so_far = executed.get_or_insert(job, 0)
        while now < until and so_far < required {
          so_far += speed.rate
          now += 1
        }

        expect now <= job.deadline
        if so_far >= required {
          finished.push(job)
          declared = plans[job.plan].tasks
          extra = overhead(processor, declared.size, declared[job.task].period, costs)
          scheduler.finish(required + extra)
        }
      }
      :stall => {
        if step.speed != speed { now += processor.stall_ticks }
        speed = step.speed
        now = max(now, until)
      }
      :sleep => now = max(now, until)
    }
  }

  finished
}

fn expect_no_miss(
  processor: Processor,
  tasks: [Task],
  costs: Costs,
  duration: Int,
  cycles_of: fn(Job) -> Cycles,
) {
  finished = finish_on_time(processor, tasks, [], costs, duration, cycles_of)
  for index, task in tasks {
    expect finished.count(job => job.task == index) >= max(duration - task.offset, 0) / task.period
  }
}

const quick_chip = Processor { ..chip, stall_ticks: 1 }
const slow_decisions = Costs { decision: 50 }

test "the time that a short job's decisions take isn't reclaimed" {
  tasks = [Task { period: 1000, cycles: 10_000 }, Task { period: 100_000, cycles: 4_500_000 }]
  expect_no_miss(quick_chip, tasks, slow_decisions, 100_000, job => if job.task == 0 {
    1
  } else {
    tasks[1].cycles
  })
}

test "a job survives the decisions for a burst of releases that are due later" {
  var tasks: List<Task> = [Task { period: 1000, cycles: 100_000 }]
  for i in 0..6 {
    tasks.push(Task { period: 1_000_000, cycles: 1, offset: 100 * (i + 1) })
  }

  while verdict_with_overhead(quick_chip, tasks, slow_decisions) is :refused {
    tasks[0].cycles -= 100
  }

  expect_no_miss(quick_chip, tasks, slow_decisions, 1000, job => tasks[job.task].cycles)
}

test "the fullest sets miss nothing when decisions take time" (seed: u32) {
  var rng = random.new(seed)
  processor = worlds.random_processor(edit rng)
  costs = Costs { decision: 1 }
  tasks = fullest_tasks(edit rng, processor, :same_verdict, set => {
    verdict_with_overhead(processor, set, costs)
  })

  expect_no_miss(
    processor,
    tasks,
    costs,
    1440,
    job => worlds.cycles_within_budget(seed, tasks, job),
  )
}

test "a job survives the time that a request takes" {
  tasks: List<Task> = [Task { period: 1000, cycles: 45_000, id: 1 }]
  costs = Costs { request: 150, request_spacing: 1000 }
  presses = [Press { tick: each(500, 0, 400, 999), tasks }]
  expect finish_on_time(three_speed_chip, tasks, presses, costs, 3000, _ => 45_000).size == 3
}

test "a set with no time for a request is refused" {
  tasks = [Task { period: 1000, cycles: 95_000, id: 1 }]
  costs = Costs { request: 76, request_spacing: each(1000, 1 << 60) }
  expect admit_with_overhead(three_speed_chip, tasks, costs) fails slowdown.Overloaded { .. }
}

test "the fullest sets miss nothing when requests and switches take time" (seed: u32) {
  var rng = random.new(seed)
  processor = worlds.random_processor(edit rng)
  spacing = rng.between(8, if rng.chance(0.5) { 60 } else { 400 })
  costs = Costs {
    decision: each(0, 1),
    request: rng.below(min(spacing / 4, 12)),
    switch: rng.below(12),
    request_spacing: spacing,
  }

  sets = List.filled_by(3, _ => {
    var tasks = fullest_tasks(edit rng, processor, :same_verdict, set => {
      verdict_with_overhead(processor, set, costs)
    })

    worlds.give_ids(edit rng, edit tasks)
    tasks
  })

  // Most presses come as soon as they may, and many ask for the set that was asked for last.
  var presses = List<Press>(), tick = rng.below(spacing), pick = 0
  while tick < 1440 {
    if rng.chance(0.3) { pick = rng.below(3) }
    presses.push(Press { tick, tasks: sets[pick] })
    tick += spacing + if rng.chance(0.2) { rng.below(200) } else { 0 }
  }

  needs_all = rng.chance(0.5)
  _ = finish_on_time(processor, sets[0], presses, costs, 1440, job => {
    tasks = if job.plan == 0 { sets[0] } else { presses[job.plan - 1].tasks }
    if needs_all { tasks[job.task].cycles } else { worlds.cycles_within_budget(seed, tasks, job) }
  })
}

// The switch and each request fall on the same job, whatever their phase.
test "a job that fills its period survives a switch and all the requests that can reach it" {
  costs = Costs {
    decision: each(0, 2),
    request: each(0, 7),
    switch: each(0, 30),
    request_spacing: each(25, 30, 199, 200, 1000),
  }

  var tasks: List<Task> = [Task { period: 200, cycles: 20_000, id: 1 }]
  while verdict_with_overhead(quick_chip, tasks, costs) is :refused { tasks[0].cycles -= 100 }
  for first_press in 0..200 {
    presses = List.filled_by(20, _ => Press { tick: first_press, tasks })
    expect finish_on_time(quick_chip, tasks, presses, costs, 600, _ => tasks[0].cycles).size == 3
  }
}
