// Checks the spec's three promises on the fullest sets that are admitted. These tests read only the
// timeline and know nothing of the allowances, so they'd catch a mistake that the model shares.

import random
import slowdown { Cycles, Job, Plan, Processor, Request, Run, Span, Speed, Task }
import ../core/plan { plan_with_every_speed }
import ./model { hyperperiod }
import ./worlds { Limit, fullest_tasks, verdict }

fn expect_promises(plan: Plan, duration: Int, cycles_of: fn(Job) -> Cycles) {
  result = slowdown.run(plan, duration, cycles_of)
  expect result.summary.missed_deadlines == 0 and result.summary.overruns == 0
  expect_time_to_settle(plan.processor, result)

  var executed = Map<Job, Int>()
  for span in result.timeline {
    ticks = span.end - span.start
    for now in span.start..span.end {
      // A job that's released during a stall reserves its cycles at the end of it.
      if span.action is not :stall { expect_covered(plan.tasks, executed, now, span, cycles_of) }
    }

    :run(job) = span.action else continue
    expect job.deadline - plan.tasks[job.task].period <= span.start and span.end <= job.deadline
    expect (ticks - 1) * span.speed.rate < span.cycles <= ticks * span.speed.rate
    executed.get_or_insert(job, 0) += span.cycles
  }

  for index, task in plan.tasks {
    for number in 0..max(duration - task.offset, 0) / task.period {
      job = Job { task: index, number, deadline: task.offset + (number + 1) * task.period }
      expect (executed.get(job) else 0) == cycles_of(job)
    }
  }
}

// An unfinished job reserves at least what was declared, and a finished one what it used.
fn expect_covered(
  tasks: [Task],
  executed: Map<Job, Int>,
  now: Int,
  span: Span,
  cycles_of: fn(Job) -> Cycles,
) {
  var common = 1, demand = 0
  for task in tasks { common *= task.period / task.period.gcd(common) }
  for index, task in tasks {
    if now < task.offset { continue }
    number = (now - task.offset) / task.period
    job = Job { task: index, number, deadline: task.offset + (number + 1) * task.period }
    is_finished = (executed.get(job) else 0) == cycles_of(job)
    demand += (if is_finished { cycles_of(job) } else { task.cycles }) * (common / task.period)
  }

  expect demand <= span.speed.rate * common
}

// Only a switch of plans lowers the speed before the last change has had its hold. Unless there's a
// switch, a slowdown always gets its whole hold.
fn expect_time_to_settle(processor: Processor, result: Run) {
  var settled_at = 0, slowed_at: Int? = none
  for at in 1..result.timeline.size {
    (last, span) = (result.timeline[at - 1], result.timeline[at])
    if span.speed == last.speed { continue }
    expect span.start >= settled_at
      or span.speed.rate > last.speed.rate
      or result.switch_ticks.has(span.start)
    if slowed_at is some(start) and span.start < settled_at {
      expect result.switch_ticks.any(switch => switch is some(tick) and start <= tick <= span.start)
    }

    slowed_at = if span.speed.rate < last.speed.rate { span.start } else { none }
    settled_at = span.start + processor.stall_ticks + processor.hold_ticks
  }
}

test "the promises hold for the fullest sets" (seed: u32) {
  var rng = random.new(seed)
  processor = worlds.random_processor(edit rng)
  limit = each<Limit>(:still_admitted, :still_reclaiming)
  tasks = fullest_tasks(edit rng, processor, limit, set => verdict(processor, set))
  plan = Plan.admit(processor, tasks)
  expect_promises(plan, hyperperiod, job => worlds.cycles_within_budget(seed, tasks, job))
}

test "jobs that need all their cycles never cost more than at full speed" (seed: u32) {
  var rng = random.new(seed)
  processor = worlds.either_processor(edit rng)
  var tasks = worlds.random_tasks(edit rng, rng.between(1, 5))
  for edit task in tasks {
    // A short job loses the most to its last tick.
    task.cycles = rng.between(1, if rng.chance(0.5) { 24 } else { task.period * 4 })
    task.offset = 0
  }

  while verdict(processor, tasks) is :refused { _ = tasks.pop() }
  plan = Plan.admit(processor, tasks)
  result = slowdown.run(plan, hyperperiod * each(1, 2), job => tasks[job.task].cycles)
  expect result.summary.energy <= result.summary.full_speed_energy
  expect result.timeline.all(span => span.speed == plan.speeds().last())
}

// Speeds that are close together, so that even a small change in demand causes a stall. A test that
// calls this is run with no hold, one that ends inside most jobs, and one that outlasts several.
fn fine_processor(stall_ticks: Int) -> Processor {
  speeds = List.filled_by(100, i => Speed { rate: i + 1, power: (i + 1) * (i + 1) })
  Processor { speeds, sleep_power: 0, stall_ticks, stall_power: 0, hold_ticks: each(0, 2, 40) }
}

// Gives the first task as many cycles as it can have in a plan that reclaims. Admission would keep
// these sets steady, since speeds so close leave the steady one no room for stalls.
fn fullest_plan(processor: Processor, take tasks: List<Task>) -> Plan {
  for bit in reverse 0..18 {
    tasks[0].cycles += 1 << bit
    if plan_with_every_speed(processor, tasks) is none { tasks[0].cycles -= 1 << bit }
  }

  plan_with_every_speed(processor, tasks) else panic("the other tasks leave room for stalls")
}

// Charging each job for its own two stalls isn't enough here.
test "a short job survives a burst of releases that each raise the speed" {
  var tasks: List<Task> = [Task { period: 36, cycles: 1 }]
  for i in 0..each(1..=7) {
    tasks.push(Task { period: 720, cycles: 720, offset: 22 + i })
  }

  plan = fullest_plan(fine_processor(1), tasks)
  expect_promises(plan, hyperperiod, job => plan.tasks[job.task].cycles)
}

// Each of the other tasks is released, finishes and is released again within the first job's
// period.
test "a job survives three stalls by every other task" {
  var tasks: List<Task> = [Task { period: 2200, cycles: 1 }]
  for i in 0..8 {
    tasks.push(Task { period: 2000, cycles: 2001, offset: 1 + 21 * i })
  }

  plan = fullest_plan(fine_processor(10), tasks)
  expect_promises(plan, 2200, job => if job.task == 0 { plan.tasks[0].cycles } else { 1 })
}

test "a long job survives a short task that changes the speed twice in each period" {
  tasks = [Task { period: 720, cycles: 1 }, Task { period: each(24, 36), cycles: 200 }]
  plan = fullest_plan(fine_processor(each(0, 1, 3)), tasks)
  expect_promises(plan, hyperperiod, job => if job.task == 0 { plan.tasks[0].cycles } else { 1 })
}

test "the promises hold for every mix of short and full jobs in a small world" {
  tasks = [
    Task { period: 90, cycles: 1 },
    Task { period: 30, cycles: 300, offset: each(0, 1) },
    Task { period: 45, cycles: 500, offset: each(0, 2, 28) },
  ]

  plan = fullest_plan(fine_processor(1), tasks)
  for short_jobs in 0..1 << 9 {
    expect_promises(plan, 120, job => {
      bit = [0, 2, 6][job.task] + job.number
      if ((short_jobs >> bit) & 1) == 1 { 1 } else { plan.tasks[job.task].cycles }
    })
  }
}

// No period may be above 360. Jobs are told apart by their ids, so every task needs one.
fn expect_promises_across(
  first: Plan,
  requests: [Request],
  duration: Int,
  cycles_of: fn(Job, [Task]) -> Cycles,
) {
  plans = [first] + requests.map(request => request.plan)
  var needs = Map<Job, Int>(), executed = Map<Job, Int>()
  result = slowdown.run_with_requests(first, requests, duration, job => {
    cycles = cycles_of(job, plans[job.plan].tasks)
    expect needs.put(job, cycles) is none
    cycles
  })

  expect result.summary.missed_deadlines == 0 and result.summary.overruns == 0
  expect_time_to_settle(first.processor, result)
  for span in result.timeline {
    :run(job) = span.action else continue
    expect release_of(job, plans) <= span.start and span.end <= job.deadline
    expect plans[job.plan].speeds().has(span.speed)
    executed.get_or_insert(job, 0) += span.cycles
  }

  // Jobs are counted, since a task that leaves and joins afresh can come to the same beat twice.
  var released = Map<(Int?, Int, Int), Int>(), expected = Map<(Int?, Int, Int), Int>()
  for job, required in needs {
    released.increment((job.id, job.number, release_of(job, plans)))
    if job.deadline <= duration { expect (executed.get(job) else 0) == required }
    if job.deadline + 360 > duration { continue }

    // The next job comes at this one's deadline, unless the task was told to leave before then.
    has_left = requests[job.plan..].any(request => {
      request.tick < job.deadline and not request.plan.tasks.any(task => task.id == job.id)
    })

    expected.get_or_insert((job.id, job.number + 1, job.deadline), 0) += Int(not has_left)
  }

  for beat, count in expected { expect (released.get(beat) else 0) == count }
}

fn release_of(job: Job, plans: [Plan]) -> Int {
  job.deadline - plans[job.plan].tasks[job.task].period
}

fn numbered(tasks: [Task], first_id: Int) -> List<Task> {
  List.filled_by(tasks.size, at => Task { ..tasks[at], id: first_id + at })
}

test "the promises hold across switches between the fullest sets" (seed: u32) {
  var rng = random.new(seed)
  processor = worlds.random_processor(edit rng)
  limit = each<Limit>(:still_admitted, :still_reclaiming)
  plans = List.filled_by(3, _ => {
    fullest = fullest_tasks(edit rng, processor, limit, set => verdict(processor, set))
    var tasks = numbered(fullest, rng.below(3))
    rng.shuffle(edit tasks)
    Plan.admit(processor, tasks)
  })

  var requests = List<Request>(), tick = rng.below(100)
  while tick < 1200 {
    requests.push(Request { tick, plan: plans[rng.below(3)] })
    tick += rng.between(1, if rng.chance(0.3) { 4 } else { 300 })
  }

  expect_promises_across(plans[0], requests, 1200, (job, tasks) => {
    worlds.cycles_within_budget(seed, tasks, job)
  })
}

// The first plan fills its slow speed. The second starts with a stall that delays its releases.
test "the promises hold when a switch delays the fullest set that has room" (seed: u32) {
  var rng = random.new(seed)
  processor = worlds.random_processor(edit rng)
  speeds = processor.speeds.sorted_by(speed => speed.rate)
  var light = numbered(worlds.random_tasks(edit rng, rng.between(1, 4)), 0)
  worlds.fill(edit rng, edit light, fuller => model.fits(fuller, speeds[0]))

  var full = numbered(worlds.random_tasks(edit rng, rng.between(1, 4)), 0)
  while not model.has_room(processor, speeds, full) { _ = full.pop() }
  worlds.fill(edit rng, edit full, fuller => model.has_room(processor, speeds, fuller))
  offered = each(processor, Processor { ..processor, speeds: [processor.full_speed()] })

  requests = [Request { tick: rng.below(400), plan: Plan.admit(offered, full) }]
  expect_promises_across(Plan.admit(processor, light), requests, 1500, (job, tasks) => {
    tasks[job.task].cycles
  })
}

test "the promises hold if a task joins afresh, and comes to the beat that it left" {
  processor = fine_processor(1)
  first = Plan.admit(processor, [Task { period: 100, cycles: 1, id: 1 }])
  requests = [
    Request { tick: 10, plan: Plan.admit(processor, []) },
    Request { tick: 80, plan: Plan.admit(processor, [Task { period: 20, cycles: 1, id: 1 }]) },
  ]

  expect_promises_across(first, requests, 720, (_, _) => 1)
}

test "the promises hold whenever a task leaves a set that stalls at every chance" {
  tasks = numbered(
    [
      Task { period: 90, cycles: 1 },
      Task { period: 30, cycles: 300 },
      Task { period: 45, cycles: 500, offset: 2 },
    ],
    0,
  )

  processor = fine_processor(1)
  full = fullest_plan(processor, tasks)
  leaving = each(0..3)
  rest = fullest_plan(processor, tasks.filter(task => task.id != leaving))
  short = each(0..4)
  for tick in 0..180 {
    requests = [Request { tick, plan: rest }, Request { tick: tick + 100, plan: full }]
    expect_promises_across(full, requests, 720, (job, declared) => {
      if job.id == short { 1 } else { declared[job.task].cycles }
    })
  }
}
