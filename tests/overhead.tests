// Follows README.md's advice for a device whose decisions take time.

import random
import slowdown { Cycles, Job, Plan, Processor, Scheduler, Speed, Task }
import ./worlds

// What README.md says to add to each task's declared cycles, and to what each job used.
fn overhead(processor: Processor, task_count: Size, decision_ticks: Int) -> Cycles {
  (2 * task_count + 2) * decision_ticks * processor.full_speed().rate
}

fn with_overhead(processor: Processor, tasks: [Task], decision_ticks: Int) -> List<Task> {
  extra = overhead(processor, tasks.size, decision_ticks)
  tasks.map(task => Task { ..task, cycles: task.cycles + extra })
}

// Returns none if the tasks and their overhead are refused, and otherwise whether they reclaim.
fn reclaims(processor: Processor, tasks: [Task], decision_ticks: Int) -> Bool? {
  plan = Plan.admit(processor, with_overhead(processor, tasks, decision_ticks)) catch _ {
    return none
  }

  not plan.is_steady()
}

// Runs README.md's loop on a device that does nothing else for `decision_ticks` after it reads its
// clock. The tasks and `cycles_of` give the jobs' own cycles.
fn expect_no_miss(
  processor: Processor,
  tasks: [Task],
  decision_ticks: Int,
  duration: Int,
  cycles_of: fn(Job) -> Cycles,
) {
  var scheduler =
    Scheduler.new(Plan.admit(processor, with_overhead(processor, tasks, decision_ticks)))
  var now = 0, speed = scheduler.speed
  var executed = List.filled(tasks.size, 0), finished = List.filled(tasks.size, 0)
  while now < duration {
    step = scheduler.next(now)
    now += decision_ticks
    match step.action {
      :run(job) => {
        required = cycles_of(job)
        while now < step.until and executed[job.task] < required {
          executed[job.task] += speed.rate
          now += 1
        }

        if executed[job.task] >= required {
          expect now <= job.deadline
          executed[job.task] = 0
          finished[job.task] += 1
          scheduler.finish(required + overhead(processor, tasks.size, decision_ticks))
        }
      }
      :stall => {
        speed = step.speed
        now += processor.stall_ticks
      }
      :sleep => now = max(now, step.until)
    }
  }

  for index, task in tasks {
    expect finished[index] >= max(duration - task.offset, 0) / task.period
  }
}

const chip = Processor {
  speeds: [Speed { rate: 50, power: 100 }, Speed { rate: 100, power: 400 }],
  sleep_power: 2,
  stall_ticks: 1,
  stall_power: 30,
}

test "the time that a short job's decisions take isn't reclaimed" {
  tasks = [Task { period: 1000, cycles: 10_000 }, Task { period: 100_000, cycles: 4_500_000 }]
  expect_no_miss(chip, tasks, 50, 100_000, job => if job.task == 0 { 1 } else { tasks[1].cycles })
}

test "a job survives the decisions for a burst of releases that are due later" {
  var tasks: List<Task> = [Task { period: 1000, cycles: 100_000 }]
  for i in 0..6 {
    tasks.push(Task { period: 1_000_000, cycles: 1, offset: 100 * (i + 1) })
  }

  while reclaims(chip, tasks, 50) is none { tasks[0].cycles -= 100 }
  expect_no_miss(chip, tasks, 50, 1000, job => tasks[job.task].cycles)
}

test "the fullest sets miss nothing when decisions take time" (seed: u32) {
  var rng = random.new(seed)
  processor = worlds.random_processor(edit rng)
  var tasks = worlds.random_tasks(edit rng, rng.between(1, 6))
  top = processor.full_speed().rate
  for edit task in tasks { task.cycles = rng.between(1, task.period * top / 4) }
  while reclaims(processor, tasks, 1) is none { _ = tasks.pop() }

  // A set that reclaims is filled only as far as it still does.
  kind = reclaims(processor, tasks, 1)
  worlds.fill(edit rng, edit tasks, fuller => reclaims(processor, fuller, 1) == kind)
  expect_no_miss(processor, tasks, 1, 1440, job => worlds.cycles_within_budget(seed, tasks, job))
}
