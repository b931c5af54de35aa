// Checks deadlines and cycles for a set that's far larger than the generated ones, and whose
// periods have no small common multiple. Then it checks them, and beats, across a switch. It
// does both with no hold, with a short one and with the longest.

import random { Rng }
import slowdown { HoldTicks, Outcome, Plan, Processor, Request, Speed, Task }

const count = 100_000
const duration = 10_000_000_000

fn main() {
  for hold_ticks in [0, 5000, 1 << 32] { check_with_hold(hold_ticks) }
}

fn check_with_hold(hold_ticks: HoldTicks) {
  speeds = List.filled_by(5, i => Speed { rate: 24 * (i + 1), power: 4_000 * (i + 1) * (i + 1) })
  processor = Processor {
    speeds,
    sleep_power: 300,
    stall_ticks: 40,
    stall_power: 5_000,
    hold_ticks,
  }

  var rng = random.new(1)
  tasks = List.filled_by(count, id => random_task(edit rng, id))
  check_one_plan(processor, tasks)

  // Half of the tasks continue, in another order and with other periods.
  others = List.filled_by(count, at => random_task(edit rng, count * 3 / 2 - 1 - at))
  check_switch([Plan.admit(processor, tasks), Plan.admit(processor, others)])
}

fn random_task(edit rng: Rng, id: Int) -> Task {
  period = rng.between(2_000 * count, 20_000 * count)
  Task { period, cycles: period * 115 / count, offset: rng.below(period), id }
}

fn check_one_plan(processor: Processor, tasks: [Task]) {
  // Each job needs a quarter of its budget or all of it, by its number.
  var executed = List.filled(count, 0), last_end = 0
  summary = slowdown.simulate(
    Plan.admit(processor, tasks),
    duration,
    job => needs(tasks[job.task], job.number),
    span => {
      if span.start != last_end { panic("the timeline has a gap at {last_end}") }
      last_end = span.end

      :run(job) = span.action else return
      if span.end > job.deadline { panic("{job} ran late") }
      if job.deadline <= duration { executed[job.task] += span.cycles }
    },
  )

  for index, task in tasks {
    var required = 0
    for number in 0..(last_end - task.offset) / task.period { required += needs(task, number) }
    if executed[index] != required {
      panic("task {index} ran {executed[index]} of {required} cycles")
    }
  }

  if summary.missed_deadlines > 0 or summary.speed_changes == 0 { panic("{summary}") }
}

// A task's latest job to have run.
type Latest { number: Int = -1, deadline: Int = 0, cycles_left: Int = 0 }

fn check_switch(plans: [Plan]) {
  var latest = List.filled(2 * count, Latest {})
  Outcome { summary, switch_ticks } = slowdown.simulate_with_requests(
    plans[0],
    [Request { tick: duration / 4, plan: plans[1] }],
    duration,
    job => needs(plans[job.plan].tasks[job.task], job.number),
    span => {
      :run(job) = span.action else return
      if span.end > job.deadline { panic("{job} ran late") }

      task = plans[job.plan].tasks[job.task]
      edit last = latest[job.id else panic("every task has an id")]
      if job.number != last.number {
        if job.number != last.number + 1 or last.cycles_left != 0 { panic("{job} came too soon") }
        if job.number > 0 and job.deadline - task.period != last.deadline {
          panic("{job} is off the beat")
        }

        last = Latest {
          number: job.number,
          deadline: job.deadline,
          cycles_left: needs(task, job.number),
        }
      }

      last.cycles_left -= span.cycles
    },
  )

  if summary.missed_deadlines > 0 or switch_ticks[0] is none { panic("{summary}") }
  for id, last in latest[..count * 3 / 2] {
    if last.deadline <= duration and last.cycles_left != 0 { panic("task {id} lost cycles") }
    if (last.deadline < duration / 2) != (id < count / 2) {
      panic("task {id} ended at {last.deadline}")
    }
  }
}

fn needs(task: Task, number: Int) -> Int {
  if number % 2 == 0 { task.cycles } else { task.cycles / 4 }
}
