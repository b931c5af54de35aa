// Checks deadlines and cycles for a set that's far larger than the generated ones, and whose
// periods have no small common multiple.

import random
import slowdown { Plan, Processor, Speed, Task }

const count = 100_000
const duration = 10_000_000_000

fn main() {
  speeds = List.filled_by(5, i => Speed { rate: 24 * (i + 1), power: 4_000 * (i + 1) * (i + 1) })
  processor = Processor { speeds, sleep_power: 300, stall_ticks: 40, stall_power: 5_000 }

  var rng = random.new(1), tasks = List<Task>()
  for _ in 0..count {
    period = rng.between(2_000 * count, 20_000 * count)
    tasks.push(Task { period, cycles: period * 115 / count, offset: rng.below(period) })
  }

  // Each job needs a quarter of its budget or all of it, by its number.
  var executed = List.filled(count, 0), last_end = 0
  summary = slowdown.simulate(
    Plan.admit(processor, tasks),
    duration,
    job => needs(tasks[job.task], job.number),
    span => {
      if span.start != last_end { panic("the timeline has a gap at {last_end}") }
      last_end = span.end

      :run(job) = span.action else return
      if span.end > job.deadline { panic("{job} ran late") }
      if job.deadline <= duration { executed[job.task] += span.cycles }
    },
  )

  for index, task in tasks {
    var required = 0
    for number in 0..(last_end - task.offset) / task.period { required += needs(task, number) }
    if executed[index] != required {
      panic("task {index} ran {executed[index]} of {required} cycles")
    }
  }

  if summary.missed_deadlines > 0 or summary.speed_changes == 0 { panic("{summary}") }
}

fn needs(task: Task, number: Int) -> Int {
  if number % 2 == 0 { task.cycles } else { task.cycles / 4 }
}
