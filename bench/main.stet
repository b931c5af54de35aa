// Times admission, and then ten million jobs, for small and large sets of tasks.

import random
import slowdown { Plan, Processor, Speed, Task }

const jobs = 10_000_000

fn main() {
  speeds = List.filled_by(5, i => Speed { rate: 24 * (i + 1), power: 4_000 * (i + 1) * (i + 1) })
  processor = Processor { speeds, sleep_power: 300, stall_ticks: 40, stall_power: 5_000 }
  for count in [4, 64, 1_000, 1_000_000] { measure(processor, count) }
}

fn measure(processor: Processor, count: Size) {
  // The tasks declare 80% of full speed between them, and their periods are unrelated.
  var rng = random.new(1), tasks = List<Task>(), jobs_per_tick = 0.0
  for _ in 0..count {
    period = rng.between(2_000 * count, 20_000 * count)
    tasks.push(Task { period, cycles: period * 96 / count, offset: rng.below(period) })
    jobs_per_tick += 1.0 / F64(period)
  }

  duration = (F64(jobs) / jobs_per_tick).to_int() else panic("the duration fits")

  start = Clock.monotonic()
  plan = Plan.admit(processor, tasks)
  admitted = Clock.monotonic()
  summary =
    slowdown.simulate(plan, duration, job => rng.between(0, tasks[job.task].cycles), _ => {})
  nanoseconds = (Clock.monotonic() - admitted).micros() * 1000 / summary.finished_jobs

  Console.print(
    "{count} tasks: admitted in {admitted - start}, {nanoseconds} ns a job, "
      + "{summary.speed_changes} changes of speed, {summary.missed_deadlines} late"
  )
}
