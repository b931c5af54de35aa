// Worked examples of what slowing down has to save, and of when it isn't done.

import slowdown { Cycles, Plan, Processor, Run, Speed, Task }

fn chip(speeds: [(Int, Int)], stall_power: Int = 30) -> Processor {
  Processor {
    speeds: speeds.map(((rate, power)) => Speed { rate, power }),
    sleep_power: 2,
    stall_ticks: 10,
    stall_power,
  }
}

fn admit(processor: Processor, tasks: [(Int, Int)]) -> Plan {
  Plan.admit(processor, tasks.map(((period, cycles)) => Task { period, cycles }))
}

fn rates(plan: Plan) -> List<Int> { plan.speeds().map(speed => speed.rate) }

// Each of a task's jobs needs the same cycles.
fn run_with(plan: Plan, needs: [Cycles], duration: Int = 3000) -> Run {
  slowdown.run(plan, duration, job => needs[job.task])
}

// Returns the run's energy, and that of full speed.
fn energies(result: Run) -> (i128, i128) {
  (result.summary.energy, result.summary.full_speed_energy)
}

// Sleep is left out.
fn rows(result: Run) -> List<Text> {
  result.timeline.filter_map(span => match span.action {
    :run(job) => "{span.start}-{span.end}: task {job.task} at {span.speed.rate}"
    :stall => "{span.start}-{span.end}: stall"
    :sleep => none
  })
}

const three_speeds = [(25, 25), (50, 100), (100, 400)]

test "room for stalls doesn't lift a set above its steady speed" {
  plan = admit(chip(three_speeds[each(0, 1)..]), [(1000, 29_000), (3000, 58_000)])
  expect plan.is_steady() and rates(plan) == [50]
  expect energies(run_with(plan, [29_000, 58_000])) == (290_200, 583_100)
}

test "a set reclaims below its steady speed, and is compared with full speed" {
  plan = admit(chip(three_speeds), [(1000, 28_000), (3000, 58_000)])
  expect rates(plan) == [25, 50]

  result = run_with(plan, [2000, 5000])
  expect energies(result) == (22_920, 49_780)
  expect rows(result) == [
    "0-40: task 0 at 50",
    "40-50: stall",
    "50-250: task 1 at 25",
    "1000-1010: stall",
    "1010-1050: task 0 at 50",
    "2000-2040: task 0 at 50",
  ]
}
