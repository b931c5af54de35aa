// Worked examples of what slowing down has to save, and of when it isn't done.

import random
import slowdown { Cycles, Plan, Processor, Run, Task }
import ./chips { chip, chip_with, three_speed_chip }
import ./examples { energies, run_from, speed_rows, task }
import ./worlds

fn admit(processor: Processor, tasks: [(Int, Int)]) -> Plan {
  Plan.admit(processor, tasks.map(((period, cycles)) => Task { period, cycles }))
}

fn rates(plan: Plan) -> List<Int> { plan.speeds().map(speed => speed.rate) }

// Each of a task's jobs needs the same cycles.
fn run_with(plan: Plan, needs: [Cycles], duration: Int = 3000) -> Run {
  slowdown.run(plan, duration, job => needs[job.task])
}

// The slowest is cheaper than that of `three_speed_chip`.
const three_speeds = [(25, 25), (50, 100), (100, 400)]

test "room for stalls doesn't lift a set above its steady speed" {
  plan = admit(chip_with(three_speeds[each(0, 1)..]), [(1000, 29_000), (3000, 58_000)])
  expect plan.is_steady() and rates(plan) == [50]
  expect energies(run_with(plan, [29_000, 58_000])) == (290_200, 583_100)
}

test "a set reclaims below its steady speed, and is compared with full speed" {
  plan = admit(chip_with(three_speeds), [(1000, 28_000), (3000, 58_000)])
  expect rates(plan) == [25, 50]

  result = run_with(plan, [2000, 5000])
  expect energies(result) == (22_920, 49_780)
  expect speed_rows(result) == [
    "0-40: tasks[0] at 50",
    "40-50: stall to 25",
    "50-250: tasks[1] at 25",
    "1000-1010: stall to 50",
    "1010-1050: tasks[0] at 50",
    "2000-2040: tasks[0] at 50",
  ]
}

test "it doesn't slow down for a job that's too small to pay for the stalls" {
  plan = admit(Processor { ..chip, stall_power: 400 }, [(1000, 70_000), (1000, 1000)])
  expect rates(plan) == [50, 100]

  result = run_with(plan, [1000, 1000])
  expect result.summary.speed_changes == 0
  expect result.timeline.all(span => span.speed.rate == 100)
  expect energies(result) == (29_880, 29_880)
}

test "it doesn't slow down if the saving only equals two stalls" {
  plan = admit(Processor { ..chip, stall_power: 406 }, [(1000, 70_000), (1000, 4000)])
  result = run_with(plan, [10_000, 4000], 1000)
  expect speed_rows(result) == ["0-100: tasks[0] at 100", "100-140: tasks[1] at 100"]
  expect result.summary.energy == 57_720
}

test "it slows down if the waiting jobs, as declared, save more between them" {
  plan = admit(Processor { ..chip, stall_power: 406 }, [(1000, 70_000), (1000, 2001), (1000, 2000)])
  result = run_with(plan, [10_000, 2000, 2000], 1000)
  expect result.summary.energy == 53_680
  expect speed_rows(result) == [
    "0-100: tasks[0] at 100",
    "100-110: stall to 50",
    "110-150: tasks[1] at 50",
    "150-190: tasks[2] at 50",
  ]
}

test "a speed is skipped if a job's last tick makes it cost more" {
  close = chip_with([(99, 392), (100, 400)])
  plan = admit(close, [(10, 100)])
  expect rates(plan) == [100] and energies(run_with(plan, [100])) == (125_400, 125_400)

  lighter = admit(close, [(10, 99)])
  expect rates(lighter) == [99] and energies(run_with(lighter, [99])) == (123_000, 125_400)
}

test "a speed is skipped if the declared jobs only break even at it" {
  expect rates(admit(chip_with([(40, 135), (100, 401)]), [(10, 100)])) == [100]
  expect rates(admit(chip_with([(40, 134), (100, 401)]), [(10, 100)])) == [40]
}

test "a speed isn't skipped for a faster one that is" {
  // The job costs 380 at 50, 378 at 90 and 398 at 100, but cycle for cycle 90 costs the most.
  expect rates(admit(chip_with([(50, 192), (90, 380), (100, 400)]), [(10, 90)])) == [50]
}

test "the declared jobs' cost doesn't overflow at the largest numbers" {
  processor = Processor {
    ..chip_with([(1, 0), (1 << 24, 1 << 32)]),
    sleep_power: 1 << 32,
    stall_ticks: 0,
  }

  heavy = List.filled_by(65_000, i => ((1 << 48) - i, 1 << 56))

  // The light task's jobs can run at the slow speed, so the plan has it unless it's skipped.
  expect rates(admit(processor, heavy + [(1 << 48, 1)])) == [1, 1 << 24]
  expect admit(processor, heavy + List.filled(5000, (1, 1 << 56))) fails slowdown.Overloaded { .. }
}

test "of two jobs with the same deadline the first listed runs, and the energy is the same" {
  tasks = [task(1, 500, 5000, offset: 500), task(2, 1000, 35_000)]
  result = run_from(three_speed_chip, tasks, duration: 1000)
  expect speed_rows(result)
    == ["0-500: task 2 at 50", "500-600: task 1 at 50", "600-800: task 2 at 50"]

  swapped = run_from(three_speed_chip, tasks.reversed(), duration: 1000)
  expect speed_rows(swapped) == ["0-700: task 2 at 50", "700-800: task 1 at 50"]
  expect result.summary.energy == 80_400 and swapped.summary.energy == 80_400
}

// These are README.md's limit, and its advice.

test "jobs far below their budgets can still lose energy to stalls" {
  plan = admit(Processor { ..chip, stall_power: 400 }, [(1000, 50_000), (3000, 60_000)])
  (energy, at_full_speed) = energies(run_with(plan, [500, 600], 300_000))
  expect energy * 100 / at_full_speed == 146
}

test "a set is kept at its steady speed by leaving out the slower ones" (seed: u32) {
  var rng = random.new(seed)
  processor = worlds.random_processor(edit rng)
  tasks = worlds.admitted_tasks(edit rng, processor)

  steady = Plan.admit(processor, tasks).speeds().last() else panic("a plan has a speed")
  speeds = processor.speeds.filter(speed => speed.rate >= steady.rate)
  plan = Plan.admit(Processor { ..processor, speeds }, tasks)
  expect plan.speeds() == [steady] and plan.processor.full_speed() == processor.full_speed()
}
