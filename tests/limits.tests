// Where the package stops short, by the owner's choice. README.md or NOTES.md gives each.

import slowdown { Job, Plan, Processor, Speed, Summary, Task }
import ./chips { chip, slow, three_speed_chip }
import ./examples { energies, task }
import ./ticks { ask_at_every_tick }

// Runs 300,000 ticks, in which each job needs this share of what its task declared.
fn summary_at(percent: Int, processor: Processor, tasks: [Task]) -> Summary {
  plan = Plan.admit(processor, tasks)
  slowdown.run(plan, 300_000, job => tasks[job.task].cycles * percent / 100).summary
}

// This rounds down.
fn percent_of_full_speed(summary: Summary) -> i128 {
  summary.energy * 100 / summary.full_speed_energy
}

test "a set with no room for stalls saves nothing, however short its jobs" {
  roomy = [Task { period: 1000, cycles: 66_000 }, Task { period: 3000, cycles: 90_000 }]
  full = [Task { period: 1000, cycles: 67_000 }, Task { period: 3000, cycles: 90_000 }]
  expect percent_of_full_speed(summary_at(20, chip, roomy)) == 84
  expect percent_of_full_speed(summary_at(20, chip, full)) == 100
}

test "jobs that overrun are late, even if full speed has room for them" {
  tasks = [Task { period: 1000, cycles: 40_000 }]
  expect summary_at(125, chip, tasks).missed_deadlines == 0
  expect summary_at(126, chip, tasks).missed_deadlines == 300
}

test "a set that fills its steady speed never catches up after a late wake-up" {
  plan = Plan.admit(three_speed_chip, [task(1, 1000, 50_000)])
  expect plan.speeds() == [slow]

  // The slots start at tick 1, so each job ends one tick after it's due.
  slots = ask_at_every_tick(plan, [], 1, 3001, _ => 50_000)
  for number in 0..3 {
    job = Job { task: 0, number, deadline: 1000 * (number + 1), id: 1 }
    expect slots[job.deadline - 1000..job.deadline].all(slot => {
      slot.action == :run(job) and slot.speed == slow and slot.cycles == 50
    })
  }
}

test "an extra speed can make a plan steady, and dearer if jobs are far below budget" {
  tasks = [
    task(1, 2000, 30_000, offset: 200),
    task(2, 2000, 31_000),
    task(3, 4000, 171_000, offset: 700),
  ]
  plan = Plan.admit(three_speed_chip, tasks)
  result = slowdown.run(plan, 120_000, job => tasks[job.task].cycles / 10)
  expect plan.speeds().map(speed => speed.rate) == [25, 50, 100]
  expect result.summary.speed_changes == 60 and energies(result) == (1_672_200, 3_738_420)

  extra = Speed { rate: 75, power: 225 }
  steady = Plan.admit(Processor { ..chip, speeds: three_speed_chip.speeds + [extra] }, tasks)
  expect steady.speeds() == [extra]
  expect energies(slowdown.run(steady, 120_000, job => tasks[job.task].cycles / 10))
    == (2_862_480, 3_738_420)
}

test "a set that just fits is refused if its periods' common multiple is too large" {
  thirds = [1_000_003, 2_000_003, 3_000_017].map(n => Task { period: 3 * n, cycles: 100 * n })
  expect Plan.admit(chip, thirds) fails slowdown.Overloaded { .. }
}
