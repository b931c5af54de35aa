// Where the package stops short, by the owner's choice. NOTES.md has the rule for each.

import slowdown { Plan, Processor, Summary, Task }
import ./chips { chip }

// Runs 300,000 ticks, in which each job needs this share of what its task declared.
fn summary_at(percent: Int, processor: Processor, tasks: [Task]) -> Summary {
  plan = Plan.admit(processor, tasks)
  slowdown.run(plan, 300_000, job => tasks[job.task].cycles * percent / 100).summary
}

// This rounds down.
fn percent_of_full_speed(summary: Summary) -> i128 {
  summary.energy * 100 / summary.full_speed_energy
}

test "a set with no room for stalls saves nothing, however short its jobs" {
  roomy = [Task { period: 1000, cycles: 66_000 }, Task { period: 3000, cycles: 90_000 }]
  full = [Task { period: 1000, cycles: 67_000 }, Task { period: 3000, cycles: 90_000 }]
  expect percent_of_full_speed(summary_at(20, chip, roomy)) == 84
  expect percent_of_full_speed(summary_at(20, chip, full)) == 100
}

test "jobs that overrun are late, even if full speed has room for them" {
  tasks = [Task { period: 1000, cycles: 40_000 }]
  expect summary_at(125, chip, tasks).missed_deadlines == 0
  expect summary_at(126, chip, tasks).missed_deadlines == 300
}

test "a set that just fits is refused if its periods' common multiple is too large" {
  thirds = [1_000_003, 2_000_003, 3_000_017].map(n => Task { period: 3 * n, cycles: 100 * n })
  expect Plan.admit(chip, thirds) fails slowdown.Overloaded { .. }
}
