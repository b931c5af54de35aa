// Worked examples of switching plans.

import slowdown { Cycles, Job, Plan, Processor, Request, Run, Scheduler, Summary, Task }
import ./chips { chip, three_speed_chip }
import ./examples { at, energies, job_rows, run_both_ways, run_from, speed_rows, task }

test "a task joins, and the one that continues keeps its beat" {
  first = task(1, 1000, 40_000)
  result = run_from(chip, [first], [(1200, [first, task(2, 1000, 59_000)])])
  expect result.switch_ticks == [1800] and result.summary.finished_jobs == 4
  expect energies(result) == (632_720, 794_040)
  expect job_rows(result) == [
    "0-800: task 1, job 0, plan 0",
    "1000-1800: task 1, job 1, plan 0",
    "1800-1810: stall to 100",
    "1810-2400: task 2, job 0, plan 1",
    "2400-2800: task 1, job 2, plan 1",
    "2810-3000: task 2, job 1, plan 1",
  ]
}

fn run_with_gap(cycles: Cycles) -> Run {
  first = task(1, 1000, cycles)
  run_from(chip, [first], [(100, [first, task(2, 1000, 50_000, offset: 5000)])])
}

test "a switch fits in a gap that's just as long as its stall" {
  result = run_with_gap(49_500)
  expect result.switch_ticks == [990] and result.summary.energy == 497_320
  expect job_rows(result)[1] == "990-1000: stall to 100"
}

test "a request stays pending if no gap is long enough" {
  result = run_with_gap(49_501)
  expect result.switch_ticks == [none] and result.summary.energy == 297_354
}

// Starts with task 1 alone, on a chip with a speed so slow that the task may leave no gap.
fn run_light(cycles: Cycles, tick: Int, requested: [Task]) -> Run {
  run_from(three_speed_chip, [task(1, 1000, cycles)], [(tick, requested)])
}

test "a plan that leaves no gap is switched from at a clear tick" {
  result = run_light(25_000, 500, [task(1, 1000, 25_000), task(2, 1000, 40_000)])
  expect result.switch_ticks == [1000] and energies(result) == (551_680, 622_900)
  expect result.summary is Summary { finished_jobs: 5, missed_deadlines: 0, .. }
  expect job_rows(result)[1..4] == [
    "1000-1010: stall to 100",
    "1010-1260: task 1, job 1, plan 1",
    "1260-1660: task 2, job 0, plan 1",
  ]
  expect result.timeline[2].action is :run(Job { deadline: 2000, .. })
}

test "a switch's stall may delay a release if the allowances just fit, though the plan is steady" {
  result = run_light(24_900, 500, [task(1, 1000, 48_951)])
  expect result.switch_ticks == [996] and result.summary.energy == 226_248
  expect job_rows(result)[1..] == [
    "996-1006: stall to 50",
    "1006-1986: task 1, job 1, plan 1",
    "2000-2980: task 1, job 2, plan 1",
  ]
}

test "a plan with no room for its allowances still waits for a gap" {
  result = run_light(24_900, 500, [task(1, 1000, 48_952)])
  expect result.switch_ticks == [none] and result.summary.energy == 89_664
}

test "a request with room replaces one that found no gap" {
  plan = Plan.admit(three_speed_chip, [task(1, 1000, 24_900)])
  requests = [
    at(500, three_speed_chip, [task(1, 1000, 48_952)]),
    at(1500, three_speed_chip, [task(1, 1000, 48_951)]),
  ]

  result = run_both_ways(plan, requests, 3000, job => [24_900, 48_952, 5000][job.plan])
  expect result.switch_ticks == [none, 1996] and result.summary.energy == 71_856
  expect job_rows(result)[2..] == ["1996-2006: stall to 50", "2006-2106: task 1, job 2, plan 2"]
  expect speed_rows(result)[3] == "2006-2106: task 1 at 50"
}

test "a switch has to begin before the run's end, but its stall needn't finish" {
  first = task(1, 1000, 25_000)
  requested: List<(Int, List<Task>)> = [(500, [first, task(2, 1000, 40_000)])]
  short = run_from(three_speed_chip, [first], requested, duration: 1000)
  expect short.switch_ticks == [none]
  expect short.summary is Summary { speed_changes: 0, energy: 30_000, .. }

  longer = run_from(three_speed_chip, [first], requested, duration: 1001)
  expect longer.switch_ticks == [1000] and job_rows(longer)[1..] == ["1000-1001: stall to 100"]
  expect longer.summary is Summary { speed_changes: 1, energy: 30_030, .. }
}

test "a switch with no stall needs no gap, and its tick's job belongs to the new plan" {
  result = run_light(25_000, each(0, 500, 1000), [task(1, 500, 12_500)])
  expect result.switch_ticks == [1000] and result.summary.speed_changes == 0
  expect job_rows(result) == [
    "0-1000: task 1, job 0, plan 0",
    "1000-1500: task 1, job 1, plan 1",
    "1500-2000: task 1, job 2, plan 1",
    "2000-2500: task 1, job 3, plan 1",
    "2500-3000: task 1, job 4, plan 1",
  ]
}

test "a tick isn't clear if a leaving task releases a job at it" {
  result = run_light(25_000, 1000, [task(2, 500, 12_500)])
  expect result.switch_ticks == [2000] and job_rows(result)[1] == "1000-2000: task 1, job 1, plan 0"
}

test "a pause lets the job of its own tick run, and the task then joins afresh" {
  result = run_from(
    chip,
    [task(1, 1000, 99_000)],
    [(1000, []), (2500, [task(1, 1000, 99_000, offset: 40)])],
  )
  expect result.summary is Summary { finished_jobs: 2, missed_deadlines: 0, .. }
  expect result.switch_ticks == [1990, 2500] and energies(result) == (973_700, 973_140)
  expect job_rows(result) == [
    "0-990: task 1, job 0, plan 0",
    "1000-1990: task 1, job 1, plan 0",
    "1990-2000: stall to 50",
    "2500-2510: stall to 100",
    "2550-3000: task 1, job 0, plan 2",
  ]
}

test "a continuing task takes its new place and period, but not its new offset" {
  result = run_from(
    chip,
    [task(1, 1000, 10_000), task(none, 1000, 5000)],
    [(500, [task(none, 1000, 5000, offset: 100), task(1, 400, 10_000, offset: 77)])],
  )

  expect result.summary is Summary { finished_jobs: 10, speed_changes: 0, .. }
  expect result.switch_ticks == [500] and energies(result) == (162_800, 324_400)
  expect job_rows(result)[2] == "600-700: tasks[0], job 0, plan 1"

  for number, release in [1000, 1400, 1800, 2200, 2600] {
    job = Job { task: 1, number: number + 1, deadline: release + 400, id: 1, plan: 1 }
    expect result.timeline.any(span => span.action == :run(job))
  }
}

test "a task that was told to leave stays gone, though that request is replaced" {
  both = [task(1, 1000, 40_000), task(2, 300, 500)]
  result = run_from(chip, both, [(100, both[..1]), (200, both)])
  expect result.summary is Summary { finished_jobs: 12, speed_changes: 0, .. }
  expect result.switch_ticks == [none, 810] and energies(result) == (250_020, 501_510)
  expect job_rows(result)[..5] == [
    "0-10: task 2, job 0, plan 0",
    "10-810: task 1, job 0, plan 0",
    "810-820: task 2, job 0, plan 2",
    "1000-1110: task 1, job 1, plan 2",
    "1110-1120: task 2, job 1, plan 2",
  ]
}

test "the new plan reclaims" {
  result = run_from(
    chip,
    [task(1, 1000, 10_000)],
    [(500, [task(2, 1000, 50_000), task(3, 3000, 60_000)])],
    needs: [(2, 10_000), (3, 12_000)],
  )

  expect result.summary.speed_changes == 3 and energies(result) == (169_360, 212_960)
  expect job_rows(result)[1..5] == [
    "500-510: stall to 100",
    "510-610: task 2, job 0, plan 1",
    "610-620: stall to 50",
    "620-860: task 3, job 0, plan 1",
  ]
}

test "a leaving task's overrun runs to its end" {
  both = [task(1, 1000, 10_000), task(2, 1000, 20_000)]
  result = run_from(chip, both, [(1500, both[..1])], needs: [(2, 50_000)])
  expect result.summary is Summary { finished_jobs: 5, overruns: 2, missed_deadlines: 2, .. }
  expect result.switch_ticks == [2600] and energies(result) == (260_800, 523_400)
  expect job_rows(result)[3..]
    == ["1400-2400: task 2, job 1, plan 0", "2400-2600: task 1, job 2, plan 0"]
}

test "a job that was never released isn't a miss" {
  both = [task(1, 1000, 10_000), task(2, 500, 1000)]
  summary = run_from(chip, both, [(each(500, 999), both[..1])], needs: [(2, 1 << 56)]).summary

  // Task 2's first job never ends, so its second and all three of task 1's wait behind it.
  expect summary is Summary { finished_jobs: 0, missed_deadlines: 5, .. }
}

test "a request at the end of a run doesn't take effect" {
  expect run_from(chip, [], [(2999, []), (3000, []), (1 << 60, [])]).switch_ticks
    == [2999, none, none]
}

test "a repeated id and a different processor are refused" {
  expect Plan.admit(chip, [task(7, 1000, 1), task(7, 500, 1)]) fails slowdown.DuplicateId { id: 7 }

  var scheduler = Scheduler.new(Plan.admit(chip, [task(1, 1000, 10_000)]))
  expect scheduler.request(0, Plan.admit(chip, [])) == 1
  slower_to_change = Plan.admit(Processor { ..chip, stall_ticks: 11 }, [])
  expect scheduler.request(1, slower_to_change) fails slowdown.DifferentProcessor {}
  expect scheduler.is_pending()
  expect scheduler.request(2, Plan.admit(Processor { ..chip, speeds: chip.speeds[1..] }, [])) == 2
}

// Both kinds of simulation have to fail before they ask about a job.
fn simulate_refused(requests: [Request]) {
  plan = Plan.admit(chip, [task(1, 1000, 10_000)])
  if each(false, true) {
    _ = slowdown.run_with_requests(plan, requests, 3000, job => panic("it asked about {job}"))
  } else {
    _ = slowdown.simulate_with_requests(plan, requests, 3000, _ => panic("it asked"), _ => {})
  }
}

test "a list that's out of order is refused before anything runs" {
  expect simulate_refused([at(100, chip, []), at(each(99, 100), chip, [])]) fails :out_of_order(2)
  expect "{slowdown.BadRequest.out_of_order(2)}" == "request 2 isn't later than the one before it"
}

test "a list is refused for a different processor, even if the run would end first" {
  other = at(5000, Processor { ..chip, stall_ticks: 11 }, [])
  expect simulate_refused([at(100, chip, []), other]) fails :different_processor(2)
  expect "{slowdown.BadRequest.different_processor(2)}"
    == "request 2 is refused: the plan's processor has a different full speed, sleep power, "
      + "stall ticks, stall power or hold ticks"
}
