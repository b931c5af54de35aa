// Worked examples of letting a new speed settle.

import slowdown { Cycles, HoldTicks, Job, Plan, Processor, Run, Scheduler, Task }
import ./chips { three_speed_chip }
import ./examples { at, energies, run_both_ways, run_from, speed_rows, task }
import ./ticks { ask_at_every_tick, expect_same_ticks }

fn chip(hold_ticks: HoldTicks) -> Processor { Processor { ..three_speed_chip, hold_ticks } }

const three = [task(1, 2000, 80_000), task(2, 2000, 40_000), task(3, 2000, 20_000)]

// The defaults are this file's main example. No job may be late.
fn run_with_hold(
  hold: HoldTicks,
  tasks: [Task] = three,
  requested: [(Int, List<Task>)] = [],
  needs: [(Int, Cycles)] = [(1, 10_000), (2, 5000)],
  duration: Int = 2000,
) -> Run {
  result = run_from(chip(hold), tasks, requested, needs, duration)
  expect result.summary.missed_deadlines == 0
  result
}

const up_to_210: List<Text> = [
  "0-100: task 1 at 100",
  "100-110: stall to 50",
  "110-210: task 2 at 50",
]

test "a change may begin just as the hold ends" {
  result = run_with_hold(100)
  expect speed_rows(result) == up_to_210 + ["210-220: stall to 25", "220-1020: task 3 at 25"]
  expect energies(result) == (76_560, 143_300) and result == run_with_hold(0)
}

test "a slowdown is put off during a hold, and the hold's end doesn't bring it on" {
  result = run_with_hold(each(101, 1890))
  expect speed_rows(result) == up_to_210 + ["210-610: task 3 at 50"]
  expect result.summary.speed_changes == 1 and result.summary.energy == 93_080
}

test "a device that asks at every tick doesn't slow down at the hold's end" {
  plan = Plan.admit(chip(101), three)
  slots = ask_at_every_tick(plan, [], 0, 2000, job => [10_000, 5000, 20_000][job.task])
  expect_same_ticks(run_with_hold(101).timeline, slots)
}

test "a slowdown that was put off is judged afresh at the end of a job" {
  result = run_with_hold(101, three[..2] + [task(3, 2000, 10_000), task(4, 2000, 10_000)])
  expect result.summary.energy == 84_960
  expect speed_rows(result)
    == up_to_210 + ["210-410: task 3 at 50", "410-420: stall to 25", "420-820: task 4 at 25"]
}

test "a slowdown that was put off is judged afresh at a release, once the hold has ended" {
  expect speed_rows(run_with_hold(101, three + [task(4, 4000, 4000, offset: 211)]))[3..5]
    == ["210-211: task 3 at 50", "211-221: stall to 25"]
}

// The rise at 2000 is held until 2111.
test "a release in the last tick of a hold doesn't bring on a slowdown" {
  result = run_with_hold(101, three + [task(4, 4000, 4000, offset: 2110)], duration: 3000)
  expect speed_rows(result)[4..8] == [
    "2000-2010: stall to 100",
    "2010-2110: task 1 at 100",
    "2110-2160: task 2 at 100",
    "2160-2170: stall to 25",
  ]
}

test "speeding up starts a hold too" {
  result = run_with_hold(101, duration: 4000)
  expect result.summary.speed_changes == 3 and energies(result) == (179_740, 286_600)
  expect speed_rows(result)[4..] == [
    "2000-2010: stall to 100",
    "2010-2110: task 1 at 100",
    "2110-2160: task 2 at 100",
    "2160-2170: stall to 25",
    "2170-2970: task 3 at 25",
  ]
}

test "a change at tick 0 starts a hold, even if its stall takes no time" {
  plan = Plan.admit(Processor { ..chip(101), stall_ticks: 0 }, three)
  result = slowdown.run(plan, 2000, job => [0, 5000, 20_000][job.task])
  expect speed_rows(result) == ["0-100: task 2 at 50", "100-500: task 3 at 50"]
}

// The first release raises the speed to 50, and the second needs 100.
const two_rises: List<Task> = [
  task(3, 4000, 120_000, offset: 100),
  task(4, 1000, 55_000, offset: 250),
]

// The first hold lasts until 1110. If the speed stayed at 50 until then, task 4 would be running at
// less than it has reserved.
test "a hold gives way to a release that needs more speed" {
  expect speed_rows(run_with_hold(1000, two_rises, duration: 1250)) == [
    "100-110: stall to 50",
    "110-250: task 3 at 50",
    "250-260: stall to 100",
    "260-810: task 4 at 100",
    "810-1250: task 3 at 100",
  ]
}

// The first hold would end at 260, and the one that follows the rise to 100 ends at 410.
test "a rise during a hold starts a new one" {
  cycles = each(14_900, 15_000)
  result = run_with_hold(150, two_rises, needs: [(4, cycles)], duration: 1250)
  expect speed_rows(result)[2] == "250-260: stall to 100"
  expect speed_rows(result)[4]
    == if cycles == 14_900 { "409-1250: task 3 at 100" } else { "410-420: stall to 50" }
}

test "a hold doesn't cause a burst in every period" {
  tasks = [task(1, 1000, 23_000, offset: 300), task(2, 1000, 39_000, offset: 400)]
  needs: List<(Int, Cycles)> = [(1, 4600), (2, 7800)]
  result = run_with_hold(500, tasks, needs: needs, duration: 120_000)
  expect result.summary.speed_changes == 3 and result.summary.energy == 3_182_570
  expect speed_rows(result).filter(row => row.contains("stall"))
    == ["300-310: stall to 50", "400-410: stall to 100", "1400-1410: stall to 50"]
  expect speed_rows(result).has("1300-1346: task 1 at 100")
  expect run_with_hold(0, tasks, needs: needs, duration: 120_000).summary.energy == 3_157_522
}

// Task 1's job ends at 200, so a change of speed there with a hold of 100 would be held until 310.
fn with_release_at(offset: Int) -> List<Task> {
  [task(1, 4000, 120_000), task(2, 4000, 20_000), task(3, 1000, 55_000, offset)]
}

test "a slowdown is put off if a release would fall in its hold" {
  result = run_with_hold(100, with_release_at(309), needs: [(1, 10_000)])
  expect speed_rows(result)[..3]
    == ["0-200: task 1 at 50", "200-309: task 2 at 50", "309-319: stall to 100"]
  expect result.summary.speed_changes == 1 and result.summary.energy == 530_470
}

test "a hold as long as the shortest period stops all slowing down" {
  expect run_with_hold(each(1891, 2000, 1 << 32), duration: 8000).summary.speed_changes == 0
}

test "a release just at the end of the hold doesn't put a slowdown off" {
  result = run_with_hold(100, with_release_at(310), needs: [(1, 10_000)])
  expect speed_rows(result)[1..4]
    == ["200-210: stall to 25", "210-310: task 2 at 25", "310-320: stall to 100"]
  expect result.summary.energy == 534_410
}

test "a slowdown stays put off though the task whose release was coming leaves" {
  tasks = with_release_at(309)
  result = run_with_hold(100, tasks, [(250, tasks[..2])], needs: [(1, 10_000)])
  expect speed_rows(result) == ["0-200: task 1 at 50", "200-600: task 2 at 50"]
  expect result.switch_ticks == [600] and result.summary.speed_changes == 0
  expect energies(result) == (62_800, 123_400)

  plan = Plan.admit(chip(100), tasks)
  requests = [at(250, chip(100), tasks[..2])]
  slots = ask_at_every_tick(plan, requests, 0, 2000, job => [10_000, 20_000][job.task])
  expect_same_ticks(result.timeline, slots)
}

test "a task that has left or is yet to join doesn't put a slowdown off" {
  tasks = with_release_at(309)
  requested = tasks[..2] + [Task { ..tasks[2], id: 4, offset: each(0, 309) }]
  result = run_with_hold(100, tasks, [(each(100, 200), requested)], needs: [(1, 10_000)])
  expect speed_rows(result)[1] == "200-210: stall to 25"
}

// Task 1's job ends at 210, so a change of speed there would be held until 320.
fn join_with_release_at(offset: Int) -> Run {
  run_with_hold(100, [], [(100, with_release_at(offset))], needs: [(1, 10_000)], duration: 1000)
}

test "a task that has joined puts a slowdown off, though its offset hasn't passed" {
  put_off = join_with_release_at(209)
  expect speed_rows(put_off)[..3]
    == ["100-110: stall to 100", "110-210: task 1 at 100", "210-319: task 2 at 100"]
  expect put_off.summary.speed_changes == 1 and put_off.summary.energy == 340_580

  slowed = join_with_release_at(210)
  expect speed_rows(slowed)[2..5]
    == ["210-220: stall to 25", "220-320: task 2 at 25", "320-330: stall to 100"]
  expect slowed.summary.energy == 312_100
}

test "a switch slows down though a release would fall in its hold" {
  light = task(1, 1000, 10_000)
  result = run_with_hold(500, [light, task(2, 1000, 60_000)], [(800, [light])], needs: [])
  expect speed_rows(result)[2..] == ["800-810: stall to 25", "1000-1400: task 1 at 25"]
}

test "a switch doesn't wait for a hold" {
  result = run_with_hold(1000, requested: [(300, three[2..])])
  expect speed_rows(result) == up_to_210 + ["210-610: task 3 at 50", "610-620: stall to 25"]
  expect result.switch_ticks == [610] and result.summary.energy == 93_360
}

test "a request doesn't bring on a slowdown that was put off" {
  result = run_with_hold(101, requested: [(300, three)])
  expect speed_rows(result) == up_to_210 + ["210-610: task 3 at 50", "610-620: stall to 100"]
  expect result.switch_ticks == [610] and result.summary.energy == 93_360
}

const pair: List<Task> = [task(2, 1000, 50_000), task(3, 3000, 60_000)]

fn switch_to_pair(hold: HoldTicks, first: Task) -> Run {
  run_with_hold(hold, [first], [(500, pair)], needs: [(2, 10_000), (3, 12_000)], duration: 1500)
}

test "a switch that changes the speed starts a hold" {
  held = switch_to_pair(101, task(1, 1000, 10_000))
  expect energies(held) == (102_040, 130_360)
  expect speed_rows(held)[1..]
    == ["500-510: stall to 100", "510-610: task 2 at 100", "610-730: task 3 at 100"]

  settled = switch_to_pair(100, task(1, 1000, 10_000))
  expect settled.summary.energy == 78_080
  expect speed_rows(settled)[3..] == ["610-620: stall to 50", "620-860: task 3 at 50"]
}

// The switch's stall delays the release at 1000. That job then ends at 1035.
fn switch_at_release(hold: HoldTicks) -> Run {
  first = task(1, 1000, 25_000)
  requests = [at(500, chip(hold), [first, task(2, 1000, 40_000)])]
  run_both_ways(Plan.admit(chip(hold), [first]), requests, 2000, job => {
    if job.plan == 0 { 25_000 } else { [2500, 40_000][job.task] }
  })
}

test "a switch that delays a release starts its hold at the end of its stall" {
  up_to_1035: List<Text> = ["1000-1010: stall to 100", "1010-1035: task 1 at 100"]
  settled = switch_at_release(25)
  expect speed_rows(settled)[1..]
    == up_to_1035 + ["1035-1045: stall to 50", "1045-1845: task 2 at 50"]
  expect settled.timeline[2].action is :run(Job { number: 1, .. })
  expect settled.summary.energy == 120_910

  held = switch_at_release(26)
  expect speed_rows(held)[1..] == up_to_1035 + ["1035-1435: task 2 at 100"]
  expect held.summary.energy == 201_430
}

// The switch at 100 starts a hold, and the one at 200 keeps the speed. Task 2 then ends at 300.
test "a switch that keeps the speed leaves the hold as it was" {
  hold = each(190, 191)
  idle = [task(1, 1000, 70_000, offset: 5000)]
  result = run_with_hold(hold, [], [(100, idle), (200, pair)], [(2, 10_000), (3, 12_000)], 1000)
  expect speed_rows(result)[..3] == [
    "100-110: stall to 100",
    "200-300: task 2 at 100",
    if hold == 190 { "300-310: stall to 50" } else { "300-420: task 3 at 100" },
  ]
}

test "a plan's speeds don't depend on the hold" {
  plan = Plan.admit(chip(each(0, 1 << 32)), three)
  expect plan.speeds().map(speed => speed.rate) == [25, 50, 100]
}

test "a request with different hold ticks is refused, and the pending one stays" {
  var scheduler = Scheduler.new(Plan.admit(chip(100), three))
  expect scheduler.request(0, Plan.admit(chip(100), three)) == 1
  expect scheduler.request(1, Plan.admit(chip(101), three)) fails slowdown.DifferentProcessor {}
  expect scheduler.is_pending() and scheduler.plan_number == 0
  expect "{slowdown.DifferentProcessor {}}".contains("hold ticks")
}

test "a simulation refuses a request with different hold ticks" {
  plan = Plan.admit(chip(100), three)
  requests = [at(300, chip(101), three)]
  expect slowdown.run_with_requests(plan, requests, 2000, _ => 0) fails :different_processor(1)
}
