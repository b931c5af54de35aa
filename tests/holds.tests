// Worked examples of letting a new speed settle.

import slowdown { HoldTicks, Plan, Processor, Request, Scheduler, Speed, Task }

fn chip(hold_ticks: HoldTicks) -> Processor {
  speeds = [(25, 30), (50, 100), (100, 400)].map(((rate, power)) => Speed { rate, power })
  Processor { speeds, sleep_power: 2, stall_ticks: 10, stall_power: 30, hold_ticks }
}

fn task(id: Int, period: Int, cycles: Int) -> Task { Task { period, cycles, id } }

const three = [task(1, 2000, 80_000), task(2, 2000, 40_000), task(3, 2000, 20_000)]

test "a plan's speeds don't depend on the hold" {
  plan = Plan.admit(chip(each(0, 1 << 32)), three)
  expect plan.speeds().map(speed => speed.rate) == [25, 50, 100]
}

test "a request with different hold ticks is refused, and the pending one stays" {
  var scheduler = Scheduler.new(Plan.admit(chip(100), three))
  expect scheduler.request(0, Plan.admit(chip(100), three)) == 1
  expect scheduler.request(1, Plan.admit(chip(101), three)) fails slowdown.DifferentProcessor {}
  expect scheduler.is_pending() and scheduler.plan_number == 0
  expect "{slowdown.DifferentProcessor {}}".contains("hold ticks")
}

test "a simulation refuses a request with different hold ticks" {
  plan = Plan.admit(chip(100), three)
  requests = [Request { tick: 300, plan: Plan.admit(chip(101), three) }]
  expect slowdown.run_with_requests(plan, requests, 2000, _ => 0) fails :different_processor(1)
}
