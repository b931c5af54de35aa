// Compares the package with the plain model, tick by tick.

import random
import slowdown { Cycles, Job, Plan, Processor, Run, Span, Speed, Summary, Task }
import ./model { Mode, Outcome, Slot }
import ./ticks { ask_at_every_tick, expect_same_ticks }
import ./worlds

test "admission agrees with the model" (seed: u32) {
  var rng = random.new(seed)
  processor = worlds.either_processor(edit rng)
  var tasks = worlds.random_tasks(edit rng, rng.between(1, 5))

  // This walks up through sets that are light, that reclaim, that are too full to, and overloaded.
  while model.admitted_speeds(processor, tasks) is some(speeds) {
    expect Plan.admit(processor, tasks).speeds() == speeds
    pick = rng.below(tasks.size)
    tasks[pick].cycles += rng.between(1, tasks[pick].period / 4)
  }

  expect Plan.admit(processor, tasks) fails slowdown.Overloaded { .. }
}

test "a run agrees with the model" (seed: u32, may_overrun: Bool) {
  var rng = random.new(seed)
  processor = worlds.random_processor(edit rng)
  tasks = worlds.admitted_tasks(edit rng, processor)
  factor = if may_overrun { 3 } else { 1 }
  expect_same_run(processor, tasks, 500, job => {
    factor * worlds.cycles_within_budget(seed, tasks, job)
  })
}

// The other tests' stalls are so cheap that almost every slowdown pays.
test "a run agrees with the model when stalls are costly" (seed: u32, may_overrun: Bool) {
  var rng = random.new(seed)
  processor = Processor {
    speeds: [3, 6, 9, 12].map(rate => Speed { rate, power: rate * rate + rng.below(4) }),
    sleep_power: rng.below(8),
    stall_ticks: 1,
    stall_power: rng.below(1000),
    hold_ticks: worlds.either_hold(edit rng),
  }

  var tasks = worlds.random_tasks(edit rng, rng.between(2, 4))
  for edit task in tasks { task.cycles = rng.between(1, task.period * 2) }
  factor = if may_overrun { 3 } else { 1 }
  expect_same_run(processor, tasks, 500, job => {
    factor * worlds.cycles_within_budget(seed, tasks, job)
  })
}

// A full set makes a job late by a tick or two, and the run may stop just as one is due.
test "a run agrees with the model when jobs only just overrun" (seed: u32) {
  var rng = random.new(seed)
  processor = worlds.random_processor(edit rng)
  var tasks = worlds.admitted_tasks(edit rng, processor)
  worlds.fill(edit rng, edit tasks, fuller => model.admitted_speeds(processor, fuller) is not none)

  deadline = rng.choice(model.jobs_due_by(tasks, 500))?.deadline else 1
  expect_same_run(processor, tasks, deadline + each(-1, 0, 1), job => {
    tasks[job.task].cycles + (job.task + job.number) % 3
  })
}

test "a run with requests agrees with the model" (seed: u32, may_overrun: Bool) {
  var rng = random.new(seed)
  modes = worlds.random_modes(edit rng, worlds.random_processor(edit rng), 500)

  // Only some jobs overrun, or there would seldom be a gap to switch in.
  expect_same_switching(modes, rng.between(400, 500), job => {
    factor = if may_overrun and job.number % 4 == 1 { 3 } else { 1 }
    factor * worlds.cycles_within_budget(seed, modes[job.plan].tasks, job)
  })
}

test "a device that asks on every tick does what the model does" (seed: u32, may_overrun: Bool) {
  var rng = random.new(seed)
  processor = worlds.random_processor(edit rng)
  modes = if each(false, true) {
    worlds.random_modes(edit rng, processor, 500)
  } else {
    List.filled(1, only_mode(processor, worlds.admitted_tasks(edit rng, processor)))
  }

  factor = if may_overrun { 3 } else { 1 }
  expect_same_device(modes, 500, job => {
    factor * worlds.cycles_within_budget(seed, modes[job.plan].tasks, job)
  })
}

fn only_mode(processor: Processor, tasks: [Task]) -> Mode {
  speeds = model.admitted_speeds(processor, tasks) else panic("the set fits")
  Mode { processor, speeds, tasks }
}

fn expect_same_run(
  processor: Processor,
  tasks: [Task],
  duration: Int,
  cycles_of: fn(Job) -> Cycles,
) {
  plan = Plan.admit(processor, tasks)
  result = slowdown.run(plan, duration, cycles_of)
  var spans = List<Span>()
  expect slowdown.simulate(plan, duration, cycles_of, span => spans.push(span)) == result.summary
  expect_as_modeled([only_mode(processor, tasks)], duration, cycles_of, result, spans)
}

fn expect_same_switching(modes: [Mode], duration: Int, cycles_of: fn(Job) -> Cycles) {
  (plan, requests) = worlds.admit_modes(modes)
  result = slowdown.run_with_requests(plan, requests, duration, cycles_of)
  var spans = List<Span>()
  outcome =
    slowdown.simulate_with_requests(plan, requests, duration, cycles_of, span => spans.push(span))
  expect outcome.summary == result.summary and outcome.switch_ticks == result.switch_ticks
  expect_as_modeled(modes, duration, cycles_of, result, spans)
}

fn expect_same_device(modes: [Mode], duration: Int, cycles_of: fn(Job) -> Cycles) {
  (plan, requests) = worlds.admit_modes(modes)
  expect ask_at_every_tick(plan, requests, 0, duration, cycles_of)
    == model.schedule(modes, duration, cycles_of).slots
}

fn expect_as_modeled(
  modes: [Mode],
  duration: Int,
  cycles_of: fn(Job) -> Cycles,
  result: Run,
  visited: [Span],
) {
  expected = model.schedule(modes, duration, cycles_of)
  expect result.switch_ticks == expected.switch_ticks
  expect_same_ticks(result.timeline, expected.slots)
  expect_same_ticks(visited, expected.slots)
  expect_same_energy(modes[0].processor, result.summary, expected.slots)
  expect_same_counts(modes, result.summary, expected, cycles_of)
}

fn expect_same_counts(
  modes: [Mode],
  summary: Summary,
  expected: Outcome,
  cycles_of: fn(Job) -> Cycles,
) {
  expect summary.finished_jobs == expected.ends.size
  expect summary.speed_changes == expected.speed_changes

  var overruns = Set<Job>()
  for slot in expected.slots {
    if slot.action is :run(job) and cycles_of(job) > modes[job.plan].tasks[job.task].cycles {
      overruns.add(job)
    }
  }

  expect summary.overruns == overruns.size

  due = expected.released.filter(job => job.deadline <= expected.slots.size)
  on_time = due.count(job => expected.ends.get(job) is some(end) and end <= job.deadline)
  expect summary.missed_deadlines == due.size - on_time
}

fn expect_same_energy(processor: Processor, summary: Summary, slots: [Slot]) {
  var energy = 0, executed = Map<Job, Int>()
  for slot in slots {
    match slot.action {
      :run(job) => {
        energy += slot.speed.power
        executed.get_or_insert(job, 0) += slot.cycles
      }
      :stall => energy += processor.stall_power
      :sleep => energy += processor.sleep_power
    }
  }

  expect summary.energy == energy

  top = processor.speeds.sorted_by(speed => (-speed.rate, speed.power))[0]
  busy = executed.values().sum(cycles => (cycles + top.rate - 1) / top.rate)
  duration = slots.size
  expect busy <= duration
  expect summary.full_speed_energy == busy * top.power + (duration - busy) * processor.sleep_power
}
