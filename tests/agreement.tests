// Compares the package with the plain model, tick by tick.

import random
import slowdown { Cycles, Job, Plan, Processor, Span, Summary, Task }
import ./model { Slot }
import ./worlds

const duration = 500

test "admission agrees with the model" (seed: u32) {
  var rng = random.new(seed)
  processor = worlds.random_processor(edit rng)
  var tasks = worlds.random_tasks(edit rng, rng.between(1, 5))

  // This walks up through sets that are light, that reclaim, that are too full to, and overloaded.
  while model.admitted_speeds(processor, tasks) is some(speeds) {
    expect Plan.admit(processor, tasks).speeds() == speeds
    pick = rng.below(tasks.size)
    tasks[pick].cycles += rng.between(1, tasks[pick].period / 4)
  }

  expect Plan.admit(processor, tasks) fails slowdown.Overloaded { .. }
}

test "a run agrees with the model" (seed: u32, may_overrun: Bool) {
  var rng = random.new(seed)
  processor = worlds.random_processor(edit rng)
  var tasks = worlds.random_tasks(edit rng, rng.between(1, 5))
  for edit task in tasks { task.cycles = rng.between(1, task.period * 2) }
  while model.admitted_speeds(processor, tasks) is none and tasks.size > 0 { _ = tasks.pop() }

  speeds = model.admitted_speeds(processor, tasks) else panic("an empty set fits")
  factor = if may_overrun { 3 } else { 1 }
  expected =
    model.schedule(processor, speeds, tasks, duration, job => needs(seed, tasks, factor, job))
  result =
    slowdown.run(Plan.admit(processor, tasks), duration, job => needs(seed, tasks, factor, job))

  expect_same_ticks(result.timeline, expected)
  expect_same_energy(processor, result.summary, expected)
}

fn needs(seed: u32, tasks: [Task], factor: Int, job: Job) -> Cycles {
  factor * worlds.cycles_within_budget(seed, tasks, job)
}

fn expect_same_ticks(timeline: [Span], slots: [Slot]) {
  var now = 0
  for span in timeline {
    expect span.start == now and span.end > now
    covered = slots[span.start..span.end]
    expect covered.all(slot => slot.action == span.action and slot.speed == span.speed)
    expect covered.sum(slot => slot.cycles) == span.cycles
    now = span.end
  }

  expect now == slots.size
}

fn expect_same_energy(processor: Processor, summary: Summary, slots: [Slot]) {
  var energy = 0, executed = Map<Job, Int>()
  for slot in slots {
    match slot.action {
      :run(job) => {
        energy += slot.speed.power
        executed.get_or_insert(job, 0) += slot.cycles
      }
      :stall => energy += processor.stall_power
      :sleep => energy += processor.sleep_power
    }
  }

  expect summary.energy == energy

  top = processor.speeds.sorted_by(speed => (-speed.rate, speed.power))[0]
  busy = executed.values().sum(cycles => (cycles + top.rate - 1) / top.rate)
  expect busy <= duration
  expect summary.full_speed_energy == busy * top.power + (duration - busy) * processor.sleep_power
}
