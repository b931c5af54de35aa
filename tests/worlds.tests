// Makes small processors and task sets, most of them near the limit of what's admitted.

import random { Rng }
import slowdown { Cycles, HoldTicks, Job, Plan, Processor, Request, Speed, Task }
import ./model { Mode }

pub fn random_processor(edit rng: Rng) -> Processor {
  var speeds = List<Speed>()
  for _ in 0..rng.between(2, 6) {
    rate = rng.between(1, 12)
    speeds.push(Speed { rate, power: rate * rate + rng.below(12) })
  }

  Processor {
    speeds,
    sleep_power: rng.below(8),
    stall_ticks: rng.below(4),
    stall_power: rng.below(50),
    hold_ticks: either_hold(edit rng),
  }
}

// A test that calls this is run with no hold, and with one. Most are about as long as a job.
pub fn either_hold(edit rng: Rng) -> HoldTicks {
  if each(false, true) {
    rng.between(1, if rng.chance(0.8) { 24 } else { 600 })
  } else {
    0
  }
}

// Its speeds cost nearly the same per cycle, so a job's last tick decides which is cheaper. Sleep
// may cost more than running.
fn close_processor(edit rng: Rng) -> Processor {
  var processor = random_processor(edit rng)
  for edit speed in processor.speeds {
    speed.rate = rng.between(7, 12)
    speed.power = speed.rate * (speed.rate + 40) + rng.below(12)
  }

  if rng.chance(0.2) { processor.sleep_power = rng.below(700) }
  processor
}

// A test that calls this is run with both kinds.
pub fn either_processor(edit rng: Rng) -> Processor {
  if each(false, true) { close_processor(edit rng) } else { random_processor(edit rng) }
}

// The tasks declare one cycle each, for the caller to raise.
pub fn random_tasks(edit rng: Rng, count: Int) -> List<Task> {
  periods = [16, 24, 36, 45, 60, 80, 90, 120, 144, 180, 240, 360]
  var tasks = List<Task>()
  for _ in 0..count {
    period = periods[rng.below(periods.size)]
    tasks.push(Task {
      period,
      cycles: 1,
      offset: if rng.chance(0.5) { 0 } else { rng.below(period) },
    })
  }

  tasks
}

pub fn admitted_tasks(edit rng: Rng, processor: Processor) -> List<Task> {
  var tasks = random_tasks(edit rng, rng.between(1, 5))
  for edit task in tasks { task.cycles = rng.between(1, task.period * 2) }
  while model.admitted_speeds(processor, tasks) is none and tasks.size > 0 { _ = tasks.pop() }
  tasks
}

// Gives most tasks one of a few ids, so that plans often have some in common.
pub fn give_ids(edit rng: Rng, edit tasks: List<Task>) {
  var ids = List.filled_by(tasks.size + 1, i => i)
  rng.shuffle(edit ids)
  for edit task in tasks {
    task.id = if rng.chance(0.15) { none } else { ids.pop() }
  }
}

// Returns a first plan and the ones that are requested. Some requests come in bursts, some come on
// a release, and some are for a processor that lacks its slower speeds. Some plans fill their
// steady speed, and some only just have room for their allowances.
pub fn random_modes(edit rng: Rng, processor: Processor, duration: Int) -> List<Mode> {
  var modes = List<Mode>(), tick = 0
  while tick <= duration {
    var tasks = if rng.chance(0.1) { List<Task>() } else { admitted_tasks(edit rng, processor) }
    give_ids(edit rng, edit tasks)

    var offered = copy processor
    if rng.chance(0.2) { offered.speeds = [processor.full_speed()] }
    light = model.admitted_speeds(offered, tasks) else panic("the set fits")
    if rng.chance(0.3) {
      fill(edit rng, edit tasks, fuller => model.admitted_speeds(offered, fuller) is not none)
    } else if rng.chance(0.3) {
      fill(edit rng, edit tasks, fuller => model.fits(fuller, light[light.size - 1]))
    } else if rng.chance(0.4) {
      fill(edit rng, edit tasks, fuller => model.has_room(offered, light, fuller))
    }

    speeds = model.admitted_speeds(offered, tasks) else panic("the set fits")
    modes.push(Mode { tick, processor: offered, speeds, tasks })
    tick += if modes.size == 1 and rng.chance(0.1) { 0 } else { rng.between(1, 8) }
    if rng.chance(0.6) {
      tick = (tick + rng.below(150)).round_up(if rng.chance(0.5) { 12 } else { 1 })
    }
  }

  modes
}

// Returns the first plan, and the requests for the others.
pub fn admit_modes(modes: [Mode]) -> (Plan, List<Request>) {
  all = modes.map(mode => Request { tick: mode.tick, plan: Plan.admit(mode.processor, mode.tasks) })
  (all[0].plan, all[1..])
}

// What admission makes of a set of tasks.
pub type Verdict = refused | steady | reclaiming

pub fn verdict(processor: Processor, tasks: [Task]) -> Verdict {
  plan = Plan.admit(processor, tasks) catch _ { return :refused }
  if plan.is_steady() { :steady } else { :reclaiming }
}

// What has to stay true of a set as it's filled. The last is whichever verdict it started with.
pub type Limit = still_admitted | still_reclaiming | same_verdict

// Returns a random set in which no task can have one more cycle without passing the limit.
pub fn fullest_tasks(
  edit rng: Rng,
  processor: Processor,
  limit: Limit,
  verdict_on: fn([Task]) -> Verdict,
) -> List<Task> {
  var tasks = random_tasks(edit rng, rng.between(1, 6))
  if limit is :still_admitted {
    fill(edit rng, edit tasks, fuller => verdict_on(fuller) is not :refused)
    return tasks
  }

  // The lightest sets are steady, so this starts from a middling one.
  top = processor.full_speed().rate
  for edit task in tasks { task.cycles = rng.between(1, task.period * top / 4) }
  while verdict_on(tasks) is :refused { _ = tasks.pop() }
  if limit is :still_reclaiming {
    while tasks.size > 0 and verdict_on(tasks) is not :reclaiming { _ = tasks.pop() }
  }

  kept = verdict_on(tasks)
  fill(edit rng, edit tasks, fuller => verdict_on(fuller) == kept)
  tasks
}

// Raises the declared cycles at random, until no task can have one more and still be allowed.
pub fn fill(edit rng: Rng, edit tasks: List<Task>, is_allowed: fn([Task]) -> Bool) {
  for step in [256, 64, 16, 4, 1] {
    var open = List.filled_by(tasks.size, i => i)
    while not open.is_empty() {
      pick = rng.below(open.size)
      task = open[pick]
      tasks[task].cycles += step
      if not is_allowed(tasks) {
        tasks[task].cycles -= step
        _ = open.swap_remove(pick)
      }
    }
  }
}

// Returns the same cycles whenever it's asked about the same job. They lean toward the extremes,
// which make the speed swing furthest.
pub fn cycles_within_budget(seed: u32, tasks: [Task], job: Job) -> Cycles {
  var rng = random.new((u64(seed) << 24) + u64(job.plan * 100_003 + job.number * 64 + job.task))
  declared = tasks[job.task].cycles
  match rng.below(5) {
    0 => rng.below(2)
    1 => rng.between(0, declared)
    else => declared
  }
}
