// A slow, plain scheduler that's written from the rules in README.md, and calls none of the
// package's code. It takes one tick at a time, and adds up the demand afresh for each decision.

import slowdown { Action, Cycles, Job, Processor, Speed, Task, Tick }

// Every period in these tests divides this, so the model's fractions are exact.
pub const hyperperiod = 720

pub data Slot { action: Action, speed: Speed, cycles: Int }

// Returns the speeds that an admitted set may use, or none if the set has to be refused.
pub fn admitted_speeds(processor: Processor, tasks: [Task]) -> List<Speed>? {
  useful = cheap_for_jobs(processor, useful_speeds(processor), tasks)
  steady = try useful.first_where(speed => fits(tasks, speed))

  allowed = useful.filter(speed => speed.rate <= steady.rate)
  can_go_slower = List.filled_by(tasks.size, i => i).any(running => {
    reserved =
      List.filled_by(tasks.size, i => Cycles(if i == running { tasks[i].cycles } else { 0 }))
    speed_for(processor, allowed, tasks, reserved) is some(speed) and speed.rate < steady.rate
  })

  if has_room(processor, allowed, tasks) and can_go_slower {
    allowed
  } else {
    List.filled(1, steady)
  }
}

pub fn fits(tasks: [Task], speed: Speed) -> Bool { busy_ticks(tasks, speed) <= hyperperiod }

// Whether the declared jobs and both allowances fit at the last of these speeds.
pub fn has_room(processor: Processor, speeds: [Speed], tasks: [Task]) -> Bool {
  speed_for(processor, speeds, tasks, tasks.map(task => task.cycles)) is not none
}

fn useful_speeds(processor: Processor) -> List<Speed> {
  var useful = List<Speed>()
  for speed in processor.speeds.sorted_by(each_speed => (each_speed.rate, each_speed.power)) {
    // Over as many ticks as the other's rate, the other needs only as many as this one's.
    is_beaten = processor.speeds.any(other => {
      asleep = other.rate - speed.rate
      cost = other.power * speed.rate + processor.sleep_power * asleep
      asleep > 0 and cost <= speed.power * other.rate or asleep == 0 and other.power < speed.power
    })

    if not is_beaten { useful.push_unique(speed) }
  }

  useful
}

fn busy_ticks(tasks: [Task], speed: Speed) -> Int {
  tasks.sum(task => task.cycles.ceil_div(speed.rate) * (hyperperiod / task.period))
}

// Skips a speed if the declared jobs cost no less there than at a faster one that isn't skipped.
fn cheap_for_jobs(processor: Processor, speeds: [Speed], tasks: [Task]) -> List<Speed> {
  if speeds.is_empty() or tasks.is_empty() { return speeds }
  faster = cheap_for_jobs(processor, speeds[1..], tasks)
  is_skipped = faster.any(other => {
    (speeds[0].power - processor.sleep_power) * busy_ticks(tasks, speeds[0])
      >= (other.power - processor.sleep_power) * busy_ticks(tasks, other)
  })

  if is_skipped { faster } else { speeds[..1] + faster }
}

// Returns the slowest speed that covers these cycles in each period, with all that can be lost.
fn speed_for(processor: Processor, speeds: [Speed], tasks: [Task], reserved: [Cycles]) -> Speed? {
  top = speeds[speeds.size - 1].rate
  stall = processor.stall_ticks * top
  var demand = 0, most_jobs = 0
  for i, task in tasks {
    demand += (reserved[i] + 2 * stall + top - 1) * (hyperperiod / task.period)
    most_jobs = max(most_jobs, hyperperiod / task.period)
  }

  demand += (tasks.size - 1) * stall * most_jobs
  speeds.first_where(speed => demand <= speed.rate * hyperperiod)
}

fn is_worth_slowing(processor: Processor, cycles: Int, fast: Speed, slow: Speed) -> Bool {
  // Every rate in these tests divides this, so costs per cycle are exact.
  parts = 27_720
  before = (fast.power - processor.sleep_power) * (parts / fast.rate)
  after = (slow.power - processor.sleep_power) * (parts / slow.rate)
  cycles * (before - after)
    > 2 * processor.stall_ticks * (processor.stall_power - processor.sleep_power) * parts
}

type Pending { job: Job, required: Cycles, left: Int }

pub data Outcome {
  slots: List<Slot>,
  released: List<Job>,
  ends: Map<Job, Int>,  // When each job that finished did so.
  speed_changes: Int,
  switch_ticks: List<Tick?>,
}

// A plan, and the tick at which it's requested. The first plan's tick is ignored.
pub data Mode { tick: Int = 0, processor: Processor, speeds: List<Speed>, tasks: List<Task> }

// When a task releases its next job, and that job's number.
type Beat { release: Int, number: Int = 0, told_to_leave: Int? = none }

fn Beat.is_at(self, now: Int) -> Bool { @release == now and now <= (@told_to_leave else now) }

// Returns what the processor does in each tick.
pub fn schedule(modes: [Mode], duration: Int, cycles_of: fn(Job) -> Cycles) -> Outcome {
  processor = modes[0].processor
  var plan = 0, requested = 0, tasks = copy modes[0].tasks
  var beats = tasks.map(task => Beat { release: task.offset })
  var reserved = tasks.map(task => Cycles(if task.offset == 0 { task.cycles } else { 0 }))
  var speed = chosen_speed(processor, modes[0].speeds, tasks, reserved)
  var pending = List<Pending>(), slots = List<Slot>(), stall_left = 0
  var released = List<Job>(), ends = Map<Job, Int>(), speed_changes = 0
  var switch_ticks = List<Tick?>.filled(modes.size - 1, none)
  var hold_left = 0, has_news = true  // News is a release or a job's end that's yet to be judged.

  for now in 0..duration {
    if modes.get(requested + 1)?.tick == now {
      requested += 1
      for i, task in tasks {
        continues = task.id is not none and modes[requested].tasks.any(other => other.id == task.id)
        if not continues and beats[i].told_to_leave is none { beats[i].told_to_leave = now }
      }
    }

    // Empty jobs, switches and instant changes of speed don't use up the tick.
    while slots.size == now {
      if requested != plan and stall_left == 0 and pending.is_empty() {
        mode = modes[requested]
        steady = mode.speeds.last() else panic("a plan has a speed")
        start = if steady == speed { now } else { now + processor.stall_ticks }

        // The first plan's jobs of tick 0 come before any request, so they have to finish first.
        is_clear = not beats.any(beat => {
          beat.is_at(now) and (beat.told_to_leave is not none or (now == 0 and plan == 0))
        })

        has_gap = not beats.any(beat => beat.told_to_leave is none and beat.release < start)
        if is_clear and (start == now or has_room(processor, mode.speeds, mode.tasks) or has_gap) {
          beats = mode.tasks.map(task => beat_after_switch(task, tasks, beats, start))
          (plan, tasks) = (requested, mode.tasks)
          reserved = tasks.map(_ => Cycles(0))
          switch_ticks[plan - 1] = now
          if steady != speed {
            (speed, stall_left, hold_left) = (steady, processor.stall_ticks, processor.hold_ticks)
            speed_changes += 1
          }
        }
      }

      for i, task in tasks {
        if not beats[i].is_at(now) { continue }
        Beat { number, told_to_leave, .. } = beats[i]
        job = Job { task: i, number, deadline: now + task.period, id: task.id, plan }
        released.push(job)
        has_news = true
        pending.push(Pending { job, required: cycles_of(job), left: cycles_of(job) })
        reserved[i] = task.cycles
        beats[i] = Beat { release: job.deadline, number: number + 1, told_to_leave }
      }

      pending.sort_by(waiting => (waiting.job.deadline, waiting.job.task))

      var wanted = chosen_speed(processor, modes[plan].speeds, tasks, reserved)
      declared = Set.of(pending.map(waiting => waiting.job.task)).keys().sum(i => tasks[i].cycles)
      if wanted.rate < speed.rate and not is_worth_slowing(processor, declared, speed, wanted) {
        wanted = speed
      }

      // No slowdown starts a hold that a release would fall in.
      hold_end = now + processor.stall_ticks + processor.hold_ticks
      is_release_near = beats.any(beat => beat.told_to_leave is none and beat.release < hold_end)
      if wanted.rate < speed.rate and processor.hold_ticks > 0 and is_release_near {
        wanted = speed
      }

      // A hold only gives way if the speed doesn't cover the demand.
      if wanted.rate <= speed.rate and (hold_left > 0 or not has_news) { wanted = speed }
      if stall_left == 0 { has_news = false }

      if stall_left > 0 {
        stall_left -= 1
        slots.push(Slot { action: :stall, speed, cycles: 0 })
      } else if pending.is_empty() {
        slots.push(Slot { action: :sleep, speed, cycles: 0 })
      } else if wanted != speed {
        (speed, stall_left, hold_left) = (wanted, processor.stall_ticks, processor.hold_ticks)
        speed_changes += 1
      } else {
        Pending { job, required, left } = pending[0]
        cycles = min(left, speed.rate)
        if cycles > 0 { slots.push(Slot { action: :run(job), speed, cycles }) }
        pending[0].left -= cycles
        if cycles == left {
          _ = pending.remove(0)
          ends[job] = slots.size
          has_news = true
        }

        if not pending.any(waiting => waiting.job.task == job.task) {
          reserved[job.task] = min(required, tasks[job.task].cycles)
        }
      }
    }

    if slots[now].action is not :stall and hold_left > 0 { hold_left -= 1 }
  }

  Outcome { slots, released, ends, speed_changes, switch_ticks }
}

fn beat_after_switch(task: Task, old_tasks: [Task], old_beats: [Beat], start: Int) -> Beat {
  for i, beat in old_beats {
    if beat.told_to_leave is none and old_tasks[i].id == task.id { return beat }
  }

  Beat { release: start + task.offset }
}

// Returns every job whose deadline is no later than this tick, if nothing is requested.
pub fn jobs_due_by(tasks: [Task], tick: Int) -> List<Job> {
  var jobs = List<Job>()
  for index, task in tasks {
    var job = Job { task: index, number: 0, deadline: task.offset + task.period }
    while job.deadline <= tick {
      jobs.push(job)
      job.number += 1
      job.deadline += task.period
    }
  }

  jobs
}

fn chosen_speed(processor: Processor, speeds: [Speed], tasks: [Task], reserved: [Cycles]) -> Speed {
  if speeds.size == 1 { return speeds[0] }
  speed_for(processor, speeds, tasks, reserved) else panic("the set was admitted")
}
