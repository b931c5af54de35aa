// A simulated processor, which follows a scheduler's steps as a real one would.

import ./governor { Cycles }
import ./plan { Plan }
import ./processor { Power, Processor, Rate, Speed, Tick }
import ./scheduler { Action, Job, Scheduler, Step }

// What the processor did from `start` up to `end`. It's never empty.
pub data Span {
  start: Tick,
  end: Tick,
  action: Action,
  speed: Speed,    // In a stall, this is the new speed.
  cycles: Cycles,  // How many the job executed, which is 0 for a stall or a sleep.
}

pub data Summary {
  finished_jobs: Int = 0,
  overruns: Int = 0,  // Jobs that started, and needed more than their task declared.
  missed_deadlines: Int = 0,
  speed_changes: Int = 0,
  energy: i128 = 0,
  full_speed_energy: i128 = 0,  // For the same cycles at full speed, and sleep for the other ticks.
}

pub type Device {
  plan: read Plan,
  full_speed: Speed,
  scheduler: Scheduler,
  work: List<Work>,
  pub readonly now: Tick = 0,
  totals: Summary = Summary {},
  full_speed_ticks: Int = 0,  // What the finished jobs would have taken.
}

pub fn Device.new(plan: Plan) -> Device {
  Device {
    plan,
    full_speed: plan.processor.full_speed(),
    scheduler: Scheduler.new(plan),
    work: List.filled(plan.tasks.size, Work {}),
  }
}

// Asks for a step, and follows it until it's over or the clock reaches `stop`. Returns none if that
// took no time.
pub fn Device.advance<E>(edit self, stop: Tick, cycles_of: fn(Job) -> Cycles fails E) -> Span?
    fails E {
  require @now < stop

  step = @decide()
  start = @now
  limit = min(step.until, stop) - start
  var cycles: Cycles = 0
  if step.action is :run(job) { cycles = @run(job, limit, cycles_of) } else { @wait(limit) }

  if @now == start { return none }
  @totals.energy += i128(@now - start) * power_of(@plan.processor, step.action, step.speed)
  Span { start, end: @now, action: step.action, speed: step.speed, cycles }
}

fn Device.decide(edit self) -> Step {
  speed_before = @scheduler.speed
  step = @scheduler.next(@now)
  if step.speed != speed_before { @totals.speed_changes += 1 }
  step
}

fn Device.wait(edit self, ticks: Tick) { @now += ticks }

// Runs the job until it finishes or `limit` ticks have passed, and returns the cycles that it took.
fn Device.run<E>(edit self, job: Job, limit: Tick, cycles_of: fn(Job) -> Cycles fails E) -> Cycles
    fails E {
  edit current = @work[job.task]
  if current.left == 0 {
    current.start(cycles_of(job))
    if current.required > @plan.tasks[job.task].cycles { @totals.overruns += 1 }
  }

  (ticks, cycles) = current.execute(@scheduler.speed.rate, limit)
  @now += ticks
  if current.left == 0 {
    @scheduler.finish(current.required)
    @full_speed_ticks += current.required.ceil_div(@full_speed.rate)
    @totals.finished_jobs += 1
    if @now > job.deadline { @totals.missed_deadlines += 1 }
  }

  cycles
}

// Sums up the run so far.
pub fn Device.summary(self) -> Summary {
  var summary = @totals, full_speed_ticks = @full_speed_ticks

  // Some jobs may be partly done, and some that were due may not even have started.
  for index, task in @plan.tasks {
    last = @work[index]
    if last.left > 0 {
      full_speed_ticks += (last.required - last.left).ceil_div(@full_speed.rate)
    }

    due = max(@now - task.offset, 0) / task.period
    summary.missed_deadlines += max(due - last.finished_jobs(), 0)
  }

  summary.full_speed_energy = i128(full_speed_ticks) * @full_speed.power
    + i128(@now - full_speed_ticks) * @plan.processor.sleep_power
  summary
}

fn power_of(processor: Processor, action: Action, speed: Speed) -> Power {
  match action {
    :run(_) => speed.power
    :stall => processor.stall_power
    :sleep => processor.sleep_power
  }
}

// The job that a task started most recently. Its work is kept in cycles and not in time, so a
// change of speed rounds nothing.
type Work { started_jobs: Int = 0, required: Cycles = 0, left: Cycles = 0 } where left <= required

fn Work.start(edit self, required: Cycles) {
  self = Work { started_jobs: @started_jobs + 1, required, left: required }
}

fn Work.finished_jobs(self) -> Int { @started_jobs - Int(@left > 0) }

// Runs the job until it finishes or `limit` ticks have passed. Returns the ticks and the cycles
// that it took.
fn Work.execute(edit self, rate: Rate, limit: Tick) -> (Tick, Cycles) {
  claim never panics
  claim @left + result.1 == old @left and @required == old @required
  claim result.0 <= limit and (result.0 - 1) * rate < result.1 <= result.0 * rate
  claim if @left > 0 { result.1 == limit * rate }

  needed = @left.ceil_div(rate)
  (ticks, cycles) = if needed <= limit { (needed, @left) } else { (limit, limit * rate) }
  @left -= cycles
  (ticks, cycles)
}
