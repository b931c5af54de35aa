// Runs a plan on a simulated processor, and reports its speeds and its energy.

import ./governor { Cycles }
import ./plan { Plan }
import ./processor { Power, Processor, Rate, Speed, Tick }
import ./scheduler { Action, Job, Scheduler }

// What the processor did from `start` up to `end`. It's never empty.
pub data Span {
  start: Tick,
  end: Tick,
  action: Action,
  speed: Speed,    // In a stall, this is the new speed.
  cycles: Cycles,  // How many the job executed, which is 0 for a stall or a sleep.
}

pub data Summary {
  finished_jobs: Int = 0,
  overruns: Int = 0,  // Jobs that started, and needed more than their task declared.
  missed_deadlines: Int = 0,
  speed_changes: Int = 0,
  energy: i128 = 0,
  full_speed_energy: i128 = 0,  // For the same cycles at full speed, and sleep for the other ticks.
}

pub data Run { timeline: List<Span>, summary: Summary }

// Collects a simulation's spans, and joins those that only a decision came between.
pub fn run<E>(plan: Plan, duration: Tick, cycles_of: fn(Job) -> Cycles fails E) -> Run fails E {
  var timeline = List<Span>()
  summary = simulate(plan, duration, cycles_of, span => {
    if edit timeline.last() is some(last)
        and last.action == span.action
        and last.speed == span.speed {
      last.end = span.end
      last.cycles += span.cycles
    } else {
      timeline.push(span)
    }
  })

  Run { timeline, summary }
}

// Follows the scheduler's steps, as a device would, and passes on a span for each that takes time.
pub fn simulate<E>(
  plan: Plan,
  duration: Tick,
  cycles_of: fn(Job) -> Cycles fails E,
  visit: fn(Span) fails E,
) -> Summary fails E {
  full_speed = plan.processor.full_speed()
  var scheduler = Scheduler.new(plan), work = List.filled(plan.tasks.size, Work {})
  var summary = Summary {}, now: Tick = 0, full_speed_ticks = 0

  while now < duration {
    speed_before = scheduler.speed
    step = scheduler.next(now)
    if step.speed != speed_before { summary.speed_changes += 1 }

    var ticks = min(step.until, duration) - now, cycles: Cycles = 0
    if step.action is :run(job) {
      edit current = work[job.task]
      if current.left == 0 {
        current.start(cycles_of(job))
        if current.required > plan.tasks[job.task].cycles { summary.overruns += 1 }
      }

      (ticks, cycles) = current.execute(step.speed.rate, ticks)
      if current.left == 0 {
        scheduler.finish(current.required)
        full_speed_ticks += current.required.ceil_div(full_speed.rate)
        summary.finished_jobs += 1
        if now + ticks > job.deadline { summary.missed_deadlines += 1 }
      }
    }

    if ticks > 0 {
      summary.energy += i128(ticks) * power_of(plan.processor, step.action, step.speed)
      visit(Span { start: now, end: now + ticks, action: step.action, speed: step.speed, cycles })
      now += ticks
    }
  }

  // The run may have cut jobs short, or ended before some that were due had even started.
  for index, task in plan.tasks {
    last = work[index]
    if last.left > 0 {
      full_speed_ticks += (last.required - last.left).ceil_div(full_speed.rate)
    }

    due = max(duration - task.offset, 0) / task.period
    summary.missed_deadlines += max(due - last.finished_jobs(), 0)
  }

  summary.full_speed_energy = i128(full_speed_ticks) * full_speed.power
    + i128(duration - full_speed_ticks) * plan.processor.sleep_power
  summary
}

fn power_of(processor: Processor, action: Action, speed: Speed) -> Power {
  match action {
    :run(_) => speed.power
    :stall => processor.stall_power
    :sleep => processor.sleep_power
  }
}

// The job that a task started most recently. Its work is kept in cycles and not in time, so a
// change of speed rounds nothing.
type Work { started_jobs: Int = 0, required: Cycles = 0, left: Cycles = 0 } where left <= required

fn Work.start(edit self, required: Cycles) {
  self = Work { started_jobs: @started_jobs + 1, required, left: required }
}

fn Work.finished_jobs(self) -> Int { @started_jobs - Int(@left > 0) }

// Runs the job until it finishes or `limit` ticks have passed. Returns the ticks and the cycles
// that it took.
fn Work.execute(edit self, rate: Rate, limit: Tick) -> (Tick, Cycles) {
  claim never panics
  claim @left + result.1 == old @left and @required == old @required
  claim result.0 <= limit and (result.0 - 1) * rate < result.1 <= result.0 * rate
  claim if @left > 0 { result.1 == limit * rate }

  needed = @left.ceil_div(rate)
  (ticks, cycles) = if needed <= limit { (needed, @left) } else { (limit, limit * rate) }
  @left -= cycles
  (ticks, cycles)
}
