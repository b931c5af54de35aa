// Schedules periodic tasks by earliest deadline, and lowers the processor's speed when jobs finish
// under budget.

pub module

import ./core/device
import ./core/governor
import ./core/plan
import ./core/processor
import ./core/request
import ./core/scheduler
import ./core/simulation

pub type Tick = processor.Tick
pub type Rate = processor.Rate
pub type Power = processor.Power
pub type StallTicks = processor.StallTicks
pub type HoldTicks = processor.HoldTicks
pub type Speed = processor.Speed
pub type Processor = processor.Processor

pub type Period = governor.Period
pub type Cycles = governor.Cycles
pub type Task = governor.Task

pub type Plan = plan.Plan
pub type Overloaded = plan.Overloaded
pub type DuplicateId = plan.DuplicateId

pub type Scheduler = scheduler.Scheduler
pub type Step = scheduler.Step
pub type Action = scheduler.Action
pub type Job = scheduler.Job
pub type DifferentProcessor = scheduler.DifferentProcessor

pub type Request = request.Request
pub type BadRequest = request.BadRequest

pub type Run = simulation.Run
pub type Outcome = simulation.Outcome
pub type Span = device.Span
pub type Summary = device.Summary

// Simulates the ticks from 0 up to `duration`, and keeps the timeline. `cycles_of` is asked once
// for each job, as it first runs, how many cycles it really needs.
pub fn run<E>(plan: Plan, duration: Tick, cycles_of: fn(Job) -> Cycles fails E) -> Run fails E {
  simulation.run(plan, [], duration, cycles_of)
}

// Does the same as `run`, but passes each span to `visit`, so its memory doesn't grow with time.
// A span here ends at every decision, even if the next one carries on with the same job.
pub fn simulate<E>(
  plan: Plan,
  duration: Tick,
  cycles_of: fn(Job) -> Cycles fails E,
  visit: fn(Span) fails E,
) -> Summary fails E {
  simulation.simulate(plan, [], duration, cycles_of, visit).summary
}

// Does the same as `run`, and makes each request at its tick. If they're out of order or one would
// be refused, it fails before anything runs.
pub fn run_with_requests<E>(
  plan: Plan,
  requests: [Request],
  duration: Tick,
  cycles_of: fn(Job) -> Cycles fails E,
) -> Run fails E | BadRequest {
  request.check_requests(plan, requests)
  simulation.run(plan, requests, duration, cycles_of)
}

// Does the same as `simulate`, with requests as in `run_with_requests`.
pub fn simulate_with_requests<E>(
  plan: Plan,
  requests: [Request],
  duration: Tick,
  cycles_of: fn(Job) -> Cycles fails E,
  visit: fn(Span) fails E,
) -> Outcome fails E | BadRequest {
  request.check_requests(plan, requests)
  simulation.simulate(plan, requests, duration, cycles_of, visit)
}
