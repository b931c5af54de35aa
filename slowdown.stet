// Schedules periodic tasks by earliest deadline, and lowers the processor's speed when jobs finish
// under budget.

pub module

import ./core/governor
import ./core/plan
import ./core/processor
import ./core/scheduler

pub type Tick = processor.Tick
pub type Rate = processor.Rate
pub type Power = processor.Power
pub type StallTicks = processor.StallTicks
pub type Speed = processor.Speed
pub type Processor = processor.Processor

pub type Period = governor.Period
pub type Cycles = governor.Cycles
pub type Task = governor.Task

pub type Plan = plan.Plan
pub type Overloaded = plan.Overloaded

pub type Scheduler = scheduler.Scheduler
pub type Step = scheduler.Step
pub type Action = scheduler.Action
pub type Job = scheduler.Job
