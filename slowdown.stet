// Schedules periodic tasks by earliest deadline, and lowers the processor's speed when jobs finish
// under budget.

pub module

import ./core/processor

pub type Tick = processor.Tick
pub type Rate = processor.Rate
pub type Power = processor.Power
pub type StallTicks = processor.StallTicks
pub type Speed = processor.Speed
pub type Processor = processor.Processor
