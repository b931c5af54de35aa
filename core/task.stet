// Describes a periodic task.
//
// This is a part and not a module, because an importer that saves a Task has recorded its module,
// and couldn't release without `stet accept` if that changed.

part of governor

pub type Period = Int where 1 <= it <= 1 << 48
pub type Cycles = Int where 0 <= it <= 1 << 56

// Releases a job at `offset`, and then one in each period. A job is due when the next is released.
pub data Task {
  period: Period,
  cycles: Cycles,  // The most that one job may need.
  offset: Tick = 0,
  id: Int? = none,  // What makes it the same task in another plan.
} where cycles > 0
