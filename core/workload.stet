// Works out how much of a processor a set of tasks needs, in whole numbers. Tasks with different
// periods are added up over a common span of ticks, which is their scale.

part of governor

const max_scale = 1 << 62

pub type Scale = Int where 1 <= it <= max_scale

// Returns the periods' least common multiple, which makes every weight exact. If that's too large,
// each weight is rounded up, by less than period / max_scale of itself.
pub fn scale_for(tasks: [Task]) -> Scale {
  claim every span: Scale {
    if repeats_in(tasks, span) { repeats_in(tasks, result) }
  }

  var scale: Scale = 1
  for task in tasks {
    invariant every span: Scale {
      if repeats_in(tasks, span) { span % scale == 0 }
    }

    multiple = i128(scale) * (task.period / task.period.gcd(scale))
    proof is_least_common_multiple(scale, task.period, multiple)

    if multiple > max_scale { return max_scale }
    scale = Int(multiple)
  }

  scale
}

// Returns how many of every `scale` ticks the declared jobs take at this rate, with the same
// rounding as their weights. It's at most 2^86 for tasks that fit at any rate.
pub fn declared_ticks(tasks: [Task], rate: Rate, scale: Scale) -> i128 {
  claim result == busy_ticks(tasks, rate, scale)

  tasks.sum(task => i128(task.cycles.ceil_div(rate)) * scale.ceil_div(task.period))
}

// A job can also be stalled once for each other task, by the release of a job that's due later.
// That job pays too late to help, so there's room for these stalls in even the shortest period.
// Returns their demand, or none if this rate can't cover it.
fn standing_demand(tasks: [Task], rate: Rate, stall_ticks: StallTicks, scale: Scale) -> i128? {
  claim if stall_ticks == 0 { result == 0 }
  claim if result is some(standing) {
    0 <= standing <= rate * scale and every task in tasks {
      standing * task.period >= (tasks.size - 1) * stall_ticks * rate * scale
    }
  }

  claim if has_room_at(tasks, rate, stall_ticks) and repeats_in(tasks, scale) {
    result is some(standing)
      and standing + cycles_over(tasks, (2 * stall_ticks + 1) * rate - 1, scale) <= rate * scale
  }

  shortest = tasks.min_by(task => task.period)?.period else 1
  others = max(tasks.size - 1, 0)
  each_other = i128(stall_ticks * rate) * scale.ceil_div(shortest)

  // Without these steps the search is long, and each importer has to repeat it.
  spec cycles = others * stall_ticks * rate
  prove each_other * others == cycles * scale.ceil_div(shortest)
  prove every task in tasks { each_other * others * task.period >= cycles * scale } by {
    longer_periods_have_room(scale, shortest, task.period, cycles)
  }

  proof if has_room_at(tasks, rate, stall_ticks) and repeats_in(tasks, scale) {
    has_room_over(tasks, rate, stall_ticks, scale, shortest)
  }

  standing = try each_other.checked_mul(others)
  if standing <= i128(rate) * scale { standing } else { none }
}

// These are the terms that claims use.

// Whether the tasks' jobs take no more ticks than there are at this rate, over some span of time
// that all their periods divide.
pub spec fn fits_at(tasks: [Task], rate: Rate) -> Bool {
  any span: Scale {
    repeats_in(tasks, span) and busy_ticks(tasks, rate, span) <= span
  }
}

// Whether the declared jobs and both allowances fit at this rate, over some span of time that all
// the periods divide. The second allowance is for the shortest period, so this tries each.
pub spec fn has_room_at(tasks: [Task], rate: Int, stall_ticks: Int) -> Bool {
  opaque

  allowance = (2 * stall_ticks + 1) * rate - 1
  stalls = (tasks.size - 1) * stall_ticks * rate
  any span: Scale {
    repeats_in(tasks, span) and every task in tasks {
      cycles_over(tasks, allowance, span) + stalls * span.ceil_div(task.period) <= rate * span
    }
  }
}

spec fn cycles_over(tasks: [Task], allowance: Int, span: Scale) -> Int {
  opaque

  tasks.sum(task => (task.cycles + allowance) * span.ceil_div(task.period))
}

pub spec fn repeats_in(tasks: [Task], span: Int) -> Bool {
  every task in tasks { span % task.period == 0 }
}

pub spec fn busy_ticks(tasks: [Task], rate: Rate, span: Scale) -> Int {
  tasks.sum(task => task.cycles.ceil_div(rate) * span.ceil_div(task.period))
}
