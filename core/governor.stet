// Keeps a running total of the demand that tasks have reserved, and chooses a speed that covers it.
//
// A task reserves some cycles in each of its periods: its whole budget from a job's release, and
// only what the job used once it has finished. Demand is counted in units of 1/scale cycles per
// tick, so a decision takes no division, and what's added is later subtracted exactly.

import ./processor { Processor, Rate, Speed, StallTicks, Tick, is_slowest_first, top_rate }

part task, workload, proofs/workload

type Reservation = Int where 0 <= it <= 1 << 58

pub data Account {
  task: Task,
  weight: Scale,        // The demand of one cycle in each period.
  budget: Reservation,  // The declared cycles, and what a job can lose.
  reserved: Reservation,
}

pub type Governor {
  pub readonly speeds: List<Speed>,
  pub readonly stall_ticks: StallTicks,  // What the allowances are for, or 0 with no room.
  pub readonly scale: Scale,
  pub readonly allowance: Reservation,  // The most that a job can lose to stalls and its last tick.
  pub readonly standing: i128,          // The demand that's reserved at all times.
  pub readonly accounts: List<Account>,
  total: i128,
}
  // The running total never drifts, and full speed covers it even when every task has a job.
  claim @total == @standing + @accounts.sum(account => account.reserved * account.weight)
  claim @speeds.size > 0 and is_slowest_first(@speeds) and @standing >= 0
  claim @standing + @accounts.sum(account => account.budget * account.weight)
    <= @speeds[@speeds.size - 1].rate * @scale
  claim every account in @accounts { account.reserved <= account.budget }

  // Rounding never makes a task's demand look smaller than it is.
  claim every account in @accounts {
    account.weight * account.task.period >= @scale and account.budget >= account.task.cycles
  }

  // Each job has room for two stalls and its last tick.
  claim @allowance == (2 * @stall_ticks + 1) * top_rate(@speeds) - 1
  claim every account in @accounts {
    account.budget
      == if @counts_whole_ticks() {
        account.task.cycles.ceil_div(@speeds[0].rate) * @speeds[0].rate
      } else {
        account.task.cycles + @allowance
      }
  }

  // Each task's period has room for one more stall by each other task.
  claim every account in @accounts {
    @standing * account.task.period
      >= (@accounts.size - 1) * @stall_ticks * top_rate(@speeds) * @scale
  }

// Returns a governor that chooses among these speeds, which are slowest first, or none if it
// couldn't promise every deadline despite stalls of this length. No task has released a job yet.
pub fn Governor.new(speeds: [Speed], stall_ticks: StallTicks, tasks: [Task]) -> Governor? {
  require speeds.size > 0
  proved require is_slowest_first(speeds)
  claim if result is some(governor) { governor.speeds == speeds and governor.tasks() == tasks }
  claim if result is some(governor) { governor.stall_ticks == stall_ticks }
  claim if result is some(governor) { governor.reserves_only_allowances() }
  claim if speeds.size == 1 and stall_ticks == 0 and fits_at(tasks, speeds[0].rate) {
    result is not none
  }

  claim if stall_ticks > 0 and has_room_at(tasks, top_rate(speeds), stall_ticks) {
    result is not none
  }

  top = speeds[speeds.size - 1].rate
  counts_whole_ticks = speeds.size == 1 and stall_ticks == 0
  scale = scale_for(tasks)

  // A job's release and its end can each change the speed, and it can waste most of its last tick.
  allowance = (2 * stall_ticks + 1) * top - 1
  standing = try standing_demand(tasks, top, stall_ticks, scale)
  capacity = i128(top) * scale
  spec has_room = stall_ticks > 0 and has_room_at(tasks, top, stall_ticks)

  var accounts = List<Account>(), total = standing, peak = standing
  for at, task in tasks {
    // Each task so far has an account, and the peak is their demand if they all have jobs.
    invariant accounts.map(account => account.task) == tasks[..at]
    invariant peak == standing + accounts.sum(account => account.budget * account.weight)
    invariant if counts_whole_ticks and repeats_in(tasks, scale) {
      peak == top * busy_ticks(tasks[..at], top, scale)
    }

    invariant if has_room {
      peak == standing + cycles_over(tasks[..at], allowance, scale)
    }

    // At one speed with no stalls, we know just how much of its last tick the longest job wastes.
    budget = if counts_whole_ticks { task.cycles.round_up(top) } else { task.cycles + allowance }
    weight = scale.ceil_div(task.period)
    reserved = min(allowance, budget)

    peak += i128(budget) * weight

    // Stating these spares each importer a long search.
    proof if has_room { one_more_task(tasks, allowance, scale, at, budget, weight) }
    proof if counts_whole_ticks and repeats_in(tasks, scale) {
      steady_task_demand(tasks, top, scale, at)
    }

    if peak > capacity {
      proof if counts_whole_ticks and fits_at(tasks, top) {
        first_tasks_fit(tasks, top, scale, at + 1)
        mul_monotonic(busy_ticks(tasks[..at + 1], top, scale), scale, top)
      }

      return none
    }

    total += i128(reserved) * weight
    accounts.push(Account { task, weight, budget, reserved })
  }

  Governor { speeds, stall_ticks, scale, allowance, standing, accounts, total }
}

// Returns a governor whose allowances cover the processor's stalls, or none if they don't fit at
// the last of these speeds.
pub fn Governor.with_room(processor: Processor, speeds: [Speed], tasks: [Task]) -> Governor? {
  proved require speeds.size > 0 and is_slowest_first(speeds)
  claim if result is some(governor) { governor.has_room_for_stalls(processor) }

  Governor.new(speeds, processor.stall_ticks, tasks)
}

// Returns a governor that has one speed and allows for no stall, or none if the tasks don't fit at
// that speed at all.
pub fn Governor.without_room(speed: Speed, tasks: [Task]) -> Governor? {
  Governor.new([speed], 0, tasks)
}

// Whether one of this processor's stalls may delay a release, without making its job late.
pub fn Governor.can_afford_stalls(self, processor: Processor) -> Bool {
  claim result == @has_room_for_stalls(processor)

  @stall_ticks == processor.stall_ticks
}

// Reserves a task's whole budget, for a job that it has just released.
pub fn Governor.release(edit self, task: Size) {
  claim @reserves_budget(task) and @differs_only_for(task, old self)

  @reserve(task, @accounts[task].budget)
}

// Gives back the cycles that a task's job didn't use, until its next release.
pub fn Governor.reclaim(edit self, task: Size, used: Cycles) {
  claim @accounts[task].reserved == min(used + @allowance, @accounts[task].budget)
  claim @differs_only_for(task, old self)
  claim if (old self).reserves_budget(task) { @demand() <= (old self).demand() }

  @reserve(task, min(used + @allowance, @accounts[task].budget))
}

fn Governor.reserve(edit self, task: Size, cycles: Reservation) {
  proved require task >= @accounts.size or cycles <= @accounts[task].budget

  edit account = @accounts[task]
  @total += i128(cycles - account.reserved) * account.weight
  account.reserved = cycles
}

// Returns the slowest speed that covers the reserved demand.
pub fn Governor.speed(self) -> Speed {
  claim never panics
  claim @speeds.has(result) and @is_covered_by(result)
  claim every speed in @speeds[..@speeds.find(result) else 0] { not @is_covered_by(speed) }
  claim every speed in @speeds {
    if speed.rate < result.rate { not @is_covered_by(speed) }
  }

  // No task reserves more than its budget, and the fastest speed covers every budget at once.
  @speeds.first_where(speed => i128(speed.rate) * @scale >= @total) else never
}

// Returns the fastest speed, which covers every task's budget at once.
pub fn Governor.steady_speed(self) -> Speed {
  claim never panics
  claim result == @speeds.last() and @is_covered_by(result)

  @speeds[@speeds.size - 1]
}

// Returns the slowest speed that the next job to be released could be given.
pub fn Governor.slowest_after_release(self) -> Speed {
  lightest =
    @accounts.find_min_by(account => i128(account.budget - account.reserved) * account.weight)
  var trial = copy self
  if lightest is some(task) { trial.release(task) }
  trial.speed()
}

// These are the terms that claims use.

pub spec fn Governor.tasks(self) -> [Task] { @accounts.map(account => account.task) }

// Whether a budget is just the whole ticks of its task's longest job. That's enough if there's
// neither another speed nor a stall to allow for.
pub spec fn Governor.counts_whole_ticks(self) -> Bool { @speeds.size == 1 and @stall_ticks == 0 }

// Whether the allowances are for this processor's stalls. A governor that was made without room
// allows for stalls of no ticks, so this is true of it only if that's how long they take.
pub spec fn Governor.has_room_for_stalls(self, processor: Processor) -> Bool {
  @stall_ticks == processor.stall_ticks
}

// This adds up the reservations afresh, and doesn't look at the running total.
pub spec fn Governor.demand(self) -> Int {
  @standing + @accounts.sum(account => account.reserved * account.weight)
}

pub spec fn Governor.is_covered_by(self, speed: Speed) -> Bool { @demand() <= speed.rate * @scale }

pub spec fn Governor.reserves_budget(self, task: Int) -> Bool {
  0 <= task < @accounts.size and @accounts[task].reserved == @accounts[task].budget
}

pub spec fn Governor.reserves_allowance(self, task: Int) -> Bool {
  0 <= task < @accounts.size and @accounts[task].reserved == min(@allowance, @accounts[task].budget)
}

pub spec fn Governor.reserves_only_allowances(self) -> Bool {
  opaque

  every task in 0..@accounts.size { @reserves_allowance(task) }
}

// Whether nothing has changed but what the tasks reserve.
pub spec fn Governor.has_terms_of(self, before: Governor) -> Bool {
  @speeds == before.speeds
    and @stall_ticks == before.stall_ticks
    and @scale == before.scale
    and @allowance == before.allowance
    and @standing == before.standing
    and @tasks() == before.tasks()
    and @accounts.size == before.accounts.size
    and every task, account in before.accounts {
      @accounts[task] == Account { ..account, reserved: @accounts[task].reserved }
    }
}

pub spec fn Governor.differs_only_for(self, task: Int, before: Governor) -> Bool {
  @has_terms_of(before)
    and 0 <= task < before.accounts.size
    and every other, account in before.accounts { other == task or @accounts[other] == account }
}
