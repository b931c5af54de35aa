// Shows why no deadline is missed. Nothing here is built: it's an account of a schedule that only
// proofs keep, with one function for each thing that can happen.
//
// Here's the idea. Suppose that a job is the first to miss. Take the longest interval that ends at
// its deadline, and throughout which some job that's due by then is waiting or running. The
// processor spends it on stalls and on m jobs, whose periods all lie inside it. Each stall after
// the first follows a release or the end of a job. There are m releases and at most m - 1 ends for
// those jobs, and for n tasks, at most n - 1 releases of jobs that are due later. That makes at
// most 2m + n - 1 stalls, which the allowances cover, since the interval is no shorter than the
// shortest period. Each job also had its own cycles and its last tick reserved over its period, and
// the speed never fell below the total. So every job was supplied with all its cycles, and none
// missed.
//
// A task that leaves keeps what it reserved until the switch, and no job is left over at a switch,
// so the argument starts afresh for each plan. The switch's stall only delays a release if the new
// plan has room, and is then the interval's first stall. A hold only keeps the speed higher, and
// its end causes no stall.
//
// The prover checks it in another form. Pick any tick as a horizon. While a job that's due by then
// is unfinished, the work and the stalls that are still to come before the horizon fit in what's
// reserved for them. Nothing that happens can spoil that, and it couldn't be true of a job that was
// unfinished at its deadline.
//
// Amounts are in the governor's unit, which is 1/scale of a cycle.

import ./processor { Tick }

part proofs/ledger

// The governor's figures that are the same for every task.
pub spec data Terms { top_rate: Int, stall_ticks: Int, scale: Int, standing: Int }

pub spec fn Terms.stall_cycles(self) -> Int { @stall_ticks * @top_rate }

spec fn Terms.capacity(self) -> Int { @top_rate * @scale }

spec fn Terms.stall_cost(self) -> Int { @stall_ticks * @capacity() }

// One task's part of the schedule.
pub spec data Share {
  period: Int,
  weight: Int,
  budget: Int,
  reserved: Int,
  deadline: Int,  // When its latest job is due, and the next is released.
  has_job: Bool,
  supplied: Int,  // The cycles in the ticks that its job has had, whether or not it used them all.
  leaves_at: Int?,  // It releases no job after this tick.
}

// Whether its latest job is its last.
pub spec fn Share.has_left(self) -> Bool { @leaves_at is some(tick) and tick < @deadline }

// Whether the task releases no job before this tick.
pub spec fn Share.is_quiet_before(self, tick: Int) -> Bool { @has_left() or tick <= @deadline }

pub spec data Ledger {
  terms: Terms,
  shares: List<Share>,
  now: Int,
  stall_end: Int,
  may_stall: Bool,  // Whether a job has been released or has ended since the last stall began.
}

// What's true at every point in a schedule.
pub spec fn Ledger.is_sound(self) -> Bool {
  opaque

  @is_admitted()
    and (every share in @shares { @is_in_step(share) })
    and every horizon: Tick { @is_on_track(horizon) }
}

// This is all that the argument needs from admission.
pub spec fn Ledger.is_admitted(self) -> Bool {
  @terms.top_rate >= 1
    and @terms.stall_ticks >= 0
    and @terms.scale >= 1
    and @terms.standing >= 0
    and @terms.standing + @shares.sum(share => share.budget * share.weight) <= @terms.capacity()
    and every share in @shares {
      share.period >= 1
        and share.weight >= 1
        and share.weight * share.period >= @terms.scale
        and 0 <= share.reserved <= share.budget
        and share.budget > 2 * @terms.stall_cycles()
        and @terms.standing * share.period >= (@shares.size - 1) * @terms.stall_cost()
    }
}

// No release waits for longer than one stall, and each job has room left for its two stalls.
spec fn Ledger.is_in_step(self, share: Share) -> Bool {
  share.is_quiet_before(max(@now, @stall_end) - @terms.stall_ticks)
    and if share.has_job {
      share.reserved == share.budget
        and share.deadline - share.period <= @now
        and share.supplied + 2 * @terms.stall_cycles() <= share.budget
    } else {
      true
    }
}

// Two stalls are to spare, because those that follow the last job's end and its task's next release
// can't make it late.
spec fn Ledger.is_on_track(self, horizon: Int) -> Bool {
  opaque

  not @has_job_due_by(horizon) or @shortfall(horizon) <= 2 * @terms.stall_cost()
}

spec fn Ledger.has_job_due_by(self, horizon: Int) -> Bool {
  any share in @shares { share.has_job and share.deadline <= horizon }
}

// What may still have to be done before the horizon, less what's reserved for it.
spec fn Ledger.shortfall(self, horizon: Int) -> Int {
  @shares.sum(share => share.shortfall(@terms, @now, horizon))
    + max(@stall_end - @now, 0) * @terms.capacity()
    + (if @may_stall { @terms.stall_cost() } else { 0 })
    - @terms.standing * (horizon - @now)
}

// A task that's due by the horizon may yet cause a stall by releasing a job that's due after it.
// Its job may need all its budget, but for the stall at its release, which is already counted.
spec fn Share.shortfall(self, terms: Terms, now: Int, horizon: Int) -> Int {
  opaque

  if @deadline > horizon { return 0 }
  needed = if @has_job { @budget - @supplied - terms.stall_cycles() } else { 0 }

  // A release that's waiting for a stall to end has missed some of its supply, so this is negative.
  missed = if @has_left() { 0 } else { @budget }
  supply = (if now <= @deadline { @reserved } else { missed }) * @weight * (@deadline - now)
  terms.stall_cost() + needed * (@weight * @period) - supply
}

// Each plan has a ledger of its own, since no job is left over from the plan before. Its first
// releases may wait for the switch's stall, as they would for any other that it has room for.
pub proof fn starts_sound(ledger: Ledger) {
  require ledger.is_admitted()
  require every share in ledger.shares {
    not share.has_job
      and share.deadline >= max(ledger.now, ledger.stall_end - ledger.terms.stall_ticks)
  }

  claim ledger.is_sound()
}

// A job that still has cycles to execute isn't due yet.
pub proof fn unfinished_job_is_not_due(ledger: Ledger, task: Int) {
  require ledger.is_sound(), 0 <= task < ledger.shares.size, 0 <= ledger.now <= 1 << 60

  spec share = ledger.shares[task]

  require share.has_job, share.supplied + 2 * ledger.terms.stall_cycles() < share.budget

  claim ledger.now < share.deadline

  if share.deadline <= ledger.now { late_job_is_off_track(ledger, task) }
}

// So a job that needs each of these ticks has them by its deadline.
pub proof fn runs_in_time(ledger: Ledger, task: Int, rate: Int, ticks: Int) {
  require ledger.is_sound(), ledger.may_run(task, rate, ticks), rate > 0, ticks > 0
  require 0 <= ledger.now <= (1 << 60) - ticks
  claim ledger.now + ticks <= ledger.shares[task].deadline

  unfinished_job_is_not_due(ledger.run(task, rate, ticks - 1), task)
}

// A job that's yet to be released isn't due either.
pub proof fn is_released_in_time(ledger: Ledger) {
  require ledger.is_sound()
  claim every share in ledger.shares {
    share.has_left() or ledger.now < share.deadline + share.period
  }

  prove every share in ledger.shares { ledger.terms.stall_ticks < share.period } by {
    stall_is_shorter(ledger, share)
  }
}

// Each of these is something that can happen. It says when it may, and keeps the ledger sound.

// Releases every job whose time has come.
pub spec fn Ledger.release(self) -> Ledger {
  require @is_sound(), @stall_end <= @now
  require every share in @shares {
    if share.has_job { @now < share.deadline }
  }

  claim result.is_sound()
  claim every share in result.shares { share.is_quiet_before(@now + 1) }

  after = @after_release()
  prove every share in @shares { @terms.stall_ticks < share.period } by {
    stall_is_shorter(self, share)
  }

  prove after.is_admitted()
  prove every horizon: Tick { after.is_on_track(horizon) } by {
    release_stays_on_track(self, horizon)
  }

  after
}

spec fn Ledger.after_release(self) -> Ledger {
  Ledger {
    ..self,
    shares: @shares.map(share => share.released_by(@now)),
    may_stall: @may_stall or any share in @shares { not share.is_quiet_before(@now + 1) },
  }
}

pub spec fn Share.released_by(self, now: Int) -> Share {
  if @is_quiet_before(now + 1) { return self }
  Share { ..self, reserved: @budget, deadline: @deadline + @period, has_job: true, supplied: 0 }
}

// Tells some tasks to leave. Each keeps what it reserved, so nothing is short that wasn't.
pub spec fn Ledger.dismiss(self, shares: [Share]) -> Ledger {
  require @is_sound(), shares.size == @shares.size
  require every task, share in @shares {
    shares[task] == share
      or (share.leaves_at is none and shares[task] == Share { ..share, leaves_at: @now })
  }

  claim result.is_sound()

  after = Ledger { ..self, shares }
  proof same_sums(shares, @shares, share => share.budget * share.weight)
  prove every horizon: Tick { after.is_on_track(horizon) } by {
    prove @is_on_track(horizon)
    same_sums(shares, @shares, share => share.shortfall(@terms, @now, horizon))
  }

  after
}

pub spec fn Ledger.begin_stall(self) -> Ledger {
  require @is_sound(), @may_stall, @stall_end <= @now
  require every share in @shares { share.is_quiet_before(@now + 1) }
  claim result.is_sound()

  after = Ledger { ..self, stall_end: @now + @terms.stall_ticks, may_stall: false }
  prove every horizon: Tick { after.is_on_track(horizon) } by {
    prove @is_on_track(horizon)
    prove after.shortfall(horizon) == @shortfall(horizon)
  }

  after
}

pub spec fn Ledger.stall(self, ticks: Int) -> Ledger {
  require @is_sound(), ticks >= 0, @now + ticks <= @stall_end
  claim result.is_sound()

  after = Ledger { ..self, now: @now + ticks }
  prove every horizon: Tick { after.is_on_track(horizon) } by {
    stall_stays_on_track(self, ticks, horizon)
  }

  after
}

pub spec fn Ledger.sleep(self, ticks: Int) -> Ledger {
  require @is_sound(), ticks >= 0
  require every share in @shares { not share.has_job and share.is_quiet_before(@now + ticks) }
  claim result.is_sound()

  Ledger { ..self, now: @now + ticks }
}

// Runs the job with the earliest deadline, at a rate that covers the demand, and stops by the next
// release.
pub spec fn Ledger.run(self, task: Int, rate: Int, ticks: Int) -> Ledger {
  require @is_sound(), @may_run(task, rate, ticks)
  claim result.is_sound()

  after = @after_run(task, rate, ticks)
  proof same_budgets(self, task, after.shares[task])
  prove every horizon: Tick { after.is_on_track(horizon) } by {
    run_stays_on_track(self, task, rate, ticks, horizon)
  }

  after
}

pub spec fn Ledger.may_run(self, task: Int, rate: Int, ticks: Int) -> Bool {
  @is_earliest(task)
    and @stall_end <= @now
    and ticks >= 0
    and rate >= 0
    and @terms.standing + @shares.sum(share => share.reserved * share.weight) <= rate * @terms.scale
    and @shares[task].supplied + ticks * rate + 2 * @terms.stall_cycles() <= @shares[task].budget
    and every share in @shares { share.is_quiet_before(@now + ticks) }
}

spec fn Ledger.is_earliest(self, task: Int) -> Bool {
  0 <= task < @shares.size and @shares[task].has_job and every share in @shares {
    not share.has_job or @shares[task].deadline <= share.deadline
  }
}

spec fn Ledger.after_run(self, task: Int, rate: Int, ticks: Int) -> Ledger {
  require 0 <= task < @shares.size

  share = Share { ..@shares[task], supplied: @shares[task].supplied + ticks * rate }
  Ledger { ..self, shares: @shares.with_item_at(task, share), now: @now + ticks }
}

// Ends a job. Its task has to go on reserving the job's ticks and its two stalls.
pub spec fn Ledger.finish(self, task: Int, reserved: Int) -> Ledger {
  require @is_sound(), @may_finish(task, reserved)
  claim result.is_sound()

  after = @after_finish(task, reserved)
  proof same_budgets(self, task, after.shares[task])
  prove every horizon: Tick { after.is_on_track(horizon) } by {
    finish_stays_on_track(self, task, reserved, horizon)
  }

  after
}

spec fn Ledger.may_finish(self, task: Int, reserved: Int) -> Bool {
  @is_earliest(task)
    and @now <= @shares[task].deadline
    and reserved >= 0
    and @shares[task].supplied + 2 * @terms.stall_cycles() <= reserved <= @shares[task].budget
}

spec fn Ledger.after_finish(self, task: Int, reserved: Int) -> Ledger {
  require 0 <= task < @shares.size

  share = Share { ..@shares[task], has_job: false, reserved, supplied: 0 }
  Ledger { ..self, shares: @shares.with_item_at(task, share), may_stall: true }
}
