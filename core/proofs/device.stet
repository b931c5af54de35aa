// Ties a device to the ledger that shows why it misses no deadline.

part of device

// The device and the scheduler agree about which job each task is on.
spec fn is_in_step(scheduler: Scheduler, work: [Work], now: Int) -> Bool {
  scheduler.now <= now
    and work.size == scheduler.progress.size
    and every task, progress in scheduler.progress {
      (work[task].started_jobs == progress.job_number() and work[task].left == 0)
        or (work[task].started_jobs == progress.job_number() + 1 and progress.has_job())
    }
}

spec fn is_for(governor: Governor, plan: Plan) -> Bool {
  governor.tasks() == plan.tasks and governor.speeds == plan.speeds()
}

// Whether it's on the beat of one of the tasks that are in force.
spec fn is_job_in(scheduler: Scheduler, job: Job) -> Bool {
  opaque

  job.plan == scheduler.plan_number
    and scheduler.progress.get(job.task) is some(progress)
    and job.id == scheduler.governor.tasks().get(job.task)?.id
    and job.number >= progress.first_job
    and job.deadline == progress.offset + (job.number - progress.first_job + 1) * progress.period
}

proof fn has_same_jobs(after: Scheduler, before: Scheduler) {
  require after.plan_number == before.plan_number, after.governor.tasks() == before.governor.tasks()
  require after.progress.size == before.progress.size,
    every task, progress in before.progress {
      after.progress[task].offset == progress.offset
        and after.progress[task].first_job == progress.first_job
        and after.progress[task].period == progress.period
    }

  claim every job: Job { is_job_in(after, job) == is_job_in(before, job) }
}

proof fn running_job_is_unique(scheduler: Scheduler, job: Job) {
  require scheduler.running == job
  claim every other: Job {
    (other == job)
      == (is_job_in(scheduler, other) and other.task == job.task and other.number == job.number)
  }
}

// The ledger says just what the scheduler and the jobs do.
spec fn mirrors(ledger: Ledger, scheduler: Scheduler, work: [Work], now: Int) -> Bool {
  ledger.terms == terms_of(scheduler.governor)
    and ledger.now == now
    and ledger.stall_end == scheduler.stall_end
    and (ledger.may_stall or scheduler.is_settled())
    and ledger.shares.size
      == scheduler.progress.size
      == scheduler.governor.accounts.size
      == work.size
    and every task, share in ledger.shares {
      share == share_of(scheduler.governor.accounts[task], scheduler.progress[task], work[task])
        and scheduler.progress[task].released <= scheduler.progress[task].finished + 1
        and (work[task].left > 0 or share.supplied == 0)
        and work[task].required <= scheduler.governor.accounts[task].task.cycles
        and (not scheduler.governor.counts_whole_ticks()
          or share.supplied % ledger.terms.top_rate == 0)
    }
}

spec fn terms_of(governor: Governor) -> Terms {
  Terms {
    top_rate: top_rate(governor.speeds),
    stall_ticks: governor.stall_ticks,
    scale: governor.scale,
    standing: governor.standing,
  }
}

spec fn share_of(account: Account, progress: Progress, work: Work) -> Share {
  Share {
    period: progress.period,
    weight: account.weight,
    budget: account.budget,
    reserved: account.reserved,
    deadline: progress.beat(),
    has_job: progress.has_job(),
    supplied: if work.started_jobs > progress.job_number() { work.required - work.left } else { 0 },
    leaves_at: if progress.leaves_at is some(tick) { tick } else { none },
  }
}

spec fn shares_of(scheduler: Scheduler, work: [Work]) -> [Share] {
  require work.size == scheduler.progress.size

  range_list(0, work.size).map(task => {
    share_of(scheduler.governor.accounts[task], scheduler.progress[task], work[task])
  })
}

spec fn has_no_job_due(ledger: Ledger) -> Bool {
  every share in ledger.shares { not share.has_job or ledger.now < share.deadline }
}

// Starts a ledger for a plan that has just come into force. Its first jobs are released at once,
// unless the switch has begun a stall. They may then begin one of their own.
spec fn first_ledger(
  scheduler: Scheduler,
  earlier_stall_end: Int,
  stalls_to_switch: Bool,
) -> Ledger {
  require earlier_stall_end <= scheduler.now
  require stalls_to_switch
    or scheduler.stall_end == earlier_stall_end
    or (scheduler.stall_end == scheduler.now + scheduler.governor.stall_ticks
      and scheduler.speed == scheduler.governor.speed())
  require every progress in scheduler.progress {
    progress.offset >= scheduler.now
      and progress.offset >= scheduler.stall_end - scheduler.governor.stall_ticks
      and progress.finished == 0
      and progress.released == Int(progress.offset == scheduler.now and not stalls_to_switch)
      and progress.leaves_at is none
  }

  claim mirrors(result, scheduler, first_work(scheduler.progress), scheduler.now)
  claim result.is_sound() and has_no_job_due(result)

  now = scheduler.now
  stall_end = if stalls_to_switch { scheduler.stall_end } else { earlier_stall_end }
  shares = range_list(0, scheduler.progress.size).map(task => Share {
    period: scheduler.progress[task].period,
    weight: scheduler.governor.accounts[task].weight,
    budget: scheduler.governor.accounts[task].budget,
    reserved: scheduler.governor.accounts[task].reserved,
    deadline: scheduler.progress[task].offset,
    has_job: false,
    supplied: 0,
    leaves_at: none,
  })

  empty = Ledger { terms: terms_of(scheduler.governor), shares, now, stall_end, may_stall: true }
  same_budgets(shares, scheduler.governor.accounts)
  ledger.starts_sound(empty)
  if stalls_to_switch { return empty }
  if scheduler.stall_end == stall_end { empty.release() } else { empty.release().begin_stall() }
}

proof fn same_budgets(shares: [Share], accounts: [Account]) {
  require shares.size == accounts.size,
    every task, share in shares {
      share.budget == accounts[task].budget and share.weight == accounts[task].weight
    }

  claim shares.sum(share => share.budget * share.weight)
    == accounts.sum(account => account.budget * account.weight)
}

// A stall that the ledger has no room for would be one that nothing has called for.
proof fn has_no_cause_to_stall(book: Ledger, scheduler: Scheduler, work: [Work], now: Tick) {
  require mirrors(book, scheduler, work, now), book.is_sound(), has_no_job_due(book)
  require book.stall_end <= now
  claim book.release().may_stall
    or (scheduler.is_settled()
      and scheduler.progress.all(progress => now < progress.next_release()))
}

proof fn nothing_is_due(book: Ledger, scheduler: Scheduler, work: [Work], now: Tick) {
  require mirrors(book, scheduler, work, now), book.is_sound()
  claim has_no_job_due(book)
  claim every progress in scheduler.progress { is_ahead(progress, now) }

  ledger.is_released_in_time(book)
  prove every task, share in book.shares { not share.has_job or now < share.deadline } by {
    if share.has_job { ledger.unfinished_job_is_not_due(book, task) }
  }
}

// A job's ticks and its two stalls fit in its budget, and in what its task reserves once it has
// ended.
proof fn ticks_fit(
  governor: Governor,
  task: Int,
  speed: Speed,
  required: Int,
  executed: Int,
  ticks: Int,
) {
  require 0 <= task < governor.accounts.size, governor.speeds.has(speed)

  spec account = governor.accounts[task]
  spec supplied = executed + ticks * speed.rate

  require required <= account.task.cycles, supplied - speed.rate < required
  require not governor.counts_whole_ticks() or executed % top_rate(governor.speeds) == 0

  claim supplied + 2 * terms_of(governor).stall_cycles()
    <= min(required + governor.allowance, account.budget)
  claim not governor.counts_whole_ticks() or supplied % top_rate(governor.speeds) == 0

  // Without this the search only just succeeds here, and fails in an importer's release.
  if governor.counts_whole_ticks() {
    whole_ticks_fit(speed.rate, executed, ticks, account.task.cycles)
  }
}

// A job that's only ever run at one rate takes no more ticks than its task's longest.
proof fn whole_ticks_fit(rate: Rate, executed: Int, ticks: Int, declared: Cycles) {
  spec supplied = executed + ticks * rate

  require executed % rate == 0, supplied - rate < declared

  claim supplied % rate == 0 and supplied <= declared.ceil_div(rate) * rate

  spec whole = executed / rate + ticks

  // The job has had a whole number of ticks, and all but the last supply less than was declared.
  prove supplied == whole * rate and whole <= declared.ceil_div(rate)
}

// These say when a device is following the scheduler's last step.

spec fn Device.may_follow(self, step: Step) -> Bool {
  step.speed == @scheduler.speed and step.until >= @now and match step.action {
    :run(job) => step.until > @now and @may_run(job, step.until - @now)
    else => @may_wait(step.until - @now)
  }
}

spec fn Device.may_wait(self, ticks: Int) -> Bool {
  @now + ticks <= @scheduler.stall_end or every progress in @scheduler.progress {
    not progress.has_job() and @now + ticks <= progress.next_release()
  }
}

spec fn Device.may_run(self, job: Job, ticks: Int) -> Bool {
  @scheduler.running == job and @scheduler.now == @now and every progress in @scheduler.progress {
    @now + ticks <= progress.next_release() and job.deadline <= progress.deadline()
  }
}
