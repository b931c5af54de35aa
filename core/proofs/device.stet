// Ties a device to the ledger that shows why it misses no deadline.

part of device

// The device and the scheduler agree about which job each task is on.
spec fn is_in_step(scheduler: Scheduler, work: [Work], now: Int) -> Bool {
  scheduler.now <= now
    and work.size == scheduler.progress.size
    and every task, progress in scheduler.progress {
      (work[task].started_jobs == progress.finished and work[task].left == 0)
        or (work[task].started_jobs == progress.finished + 1 and progress.has_job())
    }
}

// The ledger says just what the scheduler and the jobs do.
spec fn mirrors(ledger: Ledger, scheduler: Scheduler, work: [Work], now: Int) -> Bool {
  ledger.terms == terms_of(scheduler.governor)
    and ledger.now == now
    and ledger.stall_end == scheduler.stall_end
    and (ledger.may_stall or scheduler.is_settled())
    and ledger.shares.size
      == scheduler.progress.size
      == scheduler.governor.accounts.size
      == work.size
    and every task, share in ledger.shares {
      share == share_of(scheduler.governor.accounts[task], scheduler.progress[task], work[task])
        and scheduler.progress[task].released <= scheduler.progress[task].finished + 1
        and (work[task].left > 0 or share.supplied == 0)
        and work[task].required <= scheduler.governor.accounts[task].task.cycles
        and (scheduler.governor.speeds.size > 1 or share.supplied % ledger.terms.top_rate == 0)
    }
}

spec fn terms_of(governor: Governor) -> Terms {
  Terms {
    top_rate: top_rate(governor.speeds),
    stall_ticks: governor.stall_ticks,
    scale: governor.scale,
    standing: governor.standing,
  }
}

spec fn share_of(account: Account, progress: Progress, work: Work) -> Share {
  Share {
    period: progress.period,
    weight: account.weight,
    budget: account.budget,
    held: account.held,
    deadline: progress.next_release(),
    has_job: progress.has_job(),
    supplied: if work.started_jobs > progress.finished { work.required - work.left } else { 0 },
  }
}

spec fn is_on_time(ledger: Ledger) -> Bool {
  every share in ledger.shares { not share.has_job or ledger.now < share.deadline }
}

spec fn first_ledger(scheduler: Scheduler) -> Ledger {
  require scheduler.now == 0,
    scheduler.stall_end == 0,
    scheduler.speed == scheduler.governor.speed()
  require every progress in scheduler.progress {
    progress.finished == 0 and progress.released == Int(progress.offset == 0)
  }

  claim mirrors(result, scheduler, List.filled(scheduler.progress.size, Work {}), 0)
  claim result.is_sound() and is_on_time(result)

  shares = scheduler.governor.accounts.map(account => Share {
    period: account.task.period,
    weight: account.weight,
    budget: account.budget,
    held: account.held,
    deadline: account.task.offset,
    has_job: false,
    supplied: 0,
  })

  empty = Ledger {
    terms: terms_of(scheduler.governor),
    shares,
    now: 0,
    stall_end: 0,
    may_stall: false,
  }

  ledger.starts_sound(empty)
  empty.release()
}

proof fn nothing_is_due(book: Ledger, scheduler: Scheduler, work: [Work], now: Tick) {
  require mirrors(book, scheduler, work, now), book.is_sound()
  claim is_on_time(book)
  claim every progress in scheduler.progress {
    now < progress.offset + (progress.finished + 1) * progress.period
  }

  ledger.is_released_in_time(book)
  prove every task, share in book.shares { not share.has_job or now < share.deadline } by {
    if share.has_job { ledger.is_on_time(book, task) }
  }
}

// A job's ticks and its two stalls fit in its budget, and in what its task holds once it has ended.
proof fn ticks_fit(
  governor: Governor,
  task: Int,
  speed: Speed,
  required: Int,
  executed: Int,
  ticks: Int,
) {
  require 0 <= task < governor.accounts.size, governor.speeds.has(speed)

  spec account = governor.accounts[task]
  spec supplied = executed + ticks * speed.rate

  require required <= account.task.cycles, supplied - speed.rate < required
  require governor.speeds.size > 1 or executed % top_rate(governor.speeds) == 0

  claim supplied + 2 * terms_of(governor).stall_cycles()
    <= min(required + governor.allowance, account.budget)
  claim governor.speeds.size > 1 or supplied % top_rate(governor.speeds) == 0

  // Without this the search only just succeeds here, and fails in an importer's release.
  if governor.speeds.size == 1 {
    whole_ticks_fit(speed.rate, executed, ticks, account.task.cycles)
  }
}

// A job that's only ever run at one rate takes no more ticks than its task's longest.
proof fn whole_ticks_fit(rate: Rate, executed: Int, ticks: Int, declared: Cycles) {
  spec supplied = executed + ticks * rate

  require executed % rate == 0, supplied - rate < declared

  claim supplied % rate == 0 and supplied <= declared.ceil_div(rate) * rate

  spec whole = executed / rate + ticks

  // The job has had a whole number of ticks, and all but the last supply less than was declared.
  prove supplied == whole * rate and whole <= declared.ceil_div(rate)
}

// These say when a device is following the scheduler's last step.

spec fn Device.may_follow(self, step: Step) -> Bool {
  step.speed == @scheduler.speed and step.until >= @now and match step.action {
    :run(job) => step.until > @now and @may_run(job, step.until - @now)
    else => @may_wait(step.until - @now)
  }
}

spec fn Device.may_wait(self, ticks: Int) -> Bool {
  @now + ticks <= @scheduler.stall_end or every progress in @scheduler.progress {
    not progress.has_job() and @now + ticks <= progress.next_release()
  }
}

spec fn Device.may_run(self, job: Job, ticks: Int) -> Bool {
  @scheduler.running == job and @scheduler.now == @now and every progress in @scheduler.progress {
    @now + ticks <= progress.next_release() and job.deadline <= progress.deadline()
  }
}
