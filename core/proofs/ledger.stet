// The steps of ledger.stet's proofs. Each lemma is about one horizon, or one task.

part of ledger

proof fn late_job_is_off_track(ledger: Ledger, task: Int) {
  require ledger.is_admitted(), every share in ledger.shares { ledger.is_in_step(share) }
  require 0 <= task < ledger.shares.size

  spec late = ledger.shares[task]

  require late.has_job, late.supplied + 2 * ledger.terms.stall_cycles() < late.budget
  require late.deadline <= ledger.now

  claim not ledger.is_on_track(ledger.now)

  terms = ledger.terms
  now = ledger.now

  // The late job alone is short by more than two stalls, and no task that's due can make up for it.
  prove late.shortfall(terms, now, now) > 2 * terms.stall_cost()
  prove every share in ledger.shares { share.shortfall(terms, now, now) >= 0 }
}

proof fn sum_has_item(shares: [Share], at: Int, f: fn(Share) -> Int) {
  require 0 <= at < shares.size, every share in shares { f(share) >= 0 }
  claim shares.sum(f) >= f(shares[at])
}

proof fn same_budgets(ledger: Ledger, task: Int, share: Share) {
  require 0 <= task < ledger.shares.size
  require share.budget == ledger.shares[task].budget, share.weight == ledger.shares[task].weight
  claim ledger.shares.with_item_at(task, share).sum(each => each.budget * each.weight)
    == ledger.shares.sum(each => each.budget * each.weight)
}

// Full speed covers every budget, so a stall loses no more than was counted when it began.
proof fn stall_stays_on_track(ledger: Ledger, ticks: Int, horizon: Int) {
  require ledger.is_admitted(), ledger.is_on_track(horizon)
  require ticks >= 0, ledger.now + ticks <= ledger.stall_end
  claim Ledger { ..ledger, now: ledger.now + ticks }.is_on_track(horizon)

  Ledger { terms, shares, now, .. } = ledger
  prove every share in shares {
    share.shortfall(terms, now + ticks, horizon)
      <= share.shortfall(terms, now, horizon) + ticks * (share.budget * share.weight)
  } by {
    waiting_costs(share, terms, now, ticks, horizon)
  }

  sum_grows(
    shares,
    ticks,
    share => share.shortfall(terms, now + ticks, horizon),
    share => share.shortfall(terms, now, horizon),
    share => share.budget * share.weight,
  )
  mul_monotonic(
    terms.standing + shares.sum(share => share.budget * share.weight),
    terms.capacity(),
    ticks,
  )
}

proof fn waiting_costs(share: Share, terms: Terms, now: Int, ticks: Int, horizon: Int) {
  require ticks >= 0, share.weight >= 1, 0 <= share.reserved <= share.budget

  spec growth = share.shortfall(terms, now + ticks, horizon) - share.shortfall(terms, now, horizon)
  claim growth <= ticks * (share.budget * share.weight)
  claim if share.is_quiet_before(now + ticks) { growth <= ticks * (share.reserved * share.weight) }
}

// If any job is due by the horizon then the one that runs is, and it gets all that's reserved.
proof fn run_stays_on_track(ledger: Ledger, task: Int, rate: Int, ticks: Int, horizon: Int) {
  require ledger.is_admitted(), ledger.is_on_track(horizon), ledger.may_run(task, rate, ticks)
  claim ledger.after_run(task, rate, ticks).is_on_track(horizon)

  Ledger { terms, shares, now, .. } = ledger
  after = ledger.after_run(task, rate, ticks)
  if after.has_job_due_by(horizon) {
    prove ledger.has_job_due_by(horizon)

    sum_grows(
      shares,
      ticks,
      share => share.shortfall(terms, now + ticks, horizon),
      share => share.shortfall(terms, now, horizon),
      share => share.reserved * share.weight,
    )
    mul_monotonic(
      terms.standing + shares.sum(share => share.reserved * share.weight),
      rate * terms.scale,
      ticks,
    )
    supply_pays(shares[task], terms, now + ticks, ticks * rate, horizon)
    prove after.shortfall(horizon) <= ledger.shortfall(horizon)
  }
}

proof fn supply_pays(share: Share, terms: Terms, now: Int, cycles: Int, horizon: Int) {
  require share.has_job, share.deadline <= horizon, cycles >= 0
  require share.weight * share.period >= terms.scale
  claim Share { ..share, supplied: share.supplied + cycles }.shortfall(terms, now, horizon)
    <= share.shortfall(terms, now, horizon) - cycles * terms.scale
}

proof fn finish_stays_on_track(ledger: Ledger, task: Int, reserved: Int, horizon: Int) {
  require ledger.is_admitted(), ledger.is_on_track(horizon), ledger.may_finish(task, reserved)
  require ledger.is_in_step(ledger.shares[task])
  claim ledger.after_finish(task, reserved).is_on_track(horizon)

  Ledger { terms, shares, now, .. } = ledger
  after = ledger.after_finish(task, reserved)
  if after.has_job_due_by(horizon) {
    prove ledger.has_job_due_by(horizon)
    prove shares[task].deadline <= horizon
    finish_pays(shares[task], terms, now, reserved, horizon)
    sum_with(shares, task, after.shares[task], share => share.shortfall(terms, now, horizon))
  }
}

// The cycles that are given back won't be needed, and a stall's worth of those that are kept is
// left.
proof fn finish_pays(share: Share, terms: Terms, now: Int, reserved: Int, horizon: Int) {
  require share.has_job, share.reserved == share.budget, share.deadline <= horizon
  require share.deadline - share.period <= now <= share.deadline
  require share.weight >= 1,
    share.weight * share.period >= terms.scale,
    terms.scale >= 1,
    terms.stall_cycles() >= 0
  require share.supplied + 2 * terms.stall_cycles() <= reserved <= share.budget
  claim Share { ..share, has_job: false, reserved, supplied: 0 }.shortfall(terms, now, horizon)
    <= share.shortfall(terms, now, horizon) - terms.stall_cost()

  mul_monotonic(share.deadline - now, share.period, (share.budget - reserved) * share.weight)
}

// So a task releases at most one job in a stall.
proof fn stall_is_shorter(ledger: Ledger, share: Share) {
  require ledger.is_admitted(), ledger.shares.has(share)
  claim ledger.terms.stall_ticks < share.period

  terms = ledger.terms
  sum_has_item(ledger.shares, ledger.shares.find(share) else 0, each => each.budget * each.weight)
  mul_monotonic(terms.scale, share.weight * share.period, terms.top_rate)
}

proof fn release_stays_on_track(ledger: Ledger, horizon: Int) {
  require ledger.is_admitted(), ledger.is_on_track(horizon), ledger.stall_end <= ledger.now
  require every share in ledger.shares {
    ledger.is_in_step(share)
      and ledger.terms.stall_ticks < share.period
      and (not share.has_job or ledger.now < share.deadline)
  }

  claim ledger.after_release().is_on_track(horizon)

  Ledger { terms, shares, now, .. } = ledger
  after = ledger.after_release()
  if after.has_job_due_by(horizon) {
    prove after.shares.sum(share => share.shortfall(terms, now, horizon))
      == shares.sum(share => share.released_by(now).shortfall(terms, now, horizon))
    if shares.find_where(share => not share.is_quiet_before(now + 1)) is some(first) {
      release_pays(shares[first], terms, now, horizon)
      prove every share in shares {
        share.released_by(now).shortfall(terms, now, horizon)
          <= share.shortfall(terms, now, horizon)
      } by {
        release_pays(share, terms, now, horizon)
      }

      sum_falls(
        shares,
        first,
        terms.stall_cost(),
        share => share.released_by(now).shortfall(terms, now, horizon),
        share => share.shortfall(terms, now, horizon),
      )
      if not ledger.has_job_due_by(horizon) {
        woken = after.shares.find_where(share => share.has_job and share.deadline <= horizon) else 0

        // That job has just been released, so its whole period lies before the horizon.
        prove shares[woken].deadline + shares[woken].period <= horizon
        idle_has_room(ledger, woken, horizon)
      }
    }
  }
}

// A job that's due by the horizon pays for the stall at its release. One that's due later doesn't,
// but its task is then no longer counted.
proof fn release_pays(share: Share, terms: Terms, now: Int, horizon: Int) {
  require now < horizon,
    share.has_left() or now < share.deadline + share.period,
    not share.has_job or now < share.deadline
  require share.weight >= 1, share.budget >= 0, share.weight * share.period >= terms.scale
  require terms.scale >= 1, terms.stall_cycles() >= 0
  claim share.released_by(now).shortfall(terms, now, horizon)
    <= share.shortfall(terms, now, horizon)
      - if share.is_quiet_before(now + 1) { 0 } else { terms.stall_cost() }
}

// This is what the standing allowance is for. When work for the horizon begins, a whole period lies
// ahead, which has room for a stall by each other task.
proof fn idle_has_room(ledger: Ledger, woken: Int, horizon: Int) {
  require ledger.is_admitted(), not ledger.has_job_due_by(horizon), 0 <= woken < ledger.shares.size
  require every share in ledger.shares {
    share.is_quiet_before(ledger.now - ledger.terms.stall_ticks)
  }

  require not ledger.shares[woken].has_left()
  require ledger.shares[woken].deadline + ledger.shares[woken].period <= horizon
  claim ledger.shares.sum(share => share.shortfall(ledger.terms, ledger.now, horizon))
      - ledger.terms.standing * (horizon - ledger.now)
    <= 2 * ledger.terms.stall_cost()

  Ledger { terms, shares, now, .. } = ledger

  sum_grows(
    shares,
    terms.stall_ticks,
    share => share.shortfall(terms, now, horizon),
    _ => terms.stall_cost(),
    share => share.budget * share.weight,
  )
}

proof fn same_sums(after: [Share], before: [Share], f: fn(Share) -> Int) {
  require after.size == before.size, every at, share in before { f(after[at]) == f(share) }
  claim after.sum(f) == before.sum(f)
}

proof fn sum_falls(
  shares: [Share],
  at: Int,
  gap: Int,
  after: fn(Share) -> Int,
  before: fn(Share) -> Int,
) {
  require 0 <= at < shares.size, after(shares[at]) <= before(shares[at]) - gap
  require every share in shares { after(share) <= before(share) }
  claim shares.sum(after) <= shares.sum(before) - gap
}

proof fn sum_grows(
  shares: [Share],
  ticks: Int,
  after: fn(Share) -> Int,
  before: fn(Share) -> Int,
  growth: fn(Share) -> Int,
) {
  require every share in shares { after(share) <= before(share) + ticks * growth(share) }
  claim shares.sum(after) <= shares.sum(before) + ticks * shares.sum(growth)
}
