// A simulated processor, which follows a scheduler's steps as a real one would.

import ./governor { Account, Cycles, Governor }
import ./ledger { Ledger, Share, Terms }
import ./plan { Plan }
import ./processor { Power, Processor, Rate, Speed, Tick, top_rate }
import ./request { Request, plan_numbered }
import ./scheduler { Action, Job, Progress, Scheduler, Step }

part report, proofs/device

pub type Device {
  pub readonly plan: read Plan,  // The first.
  pub readonly requests: [Request],
  full_speed: Speed,
  scheduler: Scheduler,
  work: List<Work>,
  pub readonly now: Tick = 0,
  pub readonly totals: Summary = Summary {},
  pub readonly switch_ticks: List<Tick?>,
  full_speed_ticks: Int = 0,  // What the finished jobs would have taken.
  ledger: ProofOnly<Ledger>,  // It's kept up until a job overruns.
}
  // Until a job overruns, none has been late, and no task's next job to finish is due yet.
  claim if @totals.overruns == 0 {
    @totals.missed_deadlines == 0
      and every progress in @scheduler.progress { is_ahead(progress, @now) }
  }

  claim is_in_step(@scheduler, @work, @now) and @totals.overruns >= 0
  claim @scheduler.last_request <= @requests.size
  claim is_for(@scheduler.governor, plan_numbered(@plan, @requests, @scheduler.plan_number))
  claim if @scheduler.pending is some(pending) {
    is_for(pending.governor, plan_numbered(@plan, @requests, @scheduler.last_request))
  }

  claim @scheduler.processor.stall_ticks == @plan.processor.stall_ticks
  claim if @totals.overruns == 0 {
    mirrors(@ledger, @scheduler, @work, @now) and @ledger.is_sound() and has_no_job_due(@ledger)
  }

// The requests have to have passed `check_requests`.
pub fn Device.new(plan: Plan, requests: [Request]) -> Device {
  claim result.now == 0 and result.plan == plan and result.requests == requests
  claim result.totals == Summary {}
  claim every job: Job { not result.has_started(job) }

  scheduler = Scheduler.new(plan)
  Device {
    plan,
    requests,
    full_speed: plan.processor.full_speed(),
    ledger: proof_only(first_ledger(scheduler, 0, false)),
    work: first_work(scheduler.progress),
    scheduler,
    switch_ticks: List<Tick?>.filled(requests.size, none),
  }
}

// Makes the request that's due. Otherwise asks for a step, and follows it until it's over or the
// clock reaches `stop` or the next request. Returns none if that took no time.
//
// Unless this, `decide` and `run` are inlined, a job takes about a tenth longer to simulate.
pub inline fn Device.advance<E>(
  edit self,
  stop: Tick,
  cycles_of: fn(Job) -> Cycles fails E,
) -> Span? fails E {
  require @now < stop
  claim @has_inputs_of(old self)
  claim if succeeds {
    (@totals.overruns == 0)
      == (old @totals.overruns == 0 and is_within_budget(old @plan, old @requests))
  }

  claim if succeeds {
    if result is some(span) {
      old @now == span.start < span.end == @now
        and @now <= stop
        and span.is_possible(@plan, @requests)
        and (@totals.overruns > 0 or span.is_on_time())
        and @totals.energy == old @totals.energy + span.energy(@plan.processor)
    } else {
      @now == old @now and @totals.energy == old @totals.energy
    }
  }

  // A span shows the scheduler's speed, and each change of speed costs the processor's stall.
  claim if succeeds and result is some(span) { span.is_true_to(@scheduler) }
  claim if succeeds { @stalls_for_change_from(old self) }

  // A job is asked about as it starts, and from then on only its own spans take from what it has
  // left.
  claim if succeeds {
    every ask(job) returned required {
      not (old self).has_started(job)
        and @has_started(job)
        and cycles_for(job, result) + @left_of(job) == required
    }
  }

  claim if succeeds {
    every job: Job {
      if (old self).has_started(job) {
        @has_started(job) and cycles_for(job, result) + @left_of(job) == (old self).left_of(job)
      } else {
        not @has_started(job) or @is_past(job) or ask(job) returned _
      }
    }
  }

  claim if succeeds and result is some(span) and span.action is :run(job) {
    @has_started(job) and not @is_past(job)
  }

  claim every job: Job {
    if (old self).is_past(job) { @is_past(job) }
  }

  request_tick = @requests.get(@scheduler.last_request)?.tick else stop
  if request_tick <= @now {
    @make_request()
    return none
  }

  step = @decide()
  start = @now
  limit = min(step.until, min(stop, request_tick)) - start
  var cycles: Cycles = 0
  if step.action is :run(job) {
    if @work[job.task].started_jobs == job.number { @start(job, ask(job, cycles_of)) }
    cycles = @run(job, limit)
  } else {
    @wait(limit)
  }

  if @now == start { return none }
  @totals.energy += i128(@now - start) * power_of(@plan.processor, step.action, step.speed)
  Span { start, end: @now, action: step.action, speed: step.speed, cycles }
}

// Claims can't name a closure's calls, so they name this function's.
pub fn ask<E>(job: Job, cycles_of: fn(Job) -> Cycles fails E) -> Cycles fails E { cycles_of(job) }

fn Device.make_request(edit self) {
  claim @now == old @now and @totals == old @totals and @has_inputs_of(old self)
  claim @keeps_work_of(old self) and @stalls_for_change_from(old self)

  spec before = @scheduler
  _ = @scheduler.request(@now, @requests[@scheduler.last_request].plan) catch _ {
    panic("the requests were checked before the run")
  }

  proof has_same_jobs(@scheduler, before)
  @ledger = proof_only(
    if @totals.overruns > 0 { @ledger } else { @ledger.dismiss(shares_of(@scheduler, @work)) }
  )
}

inline fn Device.decide(edit self) -> Step {
  claim @may_follow(result) and @now == old @now and @keeps_work_of(old self)
  claim some_plan_has(result.speed, @plan, @requests) and @stalls_for_change_from(old self)
  claim if result.action is :stall {
    result.until == @scheduler.stall_end
  } else {
    @now >= @scheduler.stall_end
  }

  claim @has_inputs_of(old self)
  claim @totals.overruns == old @totals.overruns and @totals.energy == old @totals.energy
  claim if result.action is :run(job) {
    is_released_by(@plan, @requests, job, @now)
      and plan_numbered(@plan, @requests, job.plan).speeds().has(result.speed)
      and not @is_past(job)
      and @has_started(job) == (@work[job.task].started_jobs != job.number)
  }

  spec before = @scheduler
  proof if @totals.overruns == 0 and @now >= @ledger.stall_end {
    has_no_cause_to_stall(@ledger, @scheduler, @work, @now)
  }

  speed_before = @scheduler.speed
  plan_before = @scheduler.plan_number
  step = @scheduler.next(@now)
  if step.speed != speed_before { @totals.speed_changes += 1 }
  if @scheduler.plan_number != plan_before {
    @switch_ticks[@scheduler.plan_number - 1] = @now
    @work = first_work(@scheduler.progress)
  }

  @ledger = proof_only(
    if @totals.overruns > 0 or @now < @ledger.stall_end {
      @ledger
    } else if @scheduler.has_switched_from(before) {
      first_ledger(@scheduler, before.stall_end, @scheduler.stalls_to_switch_from(before))
    } else if step.speed == speed_before {
      @ledger.release()
    } else {
      @ledger.release().begin_stall()
    }
  )

  proof if @totals.overruns == 0 { ledger.is_released_in_time(@ledger) }
  proof if not @scheduler.has_switched_from(before) { has_same_jobs(@scheduler, before) }
  proof if step.action is :run(job) { running_job_is_unique(@scheduler, job) }
  step
}

fn Device.wait(edit self, ticks: Tick) {
  proved require @may_wait(ticks)
  claim @now == old @now + ticks and @has_inputs_of(old self) and @totals == old @totals
  claim @keeps_work_of(old self) and @scheduler == old @scheduler

  @now += ticks
  @ledger = proof_only(
    if @totals.overruns > 0 {
      @ledger
    } else if @now <= @ledger.stall_end and ticks > 0 {
      @ledger.stall(ticks)
    } else if ticks > 0 {
      @ledger.sleep(ticks)
    } else {
      @ledger
    }
  )

  proof if @totals.overruns == 0 { nothing_is_due(@ledger, @scheduler, @work, @now) }
}

fn Device.start(edit self, job: Job, required: Cycles) {
  proved require @scheduler.running == job and @work[job.task].started_jobs == job.number
  claim @now == old @now and @has_inputs_of(old self) and @scheduler == old @scheduler
  claim @totals.energy == old @totals.energy and @work[job.task].started_jobs > job.number
  claim @totals.overruns
    == old @totals.overruns + Int(required > declared_for(job, @plan, @requests))
  claim every other: Job {
    @has_started(other) == (other == job or (old self).has_started(other))
      and @left_of(other) == if other == job { required } else { (old self).left_of(other) }
  }

  proof running_job_is_unique(@scheduler, job)
  @work[job.task] = Work { started_jobs: job.number + 1, required, left: required }
  if required > @scheduler.progress[job.task].cycles { @totals.overruns += 1 }
}

// Runs the job until it finishes or `limit` ticks have passed, and returns the cycles that it took.
inline fn Device.run(edit self, job: Job, limit: Tick) -> Cycles {
  proved require @may_run(job, limit) and @work[job.task].started_jobs > job.number
  claim old @now <= @now <= old @now + limit
  claim result <= (@now - old @now) * (old @scheduler.speed).rate
  claim @totals.overruns > 0 or @now <= job.deadline
  claim every other: Job {
    @has_started(other) == (old self).has_started(other)
      and @left_of(other) == (old self).left_of(other) - if other == job { result } else { 0 }
  }

  claim @has_inputs_of(old self) and @scheduler.plan_number == old @scheduler.plan_number
  claim @scheduler.speed == old @scheduler.speed
    and @scheduler.stall_end == old @scheduler.stall_end
  claim @totals.overruns == old @totals.overruns and @totals.energy == old @totals.energy

  spec before = @scheduler
  proof running_job_is_unique(@scheduler, job)
  edit current = @work[job.task]
  spec executed = current.required - current.left
  (ticks, cycles) = current.execute(@scheduler.speed.rate, limit)
  @now += ticks

  proof if @totals.overruns == 0 {
    prove executed == @ledger.shares[job.task].supplied
    ticks_fit(@scheduler.governor, job.task, @scheduler.speed, current.required, executed, ticks)
    if ticks > 0 {
      ledger.runs_in_time(@ledger, job.task, @scheduler.speed.rate, ticks)
    }
  }

  @ledger = proof_only(
    if @totals.overruns > 0 { @ledger } else { @ledger.run(job.task, @scheduler.speed.rate, ticks) }
  )

  if current.left == 0 {
    @scheduler.finish(current.required)
    proof has_same_jobs(@scheduler, before)
    @full_speed_ticks += current.required.ceil_div(@full_speed.rate)
    @totals.finished_jobs += 1
    if @now > job.deadline { @totals.missed_deadlines += 1 }

    spec reserved = @scheduler.governor.accounts[job.task].reserved
    @ledger =
      proof_only(if @totals.overruns > 0 { @ledger } else { @ledger.finish(job.task, reserved) })
  }

  proof if @totals.overruns == 0 { nothing_is_due(@ledger, @scheduler, @work, @now) }
  cycles
}

// Sums up the run so far.
pub fn Device.summary(self) -> Summary {
  claim result.overruns == @totals.overruns and result.energy == @totals.energy
  claim if result.overruns == 0 { result.missed_deadlines == 0 }

  var summary = @totals, full_speed_ticks = @full_speed_ticks

  // Some jobs may be partly done, and some that were due may not even have started.
  for index, progress in @scheduler.progress {
    last = @work[index]
    if last.left > 0 {
      full_speed_ticks += (last.required - last.left).ceil_div(@full_speed.rate)
    }

    summary.missed_deadlines += max(progress.jobs_due_by(@now) - progress.finished, 0)
  }

  summary.full_speed_energy = i128(full_speed_ticks) * @full_speed.power
    + i128(@now - full_speed_ticks) * @plan.processor.sleep_power
  summary
}

fn power_of(processor: Processor, action: Action, speed: Speed) -> Power {
  match action {
    :run(_) => speed.power
    :stall => processor.stall_power
    :sleep => processor.sleep_power
  }
}

// The job that a task started most recently. Its work is kept in cycles and not in time, so a
// change of speed rounds nothing.
type Work { started_jobs: Int = 0, required: Cycles = 0, left: Cycles = 0 } where left <= required

fn first_work(tasks: [Progress]) -> List<Work> {
  tasks.map(progress => Work { started_jobs: progress.first_job })
}

// Runs the job until it finishes or `limit` ticks have passed. Returns the ticks and the cycles
// that it took.
fn Work.execute(edit self, rate: Rate, limit: Tick) -> (Tick, Cycles) {
  claim never panics
  claim @left + result.1 == old @left and @required == old @required
  claim result.0 <= limit and (result.0 - 1) * rate < result.1 <= result.0 * rate
  claim if @left > 0 { result.1 == limit * rate }

  needed = @left.ceil_div(rate)
  (ticks, cycles) = if needed <= limit { (needed, @left) } else { (limit, limit * rate) }
  @left -= cycles
  (ticks, cycles)
}

// With no requests and until a job overruns, every job that's due has started.
pub proof fn due_jobs_have_started(device: Device, job: Job) {
  require device.requests.is_empty(), device.totals.overruns == 0
  require is_job_of(device.plan, job), job.deadline <= device.now
  claim device.has_started(job) and not device.is_past(job)
}

// A job that has cycles left is the last that its task has started, and until a job overruns, it
// isn't due.
pub proof fn unfinished_job_is_last(device: Device, job: Job) {
  require device.left_of(job) != 0
  claim device.left_of(job) > 0 and (device.totals.overruns > 0 or device.now < job.deadline)
  claim every other: Job {
    if device.has_started(other) { not is_later(other, job) }
  }
}

// These are the terms that claims use.

// Whether the task's next job to finish isn't due yet, or it has left and finished its last.
spec fn is_ahead(progress: Progress, now: Int) -> Bool {
  now < progress.offset + (progress.finished + 1) * progress.period
    or (progress.has_left() and not progress.has_job())
}

// Whether no answer of `cycles_of` has been more than the job's task declared.
pub spec fn is_within_budget(plan: Plan, requests: [Request]) -> Bool {
  every ask(job) returned cycles { cycles <= declared_for(job, plan, requests) }
}

spec fn declared_for(job: Job, plan: Plan, requests: [Request]) -> Int {
  opaque

  plan_numbered(plan, requests, job.plan).tasks.get(job.task)?.cycles else 0
}

// Whether it's a later job of the same task, or any job of a later plan.
pub spec fn is_later(other: Job, job: Job) -> Bool {
  other.plan > job.plan
    or (other.plan == job.plan and other.task == job.task and other.number > job.number)
}

// Whether a stall was begun just if the speed has changed, and for as long as the processor needs.
spec fn Device.stalls_for_change_from(self, before: Device) -> Bool {
  opaque

  @scheduler.stall_end
    == if @scheduler.speed == before.scheduler.speed {
      before.scheduler.stall_end
    } else {
      before.now + @plan.processor.stall_ticks
    }
}

pub spec fn Device.has_inputs_of(self, before: Device) -> Bool {
  @plan == before.plan and @requests == before.requests
}

// Whether the job's plan has been switched from.
pub spec fn Device.is_past(self, job: Job) -> Bool { job.plan < @scheduler.plan_number }

// A past plan's jobs all count, since none of them can start any more.
pub spec fn Device.has_started(self, job: Job) -> Bool {
  opaque

  @is_past(job)
    or (is_job_in(@scheduler, job) and job.number < (@work.get(job.task)?.started_jobs else 0))
}

// Whether no job has started or executed a cycle since then.
spec fn Device.keeps_work_of(self, before: Device) -> Bool {
  @scheduler.plan_number >= before.scheduler.plan_number and every job: Job {
    @has_started(job) == (before.has_started(job) or @is_past(job))
      and @left_of(job) == before.left_of(job)
  }
}

// Whether it's the job that its task started most recently.
pub spec fn Device.is_current(self, job: Job) -> Bool {
  is_job_in(@scheduler, job) and job.number + 1 == (@work.get(job.task)?.started_jobs else 0)
}

// The cycles that a job which has started is yet to execute.
pub spec fn Device.left_of(self, job: Job) -> Int {
  opaque

  if @is_current(job) { @work.get(job.task)?.left else 0 } else { 0 }
}
