// Decides what the processor does next. It never reads a clock or runs a job, so the same code can
// drive a device or a simulation.

import ./governor { Governor }
import ./plan { Plan, has_distinct_ids }
import ./processor { Processor, Speed, Tick }
import ./task { Cycles, Period, Task }
import ./tournament { Tournament, no_time }

part switching, proofs/scheduler

pub data Job {
  task: Size,   // Its task's position in the list that was admitted for its plan.
  number: Int,  // A task's first job is number 0, and the numbers go on if the task continues.
  deadline: Int,
  id: Int? = none,  // Its task's id.
  plan: Size = 0,   // The number of the plan that released it.
}

pub type Action = run(Job) | stall | sleep

pub data Step {
  action: Action,
  speed: Speed,  // A new speed is always a stall. Set it once, though that step may be repeated.
  until: Int,    // The tick at which to ask again, unless the job finishes first.
}

// A task's jobs under the plan in force.
internal data Progress {
  period: Period,
  cycles: Cycles,
  offset: Int,         // When the first of them is released.
  first_job: Int = 0,  // That job's number.
  released: Int = 0,
  finished: Int = 0,
  leaves_at: Tick? = none,  // It releases no job after this tick.
} where offset >= 0 and 0 <= finished <= released

pub type Scheduler {
  internal readonly governor: Governor,
  internal readonly processor: Processor,
  internal readonly progress: List<Progress>,
  releases: Tournament,      // When each task releases its next job.
  deadlines: Tournament,     // When each task's oldest unfinished job is due.
  waiting_cycles: i128 = 0,  // What the tasks that have an unfinished job declared.
  pub readonly speed: Speed,
  internal readonly now: Tick = 0,
  internal readonly stall_end: Int = 0,
  hold_end: Int = 0,
  is_slowdown_put_off: Bool = false,  // For a hold, and until the next release or end of a job.
  internal readonly running: Job? = none,
  pub readonly plan_number: Size = 0,        // The plan in force.
  internal readonly last_request: Size = 0,  // Its number, or 0 if none has been accepted.
  internal readonly pending: PendingPlan? = none,
  is_leaving_job_unreleased: Bool = false,
}
  // The governor's accounts are for the tasks that are being scheduled.
  claim @governor.accounts.size == @progress.size and @governor.speeds.has(@speed)
  claim @governor.speeds.size == 1 or @governor.has_room_for_stalls(@processor)
  claim every task, progress in @progress {
    progress.period == @governor.accounts[task].task.period
      and progress.cycles == @governor.accounts[task].task.cycles
      and (@plan_number > 0
        or (progress.offset == @governor.accounts[task].task.offset and progress.first_job == 0))
  }

  // Only the latest request can be pending, and tasks only leave while it is.
  claim @plan_number <= @last_request and (@pending is none) == (@plan_number == @last_request)
  claim @pending is not none or every progress in @progress { progress.leaves_at is none }
  claim if @pending is some(pending) {
    pending.governor.speeds.size == 1 or pending.governor.has_room_for_stalls(@processor)
  }

  // Each of the pending plan's tasks has an origin just if a task that's staying has its id.
  claim if @pending is some(pending) {
    every task, origin in pending.origins {
      id = pending.governor.accounts[task].task.id
      (if origin is some(at) { @continues_as(at, id) }) and every at in 0..@progress.size {
        if @continues_as(at, id) { origin == at }
      }
    }
  }

  claim has_distinct_ids(@governor.tasks())

  // Both tournaments have the times that the tasks' periods call for.
  claim every task, progress in @progress {
    @releases.time_of(task) == progress.next_release()
      and @deadlines.time_of(task) == progress.deadline()
  }

  claim has_only(@releases, @progress.size) and has_only(@deadlines, @progress.size)

  // No job is released early.
  claim every progress in @progress {
    progress.released == 0 or progress.beat() - progress.period <= @now
  }

  // A task that has been told to leave has released no job since.
  claim every progress in @progress {
    if progress.leaves_at is some(tick) {
      tick <= @now and (progress.released == 0 or progress.beat() - progress.period <= tick)
    }
  }

  // So that a decision needn't look at each task to know if its tick is clear.
  claim @is_leaving_job_unreleased == @progress.any(progress => progress.is_leaving())

  // An unfinished job has its whole budget reserved.
  claim every task, progress in @progress {
    if progress.has_job() { @governor.reserves_budget(task) }
  }

  // The running sum never drifts.
  claim @waiting_cycles == declared_by_waiting(@progress)

  claim if @running is some(job) {
    job.task < @progress.size
      and @progress[job.task].has_job()
      and job.deadline == @progress[job.task].deadline()
      and job.number == @progress[job.task].job_number()
      and job.id == @governor.accounts[job.task].task.id
      and job.plan == @plan_number
      and @now >= @stall_end
  }

  // A hold follows its stall. With no hold ticks, nothing is ever put off.
  claim @stall_end <= @hold_end
  claim @processor.hold_ticks > 0 or (@hold_end == @stall_end and not @is_slowdown_put_off)

  // Demand can only be above the speed in the middle of a decision.
  claim @governor.is_covered_by(@speed)
    or (@running is none
      and @now >= @stall_end
      and any progress in @progress { progress.has_job() })

// Returns a scheduler at tick 0. Set the processor to its `speed` before you start the clock.
pub fn Scheduler.new(plan: Plan) -> Scheduler {
  claim result.processor == plan.processor and result.governor.speeds == plan.speeds()
  claim result.governor.tasks() == plan.new_governor().tasks()
  claim result.progress.size == plan.tasks.size and result.last_request == 0
  claim every index, task in plan.tasks {
    result.progress[index].period == task.period and result.progress[index].offset == task.offset
  }

  // It starts with just the jobs of tick 0, and at the speed that they call for.
  claim result.now == 0 and result.stall_end == 0 and result.speed == result.governor.speed()
  claim result.hold_end == 0 and not result.is_slowdown_put_off
  claim every progress in result.progress {
    progress.finished == 0 and progress.released == Int(progress.offset == 0)
  }

  var releases = Tournament.new(plan.tasks.size)
  for index, task in plan.tasks { releases.set(index, task.offset) }

  governor = plan.new_governor()
  var scheduler = Scheduler {
    speed: governor.speed(),
    governor,
    processor: plan.processor,
    progress: plan.tasks.map(Progress.of),
    releases,
    deadlines: Tournament.new(plan.tasks.size),
  }

  scheduler.release_jobs()
  scheduler.speed = scheduler.governor.speed()
  scheduler
}

// Returns what to do from this tick on. Call it at tick 0, after each `finish` or `request`, and at
// each step's `until`. Calling it more often changes nothing, but the time that it takes isn't
// reserved.
pub fn Scheduler.next(edit self, now: Tick) -> Step {
  require now >= @now
  claim never allocates
  claim terminates
  claim @now == now and @processor == old @processor and @last_request == old @last_request
  claim result.speed == @speed and @governor.is_covered_by(@speed)
  claim if @speed != old @speed {
    result.action is :stall and result.until == now + @processor.stall_ticks
  }

  // But for a switch, it never slows down at a loss, if the waiting jobs need what they declared.
  claim if @speed.rate < (old @speed).rate and not @stalls_to_switch_from(old self) {
    @processor.is_cheaper_slowed(declared_by_waiting(@progress), old @speed, @speed)
  }

  // A stall lasts to the end that was announced, however early you ask, and has no other cause.
  claim (result.action is :stall) == (now < old @stall_end or @speed != old @speed)
  claim if result.action is :stall { result.until == @stall_end }
  claim if now < old @stall_end { @speed == old @speed }
  claim if @speed == old @speed {
    @stall_end == old @stall_end
  } else {
    @speed == @governor.speed() or @stalls_to_switch_from(old self)
  }

  // Each change of speed starts a hold, and nothing else moves its end.
  claim @hold_end
    == if @speed == old @speed { old @hold_end } else { result.until + @processor.hold_ticks }

  // But for a switch, the rate only changes during a hold if it no longer covers the demand.
  claim if now < old @hold_end and not @stalls_to_switch_from(old self) {
    @speed.rate == (old @speed).rate or not @governor.is_covered_by(old @speed)
  }

  // But for a switch, no slowdown starts a hold that a release could cut short.
  claim if @speed.rate < (old @speed).rate and not @stalls_to_switch_from(old self) {
    @processor.hold_ticks == 0
      or every progress in @progress { @hold_end <= progress.next_release() }
  }

  // A slowdown is only put off during a hold or just before a release, and only stays so until the
  // next release.
  claim if now >= old @hold_end and @is_slowdown_put_off and not @has_release_in_new_hold() {
    old @is_slowdown_put_off
      and if @has_switched_from(old self) {
        @progress.all(progress => progress.released == 0)
      } else {
        every progress in old @progress { now < progress.next_release() }
      }
  }

  // But for a switch, only a release changes what's reserved, and none is seen during a stall.
  claim @has_switched_from(old self)
    or (@governor.has_terms_of(old @governor) and @pending == old @pending)
  claim @has_switched_from(old self) or every task, progress in old @progress {
    if old @stall_end <= now and progress.next_release() <= now {
      @has_released(task, old self) and now < @progress[task].next_release()
    } else {
      @is_unchanged(task, old self)
    }
  }

  claim if now < old @stall_end or (old @progress).all(progress => now < progress.next_release()) {
    @has_switched_from(old self)
      or (@governor == old @governor
        and (not (old self).is_settled() or (@speed == old @speed and @is_settled())))
  }

  // A switch waits for a clear tick, and for a gap if it needs one. It goes to the plan that was
  // requested last. A task that continues keeps its beat, and its job numbers go on.
  claim @has_switched_from(old self) == (old self).may_switch_at(now)
  claim if @has_switched_from(old self) {
    @plan_number == @last_request and @has_taken_over_from(old self)
  }

  // A request whose switch takes no time, or whose plan has room for it, never waits past a clear
  // tick.
  claim if (old self).is_clear_at(now) and (old self).needs_no_gap() {
    @has_switched_from(old self)
  }

  // It only sleeps with a request pending if the stall would delay a continuing task's release.
  claim if result.action is :sleep and @pending is some(pending) {
    pending.governor.steady_speed() != @speed and any progress in @progress {
      progress.leaves_at is none and progress.beat() < now + @processor.stall_ticks
    }
  }

  // The switch's stall only delays a release if the plan has room for that. Until its first one,
  // each task has just its allowance.
  claim if @has_switched_from(old self) {
    every task, progress in @progress {
      progress.offset >= max(now, @stall_end - @governor.stall_ticks)
        and progress.finished == 0
        and progress.released
          == Int(progress.offset == now and not @stalls_to_switch_from(old self))
        and (progress.has_job() or @governor.reserves_allowance(task))
    }
  }

  // Outside a stall no release is overdue, and none falls inside the step.
  claim if result.action is not :stall {
    every progress in @progress { now < result.until <= progress.next_release() }
  }

  claim if result.action is :sleep {
    every progress in @progress { not progress.has_job() }
  }

  claim if result.action is :run(job) {
    @is_settled()
      and now >= @stall_end
      and @progress[job.task].has_job()
      and job.deadline == @progress[job.task].deadline()
      and job.number == @progress[job.task].job_number()
      and every progress in @progress { job.deadline <= progress.deadline() }
  }

  claim if result.action is :run(job) { @running == job } else { @running is none }

  @now = now
  @running = none

  // A stall can't be interrupted, so a release that falls inside one is seen at its end.
  if now < @stall_end { return @stall_step() }

  if @should_switch() {
    speed_before = @speed
    @switch_plans()
    if @speed != speed_before { return @stall_step() }
  }

  // Most decisions release nothing, and this spares them the call.
  if @releases.earliest().time <= now {
    @release_jobs()
    @is_slowdown_put_off = false
  }

  // Slowing down just to sleep would gain nothing, and the next release might undo it.
  until = @releases.earliest().time
  due = @deadlines.earliest()
  if due.time == no_time { return Step { action: :sleep, speed: @speed, until } }

  needed = @governor.speed()
  if needed.rate < @speed.rate and @is_too_soon_to_slow_down() { @is_slowdown_put_off = true }
  if @should_change_to(needed) {
    @speed = needed
    (@stall_end, @hold_end) = stall_and_hold_ends(@processor, now)
    return @stall_step()
  }

  job = Job {
    task: due.task,
    number: @progress[due.task].first_job + @progress[due.task].finished,
    deadline: due.time,
    id: @governor.accounts[due.task].task.id,
    plan: @plan_number,
  }

  @running = job
  Step { action: :run(job), speed: @speed, until }
}

fn Scheduler.stall_step(self) -> Step { Step { action: :stall, speed: @speed, until: @stall_end } }

// Returns when a change of speed at this tick stops stalling, and when its hold ends.
fn stall_and_hold_ends(processor: Processor, now: Tick) -> (Int, Int) {
  stall_end = now + processor.stall_ticks
  (stall_end, stall_end + processor.hold_ticks)
}

// It always speeds up for the demand, even during a hold, or a job could be late. It slows down
// only if that hasn't been put off, and the waiting jobs would repay the stalls. The answer can
// only change at a release or the end of a job, since no stall is reserved for any other time.
fn Scheduler.should_change_to(self, needed: Speed) -> Bool {
  if needed.rate < @speed.rate {
    not @is_slowdown_put_off and @processor.pays_to_slow_down(@waiting_cycles, @speed, needed)
  } else {
    needed != @speed
  }
}

// Whether a hold is going on, or a release could cut short the one that a change would start now.
fn Scheduler.is_too_soon_to_slow_down(self) -> Bool {
  claim result == (@now < @hold_end or @has_release_in_new_hold())

  (_, new_hold_end) = stall_and_hold_ends(@processor, @now)
  @now < @hold_end or (@processor.hold_ticks > 0 and @releases.earliest().time < new_hold_end)
}

// Reports that the job of the last step has finished, and how many cycles it took in all. Include
// any that its task declared to pay for decisions and requests, since the rest are given back.
pub fn Scheduler.finish(edit self, used: Cycles) {
  claim never allocates
  claim @now == old @now and @speed == old @speed and @running is none
  claim @stall_end == old @stall_end and @processor == old @processor
  claim @hold_end == old @hold_end and not @is_slowdown_put_off
  claim @has_plans_of(old self)

  // The task keeps what its job used and could have lost, or all its budget if another is waiting.
  claim old @running is some(job) and {
    account = @governor.accounts[job.task]
    before = (old @progress)[job.task]
    @progress[job.task] == Progress { ..before, finished: @progress[job.task].finished }
      and @progress[job.task].finished == before.finished + 1
      and account.reserved
        == if @progress[job.task].has_job() {
          account.budget
        } else {
          min(used + @governor.allowance, account.budget)
        }
  }

  claim @governor.has_terms_of(old @governor)
  claim every task in 0..@progress.size {
    task == (old @running)?.task or @is_unchanged(task, old self)
  }

  job = @running.take() else panic("finish was called, but the last step has no unfinished job")
  @is_slowdown_put_off = false
  edit progress = @progress[job.task]
  progress.finished += 1

  if progress.finished < progress.released {
    // The job was late, and the next one already needs the task's budget.
    @deadlines.set(job.task, job.deadline + progress.period)
  } else {
    @deadlines.set(job.task, no_time)
    @waiting_cycles -= progress.cycles
    @governor.reclaim(job.task, used)
  }
}

// Releases every job whose time has come.
fn Scheduler.release_jobs(edit self) {
  proved require @running is none and @now >= @stall_end
  claim @releases.earliest().time > @now
  claim @governor.has_terms_of(old @governor) and @has_plans_of(old self)
  claim every task, progress in old @progress {
    if progress.next_release() <= @now {
      @has_released(task, old self)
    } else {
      @is_unchanged(task, old self)
    }
  }

  loop {
    invariant @governor.has_terms_of(old @governor) and @progress.size == (old @progress).size
    invariant every task, progress in old @progress {
      @is_unchanged(task, old self)
        or (progress.next_release() <= @now and @has_released(task, old self))
    }

    // However late it is, there's no more than one pass for each task.
    decreases @progress.count(progress => progress.next_release() <= @now)

    release = @releases.earliest()
    if release.time > @now { break }

    edit progress = @progress[release.task]
    deadline = release.time + progress.period
    if progress.finished == progress.released {
      @deadlines.set(release.task, deadline)
      @waiting_cycles += progress.cycles
    }

    // Only a caller that's a whole period late pays for a division.
    last = progress.leaves_at else @now
    extra_jobs = if last < deadline { 0 } else { (last - release.time) / progress.period }
    progress.released += 1 + extra_jobs
    following = deadline + extra_jobs * progress.period
    @releases.set(release.task, if progress.leaves_at is none { following } else { no_time })
    @governor.release(release.task)
  }

  @is_leaving_job_unreleased = false
}

fn Progress.of(task: Task) -> Progress {
  Progress { period: task.period, cycles: task.cycles, offset: task.offset }
}

// Returns when the task's next job would be released.
fn Progress.next_beat(self) -> Int {
  claim result == @beat()

  @offset + @released * @period
}

// Returns how many of the task's jobs are due by this tick, even if `next` is yet to release some.
internal fn Progress.jobs_due_by(self, now: Tick) -> Int {
  // The last job of a task that leaves is due within a period of the request.
  last = if @leaves_at is some(tick) { min(now, tick + @period) } else { now }
  max(last - @offset, 0) / @period
}

// These are the terms that claims use.

internal spec fn Progress.has_job(self) -> Bool { @finished < @released }

// The number of the task's next job to finish.
internal spec fn Progress.job_number(self) -> Int { @first_job + @finished }

// When the task's latest job is due, and the next is released unless the task has left.
internal spec fn Progress.beat(self) -> Int { @offset + @released * @period }

internal spec fn Progress.has_left(self) -> Bool { @leaves_at is some(tick) and tick < @beat() }

// Whether it has been told to leave, but has a job to release first.
spec fn Progress.is_leaving(self) -> Bool { @leaves_at is not none and not @has_left() }

internal spec fn Progress.next_release(self) -> Int {
  if @has_left() { no_time } else { @beat() }
}

internal spec fn Progress.deadline(self) -> Int {
  if @has_job() { @offset + (@finished + 1) * @period } else { no_time }
}

// Whether it's at the speed that the demand calls for, or slowing down to that has been put off or
// wouldn't pay.
internal spec fn Scheduler.is_settled(self) -> Bool {
  needed = @governor.speed()
  @speed == needed
    or (needed.rate < @speed.rate
      and (@is_slowdown_put_off
        or not @processor.is_cheaper_slowed(declared_by_waiting(@progress), @speed, needed)))
}

spec fn Scheduler.has_release_in_new_hold(self) -> Bool {
  @processor.hold_ticks > 0 and any progress in @progress {
    progress.next_release() < @now + @processor.stall_ticks + @processor.hold_ticks
  }
}

// Whether only the first so many tasks have a time.
spec fn has_only(times: Tournament, count: Int) -> Bool {
  every task in count..times.size() { times.time_of(task) == no_time }
}

// A task counts once, however many jobs it has and however much they've executed.
spec fn declared_by_waiting(tasks: [Progress]) -> Int {
  tasks.sum(progress => if progress.has_job() { progress.cycles } else { 0 })
}

spec fn Scheduler.is_unchanged(self, task: Int, before: Scheduler) -> Bool {
  0 <= task < min(@progress.size, before.progress.size)
    and @progress[task] == before.progress[task]
    and @governor.accounts.get(task) == before.governor.accounts.get(task)
}

spec fn Scheduler.has_released(self, task: Int, before: Scheduler) -> Bool {
  0 <= task < min(@progress.size, before.progress.size)
    and @progress[task].released > before.progress[task].released
    and @progress[task] == Progress { ..before.progress[task], released: @progress[task].released }
}
