// Decides what the processor does next. It never reads a clock or runs a job, so the same code can
// drive a device or a simulation.

import ./governor { Cycles, Governor, Period, Task }
import ./plan { Plan, has_distinct_ids }
import ./processor { Processor, Speed, Tick }
import ./tournament { Tournament, no_time }

part rules, switching

pub data Job {
  task: Size,   // Its task's position in the list that was admitted for its plan.
  number: Int,  // A task's first job is number 0, and the numbers go on if the task continues.
  deadline: Int,
  id: Int? = none,  // Its task's id.
  plan: Size = 0,   // The number of the plan that released it.
}

pub type Action = run(Job) | stall | sleep

pub data Step {
  action: Action,
  speed: Speed,  // A new speed is always a stall. Set it once, though that step may be repeated.
  until: Int,    // The tick at which to ask again, unless the job finishes first.
}

// A task's jobs under the plan in force.
internal data Progress {
  period: Period,
  cycles: Cycles,
  offset: Int,         // When the first of them is released.
  first_job: Int = 0,  // That job's number.
  released: Int = 0,
  finished: Int = 0,
  leaves_at: Tick? = none,  // It releases no job after this tick.
} where offset >= 0 and 0 <= finished <= released

pub type Scheduler {
  internal readonly governor: Governor,
  internal readonly processor: Processor,
  internal readonly progress: List<Progress>,
  releases: Tournament,      // When each task releases its next job.
  deadlines: Tournament,     // When each task's oldest unfinished job is due.
  waiting_cycles: i128 = 0,  // What the tasks that have an unfinished job declared.
  pub readonly speed: Speed,
  internal readonly now: Tick = 0,
  internal readonly stall_end: Int = 0,
  hold_end: Int = 0,
  is_slowdown_put_off: Bool = false,  // For a hold, and until the next release or end of a job.
  internal readonly running: Job? = none,
  pub readonly plan_number: Size = 0,        // The plan in force.
  internal readonly last_request: Size = 0,  // Its number, or 0 if none has been accepted.
  internal readonly pending: PendingPlan? = none,
  is_leaving_job_unreleased: Bool = false,
}
  // The governor's accounts are for the tasks that are being scheduled.
  claim @governor.accounts.size == @progress.size and @governor.speeds.has(@speed)
  claim @governor.speeds.size == 1 or @governor.has_room_for_stalls(@processor)
  claim every task, progress in @progress {
    progress.period == @governor.accounts[task].task.period
      and progress.cycles == @governor.accounts[task].task.cycles
      and (@plan_number > 0
        or (progress.offset == @governor.accounts[task].task.offset and progress.first_job == 0))
  }

  // Only the latest request can be pending, and tasks only leave while it is.
  claim @plan_number <= @last_request and (@pending is none) == (@plan_number == @last_request)
  claim @pending is not none or every progress in @progress { progress.leaves_at is none }
  claim if @pending is some(pending) {
    pending.governor.speeds.size == 1 or pending.governor.has_room_for_stalls(@processor)
  }

  // Each of the pending plan's tasks has an origin just if a task that's staying has its id.
  claim if @pending is some(pending) {
    every task, origin in pending.origins {
      id = pending.governor.accounts[task].task.id
      (if origin is some(at) { @continues_as(at, id) }) and every at in 0..@progress.size {
        if @continues_as(at, id) { origin == at }
      }
    }
  }

  claim has_distinct_ids(@governor.tasks())

  // Both tournaments have the times that the tasks' periods call for.
  claim every task, progress in @progress {
    @releases.time_of(task) == progress.next_release()
      and @deadlines.time_of(task) == progress.deadline()
  }

  claim has_only(@releases, @progress.size) and has_only(@deadlines, @progress.size)

  // No job is released early.
  claim every progress in @progress {
    progress.released == 0 or progress.beat() - progress.period <= @now
  }

  // A task that has been told to leave has released no job since.
  claim every progress in @progress {
    if progress.leaves_at is some(tick) {
      tick <= @now and (progress.released == 0 or progress.beat() - progress.period <= tick)
    }
  }

  // So that a decision needn't look at each task to know if its tick is clear.
  claim @is_leaving_job_unreleased == @progress.any(progress => progress.is_leaving())

  // An unfinished job has its whole budget reserved.
  claim every task, progress in @progress {
    if progress.has_job() { @governor.reserves_budget(task) }
  }

  // The running sum never drifts.
  claim @waiting_cycles == declared_by_waiting(@progress)

  claim if @running is some(job) {
    job.task < @progress.size
      and @progress[job.task].has_job()
      and job.deadline == @progress[job.task].deadline()
      and job.number == @progress[job.task].job_number()
      and job.id == @governor.accounts[job.task].task.id
      and job.plan == @plan_number
      and @now >= @stall_end
  }

  // A hold follows its stall. With no hold ticks, nothing is ever put off.
  claim @stall_end <= @hold_end
  claim @processor.hold_ticks > 0 or (@hold_end == @stall_end and not @is_slowdown_put_off)

  // Demand can only be above the speed in the middle of a decision.
  claim @governor.is_covered_by(@speed)
    or (@running is none
      and @now >= @stall_end
      and any progress in @progress { progress.has_job() })

// Returns a scheduler at tick 0. Set the processor to its `speed` before you start the clock.
pub fn Scheduler.new(plan: Plan) -> Scheduler {
  claim result.processor == plan.processor and result.governor.speeds == plan.speeds()
  claim result.governor.tasks() == plan.new_governor().tasks()
  claim result.progress.size == plan.tasks.size and result.last_request == 0
  claim every index, task in plan.tasks {
    result.progress[index].period == task.period and result.progress[index].offset == task.offset
  }

  // It starts with just the jobs of tick 0, and at the speed that they call for.
  claim result.now == 0 and result.stall_end == 0 and result.speed == result.governor.speed()
  claim result.hold_end == 0 and not result.is_slowdown_put_off
  claim every progress in result.progress {
    progress.finished == 0 and progress.released == Int(progress.offset == 0)
  }

  var releases = Tournament.new(plan.tasks.size)
  for index, task in plan.tasks { releases.set(index, task.offset) }

  governor = plan.new_governor()
  var scheduler = Scheduler {
    speed: governor.speed(),
    governor,
    processor: plan.processor,
    progress: plan.tasks.map(Progress.of),
    releases,
    deadlines: Tournament.new(plan.tasks.size),
  }

  scheduler.release_jobs()
  scheduler.speed = scheduler.governor.speed()
  scheduler
}

// Returns what to do from this tick on. Call it at tick 0, after each `finish` or `request`, and at
// each step's `until`. Calling it more often changes nothing, but the time that it takes isn't
// reserved.
pub fn Scheduler.next(edit self, now: Tick) -> Step {
  require now >= @now
  claim never allocates
  claim terminates
  claim @now == now and @processor == old @processor and @last_request == old @last_request

  // Speeds. rules.stet spells out each of the rules that's named from here on.
  claim result.speed == @speed and @governor.is_covered_by(@speed)
  claim @changes_only_for_demand(old self)
  claim @slows_only_if_it_pays(old self)
  claim @changes_nothing_without_news(old self)

  // Stalls.
  claim @stalls_for_each_change(old self, result)
  claim @stalls_to_the_end(old self, result)

  // Holds.
  claim @holds_each_new_speed(old self, result)
  claim @breaks_a_hold_only_to_rise(old self)
  claim @slows_only_for_a_whole_hold(old self)
  claim @puts_off_only_for_a_hold(old self)

  // Releases.
  claim @releases_just_what_has_come(old self)
  claim @ends_by_next_release(result)

  // Jobs.
  claim if result.action is :run(job) { @running == job } else { @running is none }
  claim @runs_earliest_deadline(result)
  claim @sleeps_only_with_no_job(result)

  // Switches.
  claim @has_switched_from(old self) == (old self).may_switch_at(now)
  claim @waits_only_for_a_needed_gap(old self)
  claim @sleeps_only_with_no_gap(result)
  claim @switches_to_last_request(old self)
  claim @starts_each_plan_afresh(old self)

  @now = now
  @running = none

  // A stall can't be interrupted, so a release that falls inside one is seen at its end.
  if now < @stall_end { return @stall_step() }

  if @should_switch() {
    speed_before = @speed
    @switch_plans()
    if @speed != speed_before { return @stall_step() }
  }

  // A slowdown stays put off unless a job is released.
  if @releases.earliest().time <= now { @release_jobs() }
  until = @releases.earliest().time

  // Slowing down just to sleep would gain nothing, and the next release might undo it.
  if not @has_job() { return Step { action: :sleep, speed: @speed, until } }

  needed = @governor.speed()
  if needed != @speed {
    if needed.rate < @speed.rate { @put_off_slowdown_if_too_soon() }
    if @should_change_to(needed) {
      @speed = needed
      (@stall_end, @hold_end) = stall_and_hold_ends(@processor, now)
      return @stall_step()
    }
  }

  job = @earliest_job()
  @running = job
  Step { action: :run(job), speed: @speed, until }
}

fn Scheduler.has_job(self) -> Bool {
  claim result == any progress in @progress { progress.has_job() }

  @deadlines.earliest().time != no_time
}

// Returns the waiting job with the earliest deadline.
fn Scheduler.earliest_job(self) -> Job {
  proved require @progress.any(progress => progress.has_job())
  claim result.task < @progress.size and @progress[result.task].has_job()
  claim result.deadline == @progress[result.task].deadline()
  claim result.number == @progress[result.task].job_number()
  claim result.id == @governor.accounts[result.task].task.id and result.plan == @plan_number
  claim every progress in @progress { result.deadline <= progress.deadline() }

  due = @deadlines.earliest()
  Job {
    task: due.task,
    number: @progress[due.task].first_job + @progress[due.task].finished,
    deadline: due.time,
    id: @governor.accounts[due.task].task.id,
    plan: @plan_number,
  }
}

fn Scheduler.stall_step(self) -> Step { Step { action: :stall, speed: @speed, until: @stall_end } }

// Returns when a change of speed at this tick stops stalling, and when its hold ends.
fn stall_and_hold_ends(processor: Processor, now: Tick) -> (Int, Int) {
  stall_end = now + processor.stall_ticks
  (stall_end, stall_end + processor.hold_ticks)
}

// It's too soon during a hold, or if a release could cut short the one that a change would start.
fn Scheduler.put_off_slowdown_if_too_soon(edit self) {
  proved require @now >= @stall_end
  claim @is_slowdown_put_off
    == (old @is_slowdown_put_off or @now < @hold_end or @has_release_in_new_hold())

  if @now < @hold_end or @is_release_near() { @is_slowdown_put_off = true }
}

// Whether a release could cut short the hold that a change of speed would start now.
fn Scheduler.is_release_near(self) -> Bool {
  claim result == @has_release_in_new_hold()

  (_, new_hold_end) = stall_and_hold_ends(@processor, @now)
  @processor.hold_ticks > 0 and @releases.earliest().time < new_hold_end
}

// It always speeds up for the demand, even during a hold, or a job could be late. It slows down
// only if that hasn't been put off, and the waiting jobs would repay the stalls. The answer can
// only change at a release or the end of a job, since no stall is reserved for any other time.
fn Scheduler.should_change_to(self, needed: Speed) -> Bool {
  proved require needed != @speed

  needed.rate >= @speed.rate
    or (not @is_slowdown_put_off and @processor.pays_to_slow_down(@waiting_cycles, @speed, needed))
}

// Reports that the job of the last step has finished, and how many cycles it took in all. Include
// any that its task declared to pay for decisions and requests, since the rest are given back.
pub fn Scheduler.finish(edit self, used: Cycles) {
  claim never allocates
  claim @now == old @now and @speed == old @speed and @running is none
  claim @stall_end == old @stall_end and @processor == old @processor
  claim @hold_end == old @hold_end and not @is_slowdown_put_off
  claim @has_plans_of(old self)

  // The task keeps what its job used and could have lost, or all its budget if another is waiting.
  claim old @running is some(job) and {
    account = @governor.accounts[job.task]
    before = (old @progress)[job.task]
    @progress[job.task] == Progress { ..before, finished: @progress[job.task].finished }
      and @progress[job.task].finished == before.finished + 1
      and account.reserved
        == if @progress[job.task].has_job() {
          account.budget
        } else {
          min(used + @governor.allowance, account.budget)
        }
  }

  claim @governor.has_terms_of(old @governor)
  claim every task in 0..@progress.size {
    task == (old @running)?.task or @is_unchanged(task, old self)
  }

  job = @running.take() else panic("finish was called, but the last step has no unfinished job")
  @is_slowdown_put_off = false
  edit progress = @progress[job.task]
  progress.finished += 1

  if progress.finished < progress.released {
    // The job was late, and the next one already needs the task's budget.
    @deadlines.set(job.task, job.deadline + progress.period)
  } else {
    @deadlines.set(job.task, no_time)
    @waiting_cycles -= progress.cycles
    @governor.reclaim(job.task, used)
  }
}

// Releases every job whose time has come. A slowdown that was put off is then judged afresh.
fn Scheduler.release_jobs(edit self) {
  proved require @running is none and @now >= @stall_end
  claim @releases.earliest().time > @now and not @is_slowdown_put_off
  claim @governor.has_terms_of(old @governor) and @has_plans_of(old self)
  claim every task, progress in old @progress {
    if progress.next_release() <= @now {
      @has_released(task, old self)
    } else {
      @is_unchanged(task, old self)
    }
  }

  // If no task starts before this tick, only those that start at it have released a job.
  claim if (old @progress).all(progress => progress.offset >= @now and progress.leaves_at is none) {
    every progress in @progress { progress.released == Int(progress.offset == @now) }
  }

  loop {
    invariant @governor.has_terms_of(old @governor) and @progress.size == (old @progress).size
    invariant every task, progress in old @progress {
      @is_unchanged(task, old self)
        or (progress.next_release() <= @now and @has_released(task, old self))
    }

    // However late it is, there's no more than one pass for each task.
    decreases @progress.count(progress => progress.next_release() <= @now)

    release = @releases.earliest()
    if release.time > @now { break }

    edit progress = @progress[release.task]
    deadline = release.time + progress.period
    if progress.finished == progress.released {
      @deadlines.set(release.task, deadline)
      @waiting_cycles += progress.cycles
    }

    // Only a caller that's a whole period late pays for a division.
    last = progress.leaves_at else @now
    extra_jobs = if last < deadline { 0 } else { (last - release.time) / progress.period }
    progress.released += 1 + extra_jobs
    following = deadline + extra_jobs * progress.period
    @releases.set(release.task, if progress.leaves_at is none { following } else { no_time })
    @governor.release(release.task)
  }

  @is_leaving_job_unreleased = false
  @is_slowdown_put_off = false
}

fn Progress.of(task: Task) -> Progress {
  Progress { period: task.period, cycles: task.cycles, offset: task.offset }
}

// Returns when the task's next job would be released.
fn Progress.next_beat(self) -> Int {
  claim result == @beat()

  @offset + @released * @period
}

// Returns how many of the task's jobs are due by this tick, even if `next` is yet to release some.
internal fn Progress.jobs_due_by(self, now: Tick) -> Int {
  // The last job of a task that leaves is due within a period of the request.
  last = if @leaves_at is some(tick) { min(now, tick + @period) } else { now }
  max(last - @offset, 0) / @period
}

// These are the terms that claims use.

internal spec fn Progress.has_job(self) -> Bool { @finished < @released }

// The number of the task's next job to finish.
internal spec fn Progress.job_number(self) -> Int { @first_job + @finished }

// When the task's latest job is due, and the next is released unless the task has left.
internal spec fn Progress.beat(self) -> Int { @offset + @released * @period }

internal spec fn Progress.has_left(self) -> Bool { @leaves_at is some(tick) and tick < @beat() }

// Whether it has been told to leave, but has a job to release first.
spec fn Progress.is_leaving(self) -> Bool { @leaves_at is not none and not @has_left() }

internal spec fn Progress.next_release(self) -> Int {
  if @has_left() { no_time } else { @beat() }
}

internal spec fn Progress.deadline(self) -> Int {
  if @has_job() { @offset + (@finished + 1) * @period } else { no_time }
}

// Whether it's at the speed that the demand calls for, or slowing down to that has been put off or
// wouldn't pay.
internal spec fn Scheduler.is_settled(self) -> Bool {
  needed = @governor.speed()
  @speed == needed
    or (needed.rate < @speed.rate
      and (@is_slowdown_put_off
        or not @processor.is_cheaper_slowed(declared_by_waiting(@progress), @speed, needed)))
}

spec fn Scheduler.has_release_in_new_hold(self) -> Bool {
  @processor.hold_ticks > 0 and any progress in @progress {
    progress.next_release() < @now + @processor.stall_ticks + @processor.hold_ticks
  }
}

// Whether only the first so many tasks have a time.
spec fn has_only(times: Tournament, count: Int) -> Bool {
  every task in count..times.size() { times.time_of(task) == no_time }
}

// A task counts once, however many jobs it has and however much they've executed.
spec fn declared_by_waiting(tasks: [Progress]) -> Int {
  tasks.sum(progress => if progress.has_job() { progress.cycles } else { 0 })
}

spec fn Scheduler.is_unchanged(self, task: Int, before: Scheduler) -> Bool {
  0 <= task < min(@progress.size, before.progress.size)
    and @progress[task] == before.progress[task]
    and @governor.accounts.get(task) == before.governor.accounts.get(task)
}

spec fn Scheduler.has_released(self, task: Int, before: Scheduler) -> Bool {
  0 <= task < min(@progress.size, before.progress.size)
    and @progress[task].released > before.progress[task].released
    and @progress[task] == Progress { ..before.progress[task], released: @progress[task].released }
}
