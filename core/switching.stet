// Takes a request for another plan, and switches to it when no job is left over.

part of scheduler

pub data DifferentProcessor {}

DifferentProcessor is Shown {
  fn text(self) -> Text {
    "the plan's processor has a different full speed, sleep power, stall ticks, stall power or "
      + "hold ticks"
  }
}

// All that a requested plan will need, since the decision that switches to it mustn't allocate.
internal type PendingPlan {
  internal readonly governor: Governor,
  progress: List<Progress>,
  releases: Tournament,
  deadlines: Tournament,
  origins: List<Size?>,  // For each task that continues, its position in the plan in force.
}
  claim @progress.size == @origins.size == @governor.accounts.size
  claim has_distinct_ids(@governor.tasks()) and @governor.reserves_only_allowances()
  claim has_only(@releases, 0) and has_only(@deadlines, 0)
  claim every task, progress in @progress { progress == Progress.of(@governor.accounts[task].task) }

fn PendingPlan.new(plan: Plan, take origins: List<Size?>) -> PendingPlan {
  proved require origins.size == plan.tasks.size
  claim result.governor == plan.new_governor() and result.origins == origins

  PendingPlan {
    governor: plan.new_governor(),
    progress: plan.tasks.map(Progress.of),
    releases: Tournament.new(plan.tasks.size),
    deadlines: Tournament.new(plan.tasks.size),
    origins,
  }
}

// Asks to switch to another plan, in place of any request that's pending, and returns that plan's
// number. The tasks whose ids it lacks release no job after this tick. Call `next` at once, since
// the switch may be due. README.md says how to reserve the time that both take.
pub fn Scheduler.request(edit self, now: Tick, plan: Plan) -> Size fails DifferentProcessor {
  require now >= @now
  claim fails
    == (plan.processor.full_speed() != @processor.full_speed()
      or plan.processor.sleep_power != @processor.sleep_power
      or plan.processor.stall_ticks != @processor.stall_ticks
      or plan.processor.stall_power != @processor.stall_power
      or plan.processor.hold_ticks != @processor.hold_ticks)
  claim if fails { self == old self }
  claim if succeeds {
    result == @last_request == old @last_request + 1
      and @now == now
      and @pending is some(pending)
      and pending.governor.tasks() == plan.tasks
      and pending.governor.speeds == plan.speeds()
      and pending.governor.stall_ticks == plan.new_governor().stall_ticks
  }

  // The tasks that the plan lacks are told to leave, and nothing else changes yet.
  claim @governor == old @governor and @speed == old @speed and @stall_end == old @stall_end
  claim @running == old @running and @plan_number == old @plan_number
  claim @processor == old @processor
  claim @hold_end == old @hold_end and @is_slowdown_put_off == old @is_slowdown_put_off
  claim if succeeds {
    every task, before in old @progress {
      stays = before.leaves_at is not none or has_id(plan.tasks, @governor.accounts[task].task.id)
      @progress[task] == if stays { before } else { Progress { ..before, leaves_at: now } }
    }
  }

  if not @processor.is_compatible_with(plan.processor) { fail DifferentProcessor {} }
  @now = now

  var origins = List<Size?>.filled(plan.tasks.size, none)
  positions = plan.positions_by_id()
  for task, account in @governor.accounts {
    invariant has_only(@releases, @progress.size)
    invariant @is_leaving_job_unreleased == @progress.any(progress => progress.is_leaving())
    invariant every at, progress in @progress {
      before = (old @progress)[at]
      stays = at >= task
        or before.leaves_at is not none
        or has_id(plan.tasks, @governor.accounts[at].task.id)
      progress == (if stays { before } else { Progress { ..before, leaves_at: now } })
        and @releases.time_of(at) == progress.next_release()
    }

    invariant every position, origin in origins {
      id = plan.tasks[position].id
      (if origin is some(at) { at < task and (old self).continues_as(at, id) })
        and every at in 0..task {
          if (old self).continues_as(at, id) { origin == at }
        }
    }

    edit progress = @progress[task]
    if progress.leaves_at is not none { continue }
    if account.task.id is some(id) and positions.get(id) is some(position) {
      prove every at in 0..task { @governor.accounts[at].task.id != id } by {
        prove @governor.tasks()[at].id != @governor.tasks()[task].id
      }

      origins[position] = task
      continue
    }

    // A job whose time has come is still released, though `next` hasn't seen it yet.
    progress.leaves_at = now
    if progress.next_beat() > now {
      @releases.set(task, no_time)
    } else {
      @is_leaving_job_unreleased = true
    }
  }

  @pending = PendingPlan.new(plan, origins)
  @last_request += 1
  @last_request
}

// Whether a request has been accepted, and its plan isn't yet in force.
pub fn Scheduler.is_pending(self) -> Bool { @pending is not none }

// Whether this tick is clear, and the switch's stall would delay no release that can't afford it.
// A task that has left has no next release, so this needn't look at each task.
fn Scheduler.should_switch(self) -> Bool {
  proved require @now >= @stall_end
  claim result == @may_switch_at(@now)

  if @pending is some(pending)
      and @deadlines.earliest().time == no_time
      and not @is_leaving_job_unreleased {
    has_room = pending.governor.can_afford_stalls(@processor)
    has_stall = pending.governor.steady_speed() != @speed
    gap = if has_stall and not has_room { @processor.stall_ticks } else { 0 }
    @now + gap <= @releases.earliest().time
  } else {
    false
  }
}

// Puts the pending plan in force, at its steady speed.
fn Scheduler.switch_plans(edit self) {
  proved require @running is none and @may_switch_at(@now)
  claim @now == old @now and @processor == old @processor and @running is none
  claim @plan_number == @last_request == old @last_request and @has_taken_over_from(old self)
  claim @speed == @governor.steady_speed() and @governor.reserves_only_allowances()
  claim @stall_end
    == if @speed == old @speed { old @stall_end } else { @now + @processor.stall_ticks }
  claim @hold_end
    == if @speed == old @speed { old @hold_end } else { @stall_end + @processor.hold_ticks }
  claim every progress in @progress {
    progress.released == 0 and progress.offset >= max(@now, @stall_end - @governor.stall_ticks)
  }

  pending = @pending.take() else panic("a request is pending")
  steady = pending.governor.steady_speed()
  if steady != @speed {
    @speed = steady
    (@stall_end, @hold_end) = stall_and_hold_ends(@processor, @now)
  }

  PendingPlan { governor, progress, releases, deadlines, origins } = take pending
  earlier = replace(edit @progress, progress)
  (@governor, @releases, @deadlines) = (governor, releases, deadlines)
  @plan_number = @last_request
  set_first_jobs(edit @progress, edit @releases, origins, earlier, max(@now, @stall_end))
}

// Carries each continuing task's beat over, and counts each joining task's offset from `start`.
fn set_first_jobs(
  edit tasks: List<Progress>,
  edit releases: Tournament,
  origins: [Size?],
  earlier: [Progress],
  start: Int,
) {
  proved require origins.size == tasks.size and has_only(releases, tasks.size)
  claim tasks.size == (old tasks).size and has_only(releases, tasks.size)
  claim every task, progress in tasks {
    progress.is_first_of((old tasks)[task], origins[task], earlier, start)
      and releases.time_of(task) == progress.offset
  }

  for task, origin in origins {
    edit progress = tasks[task]
    if origin is some(at) {
      progress.offset = earlier[at].next_beat()
      progress.first_job = earlier[at].first_job + earlier[at].finished
    } else {
      progress.offset += start
    }

    releases.set(task, progress.offset)
  }
}

// These are the terms that claims use.

internal spec fn Scheduler.has_plans_of(self, before: Scheduler) -> Bool {
  @plan_number == before.plan_number
    and @last_request == before.last_request
    and @pending == before.pending
}

// Whether a request is pending, this tick is clear, and there's a gap if the switch needs one.
spec fn Scheduler.may_switch_at(self, now: Int) -> Bool {
  @pending is not none
    and @is_clear_at(now)
    and (@needs_no_gap()
      or every progress in @progress { now + @processor.stall_ticks <= progress.next_release() })
}

// Whether no stall is going on, every job from before this tick or already released has finished,
// and no leaving task has a job to release.
spec fn Scheduler.is_clear_at(self, now: Int) -> Bool {
  @stall_end <= now and every progress in @progress {
    not progress.has_job()
      and if progress.leaves_at is none { now <= progress.beat() } else { progress.has_left() }
  }
}

// Whether a request is pending whose switch would take no time, or whose plan has room for stalls.
spec fn Scheduler.needs_no_gap(self) -> Bool {
  @pending is some(pending)
    and (pending.governor.steady_speed() == @speed
      or @processor.stall_ticks == 0
      or pending.governor.has_room_for_stalls(@processor))
}

internal spec fn Scheduler.has_switched_from(self, before: Scheduler) -> Bool {
  @plan_number != before.plan_number
}

// Whether it has switched plans since then, and changed to the new steady speed.
internal spec fn Scheduler.stalls_to_switch_from(self, before: Scheduler) -> Bool {
  @has_switched_from(before) and @speed != before.speed and @speed == @governor.steady_speed()
}

// Whether the plan that was pending is in force, and each task's first job is where it should be.
internal spec fn Scheduler.has_taken_over_from(self, before: Scheduler) -> Bool {
  before.pending is some(pending)
    and @governor.has_terms_of(pending.governor)
    and (@stalls_to_switch_from(before) or before.speed == @governor.steady_speed())
    and every task, progress in @progress {
      declared = @governor.accounts[task].task
      start = if @stalls_to_switch_from(before) { @stall_end } else { @now }
      before.leads_to(progress, declared, start)
    }
}

// A task that continues goes on from its last deadline, and one that joins starts from job 0.
spec fn Scheduler.leads_to(self, progress: Progress, declared: Task, start: Int) -> Bool {
  (every task, earlier in @progress {
    if @continues_as(task, declared.id) {
      progress.offset == earlier.beat() and progress.first_job == earlier.job_number()
    }
  })
    and ((any task in 0..@progress.size { @continues_as(task, declared.id) })
      or (progress.offset == start + declared.offset and progress.first_job == 0))
}

spec fn Scheduler.continues_as(self, task: Int, id: Int?) -> Bool {
  id is not none
    and @governor.accounts.get(task)?.task.id == id
    and @progress.get(task) is some(progress)
    and progress.leaves_at is none
}

spec fn has_id(tasks: [Task], id: Int?) -> Bool {
  id is not none and tasks.any(task => task.id == id)
}

spec fn Progress.is_first_of(
  self,
  fresh: Progress,
  origin: Size?,
  earlier: [Progress],
  start: Int,
) -> Bool {
  self == Progress { ..fresh, offset: @offset, first_job: @first_job }
    and if origin is some(at) {
      at < earlier.size and @offset == earlier[at].beat() and @first_job == earlier[at].job_number()
    } else {
      @offset == start + fresh.offset and @first_job == fresh.first_job
    }
}
