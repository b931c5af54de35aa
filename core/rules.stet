// The rules that `Scheduler.next` claims to follow, in the order that it lists them. In each, self
// is the scheduler after the call, `before` is what it was, and `step` is the answer.

part of scheduler

// These are the rules for speeds.

// But for a switch, it only changes to the speed that the demand calls for.
spec fn Scheduler.changes_only_for_demand(self, before: Scheduler) -> Bool {
  @speed == before.speed or @speed == @governor.speed() or @stalls_to_switch_from(before)
}

// It never slows down at a loss, if the waiting jobs need what they declared.
spec fn Scheduler.slows_only_if_it_pays(self, before: Scheduler) -> Bool {
  if @slows_by_choice_from(before) {
    @processor.is_cheaper_slowed(declared_by_waiting(@progress), before.speed, @speed)
  }
}

// Asking again changes neither what's reserved, nor a speed that has been settled on.
spec fn Scheduler.changes_nothing_without_news(self, before: Scheduler) -> Bool {
  if @now < before.stall_end or before.progress.all(progress => @now < progress.next_release()) {
    @has_switched_from(before)
      or (@governor == before.governor
        and (not before.is_settled() or (@speed == before.speed and @is_settled())))
  }
}

// Whether it has lowered the speed, and not for a switch.
spec fn Scheduler.slows_by_choice_from(self, before: Scheduler) -> Bool {
  @speed.rate < before.speed.rate and not @stalls_to_switch_from(before)
}

// These are the rules for stalls.

// Each change of speed is a stall of the declared length, and nothing else moves a stall's end.
spec fn Scheduler.stalls_for_each_change(self, before: Scheduler, step: Step) -> Bool {
  if @speed == before.speed {
    @stall_end == before.stall_end
  } else {
    step.action is :stall and step.until == @now + @processor.stall_ticks
  }
}

// A stall lasts to the end that was announced, however early you ask, and has no other cause.
spec fn Scheduler.stalls_to_the_end(self, before: Scheduler, step: Step) -> Bool {
  (step.action is :stall) == (@now < before.stall_end or @speed != before.speed)
    and (if step.action is :stall { step.until == @stall_end })
    and if @now < before.stall_end { @speed == before.speed }
}

// These are the rules for holds.

// Each change of speed starts a hold, and nothing else moves its end.
spec fn Scheduler.holds_each_new_speed(self, before: Scheduler, step: Step) -> Bool {
  @hold_end
    == if @speed == before.speed { before.hold_end } else { step.until + @processor.hold_ticks }
}

// But for a switch, the rate only changes during a hold if it no longer covers the demand.
spec fn Scheduler.breaks_a_hold_only_to_rise(self, before: Scheduler) -> Bool {
  if @now < before.hold_end and not @stalls_to_switch_from(before) {
    @speed.rate == before.speed.rate or not @governor.is_covered_by(before.speed)
  }
}

// No slowdown starts a hold that a release could cut short.
spec fn Scheduler.slows_only_for_a_whole_hold(self, before: Scheduler) -> Bool {
  if @slows_by_choice_from(before) {
    @processor.hold_ticks == 0
      or every progress in @progress { @hold_end <= progress.next_release() }
  }
}

// A slowdown is only put off during a hold or just before a release, and only stays so until the
// next release.
spec fn Scheduler.puts_off_only_for_a_hold(self, before: Scheduler) -> Bool {
  if @now >= before.hold_end and @is_slowdown_put_off and not @has_release_in_new_hold() {
    before.is_slowdown_put_off
      and if @has_switched_from(before) {
        @progress.all(progress => progress.released == 0)
      } else {
        every progress in before.progress { @now < progress.next_release() }
      }
  }
}

// These are the rules for releases.

// But for a switch, only a release changes what's reserved, and none is seen during a stall.
spec fn Scheduler.releases_just_what_has_come(self, before: Scheduler) -> Bool {
  @has_switched_from(before) or every task, progress in before.progress {
    if before.stall_end <= @now and progress.next_release() <= @now {
      @has_released(task, before) and @now < @progress[task].next_release()
    } else {
      @is_unchanged(task, before)
    }
  }
}

// Outside a stall no release is overdue, and none falls inside the step.
spec fn Scheduler.ends_by_next_release(self, step: Step) -> Bool {
  if step.action is not :stall {
    every progress in @progress { @now < step.until <= progress.next_release() }
  }
}

// These are the rules for jobs.

// The job is its task's oldest, no other is due sooner, and it runs at a speed that's settled.
spec fn Scheduler.runs_earliest_deadline(self, step: Step) -> Bool {
  if step.action is :run(job) {
    @is_settled()
      and @now >= @stall_end
      and job.task < @progress.size
      and @progress[job.task].has_job()
      and job.deadline == @progress[job.task].deadline()
      and job.number == @progress[job.task].job_number()
      and every progress in @progress { job.deadline <= progress.deadline() }
  }
}

spec fn Scheduler.sleeps_only_with_no_job(self, step: Step) -> Bool {
  if step.action is :sleep {
    every progress in @progress { not progress.has_job() }
  }
}

// These are the rules for switches.

// A request whose switch takes no time, or whose plan has room for it, never waits past a clear
// tick.
spec fn Scheduler.waits_only_for_a_needed_gap(self, before: Scheduler) -> Bool {
  if before.is_clear_at(@now) and before.needs_no_gap() { @has_switched_from(before) }
}

// It only sleeps with a request pending if the stall would delay a continuing task's release.
spec fn Scheduler.sleeps_only_with_no_gap(self, step: Step) -> Bool {
  if step.action is :sleep and @pending is some(pending) {
    pending.governor.steady_speed() != @speed and any progress in @progress {
      progress.leaves_at is none and progress.beat() < @now + @processor.stall_ticks
    }
  }
}

// A switch goes to the plan that was requested last. A task that continues keeps its beat, and its
// job numbers go on. Nothing else changes the plan or the request.
spec fn Scheduler.switches_to_last_request(self, before: Scheduler) -> Bool {
  if @has_switched_from(before) {
    @plan_number == @last_request and @has_taken_over_from(before)
  } else {
    @governor.has_terms_of(before.governor) and @pending == before.pending
  }
}

// The switch's stall only delays a release if the plan has room for that. Until its first one, each
// task has just its allowance.
spec fn Scheduler.starts_each_plan_afresh(self, before: Scheduler) -> Bool {
  if @has_switched_from(before) {
    every task, progress in @progress {
      progress.offset >= max(@now, @stall_end - @governor.stall_ticks)
        and progress.finished == 0
        and progress.released == Int(progress.offset == @now and not @stalls_to_switch_from(before))
        and (progress.has_job() or @governor.reserves_allowance(task))
    }
  }
}
