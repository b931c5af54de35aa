// What a simulation tells its caller: the spans of its timeline, and a summary.
//
// Like task.stet, this is a part so that an importer's saved types keep their module.

part of device

// What the processor did from `start` up to `end`. It's never empty.
pub data Span {
  start: Tick,
  end: Tick,
  action: Action,
  speed: Speed,    // In a stall, this is the new speed.
  cycles: Cycles,  // How many the job executed, which is 0 for a stall or a sleep.
}

pub data Summary {
  finished_jobs: Int = 0,
  overruns: Int = 0,  // Jobs that started, and needed more than their task declared.
  missed_deadlines: Int = 0,
  speed_changes: Int = 0,
  energy: i128 = 0,
  full_speed_energy: i128 = 0,  // For the same cycles at full speed, and sleep for the other ticks.
}

// These are the terms that claims use.

// The speed is one of some plan's, and a job's is one of its own plan's. Only a job that has been
// released executes cycles, and no more than the speed supplies.
pub spec fn Span.is_possible(self, plan: Plan, requests: [Request]) -> Bool {
  opaque

  if @action is :run(job) {
    plan_numbered(plan, requests, job.plan).speeds().has(@speed)
      and is_released_by(plan, requests, job, @start)
      and @cycles <= (@end - @start) * @speed.rate
  } else {
    @cycles == 0 and some_plan_has(@speed, plan, requests)
  }
}

// It has the scheduler's speed, and is a stall for just as long as the scheduler is stalled.
spec fn Span.is_true_to(self, scheduler: Scheduler) -> Bool {
  opaque

  @speed == scheduler.speed
    and if @start < scheduler.stall_end {
      @action is :stall and @end <= scheduler.stall_end
    } else {
      @action is not :stall
    }
}

pub spec fn Span.is_on_time(self) -> Bool {
  opaque

  if @action is :run(job) { @end <= job.deadline } else { true }
}

pub spec fn Span.energy(self, processor: Processor) -> Int {
  opaque

  match @action {
    :run(_) => (@end - @start) * @speed.power
    :stall => (@end - @start) * processor.stall_power
    :sleep => (@end - @start) * processor.sleep_power
  }
}

pub spec fn cycles_for(job: Job, span: Span?) -> Int {
  if span is some(each) and each.action == :run(job) { each.cycles } else { 0 }
}

spec fn some_plan_has(speed: Speed, plan: Plan, requests: [Request]) -> Bool {
  opaque

  plan.speeds().has(speed) or requests.any(request => request.plan.speeds().has(speed))
}

spec fn is_released_by(plan: Plan, requests: [Request], job: Job, tick: Int) -> Bool {
  opaque

  job.plan <= requests.size
    and (job.plan > 0 or is_job_of(plan, job))
    and plan_numbered(plan, requests, job.plan).tasks.get(job.task) is some(task)
    and job.id == task.id
    and job.deadline - task.period <= tick
}

// Whether one of the first plan's tasks releases this job, with this deadline, unless it has left.
pub spec fn is_job_of(plan: Plan, job: Job) -> Bool {
  plan.tasks.get(job.task) is some(task)
    and job.plan == 0
    and job.id == task.id
    and job.number >= 0
    and job.deadline == task.offset + (job.number + 1) * task.period
}
