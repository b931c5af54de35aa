// Runs a worked example, and describes what happened.

import slowdown { Cycles, Job, Plan, Processor, Request, Run, Span, Task }

pub fn task(id: Int?, period: Int, cycles: Int, offset: Int = 0) -> Task {
  Task { period, cycles, offset, id }
}

// Starts with these tasks, and requests each of the other sets at its tick. A job needs all its
// cycles, unless `needs` has its task's id.
pub fn run_from(
  processor: Processor,
  tasks: [Task],
  requested: [(Int, List<Task>)] = [],
  needs: [(Int, Cycles)] = [],
  duration: Int = 3000,
) -> Run {
  plan = Plan.admit(processor, tasks)
  requests = requested.map(((tick, others)) => at(tick, processor, others))
  plans = [plan] + requests.map(request => request.plan)
  run_both_ways(plan, requests, duration, job => {
    needs.first_where(need => need.0 == job.id)?.1 else plans[job.plan].tasks[job.task].cycles
  })
}

pub fn at(tick: Int, processor: Processor, tasks: [Task]) -> Request {
  Request { tick, plan: Plan.admit(processor, tasks) }
}

// Runs both kinds of simulation, and expects them to agree.
pub fn run_both_ways(
  plan: Plan,
  requests: [Request],
  duration: Int,
  cycles_of: fn(Job) -> Cycles,
) -> Run {
  result = slowdown.run_with_requests(plan, requests, duration, cycles_of)
  outcome = slowdown.simulate_with_requests(plan, requests, duration, cycles_of, _ => {})
  expect outcome.summary == result.summary and outcome.switch_ticks == result.switch_ticks
  result
}

// Returns the run's energy, and that of full speed.
pub fn energies(result: Run) -> (i128, i128) {
  (result.summary.energy, result.summary.full_speed_energy)
}

// Returns the timeline, with the speed that each job ran at.
pub fn speed_rows(result: Run) -> List<Text> {
  rows(result, (job, span) => "{task_name(job)} at {span.speed.rate}")
}

// Returns the timeline, with each job's number and plan.
pub fn job_rows(result: Run) -> List<Text> {
  rows(result, (job, _) => "{task_name(job)}, job {job.number}, plan {job.plan}")
}

// Sleep is left out.
fn rows(result: Run, describe: fn(Job, Span) -> Text) -> List<Text> {
  result.timeline.filter_map(span => match span.action {
    :run(job) => "{span.start}-{span.end}: {describe(job, span)}"
    :stall => "{span.start}-{span.end}: stall to {span.speed.rate}"
    :sleep => none
  })
}

// A task with no id goes by its position.
fn task_name(job: Job) -> Text { job.id.map(id => "task {id}") else "tasks[{job.task}]" }
