// Runs a plan on a simulated processor, and reports its speeds and its energy.

import ./device {
  Device, Span, Summary, ask, cycles_for, due_jobs_have_started, is_job_of, is_later,
  is_within_budget, unfinished_job_is_last,
}
import ./governor { Cycles }
import ./plan { Plan }
import ./processor { Processor, Tick }
import ./request { Request }
import ./scheduler { Job }

pub data Run {
  timeline: List<Span>,
  summary: Summary,
  switch_ticks: List<Tick?> = [],  // When each request took effect, or none if it didn't.
}

// A run without its timeline. Importers couldn't print a Summary that had the list.
pub data Outcome { summary: Summary, switch_ticks: List<Tick?> }

// Collects a device's spans into a timeline.
pub fn run<E>(
  plan: Plan,
  requests: [Request],
  duration: Tick,
  cycles_of: fn(Job) -> Cycles fails E,
) -> Run fails E {
  // The spans cover the run with no gap or overlap, and the processor could have done each of them.
  claim if succeeds { covers(result.timeline, duration) }
  claim if succeeds {
    every span in result.timeline { span.is_possible(plan, requests) }
  }

  // If no job needs more than its task declared, none runs past its deadline.
  claim if succeeds {
    (result.summary.overruns == 0) == is_within_budget(plan, requests)
  }

  claim if succeeds and result.summary.overruns == 0 {
    result.summary.missed_deadlines == 0 and every span in result.timeline { span.is_on_time() }
  }

  // Each job's spans add up to exactly the cycles that it needed. The only one that may have fewer
  // is its task's last, and without an overrun, only if the run ended before it was due.
  claim if succeeds {
    every ask(job) returned required {
      executed(result.timeline, job) == required
        or (executed(result.timeline, job) < required
          and is_last_of_its_task(result.timeline, job)
          and (result.summary.overruns > 0 or duration < job.deadline))
    }
  }

  // No job is made up, and if nothing is requested, none is left out.
  claim if succeeds and result.summary.overruns == 0 and requests.is_empty() {
    every job: Job {
      if is_job_of(plan, job) and job.deadline <= duration { ask(job) returned _ }
    }
  }

  claim if succeeds {
    every job: Job { executed(result.timeline, job) == 0 or ask(job) returned _ }
  }

  claim if succeeds {
    result.summary.energy == energy_of(result.timeline, plan.processor)
  }

  var device = Device.new(plan, requests), timeline = List<Span>()
  while device.now < duration {
    // The prover can find these six itself, but only by a long search that each importer repeats.
    invariant device.plan == plan and device.requests == requests
    invariant device.now <= duration and covers(timeline, device.now)
    invariant device.totals.energy == energy_of(timeline, plan.processor)
    invariant (device.totals.overruns == 0) == is_within_budget(plan, requests)
    invariant every span in timeline { span.is_possible(plan, requests) }
    invariant device.totals.overruns > 0 or every span in timeline { span.is_on_time() }

    invariant every job: Job { device.has_started(job) or not has_run(timeline, job) }

    invariant every ask(job) returned required {
      device.has_started(job) and executed(timeline, job) + device.left_of(job) == required
    }

    invariant every job: Job {
      ask(job) returned _
        or (executed(timeline, job) == 0 and (device.is_past(job) or not device.has_started(job)))
    }

    if device.advance(duration, cycles_of) is some(span) { add_span(edit timeline, span) }
  }

  prove every job: Job {
    if requests.is_empty()
        and device.totals.overruns == 0
        and is_job_of(plan, job)
        and job.deadline <= duration {
      device.has_started(job) and not device.is_past(job)
    }
  } by {
    due_jobs_have_started(device, job)
  }

  prove every job: Job {
    if device.left_of(job) != 0 {
      device.left_of(job) > 0
        and is_last_of_its_task(timeline, job)
        and (device.totals.overruns > 0 or duration < job.deadline)
    }
  } by {
    unfinished_job_is_last(device, job)
  }

  Run { timeline, summary: device.summary(), switch_ticks: device.switch_ticks }
}

// Joins the span to the last one, if only a decision came between them.
fn add_span(edit timeline: List<Span>, span: Span) {
  claim if covers(old timeline, span.start) and span.start < span.end { covers(timeline, span.end) }
  claim if span.is_on_time() and (old timeline).all(each => each.is_on_time()) {
    every each in timeline { each.is_on_time() }
  }

  claim every job: Job {
    executed(timeline, job) == executed(old timeline, job) + cycles_for(job, span)
  }

  claim every job: Job {
    has_run(timeline, job) == (has_run(old timeline, job) or span.action == :run(job))
  }

  claim every processor: Processor {
    if covers(old timeline, span.start) {
      energy_of(timeline, processor) == energy_of(old timeline, processor) + span.energy(processor)
    }
  }

  claim every plan: Plan {
    every requests: List<Request> {
      if covers(old timeline, span.start)
          and span.is_possible(plan, requests)
          and (old timeline).all(each => each.is_possible(plan, requests)) {
        every each in timeline { each.is_possible(plan, requests) }
      }
    }
  }

  if edit timeline.last() is some(last)
      and last.action == span.action
      and last.speed == span.speed {
    last.end = span.end
    last.cycles += span.cycles
  } else {
    timeline.push(span)
  }
}

// Passes on a span for each step that takes time.
pub fn simulate<E>(
  plan: Plan,
  requests: [Request],
  duration: Tick,
  cycles_of: fn(Job) -> Cycles fails E,
  visit: fn(Span) fails E,
) -> Outcome fails E {
  claim if succeeds {
    (result.summary.overruns == 0) == is_within_budget(plan, requests)
  }

  claim if succeeds and result.summary.overruns == 0 { result.summary.missed_deadlines == 0 }
  claim before tell(span) {
    span.is_possible(plan, requests) and (span.is_on_time() or not is_within_budget(plan, requests))
  }

  var device = Device.new(plan, requests)
  while device.now < duration {
    invariant (device.totals.overruns == 0) == is_within_budget(plan, requests)

    if device.advance(duration, cycles_of) is some(span) { tell(span, visit) }
  }

  Outcome { summary: device.summary(), switch_ticks: device.switch_ticks }
}

// Like `ask`, this gives a closure's calls a name.
fn tell<E>(span: Span, visit: fn(Span) fails E) fails E { visit(span) }

// These are the terms that claims use.

spec fn covers(timeline: [Span], duration: Int) -> Bool {
  opaque

  (timeline.last()?.end else 0) == duration and every at, span in timeline {
    span.start < span.end and span.start == if at == 0 { 0 } else { timeline[at - 1].end }
  }
}

spec fn executed(timeline: [Span], job: Job) -> Int {
  opaque

  timeline.sum(span => cycles_for(job, span))
}

spec fn is_last_of_its_task(timeline: [Span], job: Job) -> Bool {
  every other: Job {
    if has_run(timeline, other) { not is_later(other, job) }
  }
}

spec fn has_run(timeline: [Span], job: Job) -> Bool {
  opaque

  timeline.any(span => span.action == :run(job))
}

spec fn energy_of(timeline: [Span], processor: Processor) -> Int {
  opaque

  timeline.sum(span => span.energy(processor))
}
