// Drives the real scheduler one tick at a time, and compares ticks with a timeline.

import slowdown { Cycles, Job, Plan, Request, Scheduler, Span, Step }
import ./model { Slot }

// Returns what a device does in each tick from `start` up to `end`, if it asks for a step in each.
pub fn ask_at_every_tick(
  plan: Plan,
  requests: [Request],
  start: Int,
  end: Int,
  cycles_of: fn(Job) -> Cycles,
) -> List<Slot> {
  var scheduler = Scheduler.new(plan), slots = List<Slot>(), executed = Map<Job, Int>(), made = 0
  while start + slots.size < end {
    now = start + slots.size
    if requests.get(made) is some(request) and request.tick == now {
      made = scheduler.request(now, request.plan)
    }

    Step { action, speed, until } = scheduler.next(now)
    expect scheduler.is_pending() == (scheduler.plan_number < made)
    if action is :run(job) {
      required = cycles_of(job)
      edit so_far = executed.get_or_insert(job, 0)
      cycles = min(required - so_far, speed.rate)
      so_far += cycles
      if so_far == required { scheduler.finish(required) }
      if cycles > 0 { slots.push(Slot { action, speed, cycles }) }
    } else if until > now {
      slots.push(Slot { action, speed, cycles: 0 })
    }
  }

  slots
}

pub fn expect_same_ticks(timeline: [Span], slots: [Slot]) {
  var now = 0
  for span in timeline {
    expect span.start == now and span.end > now
    covered = slots[span.start..span.end]
    expect covered.all(slot => slot.action == span.action and slot.speed == span.speed)
    expect covered.sum(slot => slot.cycles) == span.cycles
    now = span.end
  }

  expect now == slots.size
}
