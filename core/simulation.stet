// Runs a plan on a simulated processor, and reports its speeds and its energy.

import ./device { Device, Span, Summary }
import ./governor { Cycles }
import ./plan { Plan }
import ./processor { Tick }
import ./scheduler { Job }

pub data Run { timeline: List<Span>, summary: Summary }

// Collects a device's spans into a timeline.
pub fn run<E>(plan: Plan, duration: Tick, cycles_of: fn(Job) -> Cycles fails E) -> Run fails E {
  var device = Device.new(plan), timeline = List<Span>()
  while device.now < duration {
    if device.advance(duration, cycles_of) is some(span) { add_span(edit timeline, span) }
  }

  Run { timeline, summary: device.summary() }
}

// Joins the span to the last one, if only a decision came between them.
fn add_span(edit timeline: List<Span>, span: Span) {
  if edit timeline.last() is some(last)
      and last.action == span.action
      and last.speed == span.speed {
    last.end = span.end
    last.cycles += span.cycles
  } else {
    timeline.push(span)
  }
}

// Passes on a span for each step that takes time.
pub fn simulate<E>(
  plan: Plan,
  duration: Tick,
  cycles_of: fn(Job) -> Cycles fails E,
  visit: fn(Span) fails E,
) -> Summary fails E {
  var device = Device.new(plan)
  while device.now < duration {
    if device.advance(duration, cycles_of) is some(span) { visit(span) }
  }

  device.summary()
}
