// The requests that a simulation makes, and the check that it can make them all.

import ./plan { Plan }
import ./processor { Tick }
import ./scheduler { DifferentProcessor }

// Asks for a plan, before that tick's decisions.
pub data Request { tick: Tick, plan: Plan }

// Each case has the request's number. The first in the list is number 1.
pub type BadRequest = out_of_order(Size) | different_processor(Size)

BadRequest is Shown {
  fn text(self) -> Text {
    match self {
      :out_of_order(number) => "request {number} isn't later than the one before it"
      :different_processor(number) => "request {number} is refused: {DifferentProcessor {}}"
    }
  }
}

// Fails unless the ticks rise strictly, and a scheduler for this plan would accept every request.
pub fn check_requests(plan: Plan, requests: [Request]) fails BadRequest {
  claim succeeds == every at, request in requests {
    (at == 0 or requests[at - 1].tick < request.tick)
      and plan.processor.is_compatible_with(request.plan.processor)
  }

  for at, request in requests {
    if at > 0 and request.tick <= requests[at - 1].tick { fail :out_of_order(at + 1) }
    if not plan.processor.is_compatible_with(request.plan.processor) {
      fail :different_processor(at + 1)
    }
  }
}

// The first plan is number 0.
pub spec fn plan_numbered(first: Plan, requests: [Request], number: Int) -> Plan {
  if 1 <= number <= requests.size { requests[number - 1].plan } else { first }
}
