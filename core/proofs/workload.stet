// The arithmetic behind the claims of workload.stet and `Governor.new`.

part of governor

proof fn longer_periods_have_room(scale: Scale, shortest: Period, period: Period, cycles: Int) {
  require shortest <= period, cycles >= 0
  claim cycles * scale.ceil_div(shortest) * period >= cycles * scale
}

// Tasks that fit over one span fit over any other, and so do the first few of them.
proof fn first_tasks_fit(tasks: [Task], rate: Rate, scale: Scale, count: Int) {
  require fits_at(tasks, rate), repeats_in(tasks, scale), 0 <= count <= tasks.size
  claim busy_ticks(tasks[..count], rate, scale) <= scale

  prove every span: Scale {
    if repeats_in(tasks, span) and busy_ticks(tasks, rate, span) <= span {
      busy_ticks(tasks, rate, scale) <= scale
    }
  } by {
    load_is_the_same(tasks, rate, span, scale)
  }
}

// Tasks that fit with their allowances over one span do so over any other.
proof fn has_room_over(
  tasks: [Task],
  rate: Rate,
  stall_ticks: StallTicks,
  scale: Scale,
  shortest: Period,
) {
  require has_room_at(tasks, rate, stall_ticks), repeats_in(tasks, scale)
  require tasks.is_empty() or tasks.any(task => task.period == shortest)

  spec allowance = (2 * stall_ticks + 1) * rate - 1
  spec stalls = max(tasks.size - 1, 0) * stall_ticks * rate
  spec standing = stalls * scale.ceil_div(shortest)
  claim 0 <= cycles_over(tasks, allowance, scale) <= rate * scale - standing

  if not tasks.is_empty() {
    prove every span: Scale {
      if repeats_in(tasks, span)
          and cycles_over(tasks, allowance, span) + stalls * span.ceil_div(shortest)
            <= rate * span {
        cycles_over(tasks, allowance, scale) + standing <= rate * scale
      }
    } by {
      cycles_are_in_proportion(tasks, allowance, span, scale)
      jobs_are_in_proportion(shortest, span, scale, stalls)
      share_is_the_same(
        cycles_over(tasks, allowance, span) + stalls * span.ceil_div(shortest),
        cycles_over(tasks, allowance, scale) + standing,
        rate,
        span,
        scale,
      )
    }
  }
}

proof fn one_more_task(
  tasks: [Task],
  allowance: Int,
  scale: Scale,
  at: Int,
  budget: Int,
  weight: Int,
) {
  require allowance >= 0, 0 <= at < tasks.size
  require budget == tasks[at].cycles + allowance, weight == scale.ceil_div(tasks[at].period)

  spec cycles = cycles_over(tasks[..at + 1], allowance, scale)
  claim cycles <= cycles_over(tasks, allowance, scale)
  claim cycles == cycles_over(tasks[..at], allowance, scale) + budget * weight
}

proof fn share_is_the_same(over_span: Int, over_scale: Int, rate: Rate, span: Scale, scale: Scale) {
  require over_span * scale == over_scale * span, over_span <= rate * span
  claim over_scale <= rate * scale
}

proof fn cycles_are_in_proportion(tasks: [Task], allowance: Int, span: Scale, scale: Scale) {
  require repeats_in(tasks, span), repeats_in(tasks, scale)
  claim cycles_over(tasks, allowance, span) * scale == cycles_over(tasks, allowance, scale) * span
  decreases tasks.size

  if tasks.last() is some(task) {
    cycles_are_in_proportion(tasks[..tasks.size - 1], allowance, span, scale)
    jobs_are_in_proportion(task.period, span, scale, task.cycles + allowance)
  }
}

proof fn steady_task_demand(tasks: [Task], rate: Rate, scale: Scale, at: Int) {
  require 0 <= at < tasks.size, repeats_in(tasks, scale)

  spec task = tasks[at]
  claim rate * busy_ticks(tasks[..at + 1], rate, scale)
    == rate * busy_ticks(tasks[..at], rate, scale)
      + task.cycles.round_up(rate) * scale.ceil_div(task.period)

  prove task.cycles.round_up(rate) == task.cycles.ceil_div(rate) * rate
}

pub proof fn load_is_the_same(tasks: [Task], rate: Rate, span: Scale, scale: Scale) {
  require repeats_in(tasks, span), repeats_in(tasks, scale)
  claim busy_ticks(tasks, rate, span) * scale == busy_ticks(tasks, rate, scale) * span
  decreases tasks.size

  if tasks.last() is some(task) {
    load_is_the_same(tasks[..tasks.size - 1], rate, span, scale)
    jobs_are_in_proportion(task.period, span, scale, task.cycles.ceil_div(rate))
  }
}

proof fn jobs_are_in_proportion(period: Period, span: Scale, scale: Scale, ticks: Int) {
  require span % period == 0, scale % period == 0
  claim ticks * span.ceil_div(period) * scale == ticks * scale.ceil_div(period) * span

  prove span.ceil_div(period) * period == span and scale.ceil_div(period) * period == scale
}

proof fn is_least_common_multiple(a: Scale, b: Period, multiple: Int) {
  require multiple == a * (b / b.gcd(a))
  claim multiple > 0 and multiple % a == 0 and multiple % b == 0
  claim every span: Scale {
    if span % a == 0 and span % b == 0 { span % multiple == 0 and multiple <= span }
  }

  divisor = b.gcd(a)
  prove every span: Scale {
    if span % a == 0 and span % b == 0 { span % multiple == 0 }
  } by {
    divides_common_multiples(a, b, divisor, span)
  }
}

proof fn divides_common_multiples(a: Scale, b: Period, divisor: Int, span: Scale) {
  require divisor == b.gcd(a), span % a == 0, span % b == 0
  claim span % (a * (b / divisor)) == 0

  (common, x, y) = euclid(a, b)
  times = span / b * x + span / a * y

  // Since common is a * x + b * y, and both a and b divide the span.
  prove span * common == a * b * times
  division_is_unique(span, a * (b / divisor), times * (divisor / common), 0)
}

// Returns a divisor of both numbers, and how many of each add up to it.
spec fn euclid(a: Int, b: Int) -> (Int, Int, Int) {
  require a > 0, b >= 0
  claim 0 < result.0 <= max(a, b) and a % result.0 == 0 and b % result.0 == 0
  claim result.0 == a * result.1 + b * result.2
  decreases b

  if b == 0 { return (a, 1, 0) }
  (common, x, y) = euclid(b, a % b)
  division_is_unique(a, common, a / b * (b / common) + a % b / common, 0)
  (common, y, x - a / b * y)
}
