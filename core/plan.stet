// Decides whether a set of tasks can meet every deadline, and which speeds it may use.

import ./governor {
  Governor, Scale, Task, busy_ticks, declared_ticks, fits_at, has_room_at, repeats_in, scale_for,
}
import ./processor { Processor, Speed, is_slowest_first, top_rate }

part proofs/plan

// A set of tasks that has been admitted to a processor.
pub type Plan {
  pub readonly processor: Processor,
  pub readonly tasks: List<Task>,
  governor: Governor,
}
  // What's reserved is for these tasks, and only a steady plan may lack room for stalls.
  claim @governor.tasks() == @tasks and @governor.reserves_only_allowances()
  claim @governor.speeds.size == 1 or @governor.has_room_for_stalls(@processor)
  claim has_distinct_ids(@tasks)

  // No deadline is kept by a speed that the processor lacks.
  claim every speed in @governor.speeds { @processor.speeds.has(speed) }

pub data Overloaded {
  load: F64,  // The share of the processor's time that the tasks would need at full speed.
}

Overloaded is Shown {
  fn text(self) -> Text {
    // This goes by the figure that would be shown, since that's rounded.
    percent = (@load * 100.0).to_fixed(2)
    if percent.to_float() is some(shown) and shown <= 100.0 {
      return "the tasks are just over the limit at full speed, or too close to it to be sure"
    }

    "the tasks need more time than there is at full speed: {percent}% of it"
  }
}

pub data DuplicateId { id: Int }

DuplicateId is Shown {
  fn text(self) -> Text { "two tasks have the id {@id}" }
}

// Admits the tasks if no two share an id, and they fit at full speed. They never run faster than
// their steady speed, which is the slowest that they fit in. They stay there if it has no room
// for stalls, or if making room would keep every job that fast.
pub fn Plan.admit(processor: Processor, tasks: [Task]) -> Plan fails Overloaded | DuplicateId {
  spec scale = scale_for(tasks)

  claim if has_distinct_ids(tasks) and fits_at(tasks, processor.full_speed().rate) { succeeds }
  claim (fails DuplicateId) == not has_distinct_ids(tasks)
  claim if succeeds { result.processor == processor and result.tasks == tasks }
  claim if succeeds { result.governor.tasks() == tasks }
  claim if succeeds {
    every speed in result.governor.speeds { is_kept(processor, tasks, speed, scale) }
  }

  // A plan that changes speed may use every one up to its fastest that isn't skipped.
  claim if succeeds {
    result.governor.speeds.size == 1 or every speed in processor.speeds {
      result.governor.speeds.has(speed)
        == (is_kept(processor, tasks, speed, scale)
          and speed.rate <= top_rate(result.governor.speeds))
    }
  }

  // Even a steady plan keeps room for stalls if its allowances fit, so that a switch needs no gap.
  claim if succeeds and has_room_at(tasks, top_rate(result.speeds()), processor.stall_ticks) {
    result.governor.has_room_for_stalls(processor)
  }

  // A plan has nothing faster than a speed that isn't skipped and that the tasks fit in.
  claim if succeeds {
    every speed in processor.speeds {
      if is_kept(processor, tasks, speed, scale) and fits_at(tasks, speed.rate) {
        every allowed in result.governor.speeds { allowed.rate <= speed.rate }
      }
    }
  }

  // Whatever an allowed speed does in some time, a faster one can't do for less by then sleeping.
  claim if succeeds {
    every speed in result.governor.speeds {
      every fast in processor.speeds {
        if fast.rate > speed.rate {
          speed.power * fast.rate
            < fast.power * speed.rate + processor.sleep_power * (fast.rate - speed.rate)
        }
      }
    }
  }

  // Nor can the declared jobs be done for as little at a faster useful speed, last ticks included.
  claim if succeeds and tasks.size > 0 {
    every span: Scale {
      every speed in result.governor.speeds {
        every fast in processor.speeds {
          if repeats_in(tasks, span) and processor.is_useful(fast) and fast.rate > speed.rate {
            declared_energy(processor, tasks, speed, span)
              < declared_energy(processor, tasks, fast, span)
          }
        }
      }
    }
  }

  if repeated_id(tasks) is some(id) { fail DuplicateId { id } }
  at_full_speed = Governor.without_room(processor.full_speed(), tasks)
    else fail Overloaded { load: load(processor, tasks) }
  speeds = kept_speeds(processor, tasks, scale_for(tasks))
  prove every span: Scale {
    every speed in speeds {
      if repeats_in(tasks, span) { is_kept(processor, tasks, speed, span) }
    }
  } by {
    is_kept_over_any_span(processor, tasks, speed, scale, span)
  }

  without_room = slowest_steady(speeds[..speeds.size - 1], tasks) else at_full_speed
  steady = without_room.steady_speed()

  // A plan reclaims if it can. Otherwise it's steady, and never stalls by itself. It still keeps
  // room if that fits, so that a switch to it needs no gap.
  governor = reclaiming(processor, up_to(speeds, steady), tasks)
    else Governor.with_room(processor, [steady], tasks)
    else without_room

  // Stating this spares each importer a long search.
  prove every speed in governor.speeds { speeds.has(speed) and speed.rate <= steady.rate }
  Plan { processor, tasks, governor }
}

// Returns the first id that an earlier task has too.
fn repeated_id(tasks: [Task]) -> Int? {
  claim (result is none) == has_distinct_ids(tasks)

  var seen = Set<Int>()
  for at, task in tasks {
    invariant has_distinct_ids(tasks[..at])
    invariant every id: Int {
      seen.has(id) == any earlier in 0..at { tasks[earlier].id == id }
    }

    id = task.id else continue
    if seen.has(id) { return id }
    seen.add(id)
  }

  none
}

// Returns the useful speeds at which the declared jobs cost less than at every faster one, slowest
// first. The tasks have to fit at full speed, or their cost could overflow.
fn kept_speeds(processor: Processor, tasks: [Task], scale: Scale) -> List<Speed> {
  claim result.size > 0 and result[result.size - 1] == processor.full_speed()
  claim is_slowest_first(result) and every speed in result { processor.speeds.has(speed) }
  claim every speed in processor.speeds {
    result.has(speed) == is_kept(processor, tasks, speed, scale)
  }

  useful = processor.useful_speeds()
  if tasks.is_empty() { return useful }

  var kept = List<Speed>(), cheapest: i128? = none
  for at, speed in reverse useful {
    invariant is_slowest_first(kept) and every each in kept { useful[at..].has(each) }
    invariant every each in useful[at..] {
      kept.has(each) == is_kept(processor, tasks, each, scale)
    }

    invariant (cheapest is none) == (at == useful.size)
    invariant if cheapest is some(least) {
      kept.last() == useful.last()
        and least == declared_energy(processor, tasks, kept[0], scale)
        and every each in useful[at..] { least <= declared_energy(processor, tasks, each, scale) }
    }

    energy = energy_at(processor, tasks, speed, scale)
    if cheapest is some(least) and energy >= least { continue }
    kept.insert(0, speed)
    cheapest = energy
  }

  kept
}

// Returns the energy of `scale` ticks in which every job runs in full at this speed.
fn energy_at(processor: Processor, tasks: [Task], speed: Speed, scale: Scale) -> i128 {
  claim result == declared_energy(processor, tasks, speed, scale)

  declared_ticks(tasks, speed.rate, scale) * (speed.power - processor.sleep_power)
    + i128(scale) * processor.sleep_power
}

// Returns a governor whose only speed is the slowest one that the tasks fit in.
fn slowest_steady(speeds: [Speed], tasks: [Task]) -> Governor? {
  proved require is_slowest_first(speeds)
  claim if result is some(governor) {
    governor.speeds.size == 1 and speeds.has(governor.speeds[0]) and governor.tasks() == tasks
  }

  claim if result is some(governor) {
    governor.stall_ticks == 0 and governor.reserves_only_allowances()
  }

  claim every speed in speeds {
    if fits_at(tasks, speed.rate) {
      result is some(governor) and governor.speeds[0].rate <= speed.rate
    }
  }

  for speed in speeds {
    if Governor.without_room(speed, tasks) is some(governor) { return governor }
  }

  none
}

// Returns a governor that chooses among these speeds, or none if the last has no room for stalls,
// or the allowances would keep every job that fast.
fn reclaiming(processor: Processor, speeds: [Speed], tasks: [Task]) -> Governor? {
  proved require speeds.size > 0 and is_slowest_first(speeds)
  claim if result is some(governor) {
    governor.speeds == speeds
      and governor.tasks() == tasks
      and governor.reserves_only_allowances()
      and governor.has_room_for_stalls(processor)
  }

  governor = try Governor.with_room(processor, speeds, tasks)
  if governor.slowest_after_release().rate < governor.steady_speed().rate { governor } else { none }
}

// Returns the speeds that are no faster than one of them.
fn up_to(speeds: [Speed], top: Speed) -> List<Speed> {
  proved require is_slowest_first(speeds) and speeds.has(top)
  claim is_slowest_first(result) and top_rate(result) == top.rate
  claim every speed: Speed {
    result.has(speed) == (speeds.has(speed) and speed.rate <= top.rate)
  }

  speeds.filter(speed => speed.rate <= top.rate)
}

// This is only for the message. The decision is made in integers.
fn load(processor: Processor, tasks: [Task]) -> F64 {
  rate = processor.full_speed().rate
  var total = 0.0
  for task in tasks { total += F64(task.cycles.ceil_div(rate)) / F64(task.period) }
  total
}

// Returns the speeds that the plan chooses among, slowest first. The last is its steady speed.
pub fn Plan.speeds(self) -> [Speed] {
  claim every speed in result { @processor.speeds.has(speed) }

  @governor.speeds
}

// Whether the plan never changes speed, and so never reclaims a cycle.
pub fn Plan.is_steady(self) -> Bool { @speeds().size == 1 }

// Returns a governor for a schedule that's about to start.
internal fn Plan.new_governor(self) -> Governor { @governor }

// Returns where in `tasks` each id is.
internal fn Plan.positions_by_id(self) -> Map<Int, Size> {
  claim every id, position in result { position < @tasks.size and @tasks[position].id == id }
  claim every position, task in @tasks {
    if task.id is some(id) { result.get(id) == position }
  }

  var positions = Map<Int, Size>()
  for position, task in @tasks {
    if task.id is some(id) { positions[id] = position }
  }

  positions
}

// These are the terms that claims use.

pub spec fn has_distinct_ids(tasks: [Task]) -> Bool {
  opaque

  every later in 0..tasks.size {
    every earlier in 0..later {
      tasks[later].id is none or tasks[earlier].id != tasks[later].id
    }
  }
}

// Whether a speed isn't skipped. To lose to a faster one that's skipped for its jobs' cost is also
// to lose to one that isn't, so this can compare it with every useful one.
spec fn is_kept(processor: Processor, tasks: [Task], speed: Speed, span: Scale) -> Bool {
  processor.is_useful(speed) and every fast in processor.speeds {
    if tasks.size > 0 and processor.is_useful(fast) and fast.rate > speed.rate {
      declared_energy(processor, tasks, speed, span) < declared_energy(processor, tasks, fast, span)
    }
  }
}

// The energy of running every job in full at this speed, and sleeping for the rest of a span that
// all the periods divide.
spec fn declared_energy(processor: Processor, tasks: [Task], speed: Speed, span: Scale) -> Int {
  opaque

  busy = busy_ticks(tasks, speed.rate, span)
  busy * speed.power + (span - busy) * processor.sleep_power
}
