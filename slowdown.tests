// The examples in README.md.

import random
import ./tests/chips { chip, three_speed_chip }

const tasks = [Task { period: 1000, cycles: 50_000 }, Task { period: 3000, cycles: 60_000 }]

test "a run reports its energy against full speed" {
  summary = run(Plan.admit(chip, tasks), 3000, job => tasks[job.task].cycles / 5).summary
  expect summary.energy == 149_480 and summary.full_speed_energy == 173_160
  expect simulate(Plan.admit(chip, tasks), 3000, job => tasks[job.task].cycles / 5, _ => {})
    == summary
}

test "a set can be kept at its steady speed" {
  plan = Plan.admit(chip, tasks)

  steady = plan.speeds()[plan.speeds().size - 1]
  speeds = chip.speeds.filter(speed => speed.rate >= steady.rate)
  steady_plan = Plan.admit(Processor { ..chip, speeds }, tasks)

  expect not plan.is_steady() and steady_plan.speeds() == [steady]
}

test "a new speed can be given time to settle" {
  quiet = Processor { ..chip, hold_ticks: 500 }
  plan = Plan.admit(quiet, tasks)

  // In each 3000 ticks it slows down once, and has to speed up for the next release.
  expect chip.hold_ticks == 0
  expect run(plan, 6000, job => tasks[job.task].cycles / 5).summary.speed_changes == 4
}

// It stalls whenever its speed is set once the clock has started, and is switched off at tick 3000.
type Device {
  job_cycles: Cycles = 40_000,
  clock: Tick = 0,
  rate: Rate = 1,
  stall_end: Tick = 0,
  settings: List<Tick> = [],  // When its speed was set.
  executed: [Int; 2] = [0, 0],
  ends: List<Int> = [],
  presses: List<Tick> = [],  // When the listener presses pause or play.
}

fn Device.is_on(self) -> Bool { @clock < 3000 }
fn Device.now(self) -> Tick { @clock }

fn Device.set_speed(edit self, speed: Speed) {
  @rate = speed.rate
  if not @settings.is_empty() { @stall_end = @clock + chip.stall_ticks }
  @settings.push(@clock)
}

// A press wakes it early.
fn Device.waking(self, until: Int) -> Int {
  min(until, @presses.first_where(tick => tick > @clock) else until)
}

fn Device.wait_until(edit self, until: Int) { @clock = min(@waking(until), 3000) }

fn Device.take_press(edit self) -> Bool {
  if @presses.first() is some(tick) and tick <= @clock {
    _ = @presses.remove(0)
    return true
  }

  false
}

fn Device.run_until(edit self, job: Job, until: Int) -> Cycles? {
  end = @waking(until)
  while @clock < end {
    if @clock >= @stall_end { @executed[job.task] += @rate }
    @clock += 1
    if @executed[job.task] >= @job_cycles {
      @executed[job.task] = 0
      @ends.push(@clock)
      return @job_cycles
    }
  }

  none
}

fn follow_steps(edit device: Device, plan: Plan) {
  var scheduler = Scheduler.new(plan)
  var speed = scheduler.speed
  device.set_speed(speed)
  while device.is_on() {
    step = scheduler.next(device.now())
    match step.action {
      :run(job) => if device.run_until(job, step.until) is some(used) { scheduler.finish(used) }
      :stall => {
        if step.speed != speed { device.set_speed(step.speed) }
        speed = step.speed
        device.wait_until(step.until)
      }
      :sleep => device.wait_until(step.until)
    }
  }
}

test "a device can follow the scheduler's steps" {
  var device = Device {}
  follow_steps(edit device, Plan.admit(chip, tasks))
  expect device.ends == [400, 800, 1400, 2400]
}

fn follow_presses(edit device: Device, first: Plan, playing: Plan, paused: Plan) -> Scheduler {
  var scheduler = Scheduler.new(first), is_paused = false
  var speed = scheduler.speed
  device.set_speed(speed)
  while device.is_on() {
    if device.take_press() {
      is_paused = not is_paused
      _ = scheduler.request(device.now(), if is_paused { paused } else { playing })
    }

    step = scheduler.next(device.now())
    match step.action {
      :run(job) => if device.run_until(job, step.until) is some(used) { scheduler.finish(used) }
      :stall => {
        if step.speed != speed { device.set_speed(step.speed) }
        speed = step.speed
        device.wait_until(step.until)
      }
      :sleep => device.wait_until(step.until)
    }
  }

  scheduler
}

test "a device can switch plans" {
  decode = Task { period: 1000, cycles: 50_000, id: 1 }
  display = Task { period: 3000, cycles: 60_000, id: 2 }
  playing = Plan.admit(chip, [decode, display])
  paused = Plan.admit(chip, [display])
  var device = Device { presses: [900, 2100] }
  scheduler = follow_presses(edit device, playing, playing, paused)

  // Nothing is decoded at 1000 or 2000, and then decoding starts again after a stall.
  expect device.ends == [400, 800, 2510]
  expect scheduler.plan_number == 2 and not scheduler.is_pending()
}

test "a press during a stall doesn't set the speed again" {
  full = Plan.admit(three_speed_chip, [Task { period: 1000, cycles: 99_800, id: 1 }])
  var device = Device { job_cycles: 99_800, presses: [100, 105] }
  _ = follow_presses(edit device, Plan.admit(three_speed_chip, []), full, full)
  expect device.ends[..2] == [1108, 2108] and device.settings == [0, 100]
}

test "however often it's woken, a device sets its speed once for each change" (seed: u32) {
  var rng = random.new(seed), presses = List<Tick>(), tick = rng.below(100)
  while tick < 3000 {
    presses.push(tick)
    tick += rng.between(1, if rng.chance(0.8) { 12 } else { 600 })
  }

  display = Task { ..tasks[1], id: 2 }
  playing = Plan.admit(chip, [Task { ..tasks[0], id: 1 }, display])
  paused = Plan.admit(chip, [display])
  var device = Device { job_cycles: 10_000, presses }, requests = List<Request>()
  if each(false, true) {
    _ = follow_presses(edit device, playing, playing, paused)
    for at, press in presses {
      requests.push(Request { tick: press, plan: if at % 2 == 0 { paused } else { playing } })
    }
  } else {
    follow_steps(edit device, playing)
  }

  timeline = run_with_requests(playing, requests, 3000, _ => 10_000).timeline
  expect device.settings[1..]
    == timeline.filter(span => span.action is :stall).map(span => span.start)
}

const readme: Str = embed "README.md"
const source: Str = embed "slowdown.tests"

test "the loops that are tested here are README.md's" {
  loops = readme.split_text("```").filter(block => block.contains("while device.is_on()"))
  expect loops.size == 2
  for block in loops {
    // A test may start with another plan, so this begins after the line that makes the scheduler.
    lines = block.lines()
    start = lines.find_where(line => line.contains("Scheduler.new")) else panic("it makes one")
    indented = lines[start + 1..].map(line => if line.is_empty() { "" } else { "  {line}" })
    expect source.contains(indented.join("\n"))
  }
}
