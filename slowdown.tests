// The examples in README.md.

const chip = Processor {
  speeds: [Speed { rate: 50, power: 100 }, Speed { rate: 100, power: 400 }],
  sleep_power: 2,
  stall_ticks: 10,
  stall_power: 30,
}

const tasks = [Task { period: 1000, cycles: 50_000 }, Task { period: 3000, cycles: 60_000 }]

test "a run reports its energy against full speed" {
  summary = run(Plan.admit(chip, tasks), 3000, job => tasks[job.task].cycles / 5).summary
  expect summary.energy == 149_480 and summary.full_speed_energy == 173_160
  expect simulate(Plan.admit(chip, tasks), 3000, job => tasks[job.task].cycles / 5, _ => {})
    == summary
}

test "a set can be held at its steady speed" {
  plan = Plan.admit(chip, tasks)

  steady = plan.speeds()[plan.speeds().size - 1]
  speeds = chip.speeds.filter(speed => speed.rate >= steady.rate)
  held = Plan.admit(Processor { ..chip, speeds }, tasks)

  expect not plan.is_steady() and held.speeds() == [steady]
}

test "a new speed can be given time to settle" {
  quiet = Processor { ..chip, hold_ticks: 5000 }
  plan = Plan.admit(quiet, tasks)

  // It slows down once, has to speed up at 1000, and then stays there.
  expect chip.hold_ticks == 0
  expect run(plan, 6000, job => tasks[job.task].cycles / 5).summary.speed_changes == 2
}

// Each of its jobs needs 40,000 cycles, and it's switched off at tick 3000.
type Device {
  clock: Tick = 0,
  rate: Rate = 1,
  executed: [Int; 2] = [0, 0],
  ends: List<Int> = [],
  presses: List<Tick> = [],  // When the listener presses pause or play.
}

fn Device.is_on(self) -> Bool { @clock < 3000 }
fn Device.now(self) -> Tick { @clock }
fn Device.set_speed(edit self, speed: Speed) { @rate = speed.rate }

// A press wakes it early.
fn Device.wait_until(edit self, until: Int) { @clock = min(until, @presses.first() else until) }

fn Device.take_press(edit self) -> Bool {
  if @presses.first() is some(tick) and tick <= @clock {
    _ = @presses.remove(0)
    return true
  }

  false
}

fn Device.run_until(edit self, job: Job, until: Int) -> Cycles? {
  while @clock < until {
    @clock += 1
    @executed[job.task] += @rate
    if @executed[job.task] >= 40_000 {
      @executed[job.task] = 0
      @ends.push(@clock)
      return 40_000
    }
  }

  none
}

test "a device can follow the scheduler's steps" {
  plan = Plan.admit(chip, tasks)
  var device = Device {}

  var scheduler = Scheduler.new(plan)
  device.set_speed(scheduler.speed)
  while device.is_on() {
    step = scheduler.next(device.now())
    match step.action {
      :run(job) => if device.run_until(job, step.until) is some(used) { scheduler.finish(used) }
      :stall => {
        device.set_speed(step.speed)
        device.wait_until(step.until)
      }
      :sleep => device.wait_until(step.until)
    }
  }

  expect device.ends == [400, 800, 1400, 2400]
}

test "a device can switch plans" {
  decode = Task { period: 1000, cycles: 50_000, id: 1 }
  display = Task { period: 3000, cycles: 60_000, id: 2 }
  playing = Plan.admit(chip, [decode, display])
  paused = Plan.admit(chip, [display])
  var device = Device { presses: [900, 2100] }

  var scheduler = Scheduler.new(playing), is_paused = false
  device.set_speed(scheduler.speed)
  while device.is_on() {
    if device.take_press() {
      is_paused = not is_paused
      _ = scheduler.request(device.now(), if is_paused { paused } else { playing })
    }

    step = scheduler.next(device.now())
    match step.action {
      :run(job) => if device.run_until(job, step.until) is some(used) { scheduler.finish(used) }
      :stall => {
        device.set_speed(step.speed)
        device.wait_until(step.until)
      }
      :sleep => device.wait_until(step.until)
    }
  }

  // Nothing is decoded at 1000 or 2000, and then decoding starts again after a stall.
  expect device.ends == [400, 800, 2510]
  expect scheduler.plan_number == 2 and not scheduler.is_pending()
}
