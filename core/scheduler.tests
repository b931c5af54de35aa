import ../tests/chips { fast, slow }
import ./processor { Processor, StallTicks }

// Its stalls cost no energy, so every slowdown pays.
const chip = Processor { ..chips.chip, sleep_power: 0, stall_power: 0 }

fn start(tasks: [Task], stall_ticks: StallTicks = 10) -> Scheduler {
  Scheduler.new(Plan.admit(Processor { ..chip, stall_ticks }, tasks))
}

fn runs(task: Size, number: Int, deadline: Int, speed: Speed, until: Int) -> Step {
  Step { action: :run(Job { task, number, deadline }), speed, until }
}

const pair: List<Task> = [
  Task { period: 3000, cycles: 60_000 },
  Task { period: 1000, cycles: 50_000 },
]

test "it slows down after a short job, and speeds up for the next" {
  var scheduler = start(pair)
  expect scheduler.speed == fast
  expect scheduler.next(0) == runs(1, 0, 1000, fast, 1000)
  scheduler.finish(10_000)
  expect scheduler.next(100) == Step { action: :stall, speed: slow, until: 110 }
  expect scheduler.next(110) == runs(0, 0, 3000, slow, 1000)
  expect scheduler.next(1000) == Step { action: :stall, speed: fast, until: 1010 }
  expect scheduler.next(1010) == runs(1, 1, 2000, fast, 2000)
}

test "asking early changes nothing" {
  var scheduler = start(pair)
  expect scheduler.next(0) == scheduler.next(50)
  scheduler.finish(10_000)
  expect scheduler.next(100) == scheduler.next(109)
}

test "it doesn't stall just to sleep" {
  var scheduler = start(pair)
  _ = scheduler.next(0)
  scheduler.finish(50_000)
  _ = scheduler.next(500)
  scheduler.finish(100)
  expect scheduler.next(501) == Step { action: :sleep, speed: fast, until: 1000 }
}

test "a release during a stall is served at its end" {
  var scheduler = start(pair + [Task { period: 1000, cycles: 20_000, offset: 105 }])
  _ = scheduler.next(0)
  scheduler.finish(10_000)
  expect scheduler.next(100) == Step { action: :stall, speed: slow, until: 110 }
  expect scheduler.next(110) == Step { action: :stall, speed: fast, until: 120 }
  expect scheduler.next(120) == runs(2, 0, 1105, fast, 1000)
}

test "a new speed is announced even if it takes no time" {
  var scheduler = start(pair, stall_ticks: 0)
  _ = scheduler.next(0)
  scheduler.finish(10_000)
  expect scheduler.next(100) == Step { action: :stall, speed: slow, until: 100 }
  expect scheduler.next(100) == runs(0, 0, 3000, slow, 1000)
}

// Slowing down repays its stalls once the waiting tasks have declared more than 4,000 cycles.
fn start_with_costly_stalls(tasks: [Task]) -> Scheduler {
  Scheduler.new(Plan.admit(Processor { ..chip, stall_power: 400 }, tasks))
}

test "a slowdown that didn't pay is judged afresh at a release, and not by asking again" {
  var scheduler = start_with_costly_stalls([
    Task { period: 1000, cycles: 70_000 },
    Task { period: 1000, cycles: 4000 },
    Task { period: 1000, cycles: 1, offset: 139 },
  ])

  _ = scheduler.next(0)
  scheduler.finish(10_000)
  for now in 100..139 { expect scheduler.next(now) == runs(1, 0, 1000, fast, 139) }

  // The job that has almost finished still counts in full.
  expect scheduler.next(139) == Step { action: :stall, speed: slow, until: 149 }
}

test "a task with several jobs waiting counts once towards a slowdown" {
  var scheduler = start_with_costly_stalls([
    Task { period: 10_000, cycles: 700_000 },
    Task { period: 1000, cycles: 4000, offset: 9000 },
  ])

  expect scheduler.next(11_000) == runs(0, 0, 10_000, fast, 12_000)
  scheduler.finish(0)
  for _ in 0..2 {
    _ = scheduler.next(11_000)
    scheduler.finish(0)
  }

  expect scheduler.next(11_000) == runs(1, 2, 12_000, fast, 12_000)
}

test "it slows down for a saving that's too large for 128 bits" {
  free = Speed { rate: 3 << 22, power: 0 }
  speeds = [free, Speed { rate: 1 << 24, power: 1 << 32 }]
  processor = Processor { speeds, sleep_power: 0, stall_ticks: 1, stall_power: 1 << 32 }
  tasks = List.filled(50_000, Task { period: 1 << 48, cycles: 1 << 56 })
  var scheduler = Scheduler.new(Plan.admit(processor, tasks))
  while scheduler.next(0).action is :run(_) { scheduler.finish(0) }
  expect scheduler.speed == free and scheduler.waiting_cycles == (3 << 70) - (1 << 56)
}

test "a late job doesn't give away the budget of the one behind it" {
  var scheduler = start(pair)
  expect scheduler.next(1200) == runs(1, 0, 1000, fast, 2000)
  scheduler.finish(0)
  expect scheduler.next(1200) == runs(1, 1, 2000, fast, 2000)
}

test "with no tasks it sleeps for good" {
  var scheduler = start([])
  expect scheduler.next(0) == Step { action: :sleep, speed: slow, until: Int.max_value() }
}

test "it answers at once when the clock has jumped far ahead" {
  var scheduler = start(pair)
  microseconds_since_1970 = 1_800_000_000_000_000
  expect scheduler.next(microseconds_since_1970)
    == runs(1, 0, 1000, fast, microseconds_since_1970 + 1000)
}

test "however late it's asked, it releases just the jobs whose time has come" (
  periods: [Period; 3],
  offset: Tick,
  times: List<Tick>,
) {
  tasks = periods.map(period => Task { period: max(period, 3), cycles: 1, offset })
  var scheduler = start(tasks)
  for now in times.sorted() {
    if scheduler.next(now).action is :stall { continue }
    for index, task in tasks {
      released = if now < offset { 0 } else { (now - offset) / task.period + 1 }
      expect scheduler.progress[index].released == released
    }
  }
}

test "a job gives its task's id" {
  id = each<Int?>(none, 0, 7)
  var scheduler = start([pair[0], Task { ..pair[1], id }])
  expect scheduler.next(0).action == :run(Job { task: 1, number: 0, deadline: 1000, id })
}

const audio = Task { period: 1000, cycles: 10_000, id: 1 }
const display = Task { period: 300, cycles: 500, id: 2 }

// Ends every job that's waiting, and returns each one's id and number.
fn Scheduler.drain(edit self, now: Tick) -> List<(Int?, Int)> {
  var jobs = List<(Int?, Int)>()
  while @next(now).action is :run(job) {
    jobs.push((job.id, job.number))
    @finish(0)
  }

  jobs
}

test "a request for a different processor is refused, and changes nothing" {
  var scheduler = start([audio, display])
  expect scheduler.request(0, Plan.admit(chip, [audio, display])) == 1

  other = each(
    Processor { ..chip, stall_ticks: 11 },
    Processor { ..chip, stall_power: 1 },
    Processor { ..chip, hold_ticks: 1 },
    Processor { ..chip, sleep_power: 1 },
    Processor { ..chip, speeds: [slow] },
    Processor { ..chip, speeds: [slow, Speed { ..fast, power: 401 }] },
  )

  before = copy scheduler
  expect scheduler.request(5, Plan.admit(other, [])) fails DifferentProcessor {}
  expect scheduler == before
  expect scheduler.request(0, Plan.admit(Processor { ..chip, speeds: [fast] }, [])) == 2
}

test "a leaving task releases its jobs up to the request's tick, however late they're seen" {
  var scheduler = start([audio, display])
  _ = scheduler.request(each(600, 899), Plan.admit(chip, [audio]))
  expect scheduler.drain(1500) == [(2, 0), (2, 1), (2, 2), (1, 0), (1, 1)]
}

test "a task with no id always leaves" {
  unnamed = Task { ..display, id: none }
  var scheduler = start([audio, unnamed])
  _ = scheduler.request(0, Plan.admit(chip, [audio, Task { ..unnamed, offset: 5000 }]))
  expect scheduler.drain(900) == [(none, 0), (1, 0)]
}

test "a later request doesn't bring a task back, or put off its leaving" {
  var scheduler = start([audio, display])
  _ = scheduler.request(100, Plan.admit(chip, [audio]))
  _ = scheduler.request(700, Plan.admit(chip, [
    audio,
    Task { ..display, id: each(2, 3), offset: 5000 },
  ]))
  expect scheduler.drain(900) == [(2, 0), (1, 0)]
}

test "a request doesn't end a job or a stall, or change what's reserved" {
  var scheduler = start(pair)
  _ = scheduler.next(0)
  reserved = copy scheduler.governor
  _ = scheduler.request(50, Plan.admit(chip, []))
  expect scheduler.governor == reserved

  scheduler.finish(10_000)
  expect scheduler.next(100) == Step { action: :stall, speed: slow, until: 110 }
  _ = scheduler.request(105, Plan.admit(chip, []))
  expect scheduler.next(105) == Step { action: :stall, speed: slow, until: 110 }
  expect scheduler.next(110) == runs(0, 0, 3000, slow, Int.max_value())
}

const heavy = Task { period: 1000, cycles: 70_000, id: 3 }

test "a plan takes over when there's nothing to run, with a stall to its steady speed" {
  var scheduler = start([audio])
  expect not scheduler.is_pending()
  _ = scheduler.request(0, Plan.admit(chip, [heavy, audio]))
  expect scheduler.next(0).action is :run(Job { plan: 0, .. })
  expect scheduler.is_pending() and scheduler.plan_number == 0

  scheduler.finish(10_000)
  for now in 200..210 {
    expect scheduler.next(now) == Step { action: :stall, speed: fast, until: 210 }
    expect not scheduler.is_pending() and scheduler.plan_number == 1
  }

  job = Job { task: 0, number: 0, deadline: 1210, id: 3, plan: 1 }
  expect scheduler.next(210) == Step { action: :run(job), speed: fast, until: 1000 }
}

// With audio, this leaves no room for the allowances.
const heaviest = Task { ..heavy, cycles: 90_000 }

test "a switch waits for a gap that fits its stall, unless its plan has room for the allowances" {
  var scheduler = start([audio])
  _ = scheduler.drain(0)
  now = each(990, 991, 999, 1000)
  joining = each(heavy, heaviest)
  _ = scheduler.request(now, Plan.admit(chip, [joining, audio]))
  _ = scheduler.next(now)
  expect scheduler.is_pending() == (joining == heaviest and now > 990)
}

test "a switch that needs no stall comes before the jobs of its tick" {
  var scheduler = start([audio])
  _ = scheduler.drain(0)
  now = each(999, 1000)
  _ = scheduler.request(now, Plan.admit(chip, [display, audio]))
  expect scheduler.next(now).action is :run(Job { id: some(2), plan: 1, .. })
  expect not scheduler.is_pending()
}

test "a job that's overdue or already released has to finish before a switch" {
  var scheduler = start([audio])
  _ = scheduler.drain(0)
  now = each(1000, 1001)
  if now == 1000 { _ = scheduler.next(now) }
  _ = scheduler.request(now, Plan.admit(chip, [each(audio, Task { ..audio, id: 7 })]))
  expect scheduler.next(now).action is :run(Job { number: 1, plan: 0, .. })
}

test "a leaving task's job that takes no time doesn't cost the switch its tick" {
  var scheduler = start([Task { ..audio, offset: 305 }, display])
  _ = scheduler.drain(0)
  _ = scheduler.request(300, Plan.admit(chip, [heavy, audio]))
  expect scheduler.drain(300) == [(2, 1)] and not scheduler.is_pending()
}

test "a job that's released during a switch's stall reserves its cycles when the stall ends" {
  var scheduler = start([audio])
  _ = scheduler.drain(0)
  now = each(991, 1000)
  _ = scheduler.request(now, Plan.admit(chip, [Task { ..heavy, offset: 5000 }, audio]))
  for tick in now..now + 10 {
    expect scheduler.next(tick) == Step { action: :stall, speed: fast, until: now + 10 }
    expect scheduler.waiting_cycles == 0
  }

  expect scheduler.next(now + 10) == Step { action: :stall, speed: slow, until: now + 20 }
  expect scheduler.next(now + 20).action
    == :run(Job { task: 1, number: 1, deadline: 2000, id: 1, plan: 1 })
}

test "a leaving task's beat doesn't delay a switch" {
  var scheduler = start([audio, display])
  _ = scheduler.drain(0)
  _ = scheduler.request(295, Plan.admit(chip, [each(heavy, heaviest), audio]))
  expect scheduler.next(295) == Step { action: :stall, speed: fast, until: 305 }
}

test "a switch announces its speed even if the stall takes no time" {
  var scheduler = start([], stall_ticks: 0)
  _ = scheduler.request(5, Plan.admit(Processor { ..chip, stall_ticks: 0 }, [heavy]))
  expect scheduler.next(5) == Step { action: :stall, speed: fast, until: 5 }
  expect scheduler.next(5).action is :run(Job { deadline: 1005, .. })
}

test "a task keeps its beat and its numbers through plans in which it releases nothing" {
  var scheduler = start([audio])
  _ = scheduler.drain(1000)
  for now in 1001..1004 {
    _ = scheduler.request(now, Plan.admit(chip, [Task { ..audio, period: now, offset: 77 }]))
    expect scheduler.next(now) == Step { action: :sleep, speed: slow, until: 2000 }
  }

  expect scheduler.next(2000).action
    == :run(Job { task: 0, number: 2, deadline: 3003, id: 1, plan: 3 })
}

test "a task can join at the last tick, with the largest offset" {
  var scheduler = start([])
  _ = scheduler.request(1 << 60, Plan.admit(chip, [Task { ..audio, offset: 1 << 60 }]))
  expect scheduler.next(1 << 60) == Step { action: :sleep, speed: slow, until: 1 << 61 }
}

test "a switch stalls for a speed with the same rate and another power" {
  var scheduler = start([])
  cheaper = Speed { ..slow, power: 99 }
  _ = scheduler.request(5, Plan.admit(Processor { ..chip, speeds: [cheaper, fast] }, []))
  expect scheduler.next(5) == Step { action: :stall, speed: cheaper, until: 15 }
}

test "the longest hold can start just before the last tick" {
  processor = Processor { ..chip, hold_ticks: 1 << 32 }
  start = (1 << 60) - 110
  var scheduler =
    Scheduler.new(Plan.admit(processor, pair.map(task => Task { ..task, offset: start })))
  expect scheduler.next(start) == Step { action: :stall, speed: fast, until: start + 10 }
  _ = scheduler.next(start + 10)
  scheduler.finish(10_000)
  expect scheduler.next(1 << 60) == runs(0, 0, start + 3000, fast, start + 1000)
}
