import ../tests/chips { chip, fast }
import ./governor { Task }
import ./processor { Speed }

fn pair() -> Plan {
  Plan.admit(chip, [Task { period: 1000, cycles: 50_000 }, Task { period: 3000, cycles: 60_000 }])
}

fn rows(timeline: [Span]) -> List<Text> {
  timeline.map(span => {
    what = match span.action {
      :run(job) => "job {job.task}.{job.number} ran {span.cycles}"
      :stall => "stall"
      :sleep => "sleep"
    }

    "{span.start}-{span.end} at {span.speed.rate}: {what}"
  })
}

test "a job's cycles carry across a preemption and two speeds" {
  result = run(pair(), [], 2000, job => if job.task == 0 { 10_000 } else { 59_999 })
  expect rows(result.timeline) == [
    "0-100 at 100: job 0.0 ran 10000",
    "100-110 at 50: stall",
    "110-1000 at 50: job 1.0 ran 44500",
    "1000-1010 at 100: stall",
    "1010-1110 at 100: job 0.1 ran 10000",
    "1110-1120 at 50: stall",
    "1120-1430 at 50: job 1.0 ran 15499",
    "1430-2000 at 50: sleep",
  ]

  expect result.summary == Summary {
    finished_jobs: 3,
    speed_changes: 3,
    energy: 200 * 400 + 1200 * 100 + 30 * 30 + 570 * 2,
    full_speed_energy: 800 * 400 + 1200 * 2,
  }
}

test "a job that's cut off is compared for just the cycles that it ran" {
  summary = run(pair(), [], 310, job => if job.task == 0 { 10_000 } else { 60_000 }).summary
  expect summary.finished_jobs == 1 and summary.missed_deadlines == 0
  expect summary.full_speed_energy == 200 * 400 + 110 * 2
}

test "an overrun runs to its end, and the deadlines that it costs are counted" {
  result =
    run(pair(), [], 3000, job => if job.task == 0 and job.number == 0 { 250_000 } else { 100 })
  expect rows(result.timeline)[0] == "0-2500 at 100: job 0.0 ran 250000"
  expect result.summary.overruns == 1 and result.summary.missed_deadlines == 2
}

test "jobs that were due but never finished count as missed" {
  summary = run(pair(), [], 3000, _ => 1 << 56).summary
  expect summary.finished_jobs == 0 and summary.missed_deadlines == 4
}

// Runs one task that fills the processor, and whose first job needs these cycles.
fn summary_with_first(cycles: Cycles, duration: Tick) -> Summary {
  processor = Processor { ..chip, speeds: [fast] }
  plan = Plan.admit(processor, [Task { period: 10, cycles: 1000 }])
  run(plan, [], duration, job => if job.number == 0 { cycles } else { 1 }).summary
}

test "one cycle too many is an overrun, and one tick late is a miss" {
  expect summary_with_first(1000, 20) is Summary { overruns: 0, missed_deadlines: 0, .. }
  expect summary_with_first(1001, 20) is Summary { overruns: 1, missed_deadlines: 1, .. }
}

test "an unfinished job is missed only once it's due" {
  expect summary_with_first(1001, 9).missed_deadlines == 0
  expect summary_with_first(1001, 10).missed_deadlines == 1
  expect summary_with_first(1000, 10).missed_deadlines == 0
}

test "a job with nothing to do takes no time" {
  result = run(pair(), [], 1000, _ => 0)
  expect rows(result.timeline) == ["0-10 at 50: stall", "10-1000 at 50: sleep"]
  expect result.summary.finished_jobs == 2
}

test "each job is asked about once, however often it's interrupted" {
  var asked = List<(Size, Int)>()
  _ = run(pair(), [], 3000, job => {
    asked.push((job.task, job.number))
    if job.task == 1 { 60_000 } else if job.number == 1 { 0 } else { 10_000 }
  })

  expect asked == [(0, 0), (1, 0), (0, 1), (0, 2)]
}

test "a run of no ticks is empty" {
  expect run(pair(), [], 0, _ => 1) == Run { timeline: [], summary: Summary {} }
}

data NoSuchFrame {}

test "a failure in the caller's closure ends the run" {
  expect run(pair(), [], 5000, job => if job.number < 2 {
    1
  } else {
    fail NoSuchFrame {}
  }) fails NoSuchFrame {}
}

test "the longest run at the highest power doesn't overflow" {
  top = Speed { rate: 1 << 24, power: 1 << 32 }
  processor = Processor { speeds: [top], sleep_power: 1 << 32, stall_ticks: 0, stall_power: 0 }
  tasks = [
    Task { period: 1 << 48, cycles: 1 << 56 },
    Task { period: 1 << 48, cycles: 1, offset: 1 << 60 },
  ]
  summary = simulate(Plan.admit(processor, tasks), [], 1 << 60, _ => 1 << 56, _ => {}).summary
  expect summary == Summary { finished_jobs: 4096, energy: 1 << 92, full_speed_energy: 1 << 92 }
}
