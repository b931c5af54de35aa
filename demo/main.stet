// A pocket podcast player, simulated for a minute, and then through a pause and a lighter episode.
// A tick is a microsecond, so a rate is in MHz. Power is in microwatts, so energy is in
// picojoules.

import random { Rng }
import slowdown { Cycles, Plan, Processor, Request, Span, Speed, Task }

const chip = Processor {
  speeds: [
    Speed { rate: 12, power: 3_000 },  // Leakage makes this one cost more than sleeping.
    Speed { rate: 24, power: 4_000 },
    Speed { rate: 48, power: 9_500 },
    Speed { rate: 72, power: 19_000 },
    Speed { rate: 96, power: 33_000 },
  ],
  sleep_power: 300,
  stall_ticks: 40,
  stall_power: 5_000,
}

const names = ["decode", "stretch", "display"]

// A task has the same id in each mode's plan.
const tasks = [
  Task { period: 24_000, cycles: 1_200_000, id: 0 },  // Decodes a frame of audio.
  Task { period: 48_000, cycles: 1_300_000, id: 1 },  // Stretches it, to play faster at one pitch.
  Task { period: 96_000, cycles: 900_000, id: 2 },    // Redraws the display.
]

// An episode with a low bit rate, at normal speed.
const light_tasks = [Task { ..tasks[0], cycles: 300_000 }, tasks[2]]

// Only the display goes on, and less often.
const paused_tasks = [Task { ..tasks[2], period: 480_000 }]

const minute = 60_000_000

fn main() {
  plan = Plan.admit(chip, tasks)
  Console.print("Speeds worth using: {rates(plan)} MHz\n")
  play(plan)
  switch_modes(plan)
}

fn play(plan: Plan) {
  var rng = random.new(1)
  result = slowdown.run(plan, minute, job => needed_by(edit rng, tasks[job.task]))
  for span in result.timeline.first_items(16) { Console.print(describe(span)) }

  summary = result.summary
  Console.print(
    "\nIn a minute: {summary.finished_jobs} jobs, {summary.missed_deadlines} late, "
      + "{summary.speed_changes} changes of speed"
  )
  Console.print(
    "Energy: {summary.energy / 1_000_000_000} mJ, or "
      + "{summary.energy * 100 / summary.full_speed_energy}% of the "
      + "{summary.full_speed_energy / 1_000_000_000} mJ at full speed"
  )
}

// The listener pauses in the first minute, and starts a light episode for the second.
fn switch_modes(plan: Plan) {
  modes = ["pause", "light episode"]
  plans = [plan, Plan.admit(chip, paused_tasks), Plan.admit(chip, light_tasks)]
  requests = [
    Request { tick: minute / 2, plan: plans[1] },
    Request { tick: minute, plan: plans[2] },
  ]

  var rng = random.new(1)
  result = slowdown.run_with_requests(plan, requests, 2 * minute, job => {
    needed_by(edit rng, plans[job.plan].tasks[job.task])
  })

  Console.print("\nWith a pause, and then a light episode:")
  for at, request in requests {
    outcome = result.switch_ticks[at].map(tick => "in force {tick - request.tick} us later")
    Console.print(
      "{request.tick / 1_000_000} s: {modes[at]} at {rates(request.plan)} MHz, "
        + (outcome else "never in force")
    )
  }

  summary = result.summary
  Console.print(
    "In two minutes: {summary.finished_jobs} jobs, {summary.missed_deadlines} late, "
      + "{summary.energy / 1_000_000_000} mJ"
  )
}

// One job in twenty needs all that its task declared, and the others need 20% to 50% of it.
fn needed_by(edit rng: Rng, task: Task) -> Cycles {
  percent = if rng.chance(0.05) { 100 } else { rng.between(20, 50) }
  task.cycles * percent / 100
}

fn describe(span: Span) -> Text {
  start = "{span.start} us".pad_start(8)
  match span.action {
    :run(job) => "{start}  {bar(span.speed)} {span.speed.rate} MHz  {names[job.task]} {job.number}"
    :stall => "{start}  stall"
    :sleep => "{start}  sleep"
  }
}

fn rates(plan: Plan) -> Text { plan.speeds().map(speed => "{speed.rate}").join(", ") }

fn bar(speed: Speed) -> Text { "#".repeat(speed.rate / 6).pad_end(16) }
