// A pocket podcast player, simulated for a minute. A tick is a microsecond, so a rate is in MHz.
// Power is in microwatts, so energy is in picojoules.

import random
import slowdown { Plan, Processor, Span, Speed, Task }

const chip = Processor {
  speeds: [
    Speed { rate: 12, power: 3_000 },  // Leakage makes this one cost more than sleeping.
    Speed { rate: 24, power: 4_000 },
    Speed { rate: 48, power: 9_500 },
    Speed { rate: 72, power: 19_000 },
    Speed { rate: 96, power: 33_000 },
  ],
  sleep_power: 300,
  stall_ticks: 40,
  stall_power: 5_000,
}

const names = ["decode", "stretch", "display"]

const tasks = [
  Task { period: 24_000, cycles: 1_200_000 },  // Decodes a frame of audio.
  Task { period: 48_000, cycles: 1_300_000 },  // Stretches it, to play faster at the same pitch.
  Task { period: 96_000, cycles: 900_000 },    // Redraws the display.
]

fn main() {
  plan = Plan.admit(chip, tasks)
  Console.print("Speeds worth using: {plan.speeds().map(speed => "{speed.rate}").join(", ")} MHz\n")

  // One job in twenty needs all that its task declared, and the others need 20% to 50% of it.
  var rng = random.new(1)
  result = slowdown.run(plan, 60_000_000, job => {
    percent = if rng.chance(0.05) { 100 } else { rng.between(20, 50) }
    tasks[job.task].cycles * percent / 100
  })

  for span in result.timeline.first_items(16) { Console.print(describe(span)) }

  summary = result.summary
  Console.print(
    "\nIn a minute: {summary.finished_jobs} jobs, {summary.missed_deadlines} late, "
      + "{summary.speed_changes} changes of speed"
  )
  Console.print(
    "Energy: {summary.energy / 1_000_000_000} mJ, or "
      + "{summary.energy * 100 / summary.full_speed_energy}% of the "
      + "{summary.full_speed_energy / 1_000_000_000} mJ at full speed"
  )
}

fn describe(span: Span) -> Text {
  start = "{span.start} us".pad_start(8)
  match span.action {
    :run(job) => "{start}  {bar(span.speed)} {span.speed.rate} MHz  {names[job.task]} {job.number}"
    :stall => "{start}  stall"
    :sleep => "{start}  sleep"
  }
}

fn bar(speed: Speed) -> Text { "#".repeat(speed.rate / 6).pad_end(16) }
