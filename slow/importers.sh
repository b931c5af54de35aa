#!/bin/sh
# Releases each kind of program that imports this package, since each one's proofs are searched for
# afresh. It takes some minutes. Run it from the project's top, after any change to core/.
set -u

failures=0
release() {
  if log=$(test/importer.sh "$2" 2>&1); then
    echo "$1: released"
  else
    echo "$1: FAILED"
    echo "$log" | tail -n 12
    failures=$((failures + 1))
  fi
}

release "run, with a closure that changes a variable" demo/main.stet
release "simulate" bench/main.stet
release "simulate, with a visitor that may panic" test/large.stet

release "a scheduler, a closure that prints and fails, and a claim of its own" /dev/stdin <<'END'
import slowdown { Cycles, Plan, Processor, Run, Scheduler, Speed, Task }

const frames: List<Cycles> = [10_000, 50_000, 20_000]

data NoSuchFrame {}

fn play(plan: Plan) -> Run {
  claim if succeeds and result.summary.overruns == 0 {
    result.summary.missed_deadlines == 0 and every span in result.timeline {
      if span.action is :run(job) { span.end <= job.deadline }
    }
  }

  slowdown.run(plan, 3000, job => {
    Console.print("{job}")
    frames.get(job.number) else fail NoSuchFrame {}
  })
}

fn main() {
  speeds = [Speed { rate: 50, power: 100 }, Speed { rate: 100, power: 400 }]
  chip = Processor { speeds, sleep_power: 2, stall_ticks: 10, stall_power: 30 }
  plan = Plan.admit(chip, [Task { period: 1000, cycles: 50_000 }])
  Console.print("{play(plan).summary}")

  var scheduler = Scheduler.new(plan)
  _ = scheduler.next(0)
  scheduler.finish(10_000)
  Console.print("{scheduler.next(200)}")
}
END

[ "$failures" -eq 0 ]
