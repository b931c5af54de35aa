import ./governor { Cycles, Period }
import ./processor { StallTicks }

fn rates_for(stall_ticks: StallTicks, tasks: [(Period, Cycles)]) -> List<Int> {
  processor = Processor {
    speeds: [
      Speed { rate: 10, power: 90 },  // This one costs more than sleeping.
      Speed { rate: 25, power: 25 },
      Speed { rate: 50, power: 100 },
      Speed { rate: 100, power: 400 },
    ],
    sleep_power: 0,
    stall_ticks,
    stall_power: 0,
  }

  plan = Plan.admit(processor, tasks.map(((period, cycles)) => Task { period, cycles }))
  expect plan.is_steady() == (plan.speeds().size == 1)
  plan.speeds().map(speed => speed.rate)
}

test "a set with room for stalls may use every useful speed up to its steady one" {
  expect rates_for(10, [(1000, 30_000), (2000, 60_000)]) == [25, 50, 100]
  expect rates_for(10, [(1000, 15_000), (2000, 30_000)]) == [25, 50]
}

test "a set with no room for stalls is held at the slowest speed that it fits in" {
  expect rates_for(10, [(1000, 50_000), (2000, 100_000)]) == [100]
  expect rates_for(500, [(1000, 20_000), (2000, 40_000)]) == [50]
}

test "a set that could never run below its steady speed is held there" {
  // With room for stalls, this one would have to run at 100.
  expect rates_for(10, [(1000, 50_000)]) == [50]
  expect rates_for(10, [(1000, 1), (2000, 1)]) == [25]
  expect rates_for(10, []) == [25]
}

test "a set that doesn't fit at full speed is refused" {
  expect rates_for(0, [(1000, 50_000), (2000, 100_001)]) fails Overloaded { .. }
  message = "{rates_for(0, [(1000, 50_000), (2000, 150_000)])}" catch e { "{e}" }
  expect message == "the tasks need more time than there is at full speed: 125.00% of it"
}

type Small = Int where 1 <= it <= 12

test "a set is admitted just when its jobs' ticks fit at full speed" (tasks: List<(Small, u8)>) {
  declared = tasks.map(((period, cycles)) => (Period(period), Cycles(Int(cycles) + 1)))
  span = 27_720  // Every period divides this.
  needed = declared.sum(((period, cycles)) => span / period * ((cycles + 99) / 100))
  if needed <= span {
    expect rates_for(each(0, 1), declared) succeeds
  } else {
    expect rates_for(each(0, 1), declared) fails Overloaded { .. }
  }
}
