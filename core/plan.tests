import ../tests/chips { chip_with }
import ./governor { Cycles, Period }
import ./processor { Rate, StallTicks }

fn rates_for(stall_ticks: StallTicks, tasks: [(Period, Cycles)]) -> List<Int> {
  processor = Processor {
    speeds: [
      Speed { rate: 10, power: 90 },  // This one costs more than sleeping.
      Speed { rate: 25, power: 25 },
      Speed { rate: 50, power: 100 },
      Speed { rate: 100, power: 400 },
    ],
    sleep_power: 0,
    stall_ticks,
    stall_power: 0,
  }

  plan = Plan.admit(processor, tasks.map(((period, cycles)) => Task { period, cycles }))
  expect plan.is_steady() == (plan.speeds().size == 1)
  plan.speeds().map(speed => speed.rate)
}

test "a set with room for stalls may use every useful speed up to its steady one" {
  expect rates_for(10, [(1000, 30_000), (2000, 60_000)]) == [25, 50, 100]
  expect rates_for(10, [(1000, 15_000), (2000, 30_000)]) == [25, 50]
}

test "a set with no room for stalls stays at the slowest speed that it fits in" {
  expect rates_for(10, [(1000, 50_000), (2000, 100_000)]) == [100]
  expect rates_for(500, [(1000, 20_000), (2000, 40_000)]) == [50]
}

test "a set that could never run below its steady speed stays there" {
  // With room for stalls, this one would have to run at 100.
  expect rates_for(10, [(1000, 50_000)]) == [50]
  expect rates_for(10, [(1000, 1), (2000, 1)]) == [25]
  expect rates_for(10, []) == [25]
}

test "a set that doesn't fit at full speed is refused" {
  expect rates_for(0, [(1000, 50_000), (2000, 100_001)]) fails Overloaded { .. }
  message = "{rates_for(0, [(1000, 50_000), (2000, 150_000)])}" catch e { "{e}" }
  expect message == "the tasks need more time than there is at full speed: 125.00% of it"
}

// Returns the message for tasks that are refused at this rate.
fn refusal(rate: Rate, tasks: [(Period, Cycles)]) -> Text? {
  processor = chip_with([(rate, 1)])
  _ = Plan.admit(processor, tasks.map(((period, cycles)) => Task { period, cycles })) catch e {
    return "{e}"
  }

  none
}

const just_over = "the tasks are just over the limit at full speed, or too close to it to be sure"

test "a refusal doesn't call 100% or less too much" {
  expect refusal(100, [(1_000_000, 100_000_001)]) == just_over
  expect refusal(1, [((1 << 48) - 3, 281_458_088_212_050), ((1 << 48) - 5, 1)]) == just_over
  expect refusal(100, [(1000, 100_001)])
    == "the tasks need more time than there is at full speed: 100.10% of it"
}

test "a refusal gives the load just when it prints as more than 100%" {
  for millionths in 999_700..=1_000_300 {
    load = F64(millionths) / 1e6
    percent = (load * 100.0).to_fixed(2)
    expect "{Overloaded { load }}"
      == if percent.starts_with("99.") or percent == "100.00" {
        just_over
      } else {
        "the tasks need more time than there is at full speed: {percent}% of it"
      }
  }
}

type Small = Int where 1 <= it <= 12

test "a set is admitted just when its jobs' ticks fit at full speed" (tasks: List<(Small, u8)>) {
  declared = tasks.map(((period, cycles)) => (Period(period), Cycles(Int(cycles) + 1)))
  span = 27_720  // Every period divides this.
  needed = declared.sum(((period, cycles)) => span / period * ((cycles + 99) / 100))
  if needed <= span {
    expect rates_for(each(0, 1), declared) succeeds
  } else {
    expect rates_for(each(0, 1), declared) fails Overloaded { .. }
  }
}

fn admit_with_ids(ids: [Int?], cycles: Cycles = 1) -> Plan {
  processor = chip_with([(100, 400)])
  Plan.admit(processor, ids.map(id => Task { period: 1000, cycles, id }))
}

test "a set in which two tasks share an id is refused, and the id is named" {
  expect admit_with_ids([7, none, 0, none, -7]) succeeds
  expect admit_with_ids([3, 7, none, 7, 3], each(1, 1 << 56)) fails DuplicateId { id: 7 }
  expect "{DuplicateId { id: 7 }}" == "two tasks have the id 7"
}
