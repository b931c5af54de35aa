import big { Integer }

fn useful_rates(speeds: [(Rate, Power)], sleep_power: Power) -> List<Int> {
  processor = Processor {
    speeds: speeds.map(((rate, power)) => Speed { rate, power }),
    sleep_power,
    stall_ticks: 0,
    stall_power: 0,
  }

  processor.useful_speeds().map(speed => speed.rate)
}

test "a speed is skipped if finishing quickly and sleeping costs less" {
  // 100 cycles cost 120 at a rate of 25, and 100 at a rate of 50.
  expect useful_rates([(25, 30), (50, 50), (100, 200)], 0) == [50, 100]
}

test "costly sleep makes a slow speed worth using" {
  // Sleeping for the two ticks that were saved now adds 22.
  expect useful_rates([(25, 30), (50, 50), (100, 200)], 11) == [25, 50, 100]
}

test "a speed that only breaks even is skipped" {
  expect useful_rates([(25, 30), (50, 50), (100, 200)], 10) == [50, 100]
}

test "a speed has to beat every faster one, and not just the next" {
  expect useful_rates([(25, 30), (50, 90), (100, 100)], 0) == [100]
}

test "speeds may come in any order, and the cheaper of two at one rate is used" {
  expect useful_rates([(100, 300), (50, 50), (100, 200), (50, 50)], 0) == [50, 100]
}

type Waiting = i128 where 0 <= it <= 1 << 72

test "the cost of slowing down is compared exactly" (
  cycles: Waiting,
  speeds: [Speed; 2],
  sleep_power: Power,
  stall_ticks: StallTicks,
  stall_power: Power,
) {
  [fast, slow] = speeds
  processor = Processor { speeds: [fast, slow], sleep_power, stall_ticks, stall_power }
  saving = Integer.from_i128(cycles)
    .mul_int((fast.power - sleep_power) * slow.rate - (slow.power - sleep_power) * fast.rate)
  stalls = Integer.from_int(2 * stall_ticks)
    .mul_int(stall_power - sleep_power)
    .mul_int(fast.rate * slow.rate)
  expect processor.pays_to_slow_down(cycles, fast, slow) == (saving.compare(stalls) > 0)
}
