fn useful_rates(speeds: [(Rate, Power)], sleep_power: Power) -> List<Int> {
  processor = Processor {
    speeds: speeds.map(((rate, power)) => Speed { rate, power }),
    sleep_power,
    stall_ticks: 0,
    stall_power: 0,
  }

  processor.useful_speeds().map(speed => speed.rate)
}

test "a speed is skipped if finishing quickly and sleeping costs less" {
  // 100 cycles cost 120 at a rate of 25, and 100 at a rate of 50.
  expect useful_rates([(25, 30), (50, 50), (100, 200)], 0) == [50, 100]
}

test "costly sleep makes a slow speed worth using" {
  // Sleeping for the two ticks that were saved now adds 22.
  expect useful_rates([(25, 30), (50, 50), (100, 200)], 11) == [25, 50, 100]
}

test "a speed that only breaks even is skipped" {
  expect useful_rates([(25, 30), (50, 50), (100, 200)], 10) == [50, 100]
}

test "a speed has to beat every faster one, and not just the next" {
  expect useful_rates([(25, 30), (50, 90), (100, 100)], 0) == [100]
}

test "speeds may come in any order, and the cheaper of two at one rate is used" {
  expect useful_rates([(100, 300), (50, 50), (100, 200), (50, 50)], 0) == [50, 100]
}
