fn speeds_of(rates: [Rate]) -> List<Speed> { rates.map(rate => Speed { rate, power: 0 }) }

fn fits(rates: [Rate], stall_ticks: StallTicks, tasks: [(Period, Cycles)]) -> Bool {
  declared = tasks.map(((period, cycles)) => Task { period, cycles })
  Governor.new(speeds_of(rates), stall_ticks, declared) is not none
}

test "the speed falls as jobs finish under budget, and rises as they're released" {
  tasks = [Task { period: 8000, cycles: 300_000 }, Task { period: 10_000, cycles: 500_000 }]
  var governor = Governor.new(speeds_of([50, 75, 100]), 10, tasks) else panic("they fit")
  governor.release(0)
  governor.release(1)
  expect governor.speed().rate == 100
  governor.reclaim(0, 100_000)
  expect governor.speed().rate == 75
  governor.reclaim(1, 100_000)
  expect governor.speed().rate == 50
  governor.release(1)
  expect governor.speed().rate == 75
}

test "a job that overruns reserves no more than its budget" {
  tasks = [Task { period: 100, cycles: 4000 }]
  var governor = Governor.new(speeds_of([50, 100]), 0, tasks) else panic("it fits")
  governor.reclaim(0, 1 << 56)
  expect governor.speed().rate == 50
}

test "one speed can be filled exactly, even by thirds" {
  expect fits([10], 0, [(3, 10), (6, 20), (9, 30)])
  expect not fits([10], 0, [(3, 10), (6, 20), (9, 31)])
}

test "each job pays for two stalls and its last tick" {
  rates = each<List<Rate>>([5, 10], [10])
  expect fits(rates, 7, [(100, 1000 - 140 - 9)])
  expect not fits(rates, 7, [(100, 1000 - 140 - 8)])
}

test "the shortest period has room for a stall by each other task" {
  // The long tasks take 1 cycle per tick between them, and their stalls take 140 in each 100 ticks.
  expect fits([5, 10], 7, [(1000, 351), (100, 900 - 149 - 140), (1000, 351)])
  expect not fits([5, 10], 7, [(1000, 351), (100, 900 - 149 - 139), (1000, 351)])
}

test "periods with no small common multiple are rounded against the tasks" {
  periods = [1_000_000_007, 1_000_000_009, 998_244_353]
  expect fits([1], 0, periods.map(period => (Period(period), Cycles(period / 3))))
  expect not fits([1], 0, periods.map(period => (Period(period), Cycles(period / 3 + 1))))
}

test "the largest numbers don't overflow" {
  worst: (Period, Cycles) = (1, 1 << 56)
  odd: List<(Period, Cycles)> = [(1 << 48, 1 << 56), ((1 << 48) - 1, 1 << 56)]
  expect fits([1, 1 << 24], 1 << 32, odd)
  expect not fits([1, 1 << 24], each(0, 1 << 32), odd + List.filled(each(1, 5000), worst))
}
