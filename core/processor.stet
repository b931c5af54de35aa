// Describes a processor, and finds which of its speeds are worth using.

// Time is counted in ticks, whose length is the caller's choice. With ticks of a microsecond, a
// Rate is in MHz. The ranges here are those that keep the package's arithmetic from overflowing.
pub type Tick = Int where 0 <= it <= 1 << 60

// Cycles per tick.
pub type Rate = Int where 1 <= it <= 1 << 24

// Energy per tick, in any unit.
pub type Power = Int where 0 <= it <= 1 << 32

pub type StallTicks = Int where 0 <= it <= 1 << 32
pub type HoldTicks = Int where 0 <= it <= 1 << 32

pub data Speed { rate: Rate, power: Power }

pub data Processor {
  speeds: List<Speed>,  // In any order.
  sleep_power: Power,
  stall_ticks: StallTicks,  // How long nothing runs after each change of speed.
  stall_power: Power,
  hold_ticks: HoldTicks = 0,  // How long a new speed is left to settle, from the end of its stall.
} where speeds.size > 0

// Returns the fastest speed, or the cheapest of those if there are several.
pub fn Processor.full_speed(self) -> Speed {
  claim @speeds.has(result)
  claim every speed in @speeds {
    speed.rate < result.rate or (speed.rate == result.rate and speed.power >= result.power)
  }

  @speeds.min_by(speed => (-speed.rate, speed.power)) else panic("a processor has a speed")
}

// Whether plans for the two can follow each other. Their slower speeds may differ.
pub fn Processor.is_compatible_with(self, other: Processor) -> Bool {
  @full_speed() == other.full_speed()
    and @sleep_power == other.sleep_power
    and @stall_ticks == other.stall_ticks
    and @stall_power == other.stall_power
    and @hold_ticks == other.hold_ticks
}

// Whether some work costs less at the slow speed than it does to finish it at the fast one and
// sleep for the rest of that time.
fn saves_energy(slow: Speed, fast: Speed, sleep_power: Power) -> Bool {
  // Doing slow.rate * fast.rate cycles takes fast.rate ticks one way, and slow.rate the other.
  claim result
    == (slow.power * fast.rate < fast.power * slow.rate + sleep_power * (fast.rate - slow.rate))

  (slow.power - sleep_power) * fast.rate < (fast.power - sleep_power) * slow.rate
}

// Returns the speeds that save energy over every faster one, slowest first. The last is full speed.
pub fn Processor.useful_speeds(self) -> List<Speed> {
  claim result.size > 0 and result[result.size - 1] == @full_speed()
  claim every speed in result { @speeds.has(speed) }
  claim every i in 0..result.size {
    every j in 0..i { result[j].rate < result[i].rate }
  }

  claim every speed in @speeds { result.has(speed) == @is_useful(speed) }

  var useful = @speeds.filter(speed => @is_useful(speed))
  useful.sort_by(speed => speed.rate)
  useful.dedup()
  prove useful.has(@full_speed())
  useful
}

// A tie goes to the faster speed, since changing to the slower one would stall for no gain.
internal fn Processor.is_useful(self, speed: Speed) -> Bool {
  // A speed is skipped only if another does its work for no more energy, sleep included.
  claim result or any other in @speeds {
    other != speed
      and other.rate >= speed.rate
      and other.power * speed.rate + @sleep_power * (other.rate - speed.rate)
        <= speed.power * other.rate
  }

  @speeds.all(other => if other.rate > speed.rate {
    saves_energy(speed, other, @sleep_power)
  } else {
    other.rate < speed.rate or speed.power <= other.power
  })
}

// Whether running these cycles at the slow speed saves more than the stalls there and back cost.
pub fn Processor.pays_to_slow_down(self, cycles: i128, fast: Speed, slow: Speed) -> Bool {
  require cycles >= 0
  claim result == @is_cheaper_slowed(cycles, fast, slow)

  // The fall in cost per cycle and the stalls' cost are multiplied by both rates, to be whole.
  fall = (fast.power - @sleep_power) * slow.rate - (slow.power - @sleep_power) * fast.rate
  stalls = i128(2 * @stall_ticks) * (@stall_power - @sleep_power) * (fast.rate * slow.rate)

  // The stalls' side is within 2^113 of 0, so a product that doesn't fit is judged by its sign.
  if cycles.checked_mul(fall) is some(saving) { saving > stalls } else { fall > 0 }
}

// These are the terms that claims use.

pub spec fn is_slowest_first(speeds: [Speed]) -> Bool {
  every i in 0..speeds.size {
    every j in 0..i { speeds[j].rate <= speeds[i].rate }
  }
}

pub spec fn top_rate(speeds: [Speed]) -> Int { speeds.last()?.rate else 0 }

// Whether two stalls and these cycles at the slow speed take less energy than running them at the
// fast one and sleeping for the rest of that time. Times are multiplied by both rates, to be whole.
pub spec fn Processor.is_cheaper_slowed(self, cycles: Int, fast: Speed, slow: Speed) -> Bool {
  opaque

  stalled = 2 * @stall_ticks * fast.rate * slow.rate
  slow_time = cycles * fast.rate
  fast_time = cycles * slow.rate
  stalled * @stall_power + slow_time * slow.power
    < fast_time * fast.power + (stalled + slow_time - fast_time) * @sleep_power
}
