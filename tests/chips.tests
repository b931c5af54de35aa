// The processors of the worked examples. A test that needs another says how its own differs.

import slowdown { Processor, Speed }

pub const slow = Speed { rate: 50, power: 100 }
pub const fast = Speed { rate: 100, power: 400 }

// This is the one in README.md.
pub const chip = Processor {
  speeds: [slow, fast],
  sleep_power: 2,
  stall_ticks: 10,
  stall_power: 30,
}

pub const three_speed_chip = Processor {
  ..chip,
  speeds: [slow, fast, Speed { rate: 25, power: 30 }],
}

// Each speed is a rate and a power.
pub fn chip_with(speeds: [(Int, Int)]) -> Processor {
  Processor { ..chip, speeds: speeds.map(((rate, power)) => Speed { rate, power }) }
}
