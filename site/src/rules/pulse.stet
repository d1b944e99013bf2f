// The pulse that the whole bank shares, at 100 beats a minute. Times are in milliseconds, and
// lengths are in steps, which are sixteenth notes.

pub const step_ms = 150
pub const beat = 4
pub const bar = 4 * beat

// Whatever the bank is muttering comes round again after this many steps.
pub const cycle = 4 * bar

pub fn step_at(time: Int) -> Int { time.floor_div(step_ms) }

pub fn time_of(step: Int) -> Int { step * step_ms }

// The time of the nearest step.
pub fn on_pulse(time: Int) -> Int {
  claim result % 150 == 0 and -75 < result - time <= 75

  time_of(step_at(time + step_ms / 2))
}
