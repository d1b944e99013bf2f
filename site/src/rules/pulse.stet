// The pulse that the whole bank shares. Times are in milliseconds, and steps are sixteenth notes. A
// position is a place on the pulse, on a step or between two, and means the same at any tempo.

// In beats a minute.
pub const slowest_tempo = 60
pub const fastest_tempo = 160
pub type Tempo = Int where slowest_tempo <= it <= fastest_tempo
pub const usual_tempo: Tempo = 100

pub const beat = 4
pub const bar = 4 * beat

// Whatever the bank is muttering comes round again after this many steps.
pub const cycle = 4 * bar

pub const ns_per_ms = 1_000_000

// The position goes up by the tempo in each nanosecond, so it's a whole number at any tempo.
pub const step_size = 60_000 * ns_per_ms / beat

pub fn step_of(position: Int) -> Int { position.floor_div(step_size) }

pub fn position_of(step: Int) -> Int { step * step_size }

// The position of the nearest step.
pub fn on_pulse(position: Int) -> Int {
  claim result % step_size == 0 and -step_size < 2 * (result - position) <= step_size

  position_of(step_of(position + step_size / 2))
}

// How far the pulse moves in this many milliseconds at the usual tempo.
pub fn length_of(usual_ms: Int) -> Int { usual_ms * ns_per_ms * usual_tempo }

// A stretch of one tempo. Its times are counted from its start and not from step to step, and that
// start is kept to the nanosecond, so rounding to milliseconds never adds up.
data Stretch { step: Int, start_ns: Int, tempo: Tempo }

fn Stretch.ns_at(self, position: Int) -> Int {
  @start_ns + (position - position_of(@step)).ceil_div(@tempo)
}

fn Stretch.position_at(self, ns: Int) -> Int { position_of(@step) + (ns - @start_ns) * @tempo }

// Every tempo since the page was opened, which was on a bar line.
pub type Pulse { stretches: List<Stretch> }
  claim @stretches.size > 0 and @stretches[0].step == 0 and @stretches[0].start_ns == 0

pub fn Pulse.new(tempo: Tempo = usual_tempo) -> Pulse {
  Pulse { stretches: [Stretch { step: 0, start_ns: 0, tempo }] }
}

fn Pulse.stretch_with(self, position: Int) -> Stretch {
  @stretches[@stretches.find_last_where(stretch => position_of(stretch.step) <= position) else 0]
}

pub fn Pulse.tempo_at(self, position: Int) -> Tempo { @stretch_with(position).tempo }

// When the pulse reaches a position, in nanoseconds.
pub fn Pulse.ns_at(self, position: Int) -> Int { @stretch_with(position).ns_at(position) }

// The first millisecond by which it has.
pub fn Pulse.time_at(self, position: Int) -> Int { @ns_at(position).ceil_div(ns_per_ms) }

pub fn Pulse.position_at(self, time: Int) -> Int {
  ns = time * ns_per_ms
  @stretches[@stretches.find_last_where(stretch => stretch.start_ns <= ns) else 0].position_at(ns)
}

pub fn Pulse.time_of(self, step: Int) -> Int { @time_at(position_of(step)) }

pub fn Pulse.step_at(self, time: Int) -> Int { step_of(@position_at(time)) }

// The step of the first beat that's later than a time.
pub fn Pulse.beat_after(self, time: Int) -> Int { @step_at(time).round_down(beat) + beat }

// The tempo begins on the first beat that's later than `after`, in place of any that was waiting.
pub fn Pulse.change_tempo(edit self, tempo: Tempo, after: Int) {
  require after >= 0

  step = @beat_after(after)
  start_ns = @ns_at(position_of(step))
  @stretches.truncate(@stretches.partition_point(stretch => stretch.step < step))
  if @stretches.last()?.tempo != tempo { @stretches.push(Stretch { step, start_ns, tempo }) }
}
