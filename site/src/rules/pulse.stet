// The pulse that the whole bank shares. Times are in milliseconds, and steps are sixteenth notes. A
// position is a place on the pulse, on a step or between two, and means the same at any tempo.
part proofs/pulse

// In beats a minute.
pub const slowest_tempo = 60
pub const fastest_tempo = 160
pub type Tempo = Int where slowest_tempo <= it <= fastest_tempo
pub const usual_tempo: Tempo = 100

pub const beat = 4
pub const bar = 4 * beat

// Whatever the bank is muttering comes round again after this many steps.
pub const cycle = 4 * bar

pub const ns_per_ms = 1_000_000

// The position goes up by the tempo in each nanosecond, so it's a whole number at any tempo.
pub const step_size = 60_000 * ns_per_ms / beat

pub fn step_of(position: Int) -> Int { position.floor_div(step_size) }

pub fn position_of(step: Int) -> Int { step * step_size }

// The position of the nearest step.
pub fn on_pulse(position: Int) -> Int {
  claim result % step_size == 0 and -step_size < 2 * (result - position) <= step_size

  position_of(step_of(position + step_size / 2))
}

// How far the pulse moves in this many milliseconds at the usual tempo. At any other, that length
// takes more time or less.
pub fn length_of_usual_ms(usual_ms: Int) -> Int { usual_ms * ns_per_ms * usual_tempo }

// A stretch of one tempo. Its times are counted from its start and not from step to step, and that
// start is kept to the nanosecond, so rounding to milliseconds never adds up.
data Stretch { step: Int, start_ns: Int, tempo: Tempo }

// Every tempo since the page was opened, which was on a bar line.
pub type Pulse { stretches: List<Stretch> }
  claim @stretches.size > 0 and @stretches[0].step == 0 and @stretches[0].start_ns == 0
  claim are_joined(@stretches)

pub fn Pulse.new(tempo: Tempo = usual_tempo) -> Pulse {
  claim every step: Int { result.exact_tempo(step) == tempo }

  Pulse { stretches: [Stretch { step: 0, start_ns: 0, tempo }] }
}

fn Pulse.stretch_with(self, position: Int) -> Stretch {
  claim result == @stretches[index_at(@stretches, position)]

  @stretches[@stretches.find_last_where(stretch => position_of(stretch.step) <= position) else 0]
}

pub fn Pulse.tempo_at(self, position: Int) -> Tempo {
  claim result == @exact_tempo(position.floor_div(step_size))

  @stretch_with(position).tempo
}

// When the pulse reaches a position, in nanoseconds.
pub fn Pulse.ns_at(self, position: Int) -> Int {
  claim result == @exact_ns(position)

  stretch = @stretch_with(position)
  stretch.start_ns + (position - position_of(stretch.step)).ceil_div(stretch.tempo)
}

// The first millisecond by which it has.
pub fn Pulse.time_at(self, position: Int) -> Int { @ns_at(position).ceil_div(ns_per_ms) }

pub fn Pulse.position_at(self, time: Int) -> Int {
  claim result == @exact_position(time)

  ns = time * ns_per_ms
  stretch = @stretches[@stretches.find_last_where(other => other.start_ns <= ns) else 0]
  position_of(stretch.step) + (ns - stretch.start_ns) * stretch.tempo
}

pub fn Pulse.time_of(self, step: Int) -> Int {
  claim result == @exact_time(step)

  @time_at(position_of(step))
}

pub fn Pulse.step_at(self, time: Int) -> Int {
  claim result == @exact_step(time)

  step_of(@position_at(time))
}

// The tempo begins on the first beat that's later than `after`, in place of any that was waiting.
pub fn Pulse.change_tempo(edit self, tempo: Tempo, after: Int) {
  require after >= 0
  claim @is_changed_from(old self, tempo, after)

  step = @step_at(after).round_down(beat) + beat
  start_ns = @ns_at(position_of(step))
  @stretches.truncate(@stretches.partition_point(stretch => stretch.step < step))
  if @stretches.last()?.tempo != tempo { @stretches.push(Stretch { step, start_ns, tempo }) }
  proof keeps_the_past(old self, self, step, after)
}

// The tempo is new from the first beat that's later than `after`. Nothing before that beat has
// moved, and nor has the beat itself.
pub spec fn Pulse.is_changed_from(self, before: Pulse, tempo: Tempo, after: Int) -> Bool {
  first = 4 * before.exact_step(after).floor_div(4) + 4
  before.exact_time(first - 4) <= after < before.exact_time(first)
    and (every step: Int {
      @exact_tempo(step) == if step >= first { tempo } else { before.exact_tempo(step) }
    })
    and (every step: Int { step > first or @exact_time(step) == before.exact_time(step) })
    and every time: Int {
      time > after or @exact_position(time) == before.exact_position(time)
    }
}

// Claims use these in place of the functions above, since their numbers can't overflow.
pub spec fn Pulse.exact_tempo(self, step: Int) -> Int {
  opaque

  claim 60 <= result <= 160

  @stretches[index_at(@stretches, step * step_size)].tempo
}

pub spec fn Pulse.exact_ns(self, position: Int) -> Int {
  opaque

  ns_in(@stretches[index_at(@stretches, position)], position)
}

pub spec fn Pulse.exact_position(self, time: Int) -> Int {
  opaque

  position_in(@stretches[index_by(@stretches, time * ns_per_ms)], time * ns_per_ms)
}

pub spec fn Pulse.exact_time(self, step: Int) -> Int {
  @exact_ns(step * step_size).ceil_div(ns_per_ms)
}

pub spec fn Pulse.exact_step(self, time: Int) -> Int { @exact_position(time).floor_div(step_size) }
