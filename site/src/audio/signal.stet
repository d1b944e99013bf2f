// The small pieces that every sound is built from.
import math { pi }

pub const sample_rate = 48_000
pub const samples_per_ms = sample_rate / 1000

pub fn samples_in(seconds: F64) -> Int { (seconds * F64(sample_rate)).round().to_int_clamped() }

pub fn seconds_in(samples: Int) -> F64 { F64(samples) / F64(sample_rate) }

// The sine of an angle that's given in turns. It's right to a thousandth, and cheap.
pub fn sine(turns: F64) -> F64 {
  x = 1.0 - 2.0 * (turns - turns.floor())
  parabola = 4.0 * x * (1.0 - x.abs())
  parabola * (0.775 + 0.225 * parabola.abs())
}

// An oscillator's pitch is fixed when it's made. Nothing can bend it, which keeps the birds in
// tune.
pub type Oscillator { stride: F64, pub readonly phase: F64 = 0.0 }

pub fn Oscillator.new(hertz: F64) -> Oscillator { Oscillator { stride: hertz / F64(sample_rate) } }

pub spec fn Oscillator.has_pitch_of(self, other: Oscillator) -> Bool {
  identical(@stride, other.stride)
}

pub fn Oscillator.advance(edit self) {
  claim @has_pitch_of(old self)

  @phase += @stride
  if @phase >= 1.0 { @phase -= 1.0 }
}

// A falling sawtooth, `shift` turns ahead. Its jump is rounded off, since a sharp one would alias.
pub fn Oscillator.saw(self, shift: F64 = 0.0) -> F64 {
  phase = @phase + shift - (@phase + shift).floor()
  after_jump = max(0.0, 1.0 - phase / @stride)
  before_jump = max(0.0, 1.0 - (1.0 - phase) / @stride)
  1.0 - 2.0 * phase - after_jump * after_jump + before_jump * before_jump
}

// A resonant state-variable filter, in the form that stays stable while it's being swept.
pub type Filter {
  pub readonly low: F64 = 0.0,
  pub readonly band: F64 = 0.0,
  gain: F64 = 0.0,
  scale: F64 = 0.0,
  damping: F64 = 1.0,
  band_state: F64 = 0.0,
  low_state: F64 = 0.0,
}

pub fn Filter.new(hertz: F64, resonance: F64) -> Filter {
  var filter = Filter {}
  filter.tune(hertz, resonance)
  filter
}

pub fn Filter.tune(edit self, hertz: F64, resonance: F64) {
  @gain = (pi * min(hertz, 14_000.0) / F64(sample_rate)).tan()
  @damping = 1.0 / resonance
  @scale = 1.0 / (1.0 + @gain * (@gain + @damping))
}

pub fn Filter.feed(edit self, sample: F64) {
  band = @scale * (@band_state + @gain * (sample - @low_state))
  @low = @low_state + @gain * band
  @band = band * @damping
  @band_state = 2.0 * band - @band_state
  @low_state = 2.0 * @low - @low_state
}

// A level that rises in a straight line, holds, and then dies away.
pub type Envelope { rise: Int, peak_end: Int, decay: F64, age: Int = 0, level: F64 = 0.0 }

const inaudible = 0.001

// Each is in seconds, and `fall` is the time that it takes to become inaudible.
pub fn Envelope.new(rise: F64, fall: F64, hold: F64 = 0.0) -> Envelope {
  Envelope {
    rise: samples_in(rise),
    peak_end: samples_in(rise + hold),
    decay: inaudible.pow(1.0 / F64(samples_in(fall))),
  }
}

pub fn Envelope.next(edit self) -> F64 {
  @age += 1
  if @age <= @rise { @level = F64(@age) / F64(@rise) } else if @age > @peak_end { @level *= @decay }

  @level
}

// If it hasn't begun to die away, it will after this many more samples.
pub fn Envelope.hold_for(edit self, samples: Int) {
  if @age <= @peak_end { @peak_end = @age + samples }
}

// Fades out quickly, though not so quickly that it clicks.
pub fn Envelope.damp(edit self) { @decay = 0.995 }

pub fn Envelope.is_over(self) -> Bool { @age > @peak_end and @level < inaudible }
