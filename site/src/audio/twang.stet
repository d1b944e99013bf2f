// A plucked bird. Thawing changes the tone by filters and overtones, and leaves the pitch alone.
import ../rules/thickness { Firmness }
import ./signal { Filter, Oscillator, seconds_in, sine }

// A second sawtooth, `width` turns later, cancels `hollow` of the first. `buzz` is how hard the
// bird slaps against the ice, and `ring` is how many seconds it sounds for.
pub table TwangVoice | label: Str | width: F64 | hollow: F64 | buzz: F64 | resonance: F64
    | ring: F64 {
  ruler    | "Ruler"     | 0.3 | 0.45 | 0.95 | 1.8 | 5.0
  neon     | "Neon tube" | 0.5 | 0.95 | 0.45 | 1.0 | 6.5
  jaw_harp | "Jaw harp"  | 0.1 | 1.0  | 0.7  | 6.0 | 4.5
}

data Tone { glass: F64 = 0.0, rubber: F64 = 0.0, slosh: F64 = 0.0 }

table tone_at(firmness: Firmness) -> Tone {
  7..=8 => Tone { glass: 1.0 }
  6     => Tone { glass: 0.7, rubber: 0.2 }
  5     => Tone { glass: 0.3, rubber: 0.6 }
  4     => Tone { rubber: 1.0 }
  3     => Tone { rubber: 0.85, slosh: 0.3 }
  2     => Tone { rubber: 0.35, slosh: 0.7 }
  else  => Tone { slosh: 1.0 }
}

// The filter and the levels move slowly enough to be worked out once in this many samples.
const samples_per_sweep = 32

pub type Twang {
  voice: TwangVoice,
  tone: Tone,
  hertz: F64,
  force: F64,
  note: Oscillator,
  slap: Oscillator,
  filter: Filter,
  age: Int = 0,
  buzz: F64 = 0.0,
  shimmer: F64 = 0.0,
}
  // However wet it is and however long it has rung, its oscillator runs at its note.
  claim @note.has_pitch_of(Oscillator(@hertz))

// `force` is from 0 to 1.
pub fn Twang.new(voice: TwangVoice, hertz: F64, firmness: Firmness, force: F64) -> Twang {
  claim result.voice == voice and identical(result.hertz, hertz)

  Twang {
    voice,
    tone: tone_at(firmness),
    hertz,
    force,
    note: Oscillator(hertz),
    slap: Oscillator(slap_hertz(hertz)),
    filter: Filter(hertz, voice.resonance),
  }
}

// A ruler buzzes by slapping the desk. Here that's whole octaves below the note, so it's in tune
// too.
fn slap_hertz(hertz: F64) -> F64 { hertz / (hertz / 26.0).log2().floor().exp2() }

pub fn Twang.next(edit self) -> F64 {
  claim @voice == old @voice and identical(@hertz, old @hertz)

  if @age % samples_per_sweep == 0 { @sweep(seconds_in(@age)) }
  @age += 1
  @note.advance()
  @slap.advance()

  wave = @note.saw() - @voice.hollow * @note.saw(shift: @voice.width)
  slapped = 1.0 + @buzz * @slap.saw()
  @filter.feed(wave * slapped)
  glass = sine(4.0 * @note.phase) + 0.6 * @shimmer * sine(9.0 * @note.phase)
  0.4 * @filter.low + 0.35 * sine(@note.phase) + 0.4 * @shimmer * glass
}

fn Twang.sweep(edit self, seconds: F64) {
  // Rubber wobbles quickly and evenly, and water slops about.
  wobble = @tone.rubber * 1.1 * sine(6.7 * seconds)
    + @tone.slosh * (0.9 * sine(2.2 * seconds) + 0.5 * sine(5.3 * seconds))
  brightness = (900.0 + 1900.0 * @force) * (0.8 + 2.0 * @tone.glass - 0.45 * @tone.slosh)
  cutoff = 1.8 * @hertz + (250.0 + brightness * (-seconds / 0.6).exp()) * wobble.exp2()
  @filter.tune(cutoff, @voice.resonance + 2.5 * @tone.rubber + 3.5 * @tone.slosh)
  @buzz = @voice.buzz * (-seconds / (0.6 + 0.9 * @force)).exp()
  @shimmer = @tone.glass * (-seconds / 0.9).exp()
}
