// A bird's own voice. It's a reedy buzz through a fixed throat and nose, with no expression at all.
import ./signal { Filter, Oscillator, sine }

pub table HonkVoice | label: Str | width: F64 | throat_hertz: F64 | nose_hertz: F64 | gain: F64 {
  deadpan           | "Deadpan"  | 0.16       | 950.0             | 2300.0          | 1.0
  taxi              | "Taxi"     | 0.3        | 1500.0            | 3000.0          | 1.15
  bassoon           | "Bassoon"  | 0.22       | 520.0             | 1150.0          | 0.7
}

pub type Honk { voice: HonkVoice, note: Oscillator, throat: Filter, nose: Filter }

pub fn Honk.new(voice: HonkVoice, hertz: F64) -> Honk {
  Honk {
    voice,
    note: Oscillator(hertz),
    throat: Filter(voice.throat_hertz, 2.5),
    nose: Filter(voice.nose_hertz, 5.0),
  }
}

pub fn Honk.next(edit self) -> F64 {
  @note.advance()
  reed = @note.saw() - @note.saw(shift: @voice.width)
  @throat.feed(reed)
  @nose.feed(reed)
  @voice.gain * (@throat.band + 0.8 * @nose.band) + 0.25 * sine(@note.phase)
}
