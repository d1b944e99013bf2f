// A part is one source under one envelope. A sound is made of one or more parts.
import ./honk { Honk }
import ./signal { Envelope, Filter, sample_rate, samples_in, sine }
import ./twang { Twang }

// A sine wave that may slide, for pops, bubbles, thumps and chimes.
pub type Blip { stride: F64, target: F64, slide: F64, phase: F64 = 0.0 }

// It starts at `from` times its pitch, and gets most of the way there in `slide` seconds.
pub fn Blip.new(hertz: F64, from: F64 = 1.0, slide: F64 = 0.01) -> Blip {
  target = hertz / F64(sample_rate)
  Blip { stride: from * target, target, slide: 1.0 / F64(samples_in(slide)) }
}

fn Blip.next(edit self) -> F64 {
  @stride += (@target - @stride) * @slide
  @phase += @stride
  sine(@phase)
}

// A band of noise, for cracks, splashes and rain.
pub type Hiss { filter: Filter, state: u32 = 1 }

pub fn Hiss.new(hertz: F64, resonance: F64 = 1.0) -> Hiss {
  Hiss { filter: Filter(hertz, resonance) }
}

pub fn Hiss.next(edit self) -> F64 {
  @state = @state *% 1_664_525 +% 1_013_904_223
  @filter.feed(F64(@state) / 2_147_483_648.0 - 1.0)
  @filter.band
}

pub type Source = twang(Twang) | honk(Honk) | blip(Blip) | hiss(Hiss)

// It begins `delay` seconds into its sound.
pub data Part { source: Source, envelope: Envelope, volume: F64, delay: F64 = 0.0 }

pub fn Part.new(
  take source: Source,
  take envelope: Envelope,
  volume: F64,
  delay: F64 = 0.0,
) -> Part {
  Part { source, envelope, volume, delay }
}

pub fn Part.next(edit self) -> F64 {
  sample = match edit @source {
    :twang(twang) => twang.next()
    :honk(honk) => honk.next()
    :blip(blip) => blip.next()
    :hiss(hiss) => hiss.next()
  }

  sample * @volume * @envelope.next()
}
