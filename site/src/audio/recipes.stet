// The parts that make up each sound.
import ../rules/bank { usual_chord_ms }
import ../rules/cue { Sound }
import ../rules/flamingo { pop_ms }
import ../rules/pulse { Tempo, usual_tempo }
import ../rules/thickness { Firmness }
import ../rules/voicing { Voicing }
import ./honk { Honk, HonkVoice }
import ./part { Blip, Hiss, Part, Source }
import ./signal { Envelope, samples_in, sine }
import ./twang { Twang, TwangVoice }

pub fn parts_of(sound: Sound, voicing: Voicing, tempo: Tempo) -> List<Part> {
  claim sound is :sustain(_) or begins_at_once(result)

  // A twang or a honk has the chosen voice and its bird's note in the chosen scale.
  claim if sound is :twang(place, firmness, strength) {
    note = Twang(voicing.twang, voicing.scale.hertz(place), firmness, F64(strength) / 100.0)
    leads_with(result, :twang(note))
  }

  claim if sound is :honk(place, _) | :long_honk(place) {
    leads_with(result, :honk(Honk(voicing.honk, voicing.scale.hertz(place))))
  }

  scale = voicing.scale
  stretch = stretch_at(tempo)
  match sound {
    :creak(place) => creak(scale.hertz(place))
    :twang(place, firmness, strength) =>
      pluck(voicing.twang, scale.hertz(place), firmness, share(strength))
    :splash(_) => splash(0.5)
    :drip(place) => [drip(scale.hertz(place), 0.075), glint(scale.hertz(place))]
    :honk(place, loudness) => [
      honk(voicing.honk, scale.hertz(place), 75, stretch, 0.38 * share(loudness)),
    ]
    :long_honk(place) => [
      honk(voicing.honk, scale.hertz(place), usual_chord_ms, stretch, chord_volume(place)),
    ]
    :sustain(_) => []
    :tick(is_bar_line) => [tick(if is_bar_line { 3400.0 } else { 1500.0 })]
    :stamp(place, loudness) => stamp(scale.hertz(place) / 2.0, share(loudness))
    :shuffle(loudness) => [Part(:hiss(Hiss(6500.0)), Envelope(0.008, 0.1), 0.09 * share(loudness))]
    :glow(place) => [glow(scale.hertz(place), stretch)]
    :freeze(place, last_scale) => chime(2.0 * last_scale.hertz(place))
  }
}

spec fn begins_at_once(parts: [Part]) -> Bool {
  parts.first() is some(part) and samples_in(part.delay) == 0
}

spec fn leads_with(parts: [Part], source: Source) -> Bool {
  parts.first() is some(part) and identical(part.source, source)
}

fn share(percent: Int) -> F64 { F64(percent) / 100.0 }

// How many times as long as usual a beat is.
fn stretch_at(tempo: Tempo) -> F64 { F64(usual_tempo) / F64(tempo) }

fn pluck(voice: TwangVoice, hertz: F64, firmness: Firmness, force: F64) -> List<Part> {
  claim begins_at_once(result)

  note = Part(
    :twang(Twang(voice, hertz, firmness, force)),
    Envelope(0.002, voice.ring * (0.8 + 0.4 * force)),
    0.26 + 0.2 * force,
  )

  noises: List<Part> = match firmness {
    thickness.pop_firmness => pop() + splash(1.0)
    thickness.rattle_firmness => warning(hertz) + splash(0.8)
    2 => splash(0.7)
    else => [crack(700.0 * F64(firmness), 0.5, 0.0)]
  }

  [note] + noises
}

fn crack(hertz: F64, volume: F64, delay: F64) -> Part {
  Part(:hiss(Hiss(hertz, resonance: 4.0)), Envelope(0.0005, 0.045), volume, delay: delay)
}

fn creak(hertz: F64) -> List<Part> {
  claim begins_at_once(result)

  List.filled_by(4, i => crack(900.0 + hertz + 160.0 * F64(i), 0.16, 0.022 * F64(i)))
}

// The ice splits with a rattle, and then the bird drips three times, loudly.
fn warning(hertz: F64) -> List<Part> {
  rattle = List.filled_by(7, i => shard(F64(i)))
  rattle + List.filled_by(3, i => Part { ..drip(hertz, 0.22), delay: 0.3 + 0.15 * F64(i) })
}

// These are pitched above the twang's own overtones, or a hard pluck would drown them.
fn shard(index: F64) -> Part {
  noise = Hiss(7600.0 - 450.0 * index, resonance: 3.0)
  Part(:hiss(noise), Envelope(0.0005, 0.09), 1.1, delay: 0.04 + 0.03 * index)
}

fn drip(hertz: F64, volume: F64) -> Part {
  Part(:blip(Blip(4.0 * hertz, from: 0.45, slide: 0.009)), Envelope(0.003, 0.3), volume)
}

// The honks cover a drip's own pitch, so it also rings in its last octave below this one. Their
// overtones are faint there, and most ears can still hear it.
const highest_glint_hertz = 9500.0

fn glint(hertz: F64) -> Part {
  octaves = (highest_glint_hertz / hertz).log2().floor()
  Part(:blip(Blip(hertz * octaves.exp2())), Envelope(0.003, 0.1, hold: 0.06), 0.055)
}

// It comes just after the last twang, as the foot clears the ice.
fn pop() -> List<Part> {
  delay = F64(pop_ms) / 1000.0
  cork = Blip(1100.0, from: 0.2, slide: 0.025)
  [
    Part(:blip(cork), Envelope(0.002, 0.1, hold: 0.012), 0.55, delay: delay),
    crack(1500.0, 0.8, delay),
  ]
}

fn splash(size: F64) -> List<Part> {
  claim begins_at_once(result)

  wash = Part(:hiss(Hiss(1300.0)), Envelope(0.06, 0.8), 0.2 * size)
  [wash] + List.filled_by(5, i => bubble(F64(i), 0.08 * size))
}

fn bubble(index: F64, volume: F64) -> Part {
  scatter = sine(0.382 * index)
  rising = Blip(1000.0 + 350.0 * scatter, from: 0.4, slide: 0.05)
  Part(:blip(rising), Envelope(0.004, 0.13), volume, delay: 0.11 * index + 0.03 * scatter)
}

const honk_rise = 0.012

fn honk(voice: HonkVoice, hertz: F64, usual_ms: Int, stretch: F64, volume: F64) -> Part {
  envelope = Envelope(honk_rise * stretch, 0.07 * stretch, hold: stretch * F64(usual_ms) / 1000.0)
  Part(:honk(Honk(voice, hertz)), envelope, volume)
}

// How many more seconds the chord is held for, once this many beats of it have gone.
pub fn rest_of_chord(beats: Int, tempo: Tempo) -> F64 {
  (honk_rise + F64(usual_chord_ms) / 1000.0) * stretch_at(tempo) - 60.0 * F64(beats) / F64(tempo)
}

// The roots and fifths carry the last chord, so that twelve notes at once still sound like home.
fn chord_volume(place: Int) -> F64 {
  if place % 5 is 0 | 3 { 0.17 } else { 0.07 }
}

// It swells with the pulse. It fades in its own time, so that it's gone by the end of a recording.
fn glow(hertz: F64, stretch: F64) -> Part {
  Part(:blip(Blip(hertz)), Envelope(1.6 * stretch, 6.0, hold: 1.6 * stretch), 0.045)
}

// Its band of noise is too wide to have a note. A higher band holds more, so it's turned down.
fn tick(hertz: F64) -> Part {
  Part(:hiss(Hiss(hertz, resonance: 0.8)), Envelope(0.0005, 0.06), 20.0 / hertz.sqrt())
}

// The overtone is for small speakers, which can't play the note itself.
fn stamp(hertz: F64, weight: F64) -> List<Part> {
  envelope = Envelope(0.004, 2.6 * weight * weight + 0.25)
  [
    Part(:blip(Blip(hertz, from: 2.0, slide: 0.008)), envelope, 0.26 * weight),
    Part(:blip(Blip(2.0 * hertz)), envelope, 0.1 * weight),
  ]
}

fn chime(hertz: F64) -> List<Part> {
  [
    Part(:blip(Blip(hertz)), Envelope(0.002, 1.8), 0.11),
    Part(:blip(Blip(4.0 * hertz)), Envelope(0.001, 0.6), 0.04),
  ]
}
