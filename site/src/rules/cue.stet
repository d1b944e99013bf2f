// What the rules ask to be heard. A sound names a bird and never a pitch, so no rule can detune
// one.
import ./flamingo { Strength }
import ./pulse { Pulse, Tempo, position_of, usual_tempo }
import ./scale { Place, Scale }
import ./thickness { Firmness }

// The accompaniment is handed out this far ahead, so that a slow frame can't make it late.
pub const lookahead_ms = 250

// A percentage of a sound's full volume.
pub type Loudness = Int where 0 <= it <= 100

pub type Sound =
  // A bird is taken hold of.
  | creak(Place)
  // A bird is let go, and the ice now has this firmness.
  | twang(place: Place, firmness: Firmness, strength: Strength)
  // A hand finds only the hole that a bird has left.
  | splash(Place)
  // A bird with one pluck left drips until it gets it.
  | drip(Place)
  | honk(place: Place, loudness: Loudness)
  | long_honk(Place)
  // The long honks have been held for this many beats, and the rest goes at this beat's tempo.
  | sustain(beats: Int)
  // The ice keeps the beat, with no note, until the feet take over.
  | tick(is_bar_line: Bool)
  // The bank's feet keep the beat, an octave below this bird's note.
  | stamp(place: Place, loudness: Loudness)
  | shuffle(Loudness)
  // One note of the chord that the sun rises to.
  | glow(Place)
  // The ice closes round a bird again, in the scale that the night ended in.
  | freeze(place: Place, scale: Scale)

// A honk or a swell is fitted to the tempo that it begins in.
pub data Cue { time: Int, sound: Sound, tempo: Tempo = usual_tempo }

pub fn Cue.on(pulse: Pulse, step: Int, sound: Sound) -> Cue {
  claim result.sound == sound and result.is_on(pulse) and pulse.exact_step(result.time) == step
  claim result.time == pulse.exact_time(step)

  Cue { time: pulse.time_of(step), sound, tempo: pulse.tempo_at(position_of(step)) }
}

// Whether it has the time and the tempo of one of the pulse's steps.
pub spec fn Cue.is_on(self, pulse: Pulse) -> Bool {
  step = pulse.exact_step(@time)
  @time == pulse.exact_time(step) and @tempo == pulse.exact_tempo(step)
}
