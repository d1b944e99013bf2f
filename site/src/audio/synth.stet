// Mixes the sounds into stereo. It runs on the browser's audio thread, and uses no ports.
import ../rules/cue { Cue, Sound }
import ../rules/pulse { Tempo, usual_tempo }
import ../rules/scale { Place, flock_size }
import ../rules/thickness
import ../rules/voicing { Voicing }
import ./drift { Drift }
import ./echo { Echo }
import ./part { Hiss, Part }
import ./recipes { parts_of, rest_of_chord }
import ./signal { samples_in, samples_per_ms }

// What the page can ask for. `now` is the lake's time as the request is sent.
pub type Request =
  | play(Sound)
  | schedule(cues: List<Cue>, now: Int)
  // Keeps the synth on the beat while there are no cues to send.
  | sync_clock(now: Int)
  | set_voicing(Voicing)
  | set_levels(volume: F64, drizzle: F64)

// `wait` counts the samples until it begins, and `pan` goes from 0 at the left to 1 at the right.
data Playing { sound: Sound, part: Part, wait: Int, pan: F64 }

// A level that glides to its target, since a jump would click.
data Level { target: F64, value: F64 }

fn Level.next(edit self) -> F64 {
  @value += 0.0005 * (@target - @value)
  @value
}

pub type Synth {
  voicing: Voicing = Voicing {},
  playing: List<Playing> = [],
  echo: Echo,
  rain: Hiss,
  volume: Level = Level { target: 1.0, value: 1.0 },
  drizzle: Level = Level { target: 0.0, value: 0.0 },
  peak: F64 = 1.0,
  // The lake's time at the next sample, in samples.
  clock: Int = 0,
  drift: Drift,
}

// `buffer_size` is how many samples the browser asks for in one go.
pub fn Synth.new(buffer_size: Int = 0) -> Synth {
  Synth { echo: Echo(), rain: Hiss(3800.0, resonance: 0.5), drift: Drift(buffer_size) }
}

// A sustain has no sound of its own to begin.
spec fn Synth.begins(self, sound: Sound, sample: Int) -> Bool {
  sound is :sustain(_)
    or any playing in @playing { playing.sound == sound and @clock + playing.wait == sample }
}

// Each cue that came 90 ms early is set for its exact sample, unless another of them calls it off.
spec fn Synth.keeps_time(self, cues: [Cue], now: Int) -> Bool {
  every cue in cues {
    is_wanted = every other in cues { not calls_off(other.sound, cue.sound) }
    if is_wanted and cue.time >= now + 90 { @begins(cue.sound, 48 * cue.time) }
  }
}

// Whether some of a bird's warning that it has one pluck left has yet to begin.
spec fn Synth.will_warn_of(self, place: Place) -> Bool {
  any playing in @playing {
    playing.wait > 0 and playing.sound is :drip(bird) | :twang(bird, 1, _) and bird == place
  }
}

pub fn Synth.obey(edit self, request: Request) {
  claim if request is :play(sound) { @begins(sound, @clock) }
  claim if request is :schedule(cues, now) { @keeps_time(cues, now) }
  claim @voicing == if request is :set_voicing(chosen) { chosen } else { old @voicing }

  // A bird's last pluck calls off its own warnings, and no other bird's.
  claim if request is :play(:twang(freed, 0, _)) {
    every place in 0..flock_size {
      @will_warn_of(place) == (place != freed and (old self).will_warn_of(place))
    }
  }

  match request {
    :play(sound) => @start(sound, usual_tempo, 0)
    :schedule(cues, now) => @schedule(cues, now)
    :sync_clock(now) => @drift.steer(edit @clock, now)
    :set_voicing(voicing) => @voicing = voicing
    :set_levels(volume, drizzle) => {
      @volume.target = volume
      @drizzle.target = drizzle
    }
  }
}

// A cue that's already late is dropped, since it would be off the pulse.
fn Synth.schedule(edit self, cues: [Cue], now: Int) {
  claim @keeps_time(cues, now)

  @drift.steer(edit @clock, now)
  @drift.reset_if_far_out(edit @clock, now)
  for cue in cues {
    wait = cue.time * samples_per_ms - @clock
    if wait >= 0 { @start(cue.sound, cue.tempo, wait) }
  }
}

spec fn Synth.has_all_of(self, earlier: Synth) -> Bool {
  every i, playing in earlier.playing {
    @playing.get(i) is some(kept) and kept.sound == playing.sound and kept.wait == playing.wait
  }
}

fn Synth.start(edit self, sound: Sound, tempo: Tempo, wait: Int) {
  claim @begins(sound, @clock + wait)
  claim every earlier in old @playing {
    calls_off(sound, earlier.sound) or @begins(earlier.sound, @clock + earlier.wait)
  }

  @playing.retain(earlier => earlier.wait <= wait or not calls_off(sound, earlier.sound))
  if sound is :twang(place, _, _) { @damp(place) }
  if sound is :sustain(beats) { @hold_chord(wait + samples_in(rest_of_chord(beats, tempo))) }
  for part in take parts_of(sound, @voicing, tempo) {
    @playing.push(Playing { sound, wait: wait + samples_in(part.delay), pan: pan_of(sound), part })
  }
}

// Once a bird is free, it's too late to warn that it has one pluck left.
fn calls_off(sound: Sound, earlier: Sound) -> Bool {
  sound is :twang(freed, thickness.pop_firmness, _)
    and earlier is :drip(bird) | :twang(bird, thickness.rattle_firmness, _)
    and bird == freed
}

// A bird has one note to give, so a new twang takes over from its last.
fn Synth.damp(edit self, place: Place) {
  claim @has_all_of(old self)

  for edit playing in @playing {
    if playing.sound is :twang(earlier, _, _)
        and earlier == place
        and playing.part.source is :twang(_) {
      playing.part.envelope.damp()
    }
  }
}

// The chord outlasts a beat, so it has to follow a change of tempo.
fn Synth.hold_chord(edit self, samples: Int) {
  claim @has_all_of(old self)

  for edit playing in @playing {
    if playing.sound is :long_honk(_) { playing.part.envelope.hold_for(samples - playing.wait) }
  }
}

fn pan_of(sound: Sound) -> F64 {
  match sound {
    :stamp(_, _) | :shuffle(_) | :sustain(_) | :tick(_) => 0.5
    :creak(place)
      | :twang(place, _, _)
      | :splash(place)
      | :drip(place)
      | :honk(place, _)
      | :long_honk(place)
      | :glow(place)
      | :freeze(place, _) => 0.2 + 0.6 * F64(place) / F64(flock_size - 1)
  }
}

// Writes the next samples, with the left and the right in turn.
pub fn Synth.fill(edit self, edit block: [F32]) {
  block.fill(0.0)
  for edit playing in @playing { playing.add_to(edit block) }
  @playing.retain(playing => not playing.part.envelope.is_over())

  for at in 0..block.size - 1 by 2 {
    (left, right) = (F64(block[at]), F64(block[at + 1]))
    rain = 0.006 * @drizzle.next() * @rain.next()
    (left_echo, right_echo) = @echo.next(0.07 * (left + right) + 0.4 * rain)
    (left_mix, right_mix) = (left + left_echo + rain, right + right_echo + rain)
    gain = @volume.next() * @limit(max(left_mix.abs(), right_mix.abs()))
    block[at] = F32(gain * left_mix)
    block[at + 1] = F32(gain * right_mix)
  }

  @clock += block.size / 2
}

fn Playing.add_to(edit self, edit block: [F32]) {
  frames = block.size / 2
  (left, right) = ((1.0 - @pan).sqrt(), @pan.sqrt())
  for frame in min(@wait, frames)..frames {
    sample = @part.next()
    block[2 * frame] += F32(left * sample)
    block[2 * frame + 1] += F32(right * sample)
  }

  @wait = max(0, @wait - frames)
}

// The gain that keeps any number of birds from clipping. It drops at once, and recovers slowly.
fn Synth.limit(edit self, size: F64) -> F64 {
  @peak = max(size, max(1.0, 0.99996 * @peak))
  0.95 / @peak
}
