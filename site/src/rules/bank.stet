// The accompaniment, which is everything that sounds on the pulse, and how it ends.
import ./cue { Cue, Loudness, Sound }
import ./flamingo { walk_length }
import ./night { Night }
import ./pulse { bar, beat, cycle, position_of, step_of, step_size }
import ./scale { Place, flock_size }

// The bass moves under the birds a bar at a time, through the notes at these places.
const bass_line: List<Place> = [0, 4, 1, 3]
const dawn_chord: List<Place> = [0, 3, 7, 10]

// From this many birds on, the bank also shuffles between the beats.
const shuffling_crowd = 5

// How long the closing chord is held, at the usual tempo.
pub const usual_chord_ms = 2200

// After sunrise the bank plays on until the last bird has had its say. Then each bird honks once,
// in the order that they left, they all hold a chord, and the first to leave has the last word.
pub data Ending { roll_call: Int }

pub fn Ending.after(sunrise: Int) -> Ending {
  // The last bird may wait a bar to begin, and its phrase may fill a cycle.
  claim result.roll_call * step_size >= sunrise + walk_length + (bar + cycle) * step_size
  claim result.roll_call.floor_mod(bar) == 0

  Ending { roll_call: (sunrise + walk_length).ceil_div(bar * step_size) * bar + bar + cycle }
}

pub fn Ending.of(night: Night) -> Ending? {
  claim (result is none) == (night.sunrise() is none)

  // It's on the first bar line that's at least 25 beats after sunrise.
  claim if result is some(ending) and night.sunrise() is some(sunrise) {
    ending.roll_call.floor_mod(16) == 0
      and 100 * step_size <= ending.roll_call * step_size - sunrise < 116 * step_size
  }

  Ending.after(try night.sunrise())
}

// However the night was played, the ending never cuts a bird off before it has said its rhythm.
pub proof fn every_bird_has_its_say(night: Night, place: Place) {
  claim if Ending.of(night) is some(ending) {
    night.birds[place].mutter() is some(mutter)
      and every offset in mutter.rhythm.offsets { mutter.first_step + offset < ending.roll_call }
  }
}

pub fn Ending.chord(self) -> Int { @roll_call + bar }

pub fn Ending.last_word(self) -> Int { @chord() + bar + 2 * beat }

// However the night was played, the ending has a bar for the roll call, then the chord, and a bar
// and a half later the last word. The birds say nothing else in it.
pub proof fn every_night_has_the_same_ending(
  night: Night,
  ending: Ending,
  place: Place,
  step: Int,
) {
  require Ending.of(night) == ending and step >= ending.roll_call

  spec call = call_of(night, place, step)
  spec order = night.departures()
  claim order.size == 12 and order.has(place)
  claim match step - ending.roll_call {
    0..=11 => call
      == if order[step - ending.roll_call] == place { some(Sound.honk(place, 100)) } else { none }
    16 => call == :long_honk(place)
    40 => call == if order[0] == place { some(Sound.honk(place, 70)) } else { none }
    else => call is none
  }
}

pub proof fn silence_follows_the_last_word(night: Night, step: Int, sound: Sound) {
  claim if Ending.of(night) is some(ending) and step > ending.last_word() {
    not is_due(night, step, sound)
  }
}

// The accompaniment is the birds' own calls, their feet and the sun's chord.
pub spec fn is_due(night: Night, step: Int, sound: Sound) -> Bool {
  footwork(night, step).has(sound)
    or sunlight(night, step).has(sound)
    or any place in 0..flock_size { call_of(night, place, step) == sound }
}

// Everything that sounds from step `from` up to step `to`.
pub fn cues_between(night: Night, from: Int, to: Int) -> List<Cue> {
  // Nothing in the accompaniment is ever off the pulse.
  claim every cue in result {
    cue.is_on(night.pulse) and from <= night.pulse.exact_step(cue.time) < to
  }

  // Nothing that's due is left out, and nothing else is put in.
  claim has_all_due(result, night, from, to)
  claim every cue in result { is_due(night, night.pulse.exact_step(cue.time), cue.sound) }
  claim has_no_repeats(result)

  var cues = List<Cue>()
  for step in from..to {
    invariant has_all_due(cues, night, from, step)

    cues.append(sounds_at(night, step).map(sound => Cue.on(night.pulse, step, sound)))
  }

  cues
}

spec fn has_all_due(cues: [Cue], night: Night, from: Int, to: Int) -> Bool {
  every cue: Cue {
    step = night.pulse.exact_step(cue.time)
    if cue.is_on(night.pulse) and from <= step < to and is_due(night, step, cue.sound) {
      cues.has(cue)
    }
  }
}

pub spec fn has_no_repeats<T: Equal>(items: [T]) -> Bool {
  every later in 0..items.size {
    every earlier in 0..later { items[earlier] != items[later] }
  }
}

pub fn sounds_at(night: Night, step: Int) -> List<Sound> {
  claim every sound: Sound { result.has(sound) == is_due(night, step, sound) }
  claim has_no_repeats(result)

  var sounds = footwork(night, step) + sunlight(night, step)
  for place in 0..flock_size {
    invariant has_no_repeats(sounds)

    // Each call names its own bird, which is why it can't repeat an earlier one.
    invariant every sound in sounds {
      if sound is :honk(bird, _) | :long_honk(bird) | :drip(bird) { bird < place }
    }

    if call_of(night, place, step) is some(sound) { sounds.push(sound) }
  }

  sounds
}

// What one bird does by itself on a step.
pub fn call_of(night: Night, place: Place, step: Int) -> Sound? {
  spec is_ending = Ending.of(night) is some(ending) and step >= ending.roll_call
  spec is_in_rhythm = night.birds[place].mutter() is some(mutter) and mutter.has_honk(step)
  claim is_ending or (result is some(:honk(_, _))) == is_in_rhythm

  // A bird never sounds another's note, and never honks from the ice.
  claim match result {
    some(:honk(honker, _)) | some(:long_honk(honker)) =>
      honker == place and night.birds[place].is_free()
    some(sound) => sound == :drip(place)
    none => true
  }

  // However large the crowd, no honk is too soft to hear.
  claim if result is some(:honk(_, loudness)) { loudness >= 25 }

  // A drip always means one pluck left, and such a bird drips twice in every bar.
  claim (result == some(:drip(place)))
    == (night.plucks_left(place) == 1 and (step + 3 * place).floor_mod(8) == 0)

  if Ending.of(night) is some(ending) and step >= ending.roll_call {
    return closing_call(ending, night.departures(), place, step)
  }

  if night.plucks_left(place) == 1 and is_drip_due(place, step) { return :drip(place) }
  mutter = try night.birds[place].mutter()
  if not mutter.has_honk(step) { return none }
  is_new = step < mutter.first_step + mutter.rhythm.period()
  :honk(place, honk_loudness(night.free_count(), step, is_new or has_floor(place, step)))
}

// The birds drip at different moments, so that several can be told apart.
fn is_drip_due(place: Place, step: Int) -> Bool { (step + 3 * place).floor_mod(2 * beat) == 0 }

// A third of the birds speak up for two bars at a time, which keeps a full bank from being a wall.
fn has_floor(place: Place, step: Int) -> Bool {
  (step.floor_div(2 * bar) + place).floor_mod(3) == 0
}

// Honks lean on the beat, and each is softer in a larger crowd.
fn honk_loudness(crowd: Int, step: Int, is_leading: Bool) -> Loudness {
  accent = if step % beat == 0 { 100 } else if step % 2 == 0 { 82 } else { 64 }
  presence = 100 - crowd * (if is_leading { 2 } else { 5 })
  accent * presence / 100
}

fn closing_call(ending: Ending, departures: [Place], place: Place, step: Int) -> Sound? {
  if departures.get(step - ending.roll_call) == place { return :honk(place, 100) }
  if step == ending.chord() { return :long_honk(place) }
  if step == ending.last_word() and departures.first() == place { return :honk(place, 70) }
  none
}

fn footwork(night: Night, step: Int) -> List<Sound> {
  claim result.size <= 1
    and every sound in result { sound is :stamp(_, _) | :shuffle(_) | :sustain(_) }

  // From the first bird's arrival to the ending, the feet stamp on each beat and never between.
  spec is_ending = Ending.of(night) is some(ending) and step > ending.roll_call
  spec is_anyone_there = any bird in night.birds {
    bird.freed_at() is some(freed) and freed + 20 * step_size <= step * step_size
  }

  claim is_ending
    or result.any(sound => sound is :stamp(_, _)) == (is_anyone_there and step % 4 == 0)

  if Ending.of(night) is some(ending) and step > ending.roll_call {
    // The feet stamp once more, and then count the chord out in silence.
    return match step - ending.chord() {
      0 => [:stamp(0, 100)]
      4 | 8 | 12 => [:sustain((step - ending.chord()) / beat)]
      else => []
    }
  }

  crowd = crowd_at(night, step)
  if crowd == 0 { return [] }

  bass = bass_line[step.floor_mod(cycle) / bar]
  if step % bar == 0 { return [:stamp(bass, 52 + 4 * crowd)] }
  if step % beat == 0 { return [:stamp(bass, 24 + 3 * crowd)] }
  if step % 2 == 0 and crowd >= shuffling_crowd { [:shuffle(8 * crowd)] } else { [] }
}

// Whether the feet have begun to keep the beat by a step.
pub fn have_feet_begun(night: Night, step: Int) -> Bool { crowd_at(night, step) > 0 }

// The tick gives way to the feet on the very beat that they begin, and they keep it to the ending.
pub proof fn the_feet_take_over(night: Night, step: Int) {
  require step % beat == 0
  claim if Ending.of(night) is some(ending) and step > ending.roll_call {
    have_feet_begun(night, step)
  } else {
    have_feet_begun(night, step) == footwork(night, step).any(sound => sound is :stamp(_, _))
  }
}

fn crowd_at(night: Night, step: Int) -> Int {
  night.birds.count(
    bird => bird.freed_at() is some(freed) and freed + walk_length <= position_of(step)
  )
}

// The sun's chord swells a beat after sunrise, and again every two bars until the end.
fn sunlight(night: Night, step: Int) -> List<Sound> {
  claim every sound in result { sound is :glow(_) and night.sunrise() is not none }
  claim has_no_repeats(result)

  sunrise = night.sunrise() else return []
  first = step_of(sunrise) + beat
  last = Ending.after(sunrise).chord()
  is_due = step == first or (first + bar <= step <= last and (last - step) % (2 * bar) == 0)
  if is_due { dawn_chord.map(place => Sound.glow(place)) } else { [] }
}
