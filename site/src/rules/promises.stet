// What a player can count on, as short stories that are proved for every lake. The page never runs
// them. They spell out the plucks and the steps, so that a changed constant can't change a promise.
import ./bank { Ending }
import ./cue { Cue, Sound, lookahead_ms }
import ./hold { Hand }
import ./lake { Lake, Nightfall }
import ./pulse { Tempo }
import ./scale { Place }
import ./thickness { Thickness }

// Letting go brings the sun just if it frees the last bird, and then the sun comes at that moment.
pub fn the_last_release_is_sunrise(take lake: Lake, hand: Hand, place: Place) -> Bool {
  require lake.held_by(hand) == place
  claim result

  was_night = lake.night.sunrise() is none
  is_last = lake.night.birds.sum(bird => Int(bird.plucks_left(lake.thickness))) == 1
  _ = lake.release(hand)
  was_night and lake.night.sunrise() == if is_last { lake.position() } else { none }
}

// In any half a bar, a bird drips if it has one pluck left, and otherwise it doesn't.
pub fn one_pluck_left_is_heard(take lake: Lake, place: Place, nightfall: Nightfall) -> Bool {
  require lake.dusk is none
  claim result

  first = lake.pulse.step_at(lake.now + lookahead_ms) + 1
  half_bar_ms = lake.pulse.time_of(first + 7) - (lake.now + lookahead_ms)

  // This is the drip that's due.
  drip = Cue.on(lake.pulse, first + (-first - 3 * place).floor_mod(8), :drip(place))
  is_loose = lake.night.plucks_left(place) == 1
  cues = lake.advance(half_bar_ms, nightfall)
  prove if is_loose { cues.has(drip) }

  cues.any(cue => cue.sound == :drip(place)) == is_loose
}

// Until the ending, a frame hands out a bird's honk on just those steps that its rhythm has.
pub fn a_rhythm_is_heard(take lake: Lake, place: Place, step: Int, frame_ms: Size) -> Bool {
  require lake.dusk is none
  require 0 < lake.pulse.time_of(step) - (lake.now + lookahead_ms) <= frame_ms
  require if Ending.of(lake.night) is some(ending) { step < ending.roll_call } else { true }
  claim result

  cues = lake.advance(frame_ms, :when_called)
  prove if bank.call_of(lake.night, place, step) is some(sound) {
    cues.has(Cue.on(lake.pulse, step, sound))
  }

  prove every cue in cues {
    if cue.time == lake.pulse.time_of(step) and cue.sound is :honk(bird, _) and bird == place {
      bank.call_of(lake.night, place, step) == cue.sound
    }
  }

  is_heard = cues.any(
    cue => cue.time == lake.pulse.time_of(step) and cue.sound is :honk(bird, _) and bird == place
  )
  is_heard == (lake.night.birds[place].mutter() is some(mutter) and mutter.has_honk(step))
}

// Choosing a tempo drops, repeats and moves nothing. The pulse is where it was, the same step is
// the next to be handed out, and each step has the sounds that it had.
pub fn a_tempo_changes_only_the_pace(
  take lake: Lake,
  tempo: Tempo,
  step: Int,
  sound: Sound,
) -> Bool {
  claim result

  before = copy lake
  lake.set_tempo(tempo)
  sent_until = lake.now + lookahead_ms
  was_due = bank.sounds_at(before.night, step).has(sound)
  is_due = bank.sounds_at(lake.night, step).has(sound)
  lake.position() == before.position()
    and lake.pulse.step_at(sent_until) == before.pulse.step_at(sent_until)
    and is_due == was_due
}

// No choice of ice frees a bird or takes one back, and a change of mind loses no pluck.
pub fn the_ice_costs_no_bird(take lake: Lake, thickness: Thickness, place: Place) -> Bool {
  claim result

  before = copy lake
  lake.set_thickness(thickness)
  is_kept = (lake.night.plucks_left(place) == 0) == (before.night.plucks_left(place) == 0)
    and lake.night.birds[place].mutter() == before.night.birds[place].mutter()
    and lake.night.sunrise() == before.night.sunrise()
  lake.set_thickness(before.thickness)
  is_kept and lake.night.plucks_left(place) == before.night.plucks_left(place)
}
