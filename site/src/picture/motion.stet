// Works out each bird's pose from the lake, as it's bent, rings, walks off, honks and comes back.
import math { pi, tau }
import ../rules/bank { Ending, usual_chord_ms }
import ../rules/flamingo { pop_ms, walk_length }
import ../rules/lake { Lake, freezing_step }
import ../rules/pulse { beat, length_of_usual_ms, position_of }
import ../rules/scale { Place, flock_size }
import ./pose { Pose }
import ./stage { Stage }

// How far `now` is from `start` to `end`, from 0 to 1. They're all times, or all positions.
pub fn progress(now: Int, start: Int, end: Int) -> F64 {
  (F64(now - start) / F64(end - start)).clamp(0.0, 1.0)
}

// It's 0 for a bird in the ice, and 1 for a bird on the bank.
pub fn distance_walked(lake: Lake, place: Place) -> F64 {
  freed = lake.night.birds[place].freed_at() else return 0.0
  popped = lake.pulse.position_at(lake.pulse.time_at(freed) + pop_ms)
  outward = progress(lake.dusk else lake.position(), popped, freed + walk_length)
  dusk = lake.dusk else return outward
  frozen = position_of(freezing_step(dusk, place))
  outward * (1.0 - progress(lake.position(), dusk + length_of_usual_ms(100 * place), frozen))
}

pub fn pose_of(lake: Lake, place: Place, stage: Stage) -> Pose {
  walked = distance_walked(lake, place)
  if walked == 1.0 {
    return on_bank(lake, place, Pose { spot: stage.bank_spot(place) })
  }

  upright = Pose { spot: stage.ice_spot(place), leeway: stage.leeway(place) }
  if lake.holds[place] is some(hold) {
    bend = hold.bend(lake.now)
    return Pose { ..upright, bend, flare: 0.4 * bend.abs() }
  }

  pose = ringing(lake, place, upright)
  if walked == 0.0 { return pose }

  journey = stage.bank_spot(place) - pose.spot
  is_going_right = (journey.x > 0.0) == (lake.dusk is none)
  var spot = pose.spot + journey * walked
  spot.x += journey.x.sign() * 0.45 * stage.column_width() * (pi * walked).sin()
  calm = (1.0 - walked).powi(6)
  Pose {
    spot,
    facing: if is_going_right { 1.0 } else { -1.0 },
    bend: pose.bend * calm,
    whip: pose.whip * calm + 0.07 * (8.0 * tau * walked).sin(),
    strides: 4.0 * (if lake.dusk is none { walked } else { -walked }),
    leeway: pose.leeway,
    flare: pose.flare,
  }
}

// Hard ice makes a bird quiver in a blur. As the ice softens it swings slowly, and its neck flops.
fn ringing(lake: Lake, place: Place, upright: Pose) -> Pose {
  bird = lake.night.birds[place]
  pluck = bird.plucks.last() else return upright
  seconds = F64(lake.now - lake.pulse.time_at(pluck.position)) / 1000.0
  softness = F64(7 - bird.firmness(pluck.thickness)) / 7.0
  angle = tau * (7.0 - 4.8 * softness) * seconds
  reach = (0.2 + 0.008 * F64(pluck.strength)) * (if pluck.is_forward { 1.0 } else { -1.0 })
  swing = reach * (-seconds / (0.25 + 0.6 * softness)).exp()
  Pose {
    ..upright,
    bend: swing * angle.cos(),
    whip: swing * softness * angle.sin(),
    blur: reach.abs() * (0.3 - 0.24 * softness) * (-seconds / 0.8).exp(),
    flare: (-seconds / 0.9).exp(),
  }
}

// The bank faces its middle, and every foot comes down on the beat.
fn on_bank(lake: Lake, place: Place, upright: Pose) -> Pose {
  facing = if place < flock_size / 2 { 1.0 } else { -1.0 }
  voice = voice_of(lake, place)
  through_beat = F64(lake.position() % position_of(beat)) / F64(position_of(beat))
  raised_foot = if lake.is_piece_over() { 1.0 } else { 0.5 * (pi * through_beat.powi(2)).sin() }
  Pose { ..upright, facing, raised_foot, whip: -0.3 * facing * voice, beak: voice, flare: voice }
}

// How much of a honk is coming out of a bird, from 0 to 1.
fn voice_of(lake: Lake, place: Place) -> F64 {
  if lake.dusk is not none { return 0.0 }
  if Ending.of(lake.night) is some(ending)
      and 0 <= lake.position() - position_of(ending.chord()) < length_of_usual_ms(usual_chord_ms) {
    return 1.0
  }

  step = lake.step()
  if bank.call_of(lake.night, place, step) is none { return 0.0 }
  1.0 - progress(lake.position(), position_of(step), position_of(step + 1)).powi(2)
}
