// The light and the weather, which follow the playing and not the clock.
import math
import ../rules/lake { Lake, dusk_length }
import ../rules/pulse { length_of_usual_ms }
import ../rules/scale { flock_size }
import ./motion { progress }

const sunrise_length = length_of_usual_ms(14_000)

// Each bird that leaves changes the light and the drizzle over this long.
const leaving_length = length_of_usual_ms(2000)

// This is as light as it gets while any bird is still in the ice. The sun is out of sight until
// then.
pub const first_light = 0.3

// From 0 at the dead of night to 1 in the morning.
pub fn daylight_of(lake: Lake) -> F64 {
  risen = if lake.night.sunrise() is some(sunrise) {
    progress(lake.position(), sunrise, sunrise + sunrise_length)
  } else {
    0.0
  }

  eased = 1.0 - (1.0 - risen).powi(2)
  (first_light * share_gone(lake) + (1.0 - first_light) * eased) * (1.0 - duskiness(lake))
}

// From 1 down to 0, as the last bird leaves.
pub fn drizzle_of(lake: Lake) -> F64 { 1.0 - share_gone(lake).powi(2) * (1.0 - duskiness(lake)) }

fn share_gone(lake: Lake) -> F64 {
  departures = lake.night.birds.filter_map(bird => bird.freed_at())
  gone = math.sum_of(departures, freed => progress(lake.position(), freed, freed + leaving_length))
  gone / F64(flock_size)
}

fn duskiness(lake: Lake) -> F64 {
  dusk = lake.dusk else return 0.0
  progress(lake.position(), dusk, dusk + dusk_length)
}
