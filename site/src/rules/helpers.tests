import ./flamingo { Pluck }
import ./night { Night }
import ./pulse { length_of }
import ./scale { Place }

// A pluck at this time, at the usual tempo.
pub fn pluck_at(ms: Int, strength: Int = 50) -> Pluck {
  Pluck { position: length_of(ms), strength }
}

// Plucks a bird every `gap` milliseconds until it's free.
pub fn free_bird(edit night: Night, place: Place, from: Int, gap: Int = 300) {
  for i in 0..night.plucks_left(place) {
    night.pluck(place, pluck_at(from + i * gap, strength: 60))
  }
}

// The birds leave from the highest to the lowest, three seconds apart. The sun rises at 35.1 s.
pub fn whole_night() -> Night {
  var night = Night()
  for place in 0..12 { free_bird(edit night, place, 3000 * (11 - place)) }
  night
}
