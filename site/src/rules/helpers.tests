// Ways for a test to play a night or a lake, with no page.
import ./cue { Cue, Sound }
import ./flamingo { Pluck }
import ./hold { Hand }
import ./lake { Lake }
import ./night { Night }
import ./pulse { length_of_usual_ms }
import ./scale { Place }

// A pluck at this time, at the usual tempo.
pub fn timed_pluck(ms: Int, strength: Int = 50) -> Pluck {
  Pluck { position: length_of_usual_ms(ms), strength }
}

// Plucks a bird every `gap` milliseconds until it's free.
pub fn free_bird(edit night: Night, place: Place, from: Int, gap: Int = 300) {
  for i in 0..night.plucks_left(place) {
    night.pluck(place, timed_pluck(from + i * gap, strength: 60))
  }
}

// The birds leave from the highest to the lowest, three seconds apart. The sun rises at 35.1 s.
pub fn whole_night() -> Night {
  var night = Night()
  for place in 0..12 { free_bird(edit night, place, 3000 * (11 - place)) }
  night
}

pub fn pass(edit lake: Lake, ms: Size) { _ = lake.advance(ms, :when_called) }

// Lets time pass until a moment, and returns all that's handed out.
pub fn run_to(edit lake: Lake, time: Int) -> List<Cue> {
  lake.advance(time - lake.now, :when_called)
}

// No test holds a bird with this key, so it's always free to pluck one.
const spare_hand = Hand.key("Space")

// Takes a bird, holds it and lets it go.
pub fn twang_of(edit lake: Lake, place: Place, held_ms: Size = 0) -> Sound? {
  _ = lake.grab(place, spare_hand)
  pass(edit lake, held_ms)
  lake.release(spare_hand)
}

pub fn pluck(edit lake: Lake, place: Place, times: Int = 1, held_ms: Size = 0) {
  for _ in 0..times { _ = twang_of(edit lake, place, held_ms: held_ms) }
}

// Plucks a bird at each of these moments.
pub fn pluck_at(edit lake: Lake, place: Place, moments: [Int]) {
  for moment in moments {
    _ = run_to(edit lake, moment)
    pluck(edit lake, place)
  }
}
