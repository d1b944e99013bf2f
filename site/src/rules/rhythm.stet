// Turns the positions at which a bird was plucked into a rhythm that sits on the common pulse.
import ./pulse { bar, beat, cycle, on_pulse, step_of, step_size }

// A longer rest than this, in steps, ends one phrase and begins another.
const longest_rest = bar

// A phrase leaves a beat to breathe in before it comes round again.
const longest_phrase = cycle - beat

// `offsets` has the step of each honk, counted from the first.
pub type Rhythm { pub readonly offsets: List<Int> }
  claim @offsets.size > 0 and @offsets[0] == 0
  claim every offset in @offsets { 0 <= offset <= longest_phrase }

// Gaps are rounded one by one, so even playing stays even at any speed. Two plucks never merge.
fn steps_between(earlier: Int, later: Int) -> Int {
  claim result >= 1
  claim if later - earlier >= step_size / 2 {
    -step_size / 2 <= result * step_size - (later - earlier) <= step_size / 2
  } else {
    result == 1
  }

  max(1, (later - earlier + step_size / 2) / step_size)
}

// A bird with one pluck left is often spared for a while, and one note alone isn't a rhythm. So a
// long rest before the very last pluck loses whole bars, which joins that pluck to the phrase
// before.
fn gap_before(plucks: [Int], index: Int) -> Int {
  require 0 < index < plucks.size
  spec played = steps_between(plucks[index - 1], plucks[index])
  claim if index < plucks.size - 1 or played <= longest_rest {
    result == played
  } else {
    1 <= result <= longest_rest and (played - result) % bar == 0
  }

  steps = steps_between(plucks[index - 1], plucks[index])
  if index == plucks.size - 1 { (steps - 1) % bar + 1 } else { steps }
}

// The last phrase in `plucks`, which are positions in order.
pub fn Rhythm.last_played(plucks: [Int]) -> Rhythm {
  require plucks.size > 0

  // The honks are the latest plucks, one for each, with the gaps that they were played with.
  spec first = plucks.size - result.offsets.size
  claim first >= 0
  claim every i in 1..result.offsets.size {
    result.offsets[i] - result.offsets[i - 1] == gap_before(plucks, first + i)
  }

  // No two honks merge, and no phrase runs on over a rest of more than a bar.
  claim every i in 1..result.offsets.size { 1 <= result.offsets[i] - result.offsets[i - 1] <= 16 }

  // An earlier pluck is left out only for a long rest, or because it wouldn't fit.
  claim if first > 0 {
    rest = gap_before(plucks, first)
    rest > longest_rest or result.offsets[result.offsets.size - 1] + rest > longest_phrase
  }

  var offsets: List<Int> = [0]
  var length = 0
  while offsets.size < plucks.size {
    invariant offsets[0] == 0 and offsets[offsets.size - 1] == length and length <= longest_phrase

    earliest = plucks.size - offsets.size
    gap = gap_before(plucks, earliest)
    if gap > longest_rest or length + gap > longest_phrase { break }
    offsets = [0] + offsets.map(offset => offset + gap)
    length += gap
  }

  Rhythm { offsets }
}

// Whether a phrase was played along with the pulse.
pub fn is_in_time(phrase: [Int]) -> Bool {
  // Each pluck is under a quarter of a note from a different eighth, or a different sixteenth.
  claim result == (is_on_notes(phrase, 2 * step_size) or is_on_notes(phrase, step_size))

  for i in 1..phrase.size {
    if on_pulse(phrase[i]) <= on_pulse(phrase[i - 1]) { return false }
  }

  keeps_to(phrase, 2 * step_size) or keeps_to(phrase, step_size)
}

// The slack is under a quarter of the note, so even playing at another tempo can't slip from one
// note to the next and still pass.
fn keeps_to(phrase: [Int], note: Int) -> Bool {
  require note == step_size or note == 2 * step_size
  claim result == every position in phrase { is_near_note(position, note) }

  slack = note / 4 - 1
  phrase.all(position => (position + slack).floor_mod(note) <= 2 * slack)
}

spec fn is_on_notes(phrase: [Int], note: Int) -> Bool {
  require note > 0

  (every position in phrase { is_near_note(position, note) })
    and every i in 1..phrase.size { nearest(phrase[i - 1], note) < nearest(phrase[i], note) }
}

spec fn is_near_note(position: Int, note: Int) -> Bool {
  require note > 0

  -note < 4 * (position - nearest(position, note)) < note
}

spec fn nearest(position: Int, note: Int) -> Int {
  require note > 0

  (position + note / 2).floor_div(note) * note
}

pub fn notes_of(phrase: [Int]) -> List<Int> { phrase.map(on_pulse) }

// The rhythm of `notes`, which are the positions of steps, and the step that it begins on.
pub fn played_exactly(notes: [Int]) -> (Rhythm, Int) {
  require notes.size > 0
  proved require every note in notes { note % step_size == 0 }
  proved require every i in 1..notes.size { notes[i - 1] < notes[i] }
  claim result.0 == Rhythm.last_played(notes)

  // Each honk has its note's place in the bar.
  spec first = notes.size - result.0.offsets.size
  claim every i, offset in result.0.offsets {
    (result.1 + offset - notes[first + i] / step_size) % bar == 0
  }

  rhythm = Rhythm.last_played(notes)
  (rhythm, step_of(notes[notes.size - rhythm.offsets.size]))
}

// How often the rhythm repeats, which is every two bars if it fits in them and otherwise four.
pub fn Rhythm.period(self) -> Int {
  claim result == if (every offset in @offsets { offset <= 28 }) { 32 } else { 64 }
  claim every offset in @offsets { offset + beat <= result }

  if @offsets.all(offset => offset + beat <= 2 * bar) { 2 * bar } else { cycle }
}

// Whether there's a honk this many steps after the rhythm first began.
pub fn Rhythm.has_honk(self, steps: Int) -> Bool { @offsets.has(steps.floor_mod(@period())) }
