// Turns the times at which a bird was plucked into a rhythm that sits on the common pulse.
import ./pulse { bar, beat, cycle, on_pulse, step_at, step_ms }

// A longer rest than this, in steps, ends one phrase and begins another.
const longest_rest = bar

// A phrase leaves a beat to breathe in before it comes round again.
const longest_phrase = cycle - beat

// How far a pluck may be from its note and still be in time. Each is under a quarter of the note,
// so even playing at another tempo can't slip from one note to the next and still pass.
const eighth_slack_ms = 74
const sixteenth_slack_ms = 37

// `offsets` has the step of each honk, counted from the first.
pub type Rhythm { pub readonly offsets: List<Int> }
  claim @offsets.size > 0 and @offsets[0] == 0
  claim every offset in @offsets { 0 <= offset <= longest_phrase }

// Gaps are rounded one by one, so even playing stays even at any speed. Two plucks never merge.
fn steps_between(earlier: Int, later: Int) -> Int {
  claim result >= 1
  claim if later - earlier >= step_ms / 2 {
    -step_ms / 2 <= result * step_ms - (later - earlier) <= step_ms / 2
  } else {
    result == 1
  }

  max(1, (later - earlier + step_ms / 2) / step_ms)
}

// A bird with one pluck left is often spared for a while, and one note alone isn't a rhythm. So a
// long rest before the very last pluck loses whole bars, which joins that pluck to the phrase
// before.
fn gap_before(plucks: [Int], index: Int) -> Int {
  require 0 < index < plucks.size
  spec played = steps_between(plucks[index - 1], plucks[index])
  claim if index < plucks.size - 1 or played <= longest_rest {
    result == played
  } else {
    1 <= result <= longest_rest and (played - result) % bar == 0
  }

  steps = steps_between(plucks[index - 1], plucks[index])
  if index == plucks.size - 1 { (steps - 1) % bar + 1 } else { steps }
}

// The last phrase in `plucks`, which are times in order.
pub fn Rhythm.last_played(plucks: [Int]) -> Rhythm {
  require plucks.size > 0

  // The honks are the latest plucks, one for each, with the gaps that they were played with.
  spec first = plucks.size - result.offsets.size
  claim first >= 0
  claim every i in 1..result.offsets.size {
    result.offsets[i] - result.offsets[i - 1] == gap_before(plucks, first + i)
  }

  // No two honks merge, and no phrase runs on over a rest of more than a bar.
  claim every i in 1..result.offsets.size { 1 <= result.offsets[i] - result.offsets[i - 1] <= 16 }

  // An earlier pluck is left out only for a long rest, or because it wouldn't fit.
  claim if first > 0 {
    rest = gap_before(plucks, first)
    rest > longest_rest or result.offsets[result.offsets.size - 1] + rest > longest_phrase
  }

  var offsets: List<Int> = [0]
  var length = 0
  while offsets.size < plucks.size {
    invariant offsets[0] == 0 and offsets[offsets.size - 1] == length and length <= longest_phrase

    earliest = plucks.size - offsets.size
    gap = gap_before(plucks, earliest)
    if gap > longest_rest or length + gap > longest_phrase { break }
    offsets = [0] + offsets.map(offset => offset + gap)
    length += gap
  }

  Rhythm { offsets }
}

// Whether a phrase was played along with the pulse.
pub fn is_in_time(phrase: [Int]) -> Bool {
  // Each pluck is within 74 ms of a different eighth note, or 37 ms of a different sixteenth.
  claim result == (is_on_notes(phrase, 300, 74) or is_on_notes(phrase, 150, 37))

  for i in 1..phrase.size {
    if on_pulse(phrase[i]) <= on_pulse(phrase[i - 1]) { return false }
  }

  keeps_to(phrase, 2 * step_ms, eighth_slack_ms) or keeps_to(phrase, step_ms, sixteenth_slack_ms)
}

fn keeps_to(phrase: [Int], note_ms: Int, slack_ms: Int) -> Bool {
  phrase.all(time => (time + slack_ms).floor_mod(note_ms) <= 2 * slack_ms)
}

spec fn is_on_notes(phrase: [Int], note_ms: Int, limit_ms: Int) -> Bool {
  require note_ms > 0

  (every time in phrase { -limit_ms <= time - nearest(time, note_ms) <= limit_ms })
    and every i in 1..phrase.size {
      nearest(phrase[i - 1], note_ms) < nearest(phrase[i], note_ms)
    }
}

spec fn nearest(time: Int, note_ms: Int) -> Int {
  require note_ms > 0

  (time + note_ms / 2).floor_div(note_ms) * note_ms
}

pub fn notes_of(phrase: [Int]) -> List<Int> { phrase.map(on_pulse) }

// The rhythm of `notes`, which are times on the pulse, and the step that it begins on.
pub fn played_exactly(notes: [Int]) -> (Rhythm, Int) {
  require notes.size > 0
  proved require every note in notes { note % step_ms == 0 }
  proved require every i in 1..notes.size { notes[i - 1] < notes[i] }
  claim result.0 == Rhythm.last_played(notes)

  // Each honk has its note's place in the bar.
  spec first = notes.size - result.0.offsets.size
  claim every i, offset in result.0.offsets {
    (result.1 + offset - notes[first + i] / step_ms) % bar == 0
  }

  rhythm = Rhythm.last_played(notes)
  (rhythm, step_at(notes[notes.size - rhythm.offsets.size]))
}

// How often the rhythm repeats, which is every two bars if it fits in them and otherwise four.
pub fn Rhythm.period(self) -> Int {
  claim result == if (every offset in @offsets { offset <= 28 }) { 32 } else { 64 }
  claim every offset in @offsets { offset + beat <= result }

  if @offsets.all(offset => offset + beat <= 2 * bar) { 2 * bar } else { cycle }
}

// Whether there's a honk this many steps after the rhythm first began.
pub fn Rhythm.has_honk(self, steps: Int) -> Bool { @offsets.has(steps.floor_mod(@period())) }
