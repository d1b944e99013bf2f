// The note that each bird has. It depends on the scale and the bird's place, and on nothing else.

pub const flock_size = 12

// A bird's place in the row, counted from the lowest note.
pub type Place = Int where 0 <= it < flock_size

// Notes are numbered as in MIDI, and this one is the D below middle C.
const lowest_note = 50
const note_names: List<Text> = ["C", "C♯", "D", "E♭", "E", "F", "F♯", "G", "G♯", "A", "B♭", "B"]

// Each scale has five notes to the octave, so that any birds can sound together.
pub table Scale | label: Str | description: Str {
  lagoon        | "Lagoon"   | "Open and easy. Major pentatonic."
  midnight      | "Midnight" | "A little blue. Minor pentatonic."
  frost         | "Frost"    | "Cold and solemn. Hirajōshi."
  motel         | "Motel"    | "Wry and twangy. Dominant pentatonic."
}

fn Scale.semitones(self) -> List<Int> {
  match self {
    :lagoon => [0, 2, 4, 7, 9]
    :midnight => [0, 3, 5, 7, 10]
    :frost => [0, 2, 3, 7, 8]
    :motel => [0, 2, 4, 7, 10]
  }
}

pub fn Scale.note(self, place: Place) -> Int {
  lowest_note + 12 * (place / 5) + @semitones()[place % 5]
}

// No two birds share a note, and the row rises from left to right.
pub proof fn notes_rise(scale: Scale, left: Place, right: Place) {
  claim if left < right { scale.note(left) < scale.note(right) }
}

pub fn Scale.note_name(self, place: Place) -> Text { note_names[@note(place) % 12] }

pub fn Scale.hertz(self, place: Place) -> F64 { 440.0 * (F64(@note(place) - 69) / 12.0).exp2() }
