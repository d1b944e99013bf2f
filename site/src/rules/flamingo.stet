// One bird. All that it knows is how it has been plucked, so nothing else can thaw it.
import ./pulse { bar, cycle, on_pulse, step_ms, time_of }
import ./rhythm { Rhythm, is_in_time, notes_of, played_exactly }
import ./voicing { Voicing }

pub const plucks_to_thaw = 8

// After its last pluck, a bird's foot pops out and it reaches the bank at these times.
pub const pop_ms = 320
pub const walk_ms = 3000

pub type PlucksLeft = Int where 0 <= it <= plucks_to_thaw

// How far a bird was bent, as a percentage of the most that it can be.
pub type Strength = Int where 0 <= it <= 100

pub data Pluck {
  time: Int,
  strength: Strength,
  is_forward: Bool = false,
  voicing: Voicing = Voicing {},
}

pub type Ice = glassy | rubbery | sloshy | last_pluck | gone

pub table ice_with(plucks_left: PlucksLeft) -> Ice {
  0     => :gone
  1     => :last_pluck
  2..=3 => :sloshy
  4..=6 => :rubbery
  else  => :glassy
}

pub type Flamingo { pub readonly plucks: List<Pluck> }
  claim @plucks.size <= plucks_to_thaw

pub fn Flamingo.new() -> Flamingo { Flamingo { plucks: [] } }

pub fn Flamingo.plucks_left(self) -> PlucksLeft { plucks_to_thaw - @plucks.size }

pub fn Flamingo.is_free(self) -> Bool { @plucks_left() == 0 }

pub fn Flamingo.freed_at(self) -> Int? {
  claim result == if @plucks.size == 8 { @plucks.last()?.time } else { none }

  if @is_free() { @plucks[plucks_to_thaw - 1].time } else { none }
}

pub fn Flamingo.pluck(edit self, pluck: Pluck) {
  require not @is_free()
  claim @plucks == old @plucks + [pluck]

  @plucks.push(pluck)
}

// A rhythm that repeats for ever from `first_step`.
pub data Mutter { rhythm: Rhythm, first_step: Int }

pub fn Mutter.has_honk(self, step: Int) -> Bool {
  // Each honk of the rhythm comes at its offset and then once a period, and there are no others.
  claim result == any offset in @rhythm.offsets {
    since = step - @first_step - offset
    since >= 0 and (since % 64 == 0 or (since % 32 == 0 and @rhythm.period() == 32))
  }

  step >= @first_step and @rhythm.has_honk(step - @first_step)
}

// The steps of each cycle that it honks on, once it has begun.
pub fn Mutter.steps_in_cycle(self) -> List<Int> {
  List.filled_by(cycle, step => step).filter(step => @rhythm.has_honk(step - @first_step))
}

// The phrase keeps the place in the bar where it was played, so birds that were played in turn
// answer each other on the bank.
pub fn Flamingo.mutter(self) -> Mutter? {
  claim (result is none) == not @is_free()
  claim if result is some(mutter) and not @was_in_time() {
    mutter.rhythm == Rhythm.last_played(@plucks.map(pluck => pluck.time))
  }

  // The rules on rests and length apply to the notes of a phrase that's in time.
  claim if result is some(mutter) and @was_in_time() {
    mutter.rhythm == Rhythm.last_played(notes_of(@last_phrase()))
  }

  // It begins within a bar of reaching the bank, and not before.
  claim if result is some(mutter) and @freed_at() is some(freed) {
    0 <= time_of(mutter.first_step) - (freed + walk_ms) < bar * step_ms
  }

  // One that isn't in time begins on the eighth note of the bar that's nearest to where it was
  // begun, or of two that are as near, the later.
  claim if result is some(mutter) and not @was_in_time() {
    begun = @plucks[@plucks.size - mutter.rhythm.offsets.size].time
    late_ms = (150 * mutter.first_step - begun + 1200).floor_mod(2400) - 1200
    mutter.first_step % 2 == 0 and -150 < late_ms <= 150
  }

  // A phrase that's played in time comes back on the notes of the bar that it was played on.
  claim if result is some(mutter) and @was_in_time() {
    first = @plucks.size - mutter.rhythm.offsets.size
    every i, offset in mutter.rhythm.offsets {
      (150 * (mutter.first_step + offset) - on_pulse(@plucks[first + i].time)) % 2400 == 0
    }
  }

  arrival = ((try @freed_at()) + walk_ms).ceil_div(step_ms)
  phrase = @last_phrase()
  (rhythm, played_step) = if is_in_time(phrase) {
    played_exactly(notes_of(phrase))
  } else {
    nearest_eighth = 2 * (phrase[0] + step_ms).floor_div(2 * step_ms)
    (Rhythm.last_played(@plucks.map(pluck => pluck.time)), nearest_eighth)
  }

  Mutter { rhythm, first_step: arrival + (played_step - arrival).floor_mod(bar) }
}

// The times of the plucks in its last phrase.
fn Flamingo.last_phrase(self) -> List<Int> {
  require @is_free()
  spec played = @plucks.map(pluck => pluck.time)
  claim result.size == Rhythm.last_played(played).offsets.size
  claim every i, time in result { time == played[played.size - result.size + i] }

  times = @plucks.map(pluck => pluck.time)
  times[times.size - Rhythm.last_played(times).offsets.size..]
}

spec fn Flamingo.was_in_time(self) -> Bool { @is_free() and is_in_time(@last_phrase()) }
