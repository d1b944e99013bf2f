// One bird. All that it knows is how it has been plucked, so nothing else can thaw it.
import ./pulse { bar, beat, cycle, on_pulse, step_size }
import ./rhythm { Rhythm, is_in_time, notes_of, played_exactly }
import ./thickness { Firmness, PlucksLeft, Thickness, most_plucks }
import ./voicing { Voicing }

// After its last pluck, a bird's foot pops out at this time, and it's this long reaching the bank.
pub const pop_ms = 320
pub const walk_length = 5 * beat * step_size

// How far a bird was bent, as a percentage of the most that it can be.
pub type Strength = Int where 0 <= it <= 100

// It keeps its position on the pulse, whatever becomes of the tempo.
pub data Pluck {
  position: Int,
  strength: Strength,
  is_forward: Bool = false,
  voicing: Voicing = Voicing {},
  thickness: Thickness = :usual,
}

pub type Flamingo { pub readonly plucks: List<Pluck> }
  claim @plucks.size <= most_plucks

pub fn Flamingo.new() -> Flamingo { Flamingo { plucks: [] } }

// It goes by the ice that its last pluck was played on, so no later choice frees or refreezes it.
pub fn Flamingo.is_free(self) -> Bool {
  @plucks.last() is some(last) and @plucks.size >= last.thickness.plucks
}

// Only playing frees a bird, so one that has had more than this ice takes still has a pluck left.
pub fn Flamingo.plucks_left(self, thickness: Thickness) -> PlucksLeft {
  spec takes = match thickness {
    :thin => 5
    :usual => 8
    :thick => 12
  }

  claim (result == 0) == @is_free()
  claim @is_free() or result == if @plucks.size < takes { takes - @plucks.size } else { 1 }

  if @is_free() { 0 } else { max(1, thickness.plucks - @plucks.size) }
}

pub fn Flamingo.firmness(self, thickness: Thickness) -> Firmness {
  thickness.firmness(@plucks_left(thickness))
}

// The position of its last pluck, once it's free.
pub fn Flamingo.freed_at(self) -> Int? {
  claim result == if @is_free() { @plucks.last()?.position } else { none }

  if @is_free() { @plucks[@plucks.size - 1].position } else { none }
}

pub fn Flamingo.pluck(edit self, pluck: Pluck) {
  require not @is_free()
  claim @plucks == old @plucks + [pluck]
  claim @plucks_left(pluck.thickness) == (old self).plucks_left(pluck.thickness) - 1

  @plucks.push(pluck)
}

// A rhythm that repeats for ever from `first_step`.
pub data Mutter { rhythm: Rhythm, first_step: Int }

pub fn Mutter.has_honk(self, step: Int) -> Bool {
  // Each honk of the rhythm comes at its offset and then once a period, and there are no others.
  claim result == any offset in @rhythm.offsets {
    since = step - @first_step - offset
    since >= 0 and (since % 64 == 0 or (since % 32 == 0 and @rhythm.period() == 32))
  }

  step >= @first_step and @rhythm.has_honk(step - @first_step)
}

// The steps of each cycle that it honks on, once it has begun.
pub fn Mutter.steps_in_cycle(self) -> List<Int> {
  List.filled_by(cycle, step => step).filter(step => @rhythm.has_honk(step - @first_step))
}

// The phrase keeps the place in the bar where it was played, so birds that were played in turn
// answer each other on the bank.
pub fn Flamingo.mutter(self) -> Mutter? {
  claim (result is none) == not @is_free()
  claim if result is some(mutter) and not @was_in_time() {
    mutter.rhythm == Rhythm.last_played(@plucks.map(pluck => pluck.position))
  }

  // The rules on rests and length apply to the notes of a phrase that's in time.
  claim if result is some(mutter) and @was_in_time() {
    mutter.rhythm == Rhythm.last_played(notes_of(@last_phrase()))
  }

  // It begins within a bar of reaching the bank, and not before.
  claim if result is some(mutter) and @freed_at() is some(freed) {
    0 <= mutter.first_step * step_size - (freed + 20 * step_size) < bar * step_size
  }

  // One that isn't in time begins on the eighth note of the bar that's nearest to where it was
  // begun, or of two that are as near, the later.
  claim if result is some(mutter) and not @was_in_time() {
    begun = @plucks[@plucks.size - mutter.rhythm.offsets.size].position
    late = ((mutter.first_step + 8) * step_size - begun).floor_mod(16 * step_size) - 8 * step_size
    mutter.first_step % 2 == 0 and -step_size < late <= step_size
  }

  // A phrase that's played in time comes back on the notes of the bar that it was played on.
  claim if result is some(mutter) and @was_in_time() {
    first = @plucks.size - mutter.rhythm.offsets.size
    every i, offset in mutter.rhythm.offsets {
      (mutter.first_step + offset - on_pulse(@plucks[first + i].position) / step_size) % 16 == 0
    }
  }

  arrival = ((try @freed_at()) + walk_length).ceil_div(step_size)
  phrase = @last_phrase()
  (rhythm, played_step) = if is_in_time(phrase) {
    played_exactly(notes_of(phrase))
  } else {
    nearest_eighth = 2 * (phrase[0] + step_size).floor_div(2 * step_size)
    (Rhythm.last_played(@plucks.map(pluck => pluck.position)), nearest_eighth)
  }

  Mutter { rhythm, first_step: arrival + (played_step - arrival).floor_mod(bar) }
}

// The positions of the plucks in its last phrase.
fn Flamingo.last_phrase(self) -> List<Int> {
  require @is_free()
  spec played = @plucks.map(pluck => pluck.position)
  claim result.size == Rhythm.last_played(played).offsets.size
  claim every i, position in result { position == played[played.size - result.size + i] }

  positions = @plucks.map(pluck => pluck.position)
  positions[positions.size - Rhythm.last_played(positions).offsets.size..]
}

spec fn Flamingo.was_in_time(self) -> Bool { @is_free() and is_in_time(@last_phrase()) }
