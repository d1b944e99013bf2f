// The whole instrument: the night, the hands that are on it, and the passing of time.
import ./bank { Ending }
import ./cue { Cue, Sound, lookahead_ms }
import ./flamingo { Pluck }
import ./hold { Hand, Hold }
import ./night { Night }
import ./pulse {
  the_pulse_never_goes_back, Pulse, Tempo, bar, beat, position_of, step_of, step_size, usual_tempo,
}
import ./scale { Place, flock_size }
import ./thickness { Thickness }
import ./voicing { Voicing }

// How long the birds take to walk back and freeze, which is seven and a half beats.
pub const dusk_length = 30 * step_size

pub table Nightfall | label: Str       | description: Str {
  when_called       | "When I call it" | "The birds stand in the sun until you're ready."
  by_itself         | "By itself"      | "They walk back a few bars after the piece ends."
}

pub type Lake {
  pub readonly night: Night,
  pub readonly holds: List<Hold?>,
  pub readonly now: Int = 0,
  // It runs on from night to night. The night has its own, which stays as it was once dusk comes.
  pub readonly pulse: Pulse,
  // The position at which the birds began walking back, for as long as they're doing so.
  pub readonly dusk: Int? = none,
  pub readonly voicing: Voicing = Voicing {},
  pub readonly thickness: Thickness,
  // The first step that hasn't had its chance of a tick.
  next_tick: Int = 0,
}
  claim @holds.size == flock_size and @now >= 0
  claim @dusk is not none or identical(@night.pulse, @pulse)
  // Only a bird that's in the ice can be held.
  claim every place in 0..flock_size { @holds[place] is none or not @night.birds[place].is_free() }
  // A hand holds one bird.
  claim every place in 0..flock_size {
    every other in 0..place {
      @holds[place] is none or @holds[place]?.hand != @holds[other]?.hand
    }
  }
  // Nothing is held while the birds walk back.
  claim @dusk is none or every hold in @holds { hold is none }
  // No pluck is in the future, so each new one is the latest.
  claim every bird in @night.birds {
    every pluck in bird.plucks { pluck.position <= @pulse.exact_position(@now) }
  }
  // The night has the chosen voicing for all of the accompaniment that's still to be handed out.
  claim @dusk is not none or every time: Int {
    time <= @now + lookahead_ms or @night.voicings.heard_at(time) == @voicing
  }
  // While there's a bird to play, the night has the chosen ice.
  claim @dusk is not none or @night.sunrise() is not none or @night.thickness() == @thickness

fn no_holds() -> List<Hold?> { List.filled(flock_size, none) }

pub fn Lake.new(tempo: Tempo = usual_tempo, thickness: Thickness = :usual) -> Lake {
  pulse = Pulse(tempo: tempo)
  Lake { night: Night(pulse: pulse, thickness: thickness), holds: no_holds(), pulse, thickness }
}

// Where the pulse has got to.
pub fn Lake.position(self) -> Int { @pulse.position_at(@now) }

pub fn Lake.step(self) -> Int { step_of(@position()) }

pub fn Lake.held_by(self, hand: Hand) -> Place? {
  claim match result {
    some(place) => @holds[place]?.hand == hand
    none => every hold in @holds { hold?.hand != hand }
  }

  @holds.find_where(hold => hold?.hand == hand)
}

pub fn Lake.grab(edit self, place: Place, hand: Hand) -> Sound? {
  claim identical(self, Lake { ..old self, holds: @holds })

  // At night, an empty hand can always take a frozen bird that nobody is holding.
  spec is_available = old @holds[place] is none and not (old @night).birds[place].is_free()
  claim if old @dusk is none and is_available and (old self).held_by(hand) is none {
    @held_by(hand) == place
  }

  // A bird stays with the first hand that took it, and no other bird is taken.
  claim every other in 0..flock_size {
    (other == place and is_available) or identical(@holds[other], old @holds[other])
  }

  if @dusk is not none or @holds[place] is not none or @held_by(hand) is not none { return none }
  if @night.birds[place].is_free() { return :splash(place) }
  @holds[place] = Hold { hand, since: @now }
  :creak(place)
}

pub fn Lake.pull(edit self, hand: Hand, pull: F64) {
  claim identical(self, Lake { ..old self, holds: @holds })
  claim every place in 0..flock_size { @holds[place]?.hand == (old @holds)[place]?.hand }

  place = @held_by(hand) else return
  if edit @holds[place] is some(hold) { hold.pull = pull }
}

// Letting go is the only thing that thaws a bird. Its note is returned to be played at once, and
// never waits for the pulse.
pub fn Lake.release(edit self, hand: Hand) -> Sound? {
  spec held = (old self).held_by(hand)
  claim every place in 0..flock_size {
    thawed = (old @night).plucks_left(place) - @night.plucks_left(place)
    thawed == if held == place { 1 } else { 0 }
  }

  claim match held {
    none => result is none
    some(place) => result is some(:twang(played, firmness, _))
      and played == place
      and firmness == @night.thickness().firmness(@night.plucks_left(place))
      and @holds[place] is none
  }

  // The pluck is recorded as it was heard, at this moment, and the rest of the lake is left alone.
  claim if result is some(:twang(place, _, strength)) {
    plucks = @night.birds[place].plucks
    plucks.last() is some(pluck)
      and pluck.position == @position()
      and pluck.strength == strength
      and pluck.voicing == @voicing
      and pluck.thickness == @thickness
      and plucks == (old @night).birds[place].plucks + [pluck]
  }

  claim identical(self, Lake { ..old self, night: @night, holds: @holds })
  claim every time: Int {
    @night.voicings.heard_at(time) == (old @night).voicings.heard_at(time)
  }

  claim every place in 0..flock_size {
    held == place
      or (identical(@night.birds[place], old @night.birds[place])
        and identical(@holds[place], old @holds[place]))
  }

  place = try @held_by(hand)
  hold = try @holds[place].take()
  strength = hold.strength(@now)
  is_forward = hold.bend(@now) > 0.0
  pluck = Pluck {
    position: @position(),
    strength,
    is_forward,
    voicing: @voicing,
    thickness: @thickness,
  }

  @night.pluck(place, pluck)
  :twang(place, @night.firmness(place), strength)
}

// A gesture that's interrupted wasn't played, so the bird straightens without a note.
pub fn Lake.slip(edit self, hand: Hand) {
  claim identical(self, Lake { ..old self, holds: @holds })
  claim every place, hold in old @holds {
    if hold?.hand == hand { @holds[place] is none } else { identical(@holds[place], hold) }
  }

  if @held_by(hand) is some(place) { @holds[place] = none }
}

pub fn Lake.slip_all(edit self) {
  claim identical(self, Lake { ..old self, holds: @holds })
  claim every hold in @holds { hold is none }

  @holds = no_holds()
}

pub fn Lake.set_voicing(edit self, voicing: Voicing) {
  claim identical(self, Lake { ..old self, night: @night, voicing })

  // A choice alters no pluck, and none of the accompaniment that has been handed out.
  claim identical(@night.birds, old @night.birds)
  claim every time: Int {
    time > @now + lookahead_ms
      or @night.voicings.heard_at(time) == (old @night).voicings.heard_at(time)
  }

  // Once night is called, a choice is only for the next one.
  claim if @dusk is not none { identical(@night, old @night) }

  @voicing = voicing
  if @dusk is none { @night.change_voicing(voicing, @now) }
}

pub fn Lake.set_tempo(edit self, tempo: Tempo) {
  claim identical(self, Lake { ..old self, night: @night, pulse: @pulse })
  claim @pulse.is_changed_from(old @pulse, tempo, @now + 250)

  // It alters no pluck, and so no rhythm. Once night is called, it's only for dusk and the next.
  claim identical(@night.birds, old @night.birds)
  claim if @dusk is not none { identical(@night, old @night) }

  @pulse.change_tempo(tempo, @now + lookahead_ms)
  if @dusk is none { @night.change_tempo(tempo, @now + lookahead_ms) }
}

pub fn Lake.set_thickness(edit self, thickness: Thickness) {
  claim identical(self, Lake { ..old self, night: @night, thickness })

  // It alters no pluck, so it frees no bird, refreezes none and changes no rhythm.
  claim identical(@night.birds, old @night.birds) and identical(@night.pulse, old @night.pulse)
  claim every time: Int {
    @night.voicings.heard_at(time) == (old @night).voicings.heard_at(time)
  }

  // The night remembers the ice that it had until now.
  claim every time: Int {
    time >= @now or @night.thicknesses.chosen_by(time) == (old @night).thicknesses.chosen_by(time)
  }

  // In the morning or at dusk, a choice is only for the next night.
  claim if @dusk is none and (old @night).sunrise() is none {
    @night.thickness() == thickness and @night.thicknesses.chosen_by(@now) == thickness
  } else {
    identical(@night, old @night)
  }

  @thickness = thickness
  if @dusk is none and @night.sunrise() is none { @night.change_thickness(thickness, @now) }
}

// Sends the birds back to the ice.
pub fn Lake.call_night(edit self) {
  claim identical(self, Lake { ..old self, holds: @holds, dusk: @dusk })
  claim @dusk == ((old @dusk) else @position())

  if @dusk is not none { return }
  @slip_all()
  @dusk = @position()
}

// The birds freeze one to a step, from the lowest up, as dusk ends.
pub fn freezing_step(dusk: Int, place: Place) -> Int {
  step_of(dusk + dusk_length) - (flock_size - 1 - place)
}

// The sound of the ice closing round each bird that freezes from step `from` up to step `to`.
fn chimes_between(night: Night, pulse: Pulse, dusk: Int, from: Int, to: Int) -> List<Cue> {
  claim every cue in result { cue.is_on(pulse) and from <= pulse.exact_step(cue.time) < to }
  claim bank.has_no_repeats(result)

  var cues = List<Cue>()
  for place in 0..flock_size {
    invariant every cue in cues { cue.sound is :freeze(bird, _) and bird < place }

    step = freezing_step(dusk, place)
    if not (from <= step < to) { continue }
    cues.push(
      Cue.on(pulse, step, :freeze(place, night.voicings.heard_at(pulse.time_of(step)).scale))
    )
  }

  cues
}

pub fn Lake.is_piece_over(self) -> Bool {
  Ending.of(@night) is some(ending) and @step() >= ending.chord()
}

// Lets time pass, and returns the accompaniment that's now nearly due.
pub fn Lake.advance(edit self, elapsed_ms: Size, nightfall: Nightfall) -> List<Cue> {
  claim @now == old @now + elapsed_ms and @voicing == old @voicing and @thickness == old @thickness
  claim identical(@pulse, old @pulse) and @next_tick == old @next_tick

  // Waiting never thaws a bird, and never undoes any playing unless night has been called.
  claim identical(@night, old @night) or (old @dusk is not none and @night.is_untouched())

  claim if old @dusk is none { identical(@night, old @night) }

  // However long a bird is held, waiting doesn't take it from the hand.
  claim if @dusk is none { identical(@holds, old @holds) }

  // Dusk comes uncalled just if that was chosen, and it's two bars since the last word.
  claim if old @dusk is none {
    is_over = Ending.of(@night) is some(ending) and @step() >= ending.last_word() + 32
    @dusk == if nightfall == :by_itself and is_over { some(@position()) } else { none }
  }

  // Dusk always ends, and then every bird is frozen afresh, in the ice that was last chosen.
  claim if old @dusk is some(began) {
    if @position() < began + 30 * step_size {
      @dusk == began
    } else {
      @dusk is none and @night.is_untouched() and @night.thickness() == @thickness
    }
  }

  claim every cue in result { cue.is_on(@pulse) }
  claim bank.has_no_repeats(result)

  // Each call takes up where the last one stopped, and has just what's due.
  claim if old @dusk is none and @dusk is none {
    every cue: Cue {
      result.has(cue)
        == (old @now < cue.time - lookahead_ms <= @now
          and cue.is_on(@pulse)
          and bank.is_due(@night, @pulse.exact_step(cue.time), cue.sound))
    }
  }

  // The night remembers the voicing that each cue is handed out with.
  claim if @dusk is none {
    every cue in result { @night.voicings.heard_at(cue.time) == @voicing }
  }

  // At seven frames a second, a cue is still early by more than the 90 ms that the synth may drift.
  claim if elapsed_ms <= 160 {
    every cue in result { cue.time > @now + 90 }
  }

  from = @next_step()
  proof the_pulse_never_goes_back(@pulse, @now, @now + elapsed_ms)
  @now += elapsed_ms
  if @dusk is some(began) {
    chimes = chimes_between(@night, @pulse, began, from, @next_step())
    if @position() >= began + dusk_length { @freeze() }
    return chimes
  }

  if nightfall == :by_itself and @has_basked() {
    @call_night()
    return []
  }

  bank.cues_between(@night, from, @next_step())
}

// The ticks that are nearly due, for a player who wants them. They're handed out apart from the
// accompaniment, so that they can begin with the very next beat.
pub fn Lake.take_ticks(edit self) -> List<Cue> {
  claim identical(self, Lake { ..old self, next_tick: @next_tick })
  claim @next_tick == @pulse.exact_step(@now + 250) + 1
  claim bank.has_no_repeats(result)
  claim every cue: Cue {
    step = @pulse.exact_step(cue.time)
    result.has(cue) == (@now < cue.time <= @now + 250 and step >= old @next_tick and @is_tick(cue))
  }

  from = max(@next_tick, @step() + 1)
  @next_tick = @next_step()
  var cues = List<Cue>()
  for step in from..@next_tick {
    invariant bank.has_no_repeats(cues)
    invariant every cue in cues { from <= @pulse.exact_step(cue.time) < step and @is_tick(cue) }
    invariant every cue: Cue {
      if from <= @pulse.exact_step(cue.time) < step and @is_tick(cue) { cues.has(cue) }
    }

    if @has_tick(step) { cues.push(Cue.on(@pulse, step, :tick(step % bar == 0))) }
  }

  cues
}

// A tick is on a beat, from the start of a night until the feet begin, and is higher on a bar line.
spec fn Lake.is_tick(self, cue: Cue) -> Bool {
  step = @pulse.exact_step(cue.time)
  cue.is_on(@pulse) and step % 4 == 0 and cue.sound == :tick(step % 16 == 0) and match @dusk {
    none => not any bird in @night.birds {
      bird.freed_at() is some(freed) and freed + 20 * step_size <= step * step_size
    }
    some(began) => step * step_size >= began + 30 * step_size
  }
}

fn Lake.has_tick(self, step: Int) -> Bool {
  step % beat == 0 and match @dusk {
    none => not bank.have_feet_begun(@night, step)
    // The next night's first ticks are nearly due before dusk is over.
    some(began) => position_of(step) >= began + dusk_length
  }
}

// The first step whose accompaniment hasn't been handed out.
fn Lake.next_step(self) -> Int { @pulse.step_at(@now + lookahead_ms) + 1 }

fn Lake.has_basked(self) -> Bool {
  Ending.of(@night) is some(ending) and @step() >= ending.last_word() + 2 * bar
}

fn Lake.freeze(edit self) {
  @night = Night(voicing: @voicing, pulse: @pulse, thickness: @thickness)
  @dusk = none
}
