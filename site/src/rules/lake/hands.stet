// Taking hold of a bird, pulling it and letting it go.
part of lake

fn no_holds() -> List<Hold?> { List.filled(flock_size, none) }

pub fn Lake.held_by(self, hand: Hand) -> Place? {
  claim match result {
    some(place) => @holds[place]?.hand == hand
    none => every hold in @holds { hold?.hand != hand }
  }

  @holds.find_where(hold => hold?.hand == hand)
}

pub fn Lake.grab(edit self, place: Place, hand: Hand) -> Sound? {
  claim identical(self, Lake { ..old self, holds: @holds })

  // At night, an empty hand can always take a frozen bird that nobody is holding.
  spec is_available = old @holds[place] is none and not (old @night).birds[place].is_free()
  claim if old @dusk is none and is_available and (old self).held_by(hand) is none {
    @held_by(hand) == place
  }

  // A bird stays with the first hand that took it, and no other bird is taken.
  claim every other in 0..flock_size {
    (other == place and is_available) or identical(@holds[other], old @holds[other])
  }

  if @dusk is not none or @holds[place] is not none or @held_by(hand) is not none { return none }
  if @night.birds[place].is_free() { return :splash(place) }
  @holds[place] = Hold { hand, since: @now }
  :creak(place)
}

pub fn Lake.pull(edit self, hand: Hand, pull: F64) {
  claim identical(self, Lake { ..old self, holds: @holds })
  claim every place in 0..flock_size { @holds[place]?.hand == (old @holds)[place]?.hand }

  place = @held_by(hand) else return
  if edit @holds[place] is some(hold) { hold.pull = pull }
}

// Letting go is the only thing that thaws a bird. Its note is returned to be played at once, and
// never waits for the pulse.
pub fn Lake.release(edit self, hand: Hand) -> Sound? {
  spec held = (old self).held_by(hand)
  claim every place in 0..flock_size {
    thawed = (old @night).plucks_left(place) - @night.plucks_left(place)
    thawed == if held == place { 1 } else { 0 }
  }

  claim match held {
    none => result is none
    some(place) => result is some(:twang(played, firmness, _))
      and played == place
      and firmness == @night.thickness().firmness(@night.plucks_left(place))
      and @holds[place] is none
  }

  // The pluck is recorded as it was heard, at this moment, and the rest of the lake is left alone.
  claim if result is some(:twang(place, _, strength)) {
    plucks = @night.birds[place].plucks
    plucks.last() is some(pluck)
      and pluck.position == @position()
      and pluck.strength == strength
      and pluck.voicing == @voicing
      and pluck.thickness == @thickness
      and plucks == (old @night).birds[place].plucks + [pluck]
  }

  claim identical(self, Lake { ..old self, night: @night, holds: @holds })
  claim every time: Int {
    @night.voicings.heard_at(time) == (old @night).voicings.heard_at(time)
  }

  claim every place in 0..flock_size {
    held == place
      or (identical(@night.birds[place], old @night.birds[place])
        and identical(@holds[place], old @holds[place]))
  }

  place = try @held_by(hand)
  hold = try @holds[place].take()
  strength = hold.strength(@now)
  is_forward = hold.bend(@now) > 0.0
  pluck = Pluck {
    position: @position(),
    strength,
    is_forward,
    voicing: @voicing,
    thickness: @thickness,
  }

  @night.pluck(place, pluck)
  :twang(place, @night.firmness(place), strength)
}

// A gesture that's interrupted wasn't played, so the bird straightens without a note.
pub fn Lake.slip(edit self, hand: Hand) {
  claim identical(self, Lake { ..old self, holds: @holds })
  claim every place, hold in old @holds {
    if hold?.hand == hand { @holds[place] is none } else { identical(@holds[place], hold) }
  }

  if @held_by(hand) is some(place) { @holds[place] = none }
}

pub fn Lake.slip_all(edit self) {
  claim identical(self, Lake { ..old self, holds: @holds })
  claim every hold in @holds { hold is none }

  @holds = no_holds()
}
