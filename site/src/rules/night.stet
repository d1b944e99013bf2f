// One night's flock, from all frozen to all free.
import ./flamingo { Flamingo, Pluck }
import ./history { History }
import ./pulse { Pulse, Tempo }
import ./scale { Place, flock_size }
import ./thickness { Firmness, PlucksLeft, Thickness }
import ./voicing { Voicing }

pub type Night {
  pub readonly birds: List<Flamingo>,
  pub readonly pulse: Pulse,
  pub readonly voicings: History<Voicing>,
  pub readonly thicknesses: History<Thickness>,
}
  claim @birds.size == flock_size

pub fn Night.new(
  voicing: Voicing = Voicing {},
  take pulse: Pulse = Pulse(),
  thickness: Thickness = :usual,
) -> Night {
  claim every bird in result.birds { bird.plucks_left(thickness) == thickness.plucks }
  claim result.thickness() == thickness
  claim every time: Int { result.thicknesses.chosen_by(time) == thickness }
  claim every time: Int { result.voicings.heard_at(time) == voicing }

  Night {
    birds: List.filled(flock_size, Flamingo()),
    pulse,
    voicings: History(voicing),
    thicknesses: History(thickness),
  }
}

// The ice that the birds are in now.
pub fn Night.thickness(self) -> Thickness { @thicknesses.latest() }

pub fn Night.plucks_left(self, place: Place) -> PlucksLeft {
  @birds[place].plucks_left(@thickness())
}

pub fn Night.firmness(self, place: Place) -> Firmness { @birds[place].firmness(@thickness()) }

pub fn Night.pluck(edit self, place: Place, pluck: Pluck) {
  require not @birds[place].is_free() and pluck.thickness == @thickness()
  claim @birds[place].plucks == old @birds[place].plucks + [pluck]
  claim every other in 0..flock_size {
    other == place or identical(@birds[other], old @birds[other])
  }

  @birds[place].pluck(pluck)
}

pub fn Night.change_voicing(edit self, voicing: Voicing, at: Size) {
  claim identical(@birds, old @birds)
  claim every time: Int {
    @voicings.heard_at(time)
      == if time > at + 250 { voicing } else { (old @voicings).heard_at(time) }
  }

  @voicings.choose(voicing, at)
}

pub fn Night.change_thickness(edit self, thickness: Thickness, at: Size) {
  claim @thickness() == thickness
  claim every time: Int {
    @thicknesses.chosen_by(time)
      == if time >= at { thickness } else { (old @thicknesses).chosen_by(time) }
  }

  @thicknesses.choose(thickness, at)
}

pub fn Night.change_tempo(edit self, tempo: Tempo, after: Int) { @pulse.change_tempo(tempo, after) }

pub fn Night.is_untouched(self) -> Bool { @birds.all(bird => bird.plucks.is_empty()) }

pub fn Night.free_count(self) -> Int { @birds.count(bird => bird.is_free()) }

// The free birds, in the order that they left.
pub fn Night.departures(self) -> List<Place> {
  claim every place in result { @birds[place].is_free() }
  claim every place in 0..flock_size {
    if @birds[place].is_free() { result.has(place) }
  }

  claim result.size == @free_count()
  claim every later in 0..result.size {
    every earlier in 0..later {
      result[earlier] != result[later]
        and (@birds[result[earlier]].freed_at() else 0) <= (@birds[result[later]].freed_at() else 0)
    }
  }

  var places = List<Place>()
  for place, bird in @birds {
    invariant every listed in places { listed < place }
    invariant every later in 0..places.size {
      every earlier in 0..later { places[earlier] != places[later] }
    }

    if bird.is_free() { places.push(place) }
  }

  places.sort_by(place => @birds[place].freed_at() else 0)
  places
}

// Sunrise comes when the last ankle is free. This is its position on the pulse.
pub fn Night.sunrise(self) -> Int? {
  claim (result is not none) == every bird in @birds { bird.is_free() }
  claim if result is some(position) {
    (any bird in @birds { bird.freed_at() == position })
      and every bird in @birds { bird.freed_at() is some(freed) and freed <= position }
  }

  var latest = try @birds[0].freed_at()
  for bird in @birds { latest = max(latest, try bird.freed_at()) }
  latest
}
