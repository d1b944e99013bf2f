// One night's flock, from all frozen to all free.
import ./flamingo { Flamingo, Pluck }
import ./pulse { Pulse, Tempo }
import ./scale { Place, flock_size }
import ./thickness { Firmness, PlucksLeft, Thickness }
import ./voicing { Voicing }

// It applies to the accompaniment that sounds later than `after`.
data Change { after: Int, voicing: Voicing }

// `at` is the time that it was chosen.
data IceChange { at: Int, thickness: Thickness }

pub type Night {
  pub readonly birds: List<Flamingo>,
  pub readonly pulse: Pulse,
  pub readonly thickness: Thickness,
  first_voicing: Voicing,
  changes: List<Change> = [],
  first_thickness: Thickness,
  ice_changes: List<IceChange> = [],
}
  claim @birds.size == flock_size

pub fn Night.new(
  voicing: Voicing = Voicing {},
  take pulse: Pulse = Pulse(),
  thickness: Thickness = :usual,
) -> Night {
  claim every bird in result.birds { bird.plucks_left(thickness) == thickness.plucks }
  claim result.thickness == thickness and every time: Int { result.thickness_at(time) == thickness }
  claim every time: Int { result.voicing_at(time) == voicing }

  Night {
    birds: List.filled(flock_size, Flamingo()),
    pulse,
    thickness,
    first_voicing: voicing,
    first_thickness: thickness,
  }
}

pub fn Night.plucks_left(self, place: Place) -> PlucksLeft { @birds[place].plucks_left(@thickness) }

pub fn Night.firmness(self, place: Place) -> Firmness { @birds[place].firmness(@thickness) }

pub fn Night.pluck(edit self, place: Place, pluck: Pluck) {
  require not @birds[place].is_free() and pluck.thickness == @thickness
  claim @birds[place].plucks == old @birds[place].plucks + [pluck]
  claim every other in 0..flock_size {
    other == place or identical(@birds[other], old @birds[other])
  }

  @birds[place].pluck(pluck)
}

// The scale and voices of the accompaniment that sounds at a time.
pub fn Night.voicing_at(self, time: Int) -> Voicing {
  @changes.last_where(change => change.after < time)?.voicing else @first_voicing
}

pub fn Night.change_voicing(edit self, voicing: Voicing, after: Int) {
  claim identical(@birds, old @birds)
  claim every time: Int {
    @voicing_at(time) == if time > after { voicing } else { (old self).voicing_at(time) }
  }

  @changes.push(Change { after, voicing })
}

pub fn Night.change_tempo(edit self, tempo: Tempo, after: Int) { @pulse.change_tempo(tempo, after) }

// The ice that had been chosen by the end of this millisecond.
pub fn Night.thickness_at(self, time: Int) -> Thickness {
  @ice_changes.last_where(change => change.at <= time)?.thickness else @first_thickness
}

pub fn Night.change_thickness(edit self, thickness: Thickness, at: Int) {
  claim @thickness == thickness
  claim every time: Int {
    @thickness_at(time) == if time >= at { thickness } else { (old self).thickness_at(time) }
  }

  @thickness = thickness
  @ice_changes.push(IceChange { at, thickness })
}

// This is for a night that's played again, which has no times of its own to remember.
pub fn Night.replay_on(edit self, thickness: Thickness) { @thickness = thickness }

pub fn Night.is_untouched(self) -> Bool { @birds.all(bird => bird.plucks.is_empty()) }

pub fn Night.free_count(self) -> Int { @birds.count(bird => bird.is_free()) }

// The free birds, in the order that they left.
pub fn Night.departures(self) -> List<Place> {
  claim every place in result { @birds[place].is_free() }
  claim every place in 0..flock_size {
    if @birds[place].is_free() { result.has(place) }
  }

  claim result.size == @free_count()
  claim every later in 0..result.size {
    every earlier in 0..later {
      result[earlier] != result[later]
        and (@birds[result[earlier]].freed_at() else 0) <= (@birds[result[later]].freed_at() else 0)
    }
  }

  var places = List<Place>()
  for place, bird in @birds {
    invariant every listed in places { listed < place }
    invariant every later in 0..places.size {
      every earlier in 0..later { places[earlier] != places[later] }
    }

    if bird.is_free() { places.push(place) }
  }

  places.sort_by(place => @birds[place].freed_at() else 0)
  places
}

// Sunrise comes when the last ankle is free. This is its position on the pulse.
pub fn Night.sunrise(self) -> Int? {
  claim (result is not none) == every bird in @birds { bird.is_free() }
  claim if result is some(position) {
    (any bird in @birds { bird.freed_at() == position })
      and every bird in @birds { bird.freed_at() is some(freed) and freed <= position }
  }

  var latest = try @birds[0].freed_at()
  for bird in @birds { latest = max(latest, try bird.freed_at()) }
  latest
}
