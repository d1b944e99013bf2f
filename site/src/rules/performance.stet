// A finished night as a list of cues, which is worked out by playing its plucks again.
import ./bank { Ending }
import ./cue { Cue, Sound, lookahead_ms }
import ./flamingo { Pluck }
import ./night { Night }
import ./pulse { Pulse, Tempo, bar, beat, cycle, ns_per_ms, position_of, step_of, step_size }
import ./scale { Place }
import ./thickness { Thickness }
import ./voicing { Voicing }

// Everything from the first twang to the last word, in order, each with the tempo, ice, scale and
// voices that it was heard with. It's none until sunrise. A shortened rest keeps its beginning, so
// a choice that was made later in it comes in with the next pluck.
pub fn as_heard(played: Night) -> List<(Cue, Voicing)>? {
  plucks = plucks_in_order(played)
  kept = without_long_rests(plucks)
  cuts = cuts_between(plucks, kept, played.pulse)
  events = try replay(kept, position => thickness_for(played, cuts, position))
  events.map(event => match event {
    :twang(sound, pluck) =>
      (Cue { time: time_for(played, cuts, pluck.position), sound }, pluck.voicing)
    :accompaniment(sound, position) => {
      (time, tempo) = (time_for(played, cuts, position), tempo_for(played, cuts, position))
      (Cue { time, sound, tempo }, voicing_for(played, cuts, position))
    }
  })
}

// All that has been cut before a pluck, on the pulse and in time. `position` is where that leaves
// the pluck.
data Cut { position: Int, length: Int, ns: Int }

fn cuts_between(played: [(Place, Pluck)], kept: [(Place, Pluck)], pulse: Pulse) -> List<Cut> {
  var cuts = List<Cut>()
  var length = 0, ns = 0
  for i, (_, pluck) in played {
    position = kept[i].1.position
    ns += pulse.ns_at(pluck.position) - pulse.ns_at(position + length)
    length = pluck.position - position
    cuts.push(Cut { position, length, ns })
  }

  cuts
}

fn cut_before(cuts: [Cut], position: Int) -> Cut {
  cuts[cuts.partition_point(cut => cut.position <= position) - 1]
}

// Where a position in the piece was in the night, before any rest was cut.
fn uncut(cuts: [Cut], position: Int) -> Int { position + cut_before(cuts, position).length }

// When the piece reaches a position.
fn time_for(played: Night, cuts: [Cut], position: Int) -> Int {
  cut = cut_before(cuts, position)
  (played.pulse.ns_at(position + cut.length) - cut.ns).ceil_div(ns_per_ms)
}

// A cut can bring a faster tempo in partway through a step, and a honk still has to fit.
fn tempo_for(played: Night, cuts: [Cut], position: Int) -> Tempo {
  end = position + step_size - 1
  max(played.pulse.tempo_at(uncut(cuts, position)), played.pulse.tempo_at(uncut(cuts, end)))
}

fn voicing_for(played: Night, cuts: [Cut], position: Int) -> Voicing {
  played.voicings.heard_at(played.pulse.time_at(uncut(cuts, position)))
}

// The ice that decides the drips at a position, which has to be after the first pluck's. A choice
// comes in once what was sent ahead has been heard. If a pluck comes sooner, it comes in with that,
// or the old ice and the new pluck could make a bird drip that never had one pluck left.
fn thickness_for(played: Night, cuts: [Cut], position: Int) -> Thickness {
  cut = cut_before(cuts, position - 1)
  plucked_at = played.pulse.time_at(cut.position + cut.length)
  sounds_at = played.pulse.time_at(position + cut.length)
  if sounds_at > plucked_at + lookahead_ms {
    played.thicknesses.heard_at(sounds_at)
  } else {
    played.thicknesses.chosen_by(plucked_at)
  }
}

// A sound of the piece, with the pluck that made it or else its position on the pulse.
type Event = twang(sound: Sound, pluck: Pluck) | accompaniment(sound: Sound, position: Int)

// All that these plucks lead to, in order. It's none unless they free every bird.
fn replay(plucks: [(Place, Pluck)], thickness_at: fn(Int) -> Thickness) -> List<Event>? {
  (_, first) = try plucks.first()
  var night = Night()
  var events = List<Event>()
  var next_step = step_of(first.position) + 1
  for (place, pluck) in plucks {
    events.append(accompaniment(edit night, next_step, step_of(pluck.position) + 1, thickness_at))
    next_step = step_of(pluck.position) + 1
    choose_ice(edit night, pluck.thickness, pluck.position)
    night.pluck(place, pluck)
    sound = Sound.twang(place, night.firmness(place), pluck.strength)
    events.push(:twang(sound, pluck))
  }

  ending = try Ending.of(night)
  events + accompaniment(edit night, next_step, ending.last_word() + 1, thickness_at)
}

fn accompaniment(
  edit night: Night,
  from: Int,
  to: Int,
  thickness_at: fn(Int) -> Thickness,
) -> List<Event> {
  var events = List<Event>()
  for step in from..to {
    position = position_of(step)
    choose_ice(edit night, thickness_at(position), position)
    for sound in bank.sounds_at(night, step) { events.push(:accompaniment(sound, position)) }
  }

  events
}

// A night that's played again has its ice chosen as any other does, by its own pulse's time.
fn choose_ice(edit night: Night, thickness: Thickness, position: Int) {
  if night.thickness() == thickness { return }
  night.change_thickness(thickness, night.pulse.time_at(position))
}

fn plucks_in_order(night: Night) -> List<(Place, Pluck)> {
  var plucks = List<(Place, Pluck)>()
  for place, bird in night.birds {
    for pluck in bird.plucks { plucks.push((place, pluck)) }
  }

  plucks.sorted_by(((_, pluck)) => pluck.position)
}

// A rest loses whole cycles and keeps over a bar, so no rhythm changes or moves against the others.
fn without_long_rests(plucks: [(Place, Pluck)]) -> List<(Place, Pluck)> {
  claim result.size == plucks.size and result.first() == plucks.first()
  claim every i in 0..plucks.size { keeps_pluck(plucks, result, i) }

  (_, first) = plucks.first() else return []
  var shortened = List<(Place, Pluck)>()
  var previous = first.position
  var cut = 0
  for (place, pluck) in plucks {
    spare = max(0, pluck.position - previous - position_of(bar + beat))
    cut += spare - spare % position_of(cycle)
    previous = pluck.position
    shortened.push((place, Pluck { ..pluck, position: pluck.position - cut }))
  }

  shortened
}

// Only its position changes, by whole cycles. A rest is shortened just if it's 21 beats or more.
spec fn keeps_pluck(played: [(Place, Pluck)], kept: [(Place, Pluck)], i: Int) -> Bool {
  (place, pluck) = played[i]
  rest = rest_before(played, i)
  kept[i] == (place, Pluck { ..pluck, position: kept[i].1.position })
    and (pluck.position - kept[i].1.position) % (64 * step_size) == 0
    and if rest < 84 * step_size {
      rest_before(kept, i) == rest
    } else {
      20 * step_size <= rest_before(kept, i) < 84 * step_size
    }
}

// The wait before the first pluck isn't part of the piece.
spec fn rest_before(plucks: [(Place, Pluck)], i: Int) -> Int {
  if i == 0 { 0 } else { plucks[i].1.position - plucks[i - 1].1.position }
}
