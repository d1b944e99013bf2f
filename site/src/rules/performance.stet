// A finished night as a list of cues, which is worked out by playing its plucks again.
import ./bank { Ending }
import ./cue { Cue }
import ./flamingo { Pluck, plucks_to_thaw }
import ./night { Night }
import ./pulse { bar, beat, cycle, step_at, time_of }
import ./scale { Place }
import ./voicing { Voicing }

// The night's cues, each with the scale and voices that it was heard with. A shortened rest keeps
// its beginning, so a choice that was made later in it comes in with the next pluck.
pub fn as_heard(played: Night) -> List<(Cue, Voicing)>? {
  plucks = plucks_in_order(played)
  kept = without_long_rests(plucks)
  (try cues_of(played)).map(cue => {
    if cue.sound is :twang(place, plucks_left, _) {
      return (cue, played.birds[place].plucks[plucks_to_thaw - 1 - plucks_left].voicing)
    }

    latest = kept.partition_point(((_, pluck)) => pluck.time <= cue.time) - 1
    cut = plucks[latest].1.time - kept[latest].1.time
    (cue, played.voicing_at(cue.time + cut))
  })
}

// Everything from the first twang to the last word, in order. It's none until sunrise.
pub fn cues_of(played: Night) -> List<Cue>? {
  plucks = without_long_rests(plucks_in_order(played))
  (_, first) = try plucks.first()
  var night = Night()
  var cues = List<Cue>()
  var next_step = step_at(first.time)
  for (place, pluck) in plucks {
    cues.append(bank.cues_between(night, next_step, step_at(pluck.time) + 1))
    next_step = step_at(pluck.time) + 1
    night.pluck(place, pluck)
    plucks_left = night.birds[place].plucks_left()
    cues.push(Cue { time: pluck.time, sound: :twang(place, plucks_left, pluck.strength) })
  }

  ending = try Ending.of(night)
  cues + bank.cues_between(night, next_step, ending.last_word() + 1)
}

fn plucks_in_order(night: Night) -> List<(Place, Pluck)> {
  var plucks = List<(Place, Pluck)>()
  for place, bird in night.birds {
    for pluck in bird.plucks { plucks.push((place, pluck)) }
  }

  plucks.sorted_by(((_, pluck)) => pluck.time)
}

// A rest loses whole cycles and keeps over a bar, so no rhythm changes or moves against the others.
fn without_long_rests(plucks: [(Place, Pluck)]) -> List<(Place, Pluck)> {
  claim result.size == plucks.size and result.first() == plucks.first()
  claim every i in 0..plucks.size { keeps_pluck(plucks, result, i) }

  (_, first) = plucks.first() else return []
  var shortened = List<(Place, Pluck)>()
  var previous = first.time
  var cut = 0
  for (place, pluck) in plucks {
    spare = max(0, pluck.time - previous - time_of(bar + beat))
    cut += spare - spare % time_of(cycle)
    previous = pluck.time
    shortened.push((place, Pluck { ..pluck, time: pluck.time - cut }))
  }

  shortened
}

// Only its time changes, by whole cycles. A rest is shortened just if it's 12.6 seconds or more.
spec fn keeps_pluck(played: [(Place, Pluck)], kept: [(Place, Pluck)], i: Int) -> Bool {
  (place, pluck) = played[i]
  rest = rest_before(played, i)
  kept[i] == (place, Pluck { ..pluck, time: kept[i].1.time })
    and (pluck.time - kept[i].1.time) % 9600 == 0
    and if rest < 12_600 {
      rest_before(kept, i) == rest
    } else {
      3000 <= rest_before(kept, i) < 12_600
    }
}

// The wait before the first pluck isn't part of the piece.
spec fn rest_before(plucks: [(Place, Pluck)], i: Int) -> Int {
  if i == 0 { 0 } else { plucks[i].1.time - plucks[i - 1].1.time }
}
