import ./cue { Sound }
import ./helpers { free_bird, pass, pluck, whole_night }
import ./lake { Lake }
import ./pulse { Tempo }
import ./scale { Scale }

data Move { place: Place, rest_ms: u16, choice: Choice? = none }

// It's made this many quarters of the way through a move's rest.
data Choice { voicing: Voicing, quarters: Int, tempo: Tempo = 100, thickness: Thickness = :usual }
  where 0 <= quarters <= 4

fn cues_of(night: Night) -> List<Cue>? { (try as_heard(night)).map(((cue, _)) => cue) }

// A synth gives each sound the voicing that it has when the sound is sent.
fn listen(edit lake: Lake, ms: Size) -> List<(Cue, Voicing)> {
  cues = lake.advance(ms, :when_called)
  cues.map(cue => (cue, lake.voicing))
}

// Listens until a time, but stops just short of a position.
fn listen_within(edit lake: Lake, time: Int, limit: Int) -> List<(Cue, Voicing)> {
  listen(edit lake, min(time, lake.pulse.time_at(limit) - 1) - lake.now)
}

// Plays a whole night on a lake, and returns it with all that was heard. The moves repeat, their
// rests are kept under `limit_beats`, and a move whose bird has left plays the lowest that hasn't.
fn play_live(moves: [Move], limit_beats: Int, wait_ms: Size = 0) -> (Night, List<(Cue, Voicing)>) {
  var lake = Lake()
  var heard = listen(edit lake, wait_ms)
  for i in 0..144 {
    move = if moves.is_empty() { Move { place: 0, rest_ms: 0 } } else { moves[i % moves.size] }
    lowest = lake.night.birds.find_where(bird => not bird.is_free()) else break
    _ = lake.grab(
      if lake.night.birds[move.place].is_free() { lowest } else { move.place },
      :pointer(1),
    )

    rest_ms = Int(move.rest_ms) % (600 * limit_beats)
    release_at = lake.now + rest_ms
    limit = lake.position() + position_of(4 * limit_beats)
    if move.choice is some(choice) {
      heard.append(listen_within(edit lake, lake.now + rest_ms * choice.quarters / 4, limit))
      lake.set_voicing(choice.voicing)
      lake.set_tempo(choice.tempo)
      lake.set_thickness(choice.thickness)
    }

    heard.append(listen_within(edit lake, release_at, limit))
    twang = lake.release(:pointer(1)) else panic("a bird is held")
    heard.push((Cue { time: lake.now, sound: twang }, lake.voicing))
  }

  heard.append(listen(edit lake, 60_000))

  // Twangs at one instant sound together, and a performance lists them from the lowest bird up.
  heard.sort_by(
    ((cue, _)) => (cue.time, if cue.sound is :twang(place, _, _) { Int(place) } else { -1 })
  )
  (lake.night, heard)
}

test "there's no performance until sunrise" {
  var night = Night()
  expect cues_of(night) is none
  free_bird(edit night, 4, 0)
  expect cues_of(night) is none
}

test "a performance has every twang at its time, and runs to the last word" {
  cues = cues_of(whole_night()) else panic("the sun has risen")
  twangs = cues.filter(cue => cue.sound is :twang(_, _, _))
  expect twangs == List.filled_by(96, i => Cue {
    time: 3000 * (i / 8) + 300 * (i % 8),
    sound: :twang(11 - i / 8, 7 - i % 8, 60),
  })

  expect cues.first_where(cue => cue.sound is :honk(11, _))?.time == 7200
  expect cues.last() == Cue { time: 56_400, sound: :honk(11, 70) }
  expect cues == cues.sorted_by(cue => cue.time)
}

test "an hour's break in the middle is left out" {
  var night = Night()
  for place in 0..12 {
    free_bird(edit night, place, 3000 * (11 - place) + (if place < 6 { 3_600_000 } else { 0 }))
  }

  // One cycle of the hour is kept, since what came before it was less than a bar's rest.
  cues = cues_of(night) else panic("the sun has risen")
  expect cues.last()?.time == 56_400 + 9600
}

test "a piece that's begun after a while has the same birds in the lead as were heard" {
  var night = Night()
  for place in 0..12 { free_bird(edit night, place, 15_000 + 3000 * place) }

  // This is the bar after the one that the sun rose in.
  cues = cues_of(night) else panic("the sun has risen")
  moved = 15_000 - cues[0].time
  saved = cues.filter(cue => 336 <= night.pulse.step_at(cue.time + moved) < 352)
  expect saved.map(cue => cue.sound) == bank.cues_between(night, 336, 352).map(cue => cue.sound)
}

// Live, the next 250 ms of cues have been sent by the time of a pluck. So in that time a bird's
// drips haven't yet started or stopped, and the honks haven't yet softened for a larger crowd.
fn apart_from_lookahead(cues: [(Cue, Voicing)], night: Night) -> List<(Cue, Voicing)> {
  cues.filter_map(((cue, voicing)) => match cue.sound {
    :drip(place) if is_just_after(night, cue, last_two_plucks(night.birds[place].plucks)) => none
    :drip(_) if is_just_after_new_ice(night, cue) => none
    :honk(place, _)
      if night.birds.any(bird => is_just_after(night, cue, bird.plucks[bird.plucks.size - 1..])) =>
        (Cue { ..cue, sound: :honk(place, 0) }, voicing)
    else => (cue, voicing)
  })
}

// These are the plucks that left a bird with one to go, or with none.
fn last_two_plucks(plucks: [Pluck]) -> List<Pluck> {
  var found = List<Pluck>()
  for i, pluck in plucks {
    if i + 2 >= pluck.thickness.plucks { found.push(pluck) }
  }

  found
}

// Whether the ice was changed and then a bird was plucked, both since the cue was sent.
fn is_just_after_new_ice(night: Night, cue: Cue) -> Bool {
  sent_on = night.thicknesses.chosen_by(cue.time - 251)
  night.birds.flat_map(bird => bird.plucks).any(pluck => {
    is_just_after(night, cue, [pluck])
      and night.thicknesses.chosen_by(night.pulse.time_at(pluck.position)) != sent_on
  })
}

fn is_just_after(night: Night, cue: Cue, plucks: [Pluck]) -> Bool {
  plucks.any(pluck => 0 < cue.time - night.pulse.time_at(pluck.position) <= 250)
}

test "with no long rests, a performance is what was heard, whenever it began" (
  moves: List<Move>,
  wait_seconds: u8,
) {
  set_time_limit(120s)
  (night, heard) = play_live(moves, 21, wait_ms: 1000 * Int(wait_seconds))
  cues = as_heard(night) else panic("the sun has risen")
  expect apart_from_lookahead(cues, night) == apart_from_lookahead(heard, night)
}

test "cutting long rests changes no bird's rhythm, or its place in the cycle" (moves: List<Move>) {
  set_time_limit(120s)
  (played, _) = play_live(moves, 50)
  var shortened = Night()
  for (place, pluck) in without_long_rests(plucks_in_order(played)) {
    choose_ice(edit shortened, pluck.thickness, pluck.position)
    shortened.pluck(place, pluck)
  }

  for place in 0..12 {
    before = played.birds[place].mutter() else panic("every bird is free")
    after = shortened.birds[place].mutter() else panic("every bird is free")
    expect after.rhythm == before.rhythm and after.first_step % 64 == before.first_step % 64
  }
}

fn twangs_in(cues: [(Cue, Voicing)]) -> List<(Sound, Voicing)> {
  cues
    .map(((cue, voicing)) => (cue.sound, voicing))
    .filter(((sound, _)) => sound is :twang(_, _, _))
}

test "with long rests cut, the twangs and the ending still have the voicing that was heard" (
  moves: List<Move>,
) {
  set_time_limit(120s)
  (night, heard) = play_live(moves, 50)
  cues = as_heard(night) else panic("the sun has risen")
  expect twangs_in(cues) == twangs_in(heard)
  expect cues[cues.size - 1].1 == heard[heard.size - 1].1
}

test "a choice in a shortened rest comes in where it was heard, or else with the next pluck" {
  // The rest of a minute is cut to 12 seconds.
  (chosen_at, first_in_frost) = each((5749, 6000), (5750, 6600), (30_000, 12_000))
  var lake = Lake()
  for i in 0..96 {
    if i == 8 {
      pass(edit lake, chosen_at)
      lake.set_voicing(Voicing { scale: :frost })
      pass(edit lake, 60_000 - chosen_at)
    }

    pluck(edit lake, i / 8)
  }

  cues = as_heard(lake.night) else panic("the sun has risen")
  for (cue, voicing) in cues {
    expect (voicing.scale == :frost) == (cue.time >= first_in_frost)
  }
}

fn digest(cues: [(Cue, Voicing)]) -> Int {
  var sum = 0
  for (cue, voicing) in cues {
    code = match cue.sound {
      :twang(place, left, _) => 1000 + 10 * place + left
      :honk(place, loudness) => 2000 + 101 * place + loudness
      :stamp(place, loudness) => 4000 + 101 * place + loudness
      :shuffle(loudness) => 6000 + loudness
      :drip(place) => 7000 + place
      :long_honk(place) => 8000 + place
      :glow(place) => 9000 + place
      else => continue
    }

    sum = (31 * sum + 10_000 * cue.time + 4 * code + Int(voicing.scale)) % 1_000_000_007
  }

  sum
}

fn careless_moves(limit_ms: Int) -> List<Move> {
  List.filled_by(96, i => Move {
    place: i / 5 * 7 % 12,
    rest_ms: u16(i * i * 7919 % limit_ms),
    choice: if i % 9 == 4 {
      Choice { voicing: Voicing { scale: Scale.all[i % 4] }, quarters: i % 5 }
    } else {
      none
    },
  })
}

// The digests were taken before there was a choice of tempo.
test "at 100, a careless night is heard and saved as it always was" {
  (limit_ms, live, saved) = each(
    (400, 82_041_099, 838_830_128),
    (1500, 649_079_091, 867_493_473),
    (30_000, 507_794_593, 727_660_210),
  )

  (night, heard) = play_live(careless_moves(limit_ms), 50, wait_ms: 777)
  expect digest(heard) == live and as_heard(night).map(cues => digest(cues)) == saved
}

// Plays the rest of the night in one instant, and returns the whole piece.
fn free_the_rest(edit lake: Lake) -> List<Cue> {
  for place in 0..12 {
    pluck(edit lake, place, times: lake.night.plucks_left(place))
  }

  cues_of(lake.night) else panic("the sun has risen")
}

test "a phrase that spans a change of tempo is saved as it came back" {
  var lake = Lake()
  for time in [0, 600, 1200, 1800, 2000, 2400, 2800, 3200, 3600] {
    pass(edit lake, time - lake.now)
    if time == 2000 { lake.set_tempo(150) } else { pluck(edit lake, 0) }
  }

  honks = free_the_rest(edit lake).filter(cue => cue.sound is :honk(0, _))
  expect honks[..8].map(cue => cue.time) == List.filled_by(8, i => 5600 + 400 * i)
}

test "a rest of 21 beats or more loses four bars at a time" {
  (tempo, rest_ms, saved_ms) = each(
    (60, 20_000, 20_000),
    (60, 20_999, 20_999),
    (60, 21_000, 5000),
    (60, 22_000, 6000),
    (160, 7874, 7874),
    (160, 7875, 1875),
    (160, 20_000, 2000),
  )

  var lake = Lake(tempo: tempo)
  pluck(edit lake, 0)
  pass(edit lake, rest_ms)
  expect free_the_rest(edit lake)[1].time == saved_ms
}

test "a tempo in a shortened rest comes in where it was heard, or else with the next pluck" {
  // The rest is 24 and a half beats, and its first eight and a half are kept.
  (chosen_at, stamps) = each(
    (3000, [3000, 3600, 4000, 4400, 4800, 5200, 5600]),
    (6000, [3000, 3600, 4200, 4800, 5300, 5700, 6100]),
  )

  var lake = Lake()
  pluck(edit lake, 0, times: 8)
  pass(edit lake, chosen_at)
  lake.set_tempo(150)
  pass(edit lake, lake.pulse.time_of(98) - lake.now)
  cues = free_the_rest(edit lake).filter(cue => cue.sound is :stamp(_, _))
  expect cues[..7].map(cue => cue.time) == stamps
}

test "a honk that a faster tempo catches up with at a cut is still over before the next" {
  var lake = Lake(tempo: 60)
  pluck(edit lake, 0, times: 8)

  // The bird honks on steps 32 to 39, and the cut leaves the next pluck just after step 34.
  pass(edit lake, 20_000)
  lake.set_tempo(160)
  pass(edit lake, lake.pulse.time_of(98) + 1 - lake.now)
  honks = free_the_rest(edit lake).filter(cue => cue.sound is :honk(0, _))
  expect honks[..5].map(cue => (cue.time, cue.tempo))
    == [(8000, 60), (8250, 60), (8500, 160), (8597, 160), (8690, 160)]
}

test "the rounding of one cut doesn't add to the next" {
  var lake = Lake(tempo: 140)
  for i in 0..96 {
    pass(edit lake, 12_000 * i - lake.now)
    pluck(edit lake, i / 8)
  }

  // Each rest is 28 beats, and 12 are kept.
  twangs = free_the_rest(edit lake).filter(cue => cue.sound is :twang(_, _, _))
  for i, twang in twangs { expect (140 * twang.time - 12 * 60_000 * i).abs() <= 140 }
}

test "after the last word, or once night is called, no tempo alters the piece" (
  moves: List<Move>,
  tempo: Tempo,
  is_called: Bool,
) {
  set_time_limit(120s)
  var lake = Lake()
  for i in 0..96 {
    if moves.get(i) is some(move) {
      pass(edit lake, Int(move.rest_ms) % 9000)
      if move.choice is some(choice) { lake.set_tempo(choice.tempo) }
    }

    pluck(edit lake, i / 8)
  }

  piece = as_heard(lake.night)
  ending = Ending.of(lake.night) else panic("the sun has risen")
  if is_called {
    lake.call_night()
  } else {
    pass(edit lake, lake.pulse.time_of(ending.last_word()) - lake.now)
  }

  lake.set_tempo(tempo)
  expect piece is not none and as_heard(lake.night) == piece
}

test "sunrise comes with the 60th pluck on Thin and the 144th on Thick, and each is saved" {
  (thickness, plucks) = each((Thickness.thin, 60), (Thickness.thick, 144))
  var lake = Lake(thickness: thickness)
  for i in 0..plucks {
    expect lake.night.sunrise() is none
    pass(edit lake, 200)
    pluck(edit lake, i % 12)
  }

  cues = as_heard(lake.night) else panic("the sun has risen")
  expect lake.night.sunrise() == lake.position() and twangs_in(cues).size == plucks
}

fn drip_times(cues: [Cue]) -> List<Int> {
  cues.filter(cue => cue.sound is :drip(_)).map(cue => cue.time)
}

test "each twang is saved on the ice that it was played on, even within one instant" {
  var lake = Lake(thickness: :thin)
  for thickness in [Thickness.thin, :thin, :thin, :thin, :thick, :thick, :usual, :thin] {
    lake.set_thickness(thickness)
    pluck(edit lake, 0)
  }

  twangs = free_the_rest(edit lake).filter(cue => cue.sound is :twang(0, _, _))
  expect twangs.map(cue => cue.sound)
    == [7, 5, 3, 1, 5, 4, 1, 0].map(firmness => Sound.twang(0, firmness, 0))
}

test "the drips that a choice of ice began or stopped are saved as they were heard" {
  (thinned_at, thickened_at, drips) = each((949, 3349, [1200, 2400]), (950, 3350, [2400, 3600]))
  var lake = Lake()
  pluck(edit lake, 0, times: 6)
  var heard = lake.advance(thinned_at, :when_called)
  lake.set_thickness(:thin)
  heard.append(lake.advance(thickened_at - thinned_at, :when_called))
  lake.set_thickness(:thick)
  heard.append(lake.advance(3000, :when_called))
  expect drip_times(heard) == drips and drip_times(free_the_rest(edit lake)) == drips
}

test "a bird that never had one pluck left doesn't drip, though it was plucked just after a choice" {
  var lake = Lake(thickness: :thin)
  pluck(edit lake, 0, times: 3)

  // On Thin, this fourth pluck would have had it drip at 1200.
  pass(edit lake, 1100)
  lake.set_thickness(:thick)
  pluck(edit lake, 0)
  pass(edit lake, 3000)
  expect drip_times(free_the_rest(edit lake)) == []
}

test "ice that's chosen in a shortened rest comes in where it was heard, or else with the next pluck" {
  // The rest of a minute is cut to 12 seconds, and two more follow it.
  (chosen_at, first_drip) = each((9000, 9600), (30_000, 13_200))
  var lake = Lake()
  pluck(edit lake, 0, times: 6)
  pass(edit lake, chosen_at)
  lake.set_thickness(:thin)
  pass(edit lake, 60_000 - chosen_at)
  pluck(edit lake, 1)
  pass(edit lake, 2000)
  expect drip_times(free_the_rest(edit lake)).first() == first_drip
}
