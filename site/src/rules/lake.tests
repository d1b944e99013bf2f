import ./helpers { pass, pluck, pluck_at, run_to, twang_of }

const q = Hand.key("KeyQ")
const mouse = Hand.pointer(1)

test "a key plays harder the longer it's held" {
  (held_ms, strength) = each((0, 0), (350, 75), (700, 100), (60_000, 100))
  var lake = Lake()
  expect lake.grab(4, q) == :creak(4)
  pass(edit lake, held_ms)
  expect lake.release(q) == :twang(4, 7, strength)
  expect lake.release(q) is none
}

test "a pluck is timed by its release, and not by its grab or by the pulse" {
  var lake = Lake()
  pass(edit lake, 1000)
  _ = lake.grab(4, q)
  pass(edit lake, 337)
  _ = lake.release(q)
  expect lake.night.birds[4].plucks.map(played => lake.pulse.time_at(played.position)) == [1337]
}

test "a pointer plays harder the further it pulls, either way" {
  (pull, strength) = each((-0.5, 50), (0.25, 25), (-9.0, 100))
  var lake = Lake()
  _ = lake.grab(0, mouse)
  lake.pull(mouse, pull)
  expect lake.release(mouse) == :twang(0, 7, strength)
}

test "a bird stays with the first hand, and a hand with its first bird" {
  var lake = Lake()
  _ = lake.grab(3, q)
  expect lake.grab(3, mouse) is none
  expect lake.grab(5, q) is none
  expect lake.release(mouse) is none
  expect lake.release(q) == :twang(3, 7, 0)
}

test "a hand that slips plays nothing, and leaves the other hands where they are" {
  var lake = Lake()
  _ = lake.grab(3, q)
  _ = lake.grab(4, mouse)
  lake.slip(mouse)
  expect lake.release(mouse) is none
  expect lake.release(q) == :twang(3, 7, 0)
}

test "a bird that has left can't be played" {
  var lake = Lake()
  pluck(edit lake, 2, times: 8, held_ms: 300)
  expect lake.grab(2, q) == :splash(2)
  expect lake.release(q) is none
}

test "a bird drips twice a bar after its seventh pluck, and not after its sixth or eighth" {
  plucks = each(6, 7, 8)
  var lake = Lake()
  pluck(edit lake, 2, times: plucks, held_ms: 300)
  drips = lake.advance(4800, :when_called).filter(cue => cue.sound == :drip(2))
  expected: List<Int> = if plucks == 7 { [2700, 3900, 5100, 6300] } else { [] }
  expect drips.map(cue => cue.time) == expected
}

test "the accompaniment is the same however time is cut into frames" (frames: List<u8>) {
  var lake = Lake()
  pluck(edit lake, 2, times: 8, held_ms: 300)
  pluck(edit lake, 6, times: 7, held_ms: 300)
  var in_one_go = copy lake
  var cues = List<Cue>()
  for ms in frames { cues.append(lake.advance(ms, :when_called)) }
  expect cues == in_one_go.advance(frames.sum(ms => Int(ms)), :when_called)
}

test "calling the night twice brings it once, and nothing can be played until it's here" {
  var lake = Lake()
  pluck(edit lake, 2, times: 8, held_ms: 300)
  _ = lake.grab(0, mouse)
  lake.call_night()
  expect lake.release(mouse) is none

  // It was called at 2.4 s.
  expect lake.advance(4499, :when_called)
    == List.filled_by(12, place => Cue { time: 5250 + 150 * place, sound: :freeze(place, :lagoon) })
  lake.call_night()
  expect lake.grab(0, q) is none
  pass(edit lake, 1)
  expect lake.night == Night() and lake.dusk is none
}

test "night returns by itself only if that was chosen, and only after the last word" {
  nightfall = each(Nightfall.when_called, Nightfall.by_itself)
  var lake = Lake()
  for place in 0..12 { pluck(edit lake, place, times: 8, held_ms: 300) }

  // The sun rises at 28.8 s, the chord is at 48 s and the last word at 51.6 s.
  _ = lake.advance(19_199, nightfall)
  expect not lake.is_piece_over()
  _ = lake.advance(8400, nightfall)
  expect lake.is_piece_over() and lake.dusk is none
  _ = lake.advance(1, nightfall)
  expect (lake.dusk is not none) == (nightfall == :by_itself)
}

test "a choice at dusk is for the next night" {
  frost = Voicing { scale: :frost }
  var lake = Lake()
  pluck(edit lake, 2, held_ms: 300)
  lake.call_night()
  lake.set_voicing(frost)
  expect lake.night.voicings.heard_at(6000) == Voicing {}

  expect lake.advance(4500, :when_called).last()?.sound == :freeze(11, :lagoon)
  pluck(edit lake, 2, held_ms: 300)
  expect lake.night.voicings.heard_at(6000) == frost
    and lake.night.birds[2].plucks[0].voicing == frost
}

fn honk_times(cues: [Cue]) -> List<Int> {
  cues.filter(cue => cue.sound is :honk(_, _)).map(cue => cue.time)
}

test "long-short-short comes back as it was played, at the tempo that it was played in" {
  (tempo, step_ms, first_ms, steps) = each(
    (120, 125, 6000, [0, 4, 6, 8, 12, 14, 16, 20]),
    (100, 150, 7200, [0, 3, 5, 7, 10, 12, 14, 17]),
  )

  var lake = Lake(tempo: tempo)
  pluck_at(edit lake, 3, [0, 500, 750, 1000, 1500, 1750, 2000, 2500])
  twice = steps.map(step => step) + steps.map(step => step + 32)
  expect honk_times(run_to(edit lake, first_ms + 60 * step_ms))
    == twice.map(step => first_ms + step_ms * step)
}

test "at 60, a pluck is in time if it's under 125 ms from its eighth note" {
  (third_ms, steps) = each(
    (2120, [0, 4, 8, 12, 16, 20, 24, 28]),
    (2124, [0, 4, 8, 12, 16, 20, 24, 28]),
    // The gap after this one is three and a half steps, which rounds up.
    (2125, [0, 4, 9, 13, 17, 21, 25, 29]),
    (2130, [0, 4, 9, 12, 16, 20, 24, 28]),
  )

  var lake = Lake(tempo: 60)
  pluck_at(edit lake, 3, [0, 900, third_ms, 3000, 4000, 5000, 6000, 7000])
  expect honk_times(run_to(edit lake, 19_000)) == steps.map(step => 12_000 + 250 * step)
}

test "a tempo comes in on the first beat that's over 250 ms later" {
  (chosen_at, beats) = each(
    (2000, [2400, 2800, 3200]),
    (2149, [2400, 2800, 3200]),
    (2150, [2400, 3000, 3400]),
    (2200, [2400, 3000, 3400]),
  )

  var lake = Lake()
  pass(edit lake, chosen_at)
  lake.set_tempo(150)
  expect [16, 20, 24].map(step => lake.pulse.time_of(step)) == beats
}

test "a phrase that spans a change of tempo is measured in sixteenths" {
  var lake = Lake()
  pluck_at(edit lake, 3, [0, 600, 1200, 1800])
  _ = run_to(edit lake, 2000)
  lake.set_tempo(150)
  pluck_at(edit lake, 3, [2400, 2800, 3200, 3600])
  expect honk_times(run_to(edit lake, 8400)) == List.filled_by(8, i => 5600 + 400 * i)
}

test "at 140, a thousand stamps take 428,571 ms" {
  var lake = Lake(tempo: 140)
  pluck(edit lake, 3, times: 8)
  stamps = run_to(edit lake, 435_000).filter(cue => cue.sound is :stamp(_, _))
  for i in 0..7 {
    expect (stamps[i + 1000].time - stamps[i].time - 428_571).abs() <= 1
  }
}

test "the ending and dusk are the same in beats at any tempo" {
  (tempo, roll_call, chord, last_word, dusk, night) = each(
    (60, 28_000, 32_000, 38_000, 46_000, 53_500),
    (160, 10_500, 12_000, 14_250, 17_250, 20_063),
  )

  var lake = Lake(tempo: tempo)
  for place in 0..12 { pluck(edit lake, place, times: 8) }
  cues = lake.advance(dusk - 1, :by_itself)
  honks = honk_times(cues)
  expect honks[honks.size - 13] == roll_call and honks.last() == last_word
  expect cues.first_where(cue => cue.sound is :long_honk(_))?.time == chord

  expect lake.dusk is none
  _ = lake.advance(1, :by_itself)
  expect run_to(edit lake, night - 1).size == 12 and lake.dusk is not none
  pass(edit lake, 1)
  expect lake.dusk is none and lake.night.is_untouched()
}

test "a tempo that's chosen at dusk moves the chimes, and is for the next night" {
  var lake = Lake()
  pluck(edit lake, 2)
  lake.call_night()
  called = copy lake.night
  lake.set_tempo(150)
  expect lake.night == called

  expect run_to(edit lake, 3200).map(cue => cue.time)
    == List.filled_by(12, place => 2100 + 100 * place)
  expect lake.dusk is none and lake.night.pulse.time_of(36) == 3800
}

data Frame { ms: u8, tempo: Tempo? }

// Frees every bird at once, and returns the accompaniment up to the last word, and then dusk's.
fn heard_through(frames: [Frame]) -> List<Cue> {
  var lake = Lake()
  for place in 0..12 { pluck(edit lake, place, times: 8) }
  var cues = List<Cue>()
  var count = 0
  while not lake.night.is_untouched() {
    frame = frames[count % frames.size]
    if frame.tempo is some(tempo) { lake.set_tempo(tempo) }
    cues.append(lake.advance(50 + Int(frame.ms), :by_itself))
    count += 1
  }

  cues
}

test "no change of tempo drops, repeats or reorders a sound" (first: Frame, others: List<Frame>) {
  set_time_limit(120s)
  steady = heard_through([Frame { ms: 250, tempo: none }])
  changed = heard_through([first] + others)
  expect changed.map(cue => cue.sound) == steady.map(cue => cue.sound)
  for i in 1..changed.size {
    expect (changed[i].time - changed[i - 1].time).sign()
      == (steady[i].time - steady[i - 1].time).sign()
  }
}

test "birds on the bank keep their rhythms at a new pace" {
  var lake = Lake(tempo: 120)
  pluck_at(edit lake, 3, [0, 500, 750, 1000, 1500, 1750, 2000, 2500])
  _ = run_to(edit lake, 6600)
  lake.set_tempo(60)
  expect honk_times(run_to(edit lake, 13_000)) == [7000, 8000, 8500, 9000, 10_000, 13_000]
}

// Runs on in frames of 20 ms with the tick on. Each tick is its time, and whether it's a high one.
fn Lake.ticks_to(edit self, time: Int) -> List<(Int, Bool)> {
  var ticks = List<(Int, Bool)>()
  while @now < time {
    pass(edit self, min(20, time - @now))
    for cue in @take_ticks() { ticks.push((cue.time, cue.sound == :tick(true))) }
  }

  ticks
}

test "the ice ticks on every beat until the first stamp, and higher on a bar line" {
  var lake = Lake(tempo: 120)
  var ticks = List<(Int, Bool)>()
  for time in [0, 500, 750, 1000, 1500, 1750, 2000, 2500] {
    ticks.append(lake.ticks_to(time))
    pluck_at(edit lake, 3, [time])
  }

  var twin = copy lake
  ticks.append(lake.ticks_to(9000))
  expect ticks == List.filled_by(9, i => (500 + 500 * i, i == 3 or i == 7))
  expect run_to(edit twin, 9000).first_where(cue => cue.sound is :stamp(_, _))?.time == 5000
}

test "ticks begin with the very next beat, and follow a change of tempo" {
  var lake = Lake()
  pass(edit lake, 1190)
  expect lake.take_ticks().map(cue => cue.time) == [1200] and lake.take_ticks() == []
  lake.set_tempo(150)
  expect lake.ticks_to(2600) == [(1800, false), (2200, true), (2600, false)]
}

test "there's no tick at dusk, and the next night has one on its first beat" {
  var lake = Lake()
  pluck(edit lake, 3, times: 8)
  pass(edit lake, each(250, 300))
  lake.call_night()
  expect lake.ticks_to(5400) == [(4800, true), (5400, false)]
}

// Plucks a bird at these times. Each answer is how many plucks it has left, and its twang's
// firmness.
fn Lake.thaw(edit self, place: Place, times: [Int]) -> List<(Int, Int)> {
  var stages = List<(Int, Int)>()
  for time in times {
    _ = run_to(edit self, time)
    some(:twang(_, firmness, _)) = twang_of(edit self, place) else panic("the bird is in the ice")
    stages.push((@night.plucks_left(place), firmness))
  }

  stages
}

test "on Thin, the first twang is glassy, the fourth rattles, and the fifth frees the bird" {
  var lake = Lake(thickness: :thin)
  expect lake.thaw(3, [0, 600, 900, 1200, 1800]) == [(4, 7), (3, 5), (2, 3), (1, 1), (0, 0)]
  expect honk_times(run_to(edit lake, 12_000))
    == [0, 4, 6, 8, 12, 32, 36, 38, 40, 44].map(step => 4800 + 150 * step)
}

test "on Thick, a bird has four plucks left after eight, and can have twelve honks" {
  var lake = Lake(thickness: :thick)
  expect lake.thaw(3, List.filled_by(12, i => 300 * i)) == [
    (11, 7), (10, 7), (9, 6), (8, 6), (7, 5), (6, 4), (5, 4), (4, 3), (3, 3), (2, 2), (1, 1),
    (0, 0),
  ]

  expect honk_times(run_to(edit lake, 16_000))
    == List.filled_by(12, i => 7200 + 300 * i) + List.filled_by(12, i => 12_000 + 300 * i)
}

fn Lake.all_left(self) -> List<Int> { List.filled_by(12, place => Int(@night.plucks_left(place))) }

test "thicker ice counts the plucks so far, and a bird that has left honks as before" {
  var lake = Lake()
  pluck(edit lake, 0, times: 8, held_ms: 300)
  pluck(edit lake, 1, times: 3, held_ms: 300)
  var unchanged = copy lake
  lake.set_thickness(:thick)
  expect lake.all_left() == [0, 9] + List.filled(10, 12)

  cues = run_to(edit lake, 20_000)
  expect honk_times(cues).size == 24 and cues == run_to(edit unchanged, 20_000)
}

test "thinner ice frees no bird, however many plucks it has had, and its next pluck does" {
  played = each(4..=11)
  var lake = Lake(thickness: :thick)
  pluck(edit lake, 2, times: played, held_ms: 300)
  _ = lake.grab(2, mouse)
  lake.set_thickness(:thin)
  expect lake.night.plucks_left(2) == 1 and lake.night.free_count() == 0
  expect lake.advance(2400, :when_called).map(cue => cue.sound) == [:drip(2), :drip(2)]

  var thickened = copy lake
  thickened.set_thickness(:thick)
  expect thickened.night.plucks_left(2) == 12 - played

  expect lake.release(mouse) is some(:twang(2, 0, _))
  lake.set_thickness(:thick)
  expect lake.night.birds[2].mutter()?.rhythm.offsets.size == played + 1
}

test "thicker ice stops a drip, and the bird rattles again when it's down to one pluck" {
  var lake = Lake(thickness: :thin)
  pluck(edit lake, 2, times: 4, held_ms: 300)
  lake.set_thickness(:usual)
  expect run_to(edit lake, 6000) == []
  expect lake.thaw(2, [6000; 4]) == [(3, 3), (2, 2), (1, 1), (0, 0)]
}

test "ice that's chosen in the morning or at dusk is for the next night" {
  is_morning = each(true, false)
  var lake = Lake()
  for place in 0..12 {
    pluck(edit lake, place, times: if is_morning { 8 } else { 6 }, held_ms: 300)
  }

  if not is_morning { lake.call_night() }
  played = copy lake.night
  lake.set_thickness(:thin)
  expect lake.night == played

  lake.call_night()
  pass(edit lake, 4500)
  expect lake.all_left() == List.filled(12, 5)
}

test "through any choices, a bird has the plucks that it's said to have" (
  choices: List<Thickness?>,
) {
  var lake = Lake()
  var takes = 8, played = 0, is_out = false
  for choice in choices {
    if choice is some(thickness) {
      lake.set_thickness(thickness)
      takes = [5, 8, 12][Int(thickness)]
    } else if not is_out {
      pluck(edit lake, 2, held_ms: 300)
      played += 1
      is_out = played >= takes
    }

    var ahead = copy lake
    var needed = 0
    while ahead.grab(2, q) == :creak(2) {
      _ = ahead.release(q)
      needed += 1
    }

    expect lake.night.plucks_left(2) == needed
    expect needed == if is_out { 0 } else { max(1, takes - played) }
  }
}
