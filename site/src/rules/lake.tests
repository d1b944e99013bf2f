const q = Hand.key("KeyQ")
const mouse = Hand.pointer(1)

fn Lake.wait(edit self, ms: Size) { _ = @advance(ms, :when_called) }

fn Lake.tap(edit self, place: Place, times: Int) {
  for _ in 0..times {
    _ = @grab(place, q)
    @wait(300)
    _ = @release(q)
  }
}

test "a key plays harder the longer it's held" {
  (held_ms, strength) = each((0, 0), (350, 75), (700, 100), (60_000, 100))
  var lake = Lake()
  expect lake.grab(4, q) == :creak(4)
  lake.wait(held_ms)
  expect lake.release(q) == :twang(4, 7, strength)
  expect lake.release(q) is none
}

test "a pluck is timed by its release, and not by its grab or by the pulse" {
  var lake = Lake()
  lake.wait(1000)
  _ = lake.grab(4, q)
  lake.wait(337)
  _ = lake.release(q)
  expect lake.night.birds[4].plucks.map(pluck => lake.pulse.time_at(pluck.position)) == [1337]
}

test "a pointer plays harder the further it pulls, either way" {
  (pull, strength) = each((-0.5, 50), (0.25, 25), (-9.0, 100))
  var lake = Lake()
  _ = lake.grab(0, mouse)
  lake.pull(mouse, pull)
  expect lake.release(mouse) == :twang(0, 7, strength)
}

test "a bird stays with the first hand, and a hand with its first bird" {
  var lake = Lake()
  _ = lake.grab(3, q)
  expect lake.grab(3, mouse) is none
  expect lake.grab(5, q) is none
  expect lake.release(mouse) is none
  expect lake.release(q) == :twang(3, 7, 0)
}

test "a hand that slips plays nothing, and leaves the other hands where they are" {
  var lake = Lake()
  _ = lake.grab(3, q)
  _ = lake.grab(4, mouse)
  lake.slip(mouse)
  expect lake.release(mouse) is none
  expect lake.release(q) == :twang(3, 7, 0)
}

test "a bird that has left can't be played" {
  var lake = Lake()
  lake.tap(2, 8)
  expect lake.grab(2, q) == :splash(2)
  expect lake.release(q) is none
}

test "a bird drips twice a bar after its seventh pluck, and not after its sixth or eighth" {
  plucks = each(6, 7, 8)
  var lake = Lake()
  lake.tap(2, plucks)
  drips = lake.advance(4800, :when_called).filter(cue => cue.sound == :drip(2))
  expected: List<Int> = if plucks == 7 { [2700, 3900, 5100, 6300] } else { [] }
  expect drips.map(cue => cue.time) == expected
}

test "the accompaniment is the same however time is cut into frames" (frames: List<u8>) {
  var lake = Lake()
  lake.tap(2, 8)
  lake.tap(6, 7)
  var in_one_go = copy lake
  var cues = List<Cue>()
  for ms in frames { cues.append(lake.advance(ms, :when_called)) }
  expect cues == in_one_go.advance(frames.sum(ms => Int(ms)), :when_called)
}

test "calling the night twice brings it once, and nothing can be played until it's here" {
  var lake = Lake()
  lake.tap(2, 8)
  _ = lake.grab(0, mouse)
  lake.call_night()
  expect lake.release(mouse) is none

  // It was called at 2.4 s.
  expect lake.advance(4499, :when_called)
    == List.filled_by(12, place => Cue { time: 5250 + 150 * place, sound: :freeze(place, :lagoon) })
  lake.call_night()
  expect lake.grab(0, q) is none
  lake.wait(1)
  expect lake.night == Night() and lake.dusk is none
}

test "night returns by itself only if that was chosen, and only after the last word" {
  nightfall = each(Nightfall.when_called, Nightfall.by_itself)
  var lake = Lake()
  for place in 0..12 { lake.tap(place, 8) }

  // The sun rises at 28.8 s, the chord is at 48 s and the last word at 51.6 s.
  _ = lake.advance(19_199, nightfall)
  expect not lake.is_piece_over()
  _ = lake.advance(8400, nightfall)
  expect lake.is_piece_over() and lake.dusk is none
  _ = lake.advance(1, nightfall)
  expect (lake.dusk is not none) == (nightfall == :by_itself)
}

test "a choice at dusk is for the next night" {
  frost = Voicing { scale: :frost }
  var lake = Lake()
  lake.tap(2, 1)
  lake.call_night()
  lake.set_voicing(frost)
  expect lake.night.voicing_at(6000) == Voicing {}

  expect lake.advance(4500, :when_called).last()?.sound == :freeze(11, :lagoon)
  lake.tap(2, 1)
  expect lake.night.voicing_at(6000) == frost and lake.night.birds[2].plucks[0].voicing == frost
}
