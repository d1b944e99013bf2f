import ./helpers { free_bird, timed_pluck, whole_night }

// Each honk's step, and who made it.
fn honks(night: Night, from: Int, to: Int) -> List<(Int, Int)> {
  var found = List<(Int, Int)>()
  for cue in cues_between(night, from, to) {
    if cue.sound is :honk(place, _) { found.push((cue.time / 150, place)) }
  }

  found
}

test "a frozen lake has no accompaniment" { expect cues_between(Night(), 0, 200) == [] }

test "two birds that were played in turn answer each other on the bank" {
  var night = Night()
  for i in 0..16 {
    night.pluck(if i % 2 == 0 { 2 } else { 9 }, timed_pluck(20 + 300 * i))
  }

  expect honks(night, 0, 72) == [(64, 2), (66, 9), (68, 2), (70, 9)]
}

test "the feet keep the beat once a bird is on the bank, and the bass moves each bar" {
  var night = Night()
  free_bird(edit night, 5, 0)
  expect footwork(night, 32) == []
  expect footwork(night, 36) == [:stamp(1, 27)]
  expect footwork(night, 38) == []
  expect footwork(night, 48) == [:stamp(3, 56)]
  expect footwork(whole_night(), 258) == [:shuffle(96)]
}

test "the piece ends with a roll call, a chord and the first leaver's last word" {
  night = whole_night()
  expect Ending.of(night) == Ending { roll_call: 336 }
  expect honks(night, 336, 352) == List.filled_by(12, i => (336 + i, 11 - i))
  expect sounds_at(night, 352).count(sound => sound is :long_honk(_)) == 12
  expect cues_between(night, 353, 1000).map(cue => (cue.time, cue.sound)) == [
    (53_400, :sustain(1)), (54_000, :sustain(2)), (54_600, :sustain(3)), (56_400, :honk(11, 70)),
  ]
}

test "the sun's chord comes only after sunrise, and last with the birds' own" {
  glows = cues_between(whole_night(), 0, 500).filter(cue => cue.sound == :glow(0))
  expect glows.map(cue => cue.time / 150) == [238, 256, 288, 320, 352]
  expect sunlight(whole_night(), 238) == [:glow(0), :glow(3), :glow(7), :glow(10)]
}

test "however careless the playing, each rhythm is heard whole before the end" (gaps: List<u8>) {
  var night = Night()
  var time = 0
  for i in 0..96 {
    time += 10 * Int(gaps.get(95 - i) else 20)
    night.pluck(i / 8, timed_pluck(time))
  }

  ending = Ending.of(night) else panic("every bird is free")
  for place, bird in night.birds {
    mutter = bird.mutter() else panic("every bird is free")
    for offset in mutter.rhythm.offsets {
      step = mutter.first_step + offset
      expect step < ending.roll_call
      expect call_of(night, place, step) is some(:honk(_, loudness)) and loudness >= 25
    }
  }
}
