import ./helpers { free_bird, whole_night }

test "there's no performance until sunrise" {
  var night = Night()
  expect cues_of(night) is none
  free_bird(edit night, 4, 0)
  expect cues_of(night) is none
}

test "a performance has every twang at its time, and runs to the last word" {
  cues = cues_of(whole_night()) else panic("the sun has risen")
  twangs = cues.filter(cue => cue.sound is :twang(_, _, _))
  expect twangs == List.filled_by(96, i => Cue {
    time: 3000 * (i / 8) + 300 * (i % 8),
    sound: :twang(11 - i / 8, 7 - i % 8, 60),
  })

  expect cues.first_where(cue => cue.sound is :honk(11, _))?.time == 7200
  expect cues.last() == Cue { time: 56_400, sound: :honk(11, 70) }
  expect cues == cues.sorted_by(cue => cue.time)
}

test "an hour's break in the middle is left out" {
  var night = Night()
  for place in 0..12 {
    free_bird(edit night, place, 3000 * (11 - place) + (if place < 6 { 3_600_000 } else { 0 }))
  }

  // One cycle of the hour is kept, since what came before it was less than a bar's rest.
  cues = cues_of(night) else panic("the sun has risen")
  expect cues.last()?.time == 56_400 + 9600
}
