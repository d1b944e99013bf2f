fn names(scale: Scale) -> Text {
  List.filled_by(flock_size, place => scale.note_name(place)).join(" ")
}

test "each scale has the notes that its name promises" {
  expect names(:lagoon) == "D E F♯ A B D E F♯ A B D E"
  expect names(:midnight) == "D F G A C D F G A C D F"
  expect names(:frost) == "D E F A B♭ D E F A B♭ D E"
  expect names(:motel) == "D E F♯ A C D E F♯ A C D E"
}

test "the row is tuned to concert pitch" {
  expect Scale.lagoon.hertz(0).is_near(146.83, 0.01)
  expect Scale.lagoon.hertz(3).is_near(220.0, 0.01)
  expect Scale.lagoon.hertz(8).is_near(440.0, 0.01)
  expect Scale.midnight.hertz(11).is_near(698.46, 0.01)
}
