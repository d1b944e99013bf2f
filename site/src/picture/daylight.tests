fn free(edit lake: Lake, place: Int) {
  for _ in 0..8 {
    _ = lake.grab(place, :pointer(1))
    _ = lake.release(:pointer(1))
  }
}

test "no amount of waiting brings the day, but the last bird does, and dusk takes it away" {
  var lake = Lake()
  expect (daylight_of(lake), drizzle_of(lake)) == (0.0, 1.0)

  for place in 0..11 { free(edit lake, place) }
  _ = lake.advance(600_000, :when_called)
  expect 0.0 < daylight_of(lake) < first_light and drizzle_of(lake) > 0.0

  free(edit lake, 11)
  _ = lake.advance(14_000, :when_called)
  expect (daylight_of(lake), drizzle_of(lake)) == (1.0, 0.0)

  lake.call_night()
  _ = lake.advance(4499, :when_called)
  expect daylight_of(lake) < 0.001 and drizzle_of(lake) > 0.999
}
