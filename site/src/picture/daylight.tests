import ../rules/helpers { pass, pluck }

test "no amount of waiting brings the day, but the last bird does, and dusk takes it away" {
  var lake = Lake()
  expect (daylight_of(lake), drizzle_of(lake)) == (0.0, 1.0)

  for place in 0..11 { pluck(edit lake, place, times: 8) }
  pass(edit lake, 600_000)
  expect 0.0 < daylight_of(lake) < first_light and drizzle_of(lake) > 0.0

  pluck(edit lake, 11, times: 8)
  pass(edit lake, 14_000)
  expect (daylight_of(lake), drizzle_of(lake)) == (1.0, 0.0)

  lake.call_night()
  pass(edit lake, 4499)
  expect daylight_of(lake) < 0.001 and drizzle_of(lake) > 0.999
}
