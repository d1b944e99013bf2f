import ./helpers { free_bird, timed_pluck, whole_night }
import ./pulse { length_of_usual_ms }

test "the sun waits for the last pluck of the last bird" {
  var night = Night()
  for place in 1..12 { free_bird(edit night, place, 0) }
  for _ in 0..7 { night.pluck(0, timed_pluck(5000, strength: 100)) }
  expect night.free_count() == 11 and night.sunrise() is none

  night.pluck(0, timed_pluck(9000, strength: 1))
  expect night.sunrise() == length_of_usual_ms(9000)
}

test "departures are in the order of leaving, and a tie goes to the lower bird" {
  expect Night().departures() == []
  expect whole_night().departures() == [11, 10, 9, 8, 7, 6, 5, 4, 3, 2, 1, 0]

  var night = Night()
  free_bird(edit night, 7, 0)
  free_bird(edit night, 2, 0)
  expect night.departures() == [2, 7]
}
