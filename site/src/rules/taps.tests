// What each tap chooses, or 0 if it chooses nothing.
fn chosen_by(times: [Int]) -> List<Int> {
  var taps = Taps()
  var chosen = List<Int>()
  for time in times { chosen.push(taps.tap(time) else 0) }
  chosen
}

test "from the fourth tap on, each chooses the tempo of the last four" {
  expect chosen_by([0, 480, 1010, 1500, 1900, 4000, 4300, 4600, 4900])
    == [0, 0, 0, 120, 127, 0, 0, 0, 160]
}

test "taps that are too slow or too quick choose the end of the range" {
  expect chosen_by([0, 1500, 3000, 4500]) == [0, 0, 0, 60]
  expect chosen_by([7, 7, 7, 7]) == [0, 0, 0, 160]
}

test "a gap of two seconds carries the count on, and a longer one starts it again" {
  expect chosen_by([0, 100, 200, 2200]) == [0, 0, 0, 82]
  expect chosen_by([0, 100, 200, 2201, 2701, 3201, 3701]) == [0, 0, 0, 0, 0, 0, 120]
}
