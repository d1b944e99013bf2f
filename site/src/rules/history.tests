test "a choice counts at once, and reaches the accompaniment that's over 250 ms later" {
  var history = History(1)
  history.choose(2, 1000)
  expect [999, 1000].map(time => history.chosen_by(time)) == [1, 2]
  expect [1250, 1251].map(time => history.heard_at(time)) == [1, 2]
}

test "of the choices in one instant, the last is the one that counts" {
  var history = History(1)
  expect history.latest() == 1
  for choice in [2, 3] { history.choose(choice, 1000) }
  expect history.latest() == 3 and history.chosen_by(1000) == 3
}
