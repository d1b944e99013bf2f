const laptop = Stage { width: 1280.0, height: 800.0 }

fn pass(edit lake: Lake, ms: Size) { _ = lake.advance(ms, :when_called) }

// Bird 2 is plucked on eight eighth notes, and so is free at 2.4 s.
fn after_one_leaves() -> Lake {
  var lake = Lake()
  for _ in 0..8 {
    _ = lake.grab(2, :pointer(1))
    pass(edit lake, 300)
    _ = lake.release(:pointer(1))
  }

  lake
}

test "a bird swings from the side that it was pulled to, and comes to rest" {
  side = each(-1.0, 1.0)
  var lake = Lake()
  _ = lake.grab(4, :pointer(1))
  lake.pull(:pointer(1), side)
  expect pose_of(lake, 4, laptop).bend == side and pose_of(lake, 5, laptop).bend == 0.0

  _ = lake.release(:pointer(1))
  expect pose_of(lake, 4, laptop).bend.is_near(side, 0.001)
  pass(edit lake, 70)
  expect pose_of(lake, 4, laptop).bend * side < -0.5
  pass(edit lake, 5000)
  expect pose_of(lake, 4, laptop).bend.abs() < 0.001
}

test "a free bird walks to the bank, and its beak opens just when it honks" {
  var lake = after_one_leaves()
  expect pose_of(lake, 2, laptop).spot == laptop.ice_spot(2)
  pass(edit lake, 3000)
  expect pose_of(lake, 2, laptop).spot == laptop.bank_spot(2)

  var open = List<Int>()
  for step in 36..80 {
    if pose_of(lake, 2, laptop).beak > 0.0 { open.push(step) }
    pass(edit lake, 150)
  }

  expect open == [50, 52, 54, 56, 58, 60, 62, 64]
}

test "a bird that's called back turns where it is, and is home when the ice closes" {
  var lake = after_one_leaves()
  pass(edit lake, each(100, 1500, 9000))
  turned_at = pose_of(lake, 2, laptop).spot
  lake.call_night()
  var ahead = copy lake
  closing = ahead.advance(4500, :when_called)[2]
  expect pose_of(lake, 2, laptop).spot == turned_at

  pass(edit lake, closing.time - lake.now)
  expect pose_of(lake, 2, laptop).spot == laptop.ice_spot(2)
}
