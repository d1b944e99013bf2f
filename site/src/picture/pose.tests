const spot = Spot { x: 500.0, y: 600.0, size: 200.0 }

test "a bird that's bent back keeps its foot and its length" {
  expect Pose { spot }.locate(0.0, 1.0) == Point(500.0, 400.0)

  bent = Pose { spot, bend: -1.0 }
  head = bent.locate(0.0, 1.0)
  expect bent.locate(0.0, 0.0) == Point(500.0, 600.0)
  expect head.x < 430.0 and (head.x - 500.0).hypot(head.y - 600.0).is_near(200.0, 0.001)
}
