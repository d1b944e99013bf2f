import ../rules/thickness { Thickness }

fn are_apart(a: Area, b: Area) -> Bool {
  a.left + a.width <= b.left + 0.01
    or b.left + b.width <= a.left + 0.01
    or b.top + b.height <= a.top
}

test "on any usual screen, each bird has a finger's width to itself, below the shore" {
  (width, height) = each((320, 568), (390, 800), (667, 375), (768, 1024), (1280, 800), (3440, 1440))
  stage = Stage { width: F64(width), height: F64(height) }
  for place in 0..12 {
    reach = stage.reach(place)
    expect reach.width >= 44.0 and reach.height >= 44.0
    expect reach.left >= 0.0 and reach.left + reach.width <= stage.width
    expect reach.top >= stage.shore() and reach.top + reach.height <= stage.height
    expect 0.0 < stage.bank_spot(place).x < stage.width
    for lower in 0..place { expect are_apart(stage.reach(lower), reach) }
  }
}

type Side = Int where 320 <= it <= 4000

test "in any window, on any ice, a bird's marks are six pixels from its neighbours'" (
  width: Side,
  height: Side,
  thickness: Thickness,
) {
  stage = Stage { width: F64(width), height: F64(height) }
  grid = stage.mark_grid(thickness.plucks)
  across = 4.0 * F64(grid.columns) + grid.gap * F64(grid.columns - 1)
  expect stage.ice_spot(1).x - stage.ice_spot(0).x - across >= 5.99
  expect 3 <= grid.columns <= 8 and 1.0 <= grid.gap <= 3.0
}

test "where there's room, the marks are in one row, or in two of six on Thick" {
  (width, height) = each((320.0, 568.0), (390.0, 844.0), (667.0, 375.0), (1280.0, 720.0))
  stage = Stage { width, height }
  expect Thickness.all.map(thickness => stage.mark_grid(thickness.plucks).columns) == [5, 8, 6]
}
