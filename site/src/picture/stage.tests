fn are_apart(a: Area, b: Area) -> Bool {
  a.left + a.width <= b.left + 0.01
    or b.left + b.width <= a.left + 0.01
    or b.top + b.height <= a.top
}

test "on any usual screen, each bird has a finger's width to itself, below the shore" {
  (width, height) = each((320, 568), (390, 800), (667, 375), (768, 1024), (1280, 800), (3440, 1440))
  stage = Stage { width: F64(width), height: F64(height) }
  for place in 0..12 {
    reach = stage.reach(place)
    expect reach.width >= 44.0 and reach.height >= 44.0
    expect reach.left >= 0.0 and reach.left + reach.width <= stage.width
    expect reach.top >= stage.shore() and reach.top + reach.height <= stage.height
    expect 0.0 < stage.bank_spot(place).x < stage.width
    for lower in 0..place { expect are_apart(stage.reach(lower), reach) }
  }
}
