import test_tabs { BrowserTab, css, wait }
import ./player { bird, open_lake, pluck }

with test_tabs

fn is_pink(tab: BrowserTab, x: F64, y: F64) -> Bool {
  color = tab.color_at(css("#birds"), x, y)
  color.a > 200 and color.r > color.g + 30
}

// Whether there's a bird's body in the middle of the button for this place.
fn is_standing(tab: BrowserTab, place: Int) -> Bool {
  button = tab.bounding_box(bird(place))
  is_pink(tab, button.x + button.width / 2.0, button.y + 0.34 * button.height)
}

test "each bird is painted under its own button, on a laptop and on a phone" {
  tab = open_lake()
  for (width, height) in [(1280, 800), (390, 780), (780, 360)] {
    tab.resize(width, height)
    wait(1s)
    for place in 0..12 { expect is_standing(tab, place) }
    expect not tab.overflows_horizontally(css("header"))
  }
}

test "a bird that's freed is painted on the bank, and no longer on the ice" {
  tab = open_lake()
  expect not is_pink(tab, 199.0, 305.0)
  pluck(tab, "q", 8)
  wait(4s)
  expect is_pink(tab, 199.0, 305.0) and not is_standing(tab, 0) and is_standing(tab, 1)
}
