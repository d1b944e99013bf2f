import test_tabs { BrowserTab, css, open_blank_tab }
import ./player { SilentSpeaker, bird, marks_lit, twangs }
import ./speaker { Speaker }

with test_tabs, Speaker = SilentSpeaker {}

fn open_touch_screen(width: Int, height: Int) -> BrowserTab {
  tab = open_blank_tab()
  tab.add_touch_screen()
  tab.resize(width, height)
  tab.visit("/")
  tab.set_frame_rate(2)
  tab
}

fn is_tune_open(tab: BrowserTab) -> Bool { tab.count(css(".choices")) == 1 }

fn tap_feet(tab: BrowserTab, place: Int) {
  box = tab.bounding_box(bird(place))
  tab.finger_down(bird(place), box.width / 2.0, box.height - 70.0)
  tab.finger_up()
}

test "the tap that closes Tune doesn't free the bird under it, and the next one does" {
  tab = open_touch_screen(390, 844)
  for _ in 0..4 { tab.tap(bird(3)) }
  tab.tap("Tune")
  tab.tap("Thin")
  tap_feet(tab, 3)
  expect not is_tune_open(tab) and twangs().size == 4 and marks_lit(tab)[3] == 1

  tap_feet(tab, 3)
  expect twangs()[4..].map(twang => (twang.0, twang.1)) == [(3, 0)] and marks_lit(tab)[3] == 0
}

test "keys and the mouse play while Tune is open" {
  tab = open_touch_screen(1280, 720)
  tab.tap("Tune")
  tab.press("q")
  expect is_tune_open(tab)
  tab.click(bird(1))
  expect marks_lit(tab) == [7, 7] + List.filled(10, 8)
}
