import test_tabs { BrowserTab, becomes_true, css, wait }
import ./player { SilentSpeaker, honks, open_lake, pluck }
import ./speaker { Speaker }

with test_tabs, Speaker = SilentSpeaker {}

// Which of the 64 columns and 12 rows each of a bird's stars is drawn in, from the top left.
fn drawn(tab: BrowserTab, place: Int) -> List<(Int, Int)> {
  sky = tab.bounding_box(css(".stars"))
  tab.bounding_boxes(css("#stars-{place} circle")).map(
    star => (
      (64.0 * (star.x + star.width / 2.0 - sky.x) / sky.width).floor().to_int_clamped(),
      (12.0 * (star.y + star.height / 2.0 - sky.y) / sky.height).floor().to_int_clamped(),
    )
  )
}

test "the sky has a star for each honk that's heard, at its time and its height" {
  tab = open_lake()
  expect tab.count(css(".stars")) == 0
  pluck(tab, "w", 5)
  pluck(tab, "p", 7)
  for gap in [3s, 450ms, 750ms] {
    wait(gap)
    tab.press("w")
  }

  tab.press("p")
  wait(16s)
  for (place, row, count) in [(1, 10, 6), (9, 2, 16)] {
    heard = Set.of(honks().filter(honk => honk.1 == place).map(honk => (honk.0 / 150 % 64, row)))
    expect drawn(tab, place).size == count and Set.of(drawn(tab, place)) == heard
  }
}

test "a star lights as the playhead reaches it" {
  tab = open_lake()
  pluck(tab, "e", 8)
  expect tab.count(css(".sounding")) == 0
  expect becomes_true(7s, () => tab.count(css(".sounding")) == 1)
  expect tab.attribute(css(".sounding"), "cx") == tab.attribute(css(".playhead"), "x1")
}
