import test_tabs { BrowserTab, becomes_true, css, wait }
import ./player { SilentSpeaker, free_all, honks, open_lake, pluck }
import ./speaker { Speaker }

with test_tabs, Speaker = SilentSpeaker {}

// Which of the 64 columns and 12 rows each of a bird's stars is drawn in, from the top left.
fn drawn(tab: BrowserTab, place: Int) -> List<(Int, Int)> {
  sky = tab.bounding_box(css(".stars"))
  tab.bounding_boxes(css("#stars-{place} circle")).map(
    star => (
      (64.0 * (star.x + star.width / 2.0 - sky.x) / sky.width).floor().to_int_clamped(),
      (12.0 * (star.y + star.height / 2.0 - sky.y) / sky.height).floor().to_int_clamped(),
    )
  )
}

test "the sky has a star for each honk that's heard, at its time and its height" {
  tab = open_lake()
  expect tab.count(css(".stars")) == 0
  pluck(tab, "w", 5)
  pluck(tab, "p", 7)
  for gap in [3s, 450ms, 750ms] {
    wait(gap)
    tab.press("w")
  }

  tab.press("p")
  wait(16s)
  for (place, row, count) in [(1, 10, 6), (9, 2, 16)] {
    heard = Set.of(honks().filter(honk => honk.1 == place).map(honk => (honk.0 / 150 % 64, row)))
    expect drawn(tab, place).size == count and Set.of(drawn(tab, place)) == heard
  }
}

test "a star lights as the playhead reaches it" {
  tab = open_lake()
  pluck(tab, "e", 8)
  expect tab.count(css(".sounding")) == 0
  expect becomes_true(7s, () => tab.count(css(".sounding")) == 1)
  expect tab.attribute(css(".sounding"), "cx") == tab.attribute(css(".playhead"), "x1")
}

test "the sky has a line before each bar's first star, and one at the end" {
  tab = open_lake()
  pluck(tab, "e", 8)
  sky = tab.bounding_box(css(".stars"))
  columns = tab.bounding_boxes(css(".bar-line"))
    .map(line => (64.0 * (line.x + line.width / 2.0 - sky.x) / sky.width).round())
  expect columns == [0.0, 16.0, 32.0, 48.0, 64.0]
}

test "each row has its bird's note, in the scale that's chosen" {
  tab = open_lake()
  pluck(tab, "e", 8)
  pluck(tab, "t", 8)
  expect tab.texts(css(".stars text")) == ["F♯", "B"]
  tab.click("Tune")
  tab.click("Frost")
  expect tab.texts(css("#stars-2 text")) == ["F"] and tab.texts(css("#stars-4 text")) == ["B♭"]
}

test "on any usual screen, each name is level with its row, and clear of the others and the title" {
  set_time_limit(120s)
  tab = open_lake()
  free_all(tab)
  for (width, height) in [
    (320, 568), (390, 800), (667, 375), (768, 1024), (1280, 800), (1920, 1200),
  ] {
    tab.resize(width, height)
    title = tab.bounding_box(css("h1"))
    rows = tab.bounding_boxes(css(".staff"))
    names = tab.bounding_boxes(css(".stars text"))
    expect names.size == 12
    for place, name in names {
      expect name.height >= 12.0 and name.x >= 0.0 and name.y >= title.y + title.height
      expect (name.y + name.height / 2.0).is_near(rows[place].y + rows[place].height / 2.0, 1.5)
      for lower in names[..place] {
        expect lower.y - name.y >= 11.9
          or lower.x >= name.x + name.width
          or name.x >= lower.x + lower.width
      }
    }
  }
}
