import test_tabs { BoundingBox, BrowserTab, css, wait }
import ./player { SilentSpeaker, bird, marks_lit, open_lake, pluck, small_window, twangs }
import ./speaker { Speaker }

with test_tabs, Speaker = SilentSpeaker {}

test "a key plays nothing while it's held, and one note as it's let go" {
  tab = open_lake()
  tab.key_down("e")
  wait(1s)
  tab.key_repeat("e")
  expect twangs() == [] and tab.count(css("#bird-2.held")) == 1

  tab.key_up("e")
  expect twangs() == [(2, 7, 100)] and tab.count(css(".held")) == 0
}

test "a key that's held for 350 ms plays at three quarters strength, whenever it's pressed" {
  tab = open_lake()
  for _ in 0..4 {
    wait(130ms)
    tab.key_down("e")
    wait(350ms)
    tab.key_up("e")
  }

  expect twangs().map(twang => twang.2) == [75, 75, 75, 75]
}

test "each bird is played by the key that's written under it" {
  tab = open_lake()
  expect tab.texts(css(".bird .note")).join(" ") == "D E F♯ A B D E F♯ A B D E"
  for label in tab.texts(css(".bird kbd")) { tab.press(label.lower_ascii()) }
  expect twangs().map(twang => twang.0) == [0, 1, 2, 3, 4, 5, 6, 7, 8, 9, 10, 11]
}

test "a bird shows how much ice it has left, and gives no note once it's gone" {
  tab = open_lake()
  expect tab.name_of(bird(3)) == "Flamingo 4, A, glassy, 8 plucks left"
  pluck(tab, "r", 3)
  expect tab.name_of(bird(3)) == "Flamingo 4, A, rubbery, 5 plucks left"
  expect tab.count(css("#bird-3 .lit")) == 5 and tab.count(css(".lit")) == 93
  pluck(tab, "r", 4)
  expect tab.name_of(css(".loose")) == "Flamingo 4, A, one pluck left"
  pluck(tab, "r", 3)
  expect tab.name_of(bird(3)) == "Flamingo 4, A, on the bank"
  expect twangs().map(twang => twang.1) == [7, 6, 5, 4, 3, 2, 1, 0]
}

test "a pull is harder than a press, and keeps its bird as it crosses the others" {
  tab = open_lake()
  for (x, y) in [(50.0, 50.0), (-200.0, 50.0), (50.0, 250.0)] {
    tab.point_at(bird(5), 50.0, 50.0)
    tab.pointer_down()
    tab.point_at(bird(5), x, y)
    wait(1s)
    tab.pointer_up()
  }

  expect twangs() == [(5, 7, 30), (5, 6, 100), (5, 5, 100)]
}

test "a bird that's pulled 600 pixels to the right plays only as it's let go" {
  tab = open_lake()
  tab.point_at(bird(0), 50.0, 50.0)
  tab.pointer_down()
  tab.point_at(bird(0), 650.0, 50.0)
  expect twangs() == [] and tab.count(css("#bird-0 .lit")) == 8

  tab.pointer_up()
  expect twangs() == [(0, 7, 100)] and tab.count(css("#bird-0 .lit")) == 7
}

test "wherever it's pulled in a minute, a bird stays in the hand until it's let go" {
  set_time_limit(240s)
  (by_mouse, by_finger) = each((0, 11), (11, 0))
  tab = open_lake(size: (1920, 1200), frame_rate: 1)
  tab.key_down("y")
  tab.point_at(bird(by_mouse), 50.0, 50.0)
  tab.pointer_down()
  tab.finger_down(bird(by_finger), 50.0, 50.0)
  for x in [1.0, 400.0, 960.0, 1500.0, 1919.0] {
    for y in [1.0, 700.0, 1199.0] {
      tab.point_at(css("main"), x, y)
      tab.finger_move(css("main"), x, y)
      tab.key_repeat("y")
      wait(4s)
      expect twangs() == [] and tab.count(css(".held")) == 3
    }
  }

  tab.pointer_up()
  tab.finger_up()
  tab.key_up("y")
  expect twangs().map(twang => (twang.0, twang.1)) == [(by_mouse, 7), (by_finger, 7), (5, 7)]
}

test "keys and fingers make a chord, and two hands on one bird pluck it once" {
  tab = open_lake()
  tab.key_down("q")
  tab.finger_down(bird(0), 50.0, 50.0)
  tab.finger_down(bird(4), 50.0, 50.0, finger: 2)
  tab.finger_down(bird(7), 50.0, 50.0, finger: 3)
  expect tab.count(css(".held")) == 3

  for finger in [3, 1, 2] { tab.finger_up(finger: finger) }
  tab.key_up("q")
  expect twangs().map(twang => (twang.0, twang.1)) == [(7, 7), (4, 7), (0, 7)]
}

test "a click, a tap, Space, Enter and a screen reader each pluck just once" {
  tab = open_lake()
  tab.click(bird(1))
  tab.tap(bird(2))
  tab.press_in(bird(3), "space")
  tab.press_in(bird(4), "enter")
  tab.fire_event(bird(5), "click")
  expect twangs().map(twang => twang.0) == [1, 2, 3, 4, 5]
}

test "for 500 ms after the mouse lets a bird go, a bare click plays any bird but that one" {
  set_time_limit(120s)

  // A click is timed by the last frame, so there's one in every millisecond.
  tab = open_lake(size: small_window, frame_rate: 1000)
  tab.click(bird(0))
  wait(499ms)
  for place in [0, 1] { tab.fire_event(bird(place), "click") }
  expect marks_lit(tab)[..2] == [7, 7]

  wait(1ms)
  tab.fire_event(bird(0), "click")
  expect marks_lit(tab)[..2] == [6, 7]
}

test "an interrupted gesture, a shortcut and a right click play nothing and thaw nothing" {
  tab = open_lake()
  tab.finger_down(bird(0), 50.0, 50.0)
  tab.cancel_touch()
  expect tab.count(css(".held")) == 0

  tab.key_down("w")
  tab.hide()
  tab.show()
  tab.key_up("w")
  tab.key_down("e")
  tab.press("meta+k")
  tab.key_up("e")
  tab.press("ctrl+y")
  tab.right_click(bird(6))
  expect twangs() == [] and tab.count(css(".lit")) == 96 and tab.count(css(".held")) == 0
}

test "a key that's held over an empty hole splashes once, however often it repeats" {
  tab = open_lake()
  pluck(tab, "q", 8)
  tab.key_down("q")
  for _ in 0..3 { tab.key_repeat("q") }
  tab.key_up("q")
  expect Speaker.send.calls.count(call => call.args.request is :play(:splash(0))) == 1
}

test "Ctrl+Space, which changes the keyboard's language, doesn't pluck the bird with the focus" {
  tab = open_lake()
  tab.press_in(bird(1), "ctrl+space")
  expect twangs() == [] and tab.count(css(".lit")) == 96
}

test "any key that plays a bird does so with Shift, and never as part of a shortcut" {
  set_time_limit(120s)
  (modifier, plays) = each(("shift", 1), ("ctrl", 0), ("alt", 0), ("meta", 0), ("ctrl+shift", 0))
  tab = open_lake(size: small_window)
  for i, key in "space enter q w e r t y u i o p [ ]".words().list() {
    tab.press_in(bird(i % 12), "{modifier}+{key}")
    expect twangs().size == plays * (i + 1) and tab.count(css(".held")) == 0
  }

  expect tab.count(css(".lit")) == 96 - 14 * plays
}

test "on Thick, a bird's twelve marks are apart, and well clear of its neighbours', on any screen" {
  set_time_limit(120s)
  tab = open_lake(choices: `{"thickness": "thick"}`)
  for (width, height) in [
    (320, 480), (320, 568), (390, 844), (568, 320), (1024, 768), (1280, 720),
  ] {
    tab.resize(width, height)
    buttons = tab.bounding_boxes(css(".bird"))
    marks = tab.bounding_boxes(css(".bird i"))
    expect marks.size == 144
    for i, mark in marks {
      button = buttons[i / 12]
      expect mark.width >= 4.0 and mark.height >= 4.0
      expect button.x + 4.0 <= mark.x and mark.x + mark.width <= button.x + button.width - 4.0
      expect button.y <= mark.y and mark.y + mark.height <= button.y + button.height
      for earlier in marks[i - i % 12..i] {
        expect mark.x - earlier.x - earlier.width >= 1.9
          or mark.y - earlier.y - earlier.height >= 1.9
      }
    }
  }
}

// How far apart two boxes are, across or down. It's negative if they overlap.
fn gap_between(a: BoundingBox, b: BoundingBox) -> F64 {
  across = max(a.x - b.x - b.width, b.x - a.x - a.width)
  max(across, max(a.y - b.y - b.height, b.y - a.y - a.height))
}

// Each bird has `count` marks that can be told apart, in the window and under that bird. They're
// clear of its neighbours' marks, and of all the words.
fn expect_countable(tab: BrowserTab, count: Int) {
  buttons = tab.bounding_boxes(css(".bird"))
  words = tab.bounding_boxes(css(".name, .caption"))
  marks = tab.bounding_boxes(css(".bird i"))
  expect marks.size == 12 * count
  for i, mark in marks {
    button = buttons[i / count]
    expect mark.width >= 4.0 and mark.height >= 4.0
    expect button.x <= mark.x and mark.x + mark.width <= button.x + button.width
    expect button.y <= mark.y and mark.y + mark.height <= button.y + button.height
    expect words.all(word => gap_between(mark, word) >= 0.0)
    for j, earlier in marks[..i] {
      expect gap_between(mark, earlier) >= if j / count == i / count { 0.99 } else { 4.0 }
    }
  }
}

test "in a small, squarish window, a bird's marks can be counted on any ice" {
  set_time_limit(120s)
  (ice, count) = each(("thin", 5), ("usual", 8), ("thick", 12))
  tab = open_lake(choices: "\{\"thickness\": \"{ice}\"}")
  for (width, height) in [(320, 320), (320, 350), (360, 380), (412, 420), (480, 320), (500, 500)] {
    tab.resize(width, height)
    expect_countable(tab, count)
  }
}

test "at 360 by 380, the marks are in rows of three and two, two rows of four, or three of four" {
  (ice, rows) = each(("thin", "3 2"), ("usual", "4 4"), ("thick", "4 4 4"))
  tab = open_lake(size: (360, 380), choices: "\{\"thickness\": \"{ice}\"}")
  for place in 0..12 {
    tops = tab.bounding_boxes(css("#bird-{place} i")).map(mark => mark.y.to_int_clamped())
    var counts = Map<Int, Int>()
    for top in tops { counts.get_or_insert(top, 0) += 1 }
    expect counts.values().map(count => "{count}").join(" ") == rows
  }
}

test "in any window from 320 by 320, the marks can be counted, even under the longest caption" {
  set_time_limit(240s)
  (ice, count) = each(("thin", 5), ("usual", 8), ("thick", 12))
  tab = open_lake(choices: "\{\"thickness\": \"{ice}\"}")
  pluck(tab, "q", count)
  expect tab.has_text(css(".caption"), "It mutters what you last played on it.")

  // The birds are in two rows in a window that's upright, and close together in one that's short.
  for width in [320, 341, 400, 470, 560, 700, 1300] {
    for height in [320, 356, 470, 800] {
      tab.resize(width, height)
      expect_countable(tab, count)
    }
  }
}
