import test_tabs { BrowserTab, css, wait }
import ./player { SilentSpeaker, bird, marks_lit, open_lake, pluck, twangs }
import ./speaker { Speaker }

with test_tabs, Speaker = SilentSpeaker {}

fn is_tune_open(tab: BrowserTab) -> Bool { tab.count(css(".choices")) == 1 }

fn tap_feet(tab: BrowserTab, place: Int) {
  box = tab.bounding_box(bird(place))
  tab.finger_down(bird(place), box.width / 2.0, box.height - 70.0)
  tab.finger_up()
}

test "the tap that closes Tune doesn't free the bird under it, and the next one does" {
  tab = open_lake(size: (390, 844), has_touch: true)
  for _ in 0..4 { tab.tap(bird(3)) }
  tab.tap("Tune")
  tab.tap("Thin")
  tap_feet(tab, 3)
  expect not is_tune_open(tab) and twangs().size == 4 and marks_lit(tab)[3] == 1

  tap_feet(tab, 3)
  expect twangs()[4..].map(twang => (twang.0, twang.1)) == [(3, 0)] and marks_lit(tab)[3] == 0
}

// Every sound that a hand has made, including creaks and splashes.
fn sounds_played() -> Int {
  Speaker.send.calls.count(call => call.args.request is :play(_))
}

type Gesture = tap | hold | slide | canceled

test "wherever and however a touch begins outside Tune, it only closes it" {
  set_time_limit(240s)
  (width, height) = each((390, 844), (667, 375))
  tab = open_lake(size: (width, height), has_touch: true)
  pluck(tab, "q", 8)
  pluck(tab, "w", 7)
  (sounds, marks) = (sounds_played(), marks_lit(tab))

  // These are on a hole, a loose bird, a frozen one, the sky and the title.
  var spots = List.filled_by(3, place => {
    box = tab.bounding_box(bird(place))
    (box.x + box.width / 2.0, box.y + box.height - 20.0)
  })

  spots.extend([(10.0, 100.0), (60.0, 25.0)])
  for (x, y) in spots {
    for gesture in Gesture.all {
      tab.tap("Tune")
      expect is_tune_open(tab)
      tab.finger_down(css("main"), x, y)
      if gesture == :hold { wait(1s) }
      if gesture == :slide { tab.finger_move(css("main"), x + 70.0, y - 10.0) }
      expect not is_tune_open(tab) and tab.count(css(".held")) == 0
      if gesture == :canceled { tab.cancel_touch() } else { tab.finger_up() }
      expect sounds_played() == sounds and marks_lit(tab) == marks
    }
  }
}

test "while the touch that closed Tune is down, fingers, the mouse and a screen reader all play" {
  tab = open_lake(size: (1280, 720), has_touch: true)
  tab.tap("Tune")
  tab.finger_down(bird(0), 50.0, 50.0, finger: 2)
  tab.fire_event(bird(3), "click")
  wait(100ms)
  tap_feet(tab, 0)
  tab.click(bird(1))
  tab.finger_up(finger: 2)
  expect twangs().map(twang => twang.0) == [3, 0, 1]
}

test "a screen reader plays again soon after a touch has closed Tune" {
  tab = open_lake(size: (1280, 720), has_touch: true)
  tab.tap("Tune")
  tab.tap(bird(0))
  wait(1s)
  tab.fire_event(bird(3), "click")
  expect twangs().map(twang => twang.0) == [3]
}

test "a bare click plays nothing for 500 ms after the finger that closed Tune lifts" {
  set_time_limit(120s)
  tab = open_lake(size: (390, 844), frame_rate: 1000, has_touch: true)
  tab.tap("Tune")
  tab.finger_down(css("main"), 10.0, 100.0)
  tab.finger_up()
  wait(499ms)
  tab.fire_event(bird(1), "click")
  expect not is_tune_open(tab) and sounds_played() == 0 and marks_lit(tab)[1] == 8

  wait(1ms)
  tab.fire_event(bird(1), "click")
  expect marks_lit(tab)[1] == 7
}

test "the touch that closes Tune still works Mute, which a reload forgets" {
  tab = open_lake(size: (390, 844), has_touch: true)
  tab.tap("Tune")
  expect is_tune_open(tab)
  tab.tap("Mute")
  expect not is_tune_open(tab) and tab.is_visible("Unmute") and not tab.is_visible("Mute")
  tab.reload()
  expect tab.is_visible("Mute") and not tab.is_visible("Unmute")
}

test "a finger that was holding a bird before Tune opened still plays it" {
  tab = open_lake(size: (1280, 720), has_touch: true)
  tab.finger_down(bird(0), 50.0, 50.0)
  tab.click("Tune")
  expect is_tune_open(tab)
  tab.finger_up()
  expect twangs().size == 1
}

test "keys and the mouse play while Tune is open" {
  tab = open_lake(size: (1280, 720), has_touch: true)
  tab.tap("Tune")
  tab.press("q")
  expect is_tune_open(tab)
  tab.click(bird(1))
  expect marks_lit(tab) == [7, 7] + List.filled(10, 8)
}

test "a finger that slides on the lake doesn't stop another from playing" {
  (width, height) = each((390, 844), (1024, 768))
  tab = open_lake(size: (width, height), has_touch: true)
  last = tab.bounding_box(bird(11))
  (x, y) = (last.x + last.width / 2.0, last.y - 25.0)
  tab.finger_down(css("main"), x, y, finger: 2)
  for moved in [10.0, 20.0] { tab.finger_move(css("main"), x - moved, y, finger: 2) }
  for _ in 0..3 { tap_feet(tab, 0) }
  expect twangs().size == 3 and marks_lit(tab)[0] == 5
  wait(1s)
  tab.finger_up(finger: 2)
  expect twangs().size == 3
}

// With the last bird on the bank, the first is held before the stray finger lands, and the second
// is taken after it has.
test "a finger anywhere but on a bird, still or sliding any way, leaves the others playing" {
  set_time_limit(240s)
  (width, height, across, down) = each(
    (390, 844, 0.0, 0.0),
    (390, 844, 20.0, 0.0),
    (390, 844, 150.0, 5.0),
    (1024, 768, 0.0, -20.0),
  )

  tab = open_lake(size: (width, height), has_touch: true)
  pluck(tab, "]", 8)

  // These are the sky, the bank, the lake's edge and the window's foot, and then all of the words.
  var spots = [(0.5, 0.2), (0.5, 0.36), (0.01, 0.7), (0.1, 0.99)].map(
    ((x, y)) => (x * F64(width), y * F64(height))
  )
  for words in ["h1", ".stars text", ".caption"] {
    box = tab.bounding_box(css(words))
    spots.push((box.x + box.width / 2.0, box.y + box.height / 2.0))
  }

  for i, (x, y) in spots {
    tab.finger_down(bird(0), 30.0, 50.0, finger: 3)
    tab.finger_down(css("main"), x, y, finger: 2)
    tab.finger_move(css("main"), x + across, y + down, finger: 2)
    tap_feet(tab, 1)
    tab.finger_up(finger: 3)
    tab.finger_up(finger: 2)
    expect marks_lit(tab) == [7 - i, 7 - i] + List.filled(9, 8) + [0]

    // The stray finger may also be the first to land.
    tab.finger_down(css("main"), x, y, finger: 2)
    tab.finger_move(css("main"), x + across, y + down, finger: 2)
    tab.finger_down(bird(2), 30.0, 50.0)
    expect tab.count(css("#bird-2.held")) == 1
    tab.cancel_touch()
  }
}

test "a finger still scrolls Tune, where it doesn't fit" {
  tab = open_lake(size: (667, 375), has_touch: true)
  tab.tap("Tune")
  wait(1s)
  top = tab.bounding_box("Tap").y
  tab.finger_down(css(".choices"), 8.0, 250.0)
  tab.finger_move(css(".choices"), 8.0, 50.0)
  tab.finger_up()
  wait(1s)
  expect tab.bounding_box("Tap").y < top - 100.0
}
