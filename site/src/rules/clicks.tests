const finger = Press { stamp: 7.5, is_mouse: false, is_first_finger: true }

test "a click doesn't play the bird that a pointer let go under 500 ms ago, but plays any other" {
  var clicks = Clicks()
  clicks.note_let_go(3, 1000)
  expect not clicks.should_play(3, 1499) and clicks.should_play(3, 1500)
  expect clicks.should_play(4, 1000)
}

test "a click plays no bird for 500 ms after a touch that closed Tune lifts, or until a new press" {
  place = each(0..12)
  var clicks = Clicks()
  clicks.note_press(finger, true)
  expect clicks.should_play(place, 900)
  clicks.note_lift(1000)
  expect not clicks.should_play(place, 1499) and clicks.should_play(place, 1500)

  clicks.note_press(Press { ..finger, stamp: 9.0 }, false)
  clicks.note_lift(1100)
  expect clicks.should_play(place, 1100)
}

test "a second finger closes Tune just if it landed with the first, and the mouse never does" {
  (press, is_tune_open, is_closing) = each(
    (Press { ..finger, is_first_finger: false }, false, true),
    (Press { ..finger, is_first_finger: false, stamp: 9.0 }, false, false),
    (finger, false, false),
    (Press { ..finger, is_mouse: true }, true, false),
  )

  var clicks = Clicks()
  clicks.note_press(finger, true)
  clicks.note_press(press, is_tune_open)
  expect clicks.is_closing_tune() == is_closing
}
