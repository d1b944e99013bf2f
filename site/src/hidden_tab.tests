// A hidden tab is silent, and its night waits.
import test_tabs { css, wait }
import ./player {
  SilentSpeaker, caption, free_all, leads_ms, open_lake, pluck, small_window, synth_settings,
}
import ./speaker { Speaker }

with test_tabs, Speaker = SilentSpeaker {}

test "the page is silent while it's muted or hidden" {
  tab = open_lake()
  tab.click("Mute")
  expect synth_settings().1 == 0.0
  tab.click("Unmute")
  expect synth_settings().1 == 1.0
  tab.hide()
  expect synth_settings().1 == 0.0
  tab.show()
  expect synth_settings().1 == 1.0
}

test "the night waits while its tab is hidden, so that nobody misses the ending" {
  set_time_limit(120s)
  tab = open_lake(size: small_window)
  free_all(tab)
  tab.hide()
  wait(5m)
  tab.show()
  wait(1s)
  expect caption(tab) == "The last ankle is free. Stay for the ending."
}

test "a choice that comes from another tab doesn't move a hidden tab's night on" {
  tab = open_lake()
  pluck(tab, "q", 7)
  tab.hide()
  for (scale, tempo) in [("frost", 160), ("motel", 60), ("midnight", 140)] {
    wait(2s)
    tab.store(:local, "preferences", "\{\"scale\": \"{scale}\", \"tempo\": {tempo}}")
  }

  expect tab.texts(css("#bird-2 .note")) == ["G"] and leads_ms() == []
}

test "a tab that's hidden as the last ankle comes free still gets the sun's chord" {
  set_time_limit(120s)
  tab = open_lake(size: small_window, frame_rate: 10)
  free_all(tab)
  tab.hide()
  wait(5m)
  tab.show()
  wait(1s)
  expect leads_ms().size == 4 and leads_ms().filter(ms => ms <= 90) == []
}

test "whenever a tab is hidden, and for however long, all of the music is sent in time" {
  set_time_limit(120s)
  tab = open_lake(size: small_window, frame_rate: 10)
  free_all(tab)

  // It's hidden after each half second, from sunrise until after the last word.
  for i in 0..46 {
    wait(500ms)
    tab.hide()
    wait([100ms, 400ms, 2s, 5m][i % 4])
    tab.show()
  }

  expect caption(tab) == "Good morning." and leads_ms().size > 300
  expect leads_ms().count(ms => ms <= 90) == 0
}
