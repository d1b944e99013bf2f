import test_tabs { BrowserTab, css, role, wait }
import ./audio/ear { amplitude_at, between, cents_off, left_of, strongest_overtone }
import ./player {
  SilentSpeaker, free_all, honks, leads_ms, open_lake, pluck, scheduled, small_window, tune, twangs,
}
import ./speaker { Speaker }

with test_tabs, Speaker = SilentSpeaker {}

fn caption(tab: BrowserTab) -> Text { tab.texts(css(".caption")).join("") }

fn is_sun_up(tab: BrowserTab) -> Bool {
  sun = tab.color_at(css("#land"), 640.0, 235.0)
  sun.r > 240 and sun.g > 220
}

test "the caption follows the first birds out" {
  tab = open_lake()
  expect tab.is_visible("Bend a flamingo back, then let go.") and tab.count(role(:alert)) == 0
  expect caption(tab) == "12 ankles until sunrise."
  pluck(tab, "t", 6)
  expect caption(tab) == "Every pluck loosens the ice."
  pluck(tab, "t", 1)
  expect caption(tab) == "Hear that drip? That bird has one pluck left."
  pluck(tab, "t", 1)
  expect caption(tab) == "It mutters what you last played on it. 11 ankles until sunrise."
  expect not tab.is_visible("Bend a flamingo back, then let go.")
  pluck(tab, "y", 8)
  expect caption(tab) == "2 on the bank. 10 ankles until sunrise."
}

test "a bird honks back the rhythm that was last tapped on its key, every two bars" {
  tab = open_lake()
  pluck(tab, "u", 4)
  for gap in [4s, 460ms, 440ms, 310ms] {
    wait(gap)
    tab.press("u")
  }

  wait(10s)
  (first, _) = honks().first() else panic("the bird has reached the bank")
  expect first % 150 == 0
  expect honks() == [0, 450, 900, 1200, 4800, 5250, 5700, 6000].map(ms => (first + ms, 6))
}

test "a bird with one pluck left drips, and each drip is sent early with the lake's time" {
  tab = open_lake(size: small_window)
  pluck(tab, "t", 7)
  tab.set_frame_rate(10)
  wait(3600ms)

  expect scheduled().all(cue => cue.sound == :drip(4))
  expect leads_ms().size == 3 and leads_ms().all(ms => 90 < ms <= 250)
}

test "the night waits while its tab is hidden, so that nobody misses the ending" {
  set_time_limit(120s)
  tab = open_lake(size: small_window)
  free_all(tab)
  tab.hide()
  wait(5m)
  tab.show()
  wait(1s)
  expect caption(tab) == "The last ankle is free. Stay for the ending."
}

test "a choice that comes from another tab doesn't move a hidden tab's night on" {
  tab = open_lake()
  pluck(tab, "q", 7)
  tab.hide()
  for (scale, tempo) in [("frost", 160), ("motel", 60), ("midnight", 140)] {
    wait(2s)
    tab.store(:local, "preferences", "\{\"scale\": \"{scale}\", \"tempo\": {tempo}}")
  }

  expect tab.texts(css("#bird-2 .note")) == ["G"] and leads_ms() == []
}

test "a tab that's hidden as the last ankle comes free still gets the sun's chord" {
  set_time_limit(120s)
  tab = open_lake(size: small_window, frame_rate: 10)
  free_all(tab)
  tab.hide()
  wait(5m)
  tab.show()
  wait(1s)
  expect leads_ms().size == 4 and leads_ms().filter(ms => ms <= 90) == []
}

test "whenever a tab is hidden, and for however long, all of the music is sent in time" {
  set_time_limit(120s)
  tab = open_lake(size: small_window, frame_rate: 10)
  free_all(tab)

  // It's hidden after each half second, from sunrise until after the last word.
  for i in 0..46 {
    wait(500ms)
    tab.hide()
    wait([100ms, 400ms, 2s, 5m][i % 4])
    tab.show()
  }

  expect caption(tab) == "Good morning." and leads_ms().size > 300
  expect leads_ms().count(ms => ms <= 90) == 0
}

test "a whole night ends in sunrise and silence, can be saved, and gives way to another" {
  set_time_limit(240s)
  tab = open_lake()
  free_all(tab, but: "y")
  pluck(tab, "y", 7)
  wait(15s)
  expect caption(tab) == "11 on the bank. 1 ankle until sunrise." and not is_sun_up(tab)

  tab.press("y")
  wait(14s)
  expect caption(tab) == "The last ankle is free. Stay for the ending." and is_sun_up(tab)
  expect not tab.is_visible("That was your piece.")

  wait(11s)
  heard = honks().size
  wait(10s)
  expect tab.is_visible("That was your piece.") and honks().size == heard

  tab.double_click("Save it as a WAV")
  tab.click("Bring back the night")
  tab.press("q")
  expect caption(tab) == "Night is coming back. So are they."
  wait(5s)
  expect caption(tab) == "12 ankles until sunrise." and not is_sun_up(tab)
  tab.press("q")
  expect twangs().size == 97 and tab.count(css(".frozen")) == 95

  // With its rest cut short the piece lasts about 32 seconds, and each is 192,000 bytes.
  [file] = tab.downloads() else panic("there should be one download")
  expect file.name == "flamingos-until-sunrise.wav" and file.body.starts_with("RIFF")
  expect 28 <= file.body.size / 192_000 <= 36
}

test "a piece is saved in the scale and the voices that were chosen before it began" {
  set_time_limit(240s)
  tab = open_lake(size: small_window)
  tune(tab, ["Midnight", "Neon tube", "Bassoon"])

  // The third bird starts alone, and has the last word. It's F♯ in Lagoon, and G in Midnight.
  tab.press("e")
  wait(1s)
  pluck(tab, "e", 7)
  wait(1s)
  free_all(tab, but: "e")
  wait(20s)
  tab.click("Save it as a WAV")
  wait(1s)

  [file] = tab.downloads() else panic("there should be one download")
  left = left_of(file.body)
  twang = between(left, 300, 800)
  expect cents_off(twang, 196.0).abs() <= 2

  // Of the twangs, only the neon tube has no octave in it.
  expect amplitude_at(twang, 392.0) < 0.05 * amplitude_at(twang, 196.0)

  last_word_ms = left.size / 48 - 3000
  honk = between(left, last_word_ms, last_word_ms + 120)
  expect cents_off(honk, 196.0).abs() <= 2 and strongest_overtone(honk, 196.0) == 2
}

test "on Thin the 60th pluck frees the last ankle, and on Thick the 144th" {
  set_time_limit(120s)
  (ice, plucks) = each(("Thin", 5), ("Thick", 12))
  tab = open_lake(size: small_window)
  tune(tab, [ice])
  free_all(tab, but: "y", plucks: plucks)
  pluck(tab, "y", plucks - 1)
  expect caption(tab) == "11 on the bank. 1 ankle until sunrise."
  tab.press("y")
  expect caption(tab) == "The last ankle is free. Stay for the ending."
  expect twangs().size == 12 * plucks
}
