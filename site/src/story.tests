import test_tabs { BrowserTab, css, role, wait }
import ./player {
  SilentSpeaker, caption, free_all, honks, open_lake, pluck, small_window, tune, twangs,
}
import ./speaker { Speaker }

with test_tabs, Speaker = SilentSpeaker {}

fn is_sun_up(tab: BrowserTab) -> Bool {
  sun = tab.color_at(css("#land"), 640.0, 235.0)
  sun.r > 240 and sun.g > 220
}

test "the caption follows the first birds out" {
  tab = open_lake()
  expect tab.is_visible("Bend a flamingo back, then let go.") and tab.count(role(:alert)) == 0
  expect caption(tab) == "12 ankles until sunrise."
  pluck(tab, "t", 6)
  expect caption(tab) == "Every pluck loosens the ice."
  pluck(tab, "t", 1)
  expect caption(tab) == "Hear that drip? That bird has one pluck left."
  pluck(tab, "t", 1)
  expect caption(tab) == "It mutters what you last played on it. 11 ankles until sunrise."
  expect not tab.is_visible("Bend a flamingo back, then let go.")
  pluck(tab, "y", 8)
  expect caption(tab) == "2 on the bank. 10 ankles until sunrise."
}

test "a bird honks back the rhythm that was last tapped on its key, every two bars" {
  tab = open_lake()
  pluck(tab, "u", 4)
  for gap in [4s, 460ms, 440ms, 310ms] {
    wait(gap)
    tab.press("u")
  }

  wait(10s)
  (first, _) = honks().first() else panic("the bird has reached the bank")
  expect first % 150 == 0
  expect honks() == [0, 450, 900, 1200, 4800, 5250, 5700, 6000].map(ms => (first + ms, 6))
}

test "a whole night ends in sunrise and silence, can be saved, and gives way to another" {
  set_time_limit(240s)
  tab = open_lake()
  free_all(tab, but: "y")
  pluck(tab, "y", 7)
  wait(15s)
  expect caption(tab) == "11 on the bank. 1 ankle until sunrise." and not is_sun_up(tab)

  tab.press("y")
  wait(14s)
  expect caption(tab) == "The last ankle is free. Stay for the ending." and is_sun_up(tab)
  expect not tab.is_visible("That was your piece.")

  wait(11s)
  heard = honks().size
  wait(10s)
  expect tab.is_visible("That was your piece.") and honks().size == heard

  tab.double_click("Save it as a WAV")
  tab.click("Bring back the night")
  tab.press("q")
  expect caption(tab) == "Night is coming back. So are they."
  wait(5s)
  expect caption(tab) == "12 ankles until sunrise." and not is_sun_up(tab)
  tab.press("q")
  expect twangs().size == 97 and tab.count(css(".lit")) == 95

  // With its rest cut short the piece lasts about 32 seconds, and each is 192,000 bytes.
  [file] = tab.downloads() else panic("there should be one download")
  expect file.name == "flamingos-until-sunrise.wav" and file.body.starts_with("RIFF")
  expect 28 <= file.body.size / 192_000 <= 36
}

test "on Thin the 60th pluck frees the last ankle, and on Thick the 144th" {
  set_time_limit(120s)
  (ice, plucks) = each(("Thin", 5), ("Thick", 12))
  tab = open_lake(size: small_window)
  tune(tab, [ice])
  free_all(tab, but: "y", plucks: plucks)
  pluck(tab, "y", plucks - 1)
  expect caption(tab) == "11 on the bank. 1 ankle until sunrise."
  tab.press("y")
  expect caption(tab) == "The last ankle is free. Stay for the ending."
  expect twangs().size == 12 * plucks
}
