import test_tabs { BrowserTab, css, wait }
import ./audio/ear { amplitude_at, between, cents_off, left_of, loudness, strongest_overtone }
import ./player {
  SilentSpeaker, free_all, marks_lit, open_lake, pluck, press_at, small_window, tune,
}
import ./speaker { Speaker }

with test_tabs, Speaker = SilentSpeaker {}

test "a piece is saved in the scale and the voices that were chosen before it began" {
  set_time_limit(240s)
  tab = open_lake(size: small_window)
  tune(tab, ["Midnight", "Neon tube", "Bassoon"])

  // The third bird starts alone, and has the last word. It's F♯ in Lagoon, and G in Midnight.
  tab.press("e")
  wait(1s)
  pluck(tab, "e", 7)
  wait(1s)
  free_all(tab, but: "e")
  wait(20s)
  tab.click("Save it as a WAV")
  wait(1s)

  [file] = tab.downloads() else panic("there should be one download")
  left = left_of(file.body)
  twang = between(left, 300, 800)
  expect cents_off(twang, 196.0).abs() <= 2

  // Of the twangs, only the neon tube has no octave in it.
  expect amplitude_at(twang, 392.0) < 0.05 * amplitude_at(twang, 196.0)

  last_word_ms = left.size / 48 - 3000
  honk = between(left, last_word_ms, last_word_ms + 120)
  expect cents_off(honk, 196.0).abs() <= 2 and strongest_overtone(honk, 196.0) == 2
}

test "a piece has the scales that it was played in, and later choices don't change its file" {
  set_time_limit(240s)
  tab = open_lake(size: small_window)
  tab.press("e")
  wait(5s)
  tune(tab, ["Frost"])
  tab.press("e")
  wait(1s)
  free_all(tab)
  wait(24s)
  tab.click("Save it as a WAV")
  tab.click("Bring back the night")
  wait(1s)
  tune(tab, ["Motel", "Jaw harp", "Taxi", "Save the last piece"])
  wait(1s)

  [morning, later] = tab.downloads() else panic("there should be two downloads")
  left = left_of(morning.body)
  expect cents_off(between(left, 300, 800), 185.0).abs() <= 2
  expect cents_off(between(left, 5400, 5900), 174.61).abs() <= 2
  is_same_file = later.body == morning.body
  expect is_same_file
}

test "a piece that's played while muted is saved as the very same file" {
  set_time_limit(240s)
  var files = List<List<u8>>()
  for is_muted in [false, true] {
    tab = open_lake(size: small_window)
    if is_muted { tab.click("Mute") }
    for key in "q w e r t y u i o p [ ]".words() {
      press_at(tab, key, List.filled_by(8, i => 150 + 150 * i))
    }

    wait(24s)
    tab.click("Save it as a WAV")
    wait(1s)
    files = tab.downloads().map(file => file.body)
    tab.hide()
  }

  [heard, muted] = files else panic("there should be two downloads")
  is_same_file = muted == heard
  expect is_same_file and loudness(between(left_of(muted), 300, 800)) > 0.05
}

type Occasion = from_another_tab | once_night_is_called | after_the_last_word

test "whenever a choice is made, the file has it in just the sounds that were heard with it" {
  set_time_limit(240s)
  occasion =
    each(Occasion.from_another_tab, Occasion.once_night_is_called, Occasion.after_the_last_word)
  tab = open_lake(size: small_window)

  // A choice comes between two plucks in one instant. The fifth bird is B in Lagoon and B♭ in
  // Frost, and the third is F♯ in Lagoon, F in Frost and G in Midnight.
  tab.press("t")
  tune(tab, ["Frost"])
  tab.press("e")
  wait(1s)

  // The third bird leaves first, so it has the last word, at 25.2 seconds.
  pluck(tab, "e", 7)
  wait(1s)
  free_all(tab, but: "e")
  match occasion {
    :from_another_tab => {
      tab.hide()
      tab.store(:local, "preferences", `{"scale": "midnight", "honk": "taxi"}`)
      tab.show()
    }
    :once_night_is_called => tune(tab, ["Refreeze and start over", "Tune", "Midnight", "Taxi"])
    :after_the_last_word => {
      wait(23_300ms)
      tune(tab, ["Midnight", "Taxi"])
    }
  }

  tune(tab, ["Save the last piece"])
  wait(1s)
  [file] = tab.downloads() else panic("there should be one download")
  left = left_of(file.body)
  for hertz in [246.94, 174.61] { expect cents_off(between(left, 300, 1200), hertz).abs() <= 2 }

  // Trying out Frost began with this D.
  expect amplitude_at(between(left, 300, 1200), 293.66) < 0.005

  last_word_ms = left.size / 48 - 3000
  honk = between(left, last_word_ms, last_word_ms + 120)
  was_heard = occasion == :from_another_tab
  hertz = if was_heard { 196.0 } else { 174.61 }
  is_taxi = amplitude_at(honk, 8.0 * hertz) > amplitude_at(honk, 4.0 * hertz)
  expect cents_off(honk, hertz).abs() <= 2 and is_taxi == was_heard
}

test "a piece has its tempo and no ticks, and a later tempo doesn't change its file" {
  set_time_limit(240s)
  tab = open_lake(size: small_window, choices: `{"tempo": 60, "is_ticking": true}`)
  press_at(tab, "q", [0, 20_000, 42_000])
  free_all(tab)
  wait(41s)
  tab.click("Save it as a WAV")
  tab.click("Tune")
  tab.type("Beats a minute", "160")
  wait(2s)
  tab.click("Save the last piece")
  wait(1s)

  // The rests are saved as 20 and 6 seconds, so the sun rises at 26 and the last word is at 62.
  [first, later] = tab.downloads() else panic("there should be two downloads")
  expect first.body.size == 44 + 192 * (62_000 + 3300)

  // The first twang has died away long before the second, while the ice was still ticking.
  expect loudness(between(left_of(first.body[..44 + 192 * 20_000]), 10_000, 20_000)) == 0.0
  is_same_file = later.body == first.body
  expect is_same_file
}

test "ice that's chosen in the morning leaves the birds and the file alone, and is for the next night" {
  set_time_limit(240s)
  tab = open_lake(size: small_window)
  free_all(tab)
  wait(24s)
  tab.click("Save it as a WAV")
  wait(1s)
  tune(tab, ["Thick"])
  tab.click("Save it as a WAV")
  wait(1s)
  expect tab.count(css(".free")) == 12 and marks_lit(tab) == List.filled(12, 0)

  [first, later] = tab.downloads() else panic("there should be two downloads")
  is_same_file = later.body == first.body
  expect is_same_file

  tab.click("Bring back the night")
  wait(5s)
  expect marks_lit(tab) == List.filled(12, 12)
}

test "however night returns, the last piece that reached sunrise can still be saved" {
  set_time_limit(240s)
  (morning, buttons) = each(
    (0s, "Tune, Refreeze and start over, Tune"),
    (20s, "Bring back the night, Tune"),
    (30s, "Tune, By itself"),
  )

  tab = open_lake(size: small_window)
  tab.click("Tune")
  expect not tab.is_visible("Save the last piece")
  tab.click("Tune")
  free_all(tab)
  wait(morning)
  for button in buttons.split_text(", ") { tab.click(button) }
  wait(6s)

  // A night that's only begun doesn't take its place.
  pluck(tab, "q", 8)
  expect tab.count(css(".lit")) == 88
  tab.click("Save the last piece")
  wait(1s)

  // The ending's last word is at 22.8 seconds, and the silence round the piece adds 3.3.
  expect tab.downloads().map(file => file.body.size / 192_000) == [26]
}

// Presses each of Tune's buttons but those named, and waits for longer than dusk would take.
fn press_all_but(tab: BrowserTab, labels: [Str]) {
  for label in ["Mute", "Unmute", "Tune"] { tab.click(label) }
  for label in tab.texts(css(".choices button")) {
    if not labels.has(label) { tab.click(label) }
  }

  tab.click("Tune")
  wait(5s)
}

test "saving the last piece doesn't bring the night back, and nor does any other button" {
  set_time_limit(240s)
  tab = open_lake(size: small_window)
  free_all(tab)
  wait(30s)
  tab.click("Save it as a WAV")
  wait(1s)
  press_all_but(tab, ["Refreeze and start over", "By itself"])
  expect tab.is_visible("That was your piece.")

  tab.click("Bring back the night")
  wait(5s)
  tab.press("q")
  press_all_but(tab, ["Refreeze and start over"])

  // Thick was the last ice to be pressed, and the one pluck still counts.
  expect tab.downloads().size == 3 and tab.count(css("#bird-0 .lit")) == 11
}
