import test_tabs { css, wait }
import ./player {
  SilentSpeaker, bird, free_all, honks, marks_lit, open_lake, pluck, press_at, scheduled,
  small_window, synth_settings, tempo_shown, twangs,
}
import ./rules/voicing { Voicing }
import ./speaker { Speaker }

with test_tabs, Speaker = SilentSpeaker {}

test "choices reach the synth and the labels, thaw nothing, and hold in a new tab" {
  tab = open_lake()
  tab.click("Tune")
  for choice in ["Frost", "Jaw harp", "Taxi"] {
    tab.click(choice)
    wait(1s)
  }

  // Trying a voice gives no false rattle or pop.
  expect twangs().size == 9 and twangs().all(twang => twang.1 > 1)
  expect synth_settings().0 == Voicing { scale: :frost, twang: :jaw_harp, honk: :taxi }
  expect tab.texts(css("[aria-pressed=true]"))
    == ["Usual", "Frost", "Jaw harp", "Taxi", "When I call it"]
  expect tab.texts(css(".bird .note")).join(" ") == "D E F A B♭ D E F A B♭ D E"
  expect tab.count(css(".lit")) == 96

  _ = open_lake()
  expect synth_settings().0 == Voicing { scale: :frost, twang: :jaw_harp, honk: :taxi }
}

test "starting over refreezes every bird, even one that's being held" {
  tab = open_lake()
  tab.click("Tune")
  expect tab.is_disabled("Refreeze and start over")
  pluck(tab, "q", 8)
  tab.key_down("w")
  tab.click("Refreeze and start over")
  wait(5s)
  tab.key_up("w")
  expect twangs().size == 8 and tab.count(css(".lit")) == 96 and tab.count(css(".stars")) == 0
}

test "night can return by itself" {
  set_time_limit(180s)
  tab = open_lake(size: small_window)
  free_all(tab)
  tab.click("Tune")
  tab.click("By itself")
  wait(22s)
  expect tab.is_visible("That was your piece.")
  wait(14s)
  expect tab.count(css(".lit")) == 96 and not tab.is_visible("That was your piece.")
  expect tab.is_visible("Save the last piece")
}

test "a tempo reaches the bank on a beat, from Tune or from another tab" {
  set_time_limit(120s)
  is_from_tune = each(true, false)
  tab = open_lake(size: small_window)
  tab.click("Tune")
  press_at(tab, "q", [0, 600, 1200, 1800])
  wait(200ms)
  if is_from_tune {
    tab.type("Beats a minute", "150")
  } else {
    tab.store(:local, "preferences", `{"tempo": 150}`)
  }

  press_at(tab, "q", [400, 800, 1200, 1600])
  wait(6s)
  expect honks()[..8] == List.filled_by(8, i => (5600 + 400 * i, 0))
  expect tempo_shown(tab) == "150 beats a minute"
}

test "the tempo's slider works by pointer, finger and keyboard, and leaves the birds their keys" {
  slider = "Beats a minute"
  tab = open_lake()
  tab.click("Tune")
  wait(1s)
  width = tab.bounding_box(slider).width
  tab.point_at(slider, 2.0, 20.0)
  tab.pointer_down()
  expect tempo_shown(tab) == "60 beats a minute"
  tab.point_at(slider, width / 2.0, 20.0)
  tab.pointer_up()
  expect tempo_shown(tab) == "110 beats a minute"

  tab.finger_down(slider, width / 2.0, 20.0)
  for share in [0.7, 0.9, 1.0] { tab.finger_move(slider, share * width, 20.0) }
  tab.finger_up()
  expect tempo_shown(tab) == "160 beats a minute"

  for key in ["right", "left", "left", "q"] { tab.press_in(slider, key) }
  expect tempo_shown(tab) == "158 beats a minute" and twangs().size == 1
}

test "tapping chooses the tempo, and plays no bird" {
  set_time_limit(120s)
  tab = open_lake(size: small_window)
  tab.click("Tune")
  var shown = List<Text>()
  for i, gap in [0, 480, 530, 490, 400, 2100, 300, 300, 300, 2001, 1500, 1500, 1500] {
    wait(Duration.from_ms(gap))
    match i % 4 {
      0 => tab.click("Tap")
      1 => tab.tap("Tap")
      2 => tab.press_in("Tap", "space")
      else => tab.press_in("Tap", "enter")
    }

    shown.push(tempo_shown(tab).cut(' ').0)
  }

  expect shown.join(" ") == "100 100 100 120 127 127 127 127 160 160 160 160 60"
  expect twangs() == [] and tab.count(css(".lit")) == 96
}

test "taps go on counting while Tune is closed and opened again" {
  tab = open_lake()
  tab.click("Tune")
  for i in 0..4 {
    if i == 2 {
      tab.click("Tune")
      expect not tab.is_visible("Tap")
      tab.click("Tune")
    }

    if i > 0 { wait(500ms) }
    tab.click("Tap")
  }

  expect tempo_shown(tab) == "120 beats a minute"
}

test "holding Enter on Tap is one tap" {
  tab = open_lake()
  tab.click("Tune")
  tab.focus("Tap")
  tab.key_down("enter")
  for _ in 0..4 { tab.key_repeat("enter") }
  tab.key_up("enter")
  expect tempo_shown(tab) == "100 beats a minute"
}

test "the tick is heard just while it's on" {
  set_time_limit(120s)
  tab = open_lake(size: small_window, frame_rate: 10)
  tab.click("Tune")
  for gap in [1050ms, 1500ms, 1200ms] {
    wait(gap)
    tab.click("Tick")
  }

  wait(500ms)
  expect scheduled().map(cue => cue.time) == [1200, 1800, 2400, 4200]
}

test "a stored tick keeps the stored tempo until the first stamp, and the bank is in time with it" {
  set_time_limit(120s)
  tab = open_lake(size: small_window, frame_rate: 5, choices: `{"tempo": 120, "is_ticking": true}`)
  press_at(tab, "q", [0, 500, 750, 1000, 1500, 1750, 2000, 2500])
  wait(6200ms)

  ticks = scheduled().filter(cue => cue.sound is :tick(_))
  expect ticks.map(cue => cue.time) == List.filled_by(9, i => 500 + 500 * i)
  expect ticks.filter(cue => cue.sound == :tick(true)).map(cue => cue.time) == [2000, 4000]
  expect scheduled().first_where(cue => cue.sound is :stamp(_, _))?.time == 5000
  expect honks() == [0, 4, 6, 8, 12, 14, 16, 20].map(step => (6000 + 125 * step, 0))
}

test "ice from Tune or from another tab takes effect in this night, and makes no sound" {
  set_time_limit(120s)
  is_from_tune = each(true, false)
  tab = open_lake(size: small_window)
  tab.click("Tune")
  press_at(tab, "q", List.filled_by(8, i => 300 * i))
  pluck(tab, "w", 3)
  sent = Speaker.send.calls.size
  if is_from_tune {
    tab.click("Thick")
  } else {
    tab.store(:local, "preferences", `{"thickness": "thick"}`)
  }

  expect marks_lit(tab) == [0, 9] + List.filled(10, 12) and tab.count(css("#bird-1 i")) == 12
  expect tab.name_of(bird(0)) == "Flamingo 1, D, on the bank"
  expect tab.name_of(bird(1)) == "Flamingo 2, E, rubbery, 9 plucks left"
  expect tab.name_of(bird(2)) == "Flamingo 3, F♯, glassy, 12 plucks left"
  expect tab.is_visible("12 plucks a bird")

  wait(8s)
  expect not Speaker.send.calls[sent..].any(call => call.args.request is :play(_))
  expect honks() == List.filled_by(8, i => (7200 + 300 * i, 0))
}

test "a bird that has had more plucks than thinner ice takes shows one, drips, and takes one" {
  tab = open_lake(size: small_window)
  pluck(tab, "q", 6)
  pluck(tab, "w", 3)
  tab.click("Tune")
  tab.click("Thin")
  expect marks_lit(tab) == [1, 2] + List.filled(10, 5) and tab.count(css("#bird-0 i")) == 5
  expect tab.name_of(css(".loose")) == "Flamingo 1, D, one pluck left"
  expect tab.name_of(bird(1)) == "Flamingo 2, E, sloshy, 2 plucks left"
  expect tab.is_visible("Hear that drip? That bird has one pluck left.")

  wait(2s)
  expect scheduled().map(cue => cue.sound) == [:drip(0)]
  tab.press("q")
  expect twangs().last() == (0, 0, 0) and tab.name_of(bird(0)) == "Flamingo 1, D, on the bank"
}
