// These tests use the real speaker, so they also run the synth on the audio thread.
import test_tabs { css }
import ./player { marks_lit, open_lake, tempo_shown }

with test_tabs

test "the page opens at night" {
  tab = open_lake()
  expect tab.title() == "Flamingos Until Sunrise"
  sky = tab.color_at(css("#land"), 640.0, 20.0)
  expect sky.a == 255 and sky.r < 60 and sky.b < 90
}

test "choices outlast a reload, and ones that can't be read are forgotten" {
  tab = open_lake()
  tab.click("Tune")
  tab.click("Midnight")
  tab.reload()
  expect tab.texts(css(".bird .note")).join(" ") == "D F G A C D F G A C D F"

  tab.store(:local, "preferences", `{"scale": "bagpipe"}`)
  tab.reload()
  expect tab.texts(css(".bird .note")).join(" ") == "D E F♯ A B D E F♯ A B D E"
}

test "choices from before there was a tempo still load, and the tempo and tick are kept" {
  tab = open_lake()
  tab.store(
    :local,
    "preferences",
    `{"scale":"frost","twang":"ruler","honk":"taxi","nightfall":"when_called"}`,
  )

  tab.reload()
  tab.click("Tune")
  expect tab.texts(css("[aria-pressed=true]"))
    == ["Usual", "Frost", "Ruler", "Taxi", "When I call it"]
  expect tempo_shown(tab) == "100 beats a minute"

  tab.type("Beats a minute", "120")
  tab.click("Tick")
  tab.reload()
  tab.click("Tune")
  expect tempo_shown(tab) == "120 beats a minute" and tab.value("Beats a minute") == "120"
  expect tab.texts(css("[aria-pressed=true]"))
    == ["Tick", "Usual", "Frost", "Ruler", "Taxi", "When I call it"]
}

test "choices from before there was a choice of ice still load, and the ice is kept" {
  tab = open_lake()
  tab.store(
    :local,
    "preferences",
    `{"scale":"frost","twang":"ruler","honk":"taxi","nightfall":"when_called","tempo":100,`
      + `"is_ticking":true}`,
  )

  tab.reload()
  tab.click("Tune")
  expect tab.texts(css("[aria-pressed=true]"))
    == ["Tick", "Usual", "Frost", "Ruler", "Taxi", "When I call it"]
  expect marks_lit(tab) == List.filled(12, 8)

  tab.click("Thin")
  expect marks_lit(tab) == List.filled(12, 5)
  tab.reload()
  tab.click("Tune")
  expect tab.texts(css("[aria-pressed=true]"))
    == ["Tick", "Thin", "Frost", "Ruler", "Taxi", "When I call it"]
  expect marks_lit(tab) == List.filled(12, 5)
}

test "random clicks and keys never break the page" {
  set_time_limit(120s)
  open_lake().run_random_steps(60)
}
