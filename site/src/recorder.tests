import test_tabs { BrowserTab, wait }
import ./audio/ear { between, cents_off, left_of }
import ./player { SilentSpeaker, free_all, open_lake }
import ./speaker { Speaker }

with test_tabs, Speaker = SilentSpeaker {}

fn tune(tab: BrowserTab, buttons: [Str]) {
  tab.click("Tune")
  for button in buttons { tab.click(button) }
  tab.click("Tune")
}

test "a piece has the scales that it was played in, and later choices don't change its file" {
  set_time_limit(240s)
  tab = open_lake()
  tab.resize(640, 400)
  tab.press("e")
  wait(5s)
  tune(tab, ["Frost"])
  tab.press("e")
  wait(1s)
  free_all(tab)
  wait(24s)
  tab.click("Save it as a WAV")
  tab.click("Bring back the night")
  wait(1s)
  tune(tab, ["Motel", "Jaw harp", "Taxi", "Save the last piece"])
  wait(1s)

  [morning, later] = tab.downloads() else panic("there should be two downloads")
  left = left_of(morning.body)
  expect cents_off(between(left, 300, 800), 185.0).abs() <= 2
  expect cents_off(between(left, 5400, 5900), 174.61).abs() <= 2
  is_same_file = later.body == morning.body
  expect is_same_file
}
