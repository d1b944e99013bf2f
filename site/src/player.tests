// Ways for a page test to play the birds, and to hear what the page asks for.
import test_tabs { BrowserTab, css, open_blank_tab, wait }
import ./audio/synth { Request }
import ./rules/cue { Cue }
import ./rules/voicing { Voicing }
import ./speaker { Speaker }

pub data SilentSpeaker {}

pub SilentSpeaker is Speaker {
  fn send(self, _request: Request) {}
  fn wake(self) {}
  fn is_awake(self) -> Bool { true }
}

// Painting is most of what a test costs. So a lake has few frames unless a test asks for more, and
// a long test that doesn't look at the picture uses this window.
pub const small_window = (640, 400)

// `choices` is the JSON that an earlier visit left in the browser.
pub fn open_lake(
  size: (Int, Int) = (1280, 800),
  frame_rate: Int = 2,
  choices: Str? = none,
  has_touch: Bool = false,
) -> BrowserTab {
  tab = open_blank_tab()
  if choices is some(stored) { tab.store(:local, "preferences", stored) }
  if has_touch { tab.add_touch_screen() }
  tab.resize(size.0, size.1)
  tab.visit("/")
  tab.set_frame_rate(frame_rate)
  tab
}

// Opens Tune, presses these buttons and closes it again.
pub fn tune(tab: BrowserTab, buttons: [Str]) {
  tab.click("Tune")
  for button in buttons { tab.click(button) }
  tab.click("Tune")
}

pub fn bird(place: Int) -> Text { css("#bird-{place}") }

pub fn caption(tab: BrowserTab) -> Text { tab.texts(css(".caption")).join("") }

pub fn tempo_shown(tab: BrowserTab) -> Text { tab.texts(css(".tempo legend span")).join("") }

// How many of each bird's marks are lit.
pub fn marks_lit(tab: BrowserTab) -> List<Int> {
  List.filled_by(12, place => tab.count(css("#bird-{place} .lit")))
}

pub fn pluck(tab: BrowserTab, key: Str, times: Int) {
  for _ in 0..times { tab.press(key) }
}

pub fn free_all(tab: BrowserTab, but: Str = "", plucks: Int = 8) {
  for key in "q w e r t y u i o p [ ]".words() {
    if key != but { pluck(tab, key, plucks) }
  }
}

// The voices and the volume that the synth was last given.
pub fn synth_settings() -> (Voicing?, F64?) {
  var settings: (Voicing?, F64?) = (none, none)
  for call in Speaker.send.calls {
    if call.args.request is :set_voicing(voicing) { settings.0 = voicing }
    if call.args.request is :set_levels(volume, _) { settings.1 = volume }
  }

  settings
}

// Each twang so far, as its place, its firmness and its strength.
pub fn twangs() -> List<(Int, Int, Int)> {
  var found = List<(Int, Int, Int)>()
  for call in Speaker.send.calls {
    if call.args.request is :play(:twang(place, firmness, strength)) {
      found.push((place, firmness, strength))
    }
  }

  found
}

// All of the accompaniment so far.
pub fn scheduled() -> List<Cue> {
  var found = List<Cue>()
  for call in Speaker.send.calls {
    if call.args.request is :schedule(cues, _) { found.extend(cues) }
  }

  found
}

// How early each of the accompaniment's sounds has been sent. The synth drops one that's late.
pub fn leads_ms() -> List<Int> {
  var leads = List<Int>()
  for call in Speaker.send.calls {
    if call.args.request is :schedule(cues, now) { leads.append(cues.map(cue => cue.time - now)) }
  }

  leads
}

// Each honk so far, as its time and its place.
pub fn honks() -> List<(Int, Int)> {
  var found = List<(Int, Int)>()
  for cue in scheduled() {
    if cue.sound is :honk(place, _) { found.push((cue.time, place)) }
  }

  found
}

// Presses a key at each of these times, counted from now.
pub fn press_at(tab: BrowserTab, key: Str, times: [Int]) {
  var now = 0
  for time in times {
    wait(Duration.from_ms(time - now))
    tab.press(key)
    now = time
  }
}
