// Ways for a page test to play the birds, and to hear what the page asks for.
import test_tabs { BrowserTab, css, open_tab, wait }
import ./audio/synth { Request }
import ./speaker { Speaker }

pub data SilentSpeaker {}

pub SilentSpeaker is Speaker {
  fn send(self, _request: Request) {}
}

// Painting is most of what a test costs, so this asks for few frames.
pub fn open_lake() -> BrowserTab {
  tab = open_tab("/")
  tab.set_frame_rate(2)
  tab
}

pub fn bird(place: Int) -> Text { css("#bird-{place}") }

pub fn pluck(tab: BrowserTab, key: Str, times: Int) {
  for _ in 0..times { tab.press(key) }
}

pub fn free_all(tab: BrowserTab, but: Str = "") {
  for key in "q w e r t y u i o p [ ]".words() {
    if key != but { pluck(tab, key, 8) }
  }
}

// Each twang so far, as its place, its plucks left and its strength.
pub fn twangs() -> List<(Int, Int, Int)> {
  var found = List<(Int, Int, Int)>()
  for call in Speaker.send.calls {
    if call.args.request is :play(:twang(place, left, strength)) {
      found.push((place, left, strength))
    }
  }

  found
}

// Each honk so far, as its time and its place.
pub fn honks() -> List<(Int, Int)> {
  var found = List<(Int, Int)>()
  for call in Speaker.send.calls {
    :schedule(cues, _) = call.args.request else continue
    for cue in cues {
      if cue.sound is :honk(place, _) { found.push((cue.time, place)) }
    }
  }

  found
}
