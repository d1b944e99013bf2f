// Ways for a page test to play the birds, and to hear what the page asks for.
import test_tabs { BrowserTab, css, open_tab, wait }
import ./audio/synth { Request }
import ./speaker { Speaker }

pub data SilentSpeaker {}

pub SilentSpeaker is Speaker {
  fn send(self, _request: Request) {}
}

// Painting is most of what a test costs, so this asks for few frames.
pub fn open_lake() -> BrowserTab {
  tab = open_tab("/")
  tab.set_frame_rate(2)
  tab
}

pub fn bird(place: Int) -> Text { css("#bird-{place}") }

pub fn pluck(tab: BrowserTab, key: Str, times: Int) {
  for _ in 0..times { tab.press(key) }
}

// Each twang so far, as its place, its plucks left and its strength.
pub fn twangs() -> List<(Int, Int, Int)> {
  var found = List<(Int, Int, Int)>()
  for call in Speaker.send.calls {
    if call.args.request is :play(:twang(place, left, strength)) {
      found.push((place, left, strength))
    }
  }

  found
}
