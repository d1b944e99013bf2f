// Notices the touch that closes Tune, which mustn't also play the bird that it lands on.
import browser
import ./session

// When the latest press began, if it was a finger's or a pen's and Tune was open.
var closed_at: F64? = none

// The lake's time when a pointer was last lifted, if one has been since that press.
var lifted_at: Int? = none

pub live is_closing_tune = @closed_at is not none

// Whether a click just now comes of that touch. A browser may give it to a nearby bird.
pub fn is_closing_click() -> Bool {
  @is_closing_tune and @lifted_at is some(lifted) and session.lake.now - lifted < 500
}

fn press(time: F64, is_mouse: Bool, is_first_finger: Bool) {
  // Fingers that land together are reported in turn, and the first has closed Tune.
  was_open =
    document.query_selector(".choices") is not none or (not is_first_finger and time == @closed_at)
  @closed_at = if was_open and not is_mouse { time } else { none }
  @lifted_at = none
}

// Tune closes before a bird hears of the press, so this listens ahead of both.
task watch_presses {
  window.on_pointerdown(
    event => press(event.time_stamp, event.pointer_type == "mouse", event.is_primary),
    capture: true,
  )
  window.on_pointerup(_ => @lifted_at = session.lake.now)
}
