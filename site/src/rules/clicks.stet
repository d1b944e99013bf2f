// Decides whether a click plays a bird. A screen reader may send one with no press, and that does.
// But a browser also sends one after a pointer is lifted, which has had its effect already. Times
// are the lake's.
import ./scale { Place, flock_size }

// A click that comes within this long of a pointer's lifting is taken for that pointer's own.
const click_lag_ms = 500

// A pointer going down, anywhere on the page. Fingers that land together have the same `stamp`.
pub data Press { stamp: F64, is_mouse: Bool, is_first_finger: Bool }

// A finger or a pen that went down while Tune was open, and when a pointer has last lifted since.
data ClosingTouch { stamp: F64, lifted_at: Int? = none }

pub type Clicks {
  // When a pointer last let go of each bird.
  let_go_at: List<Int?>,
  // It's the latest press, if that was such a touch.
  closing_touch: ClosingTouch? = none,
}

pub fn Clicks.new() -> Clicks { Clicks { let_go_at: List.filled(flock_size, none) } }

pub fn Clicks.note_press(edit self, press: Press, is_tune_open: Bool) {
  // Fingers that land together are reported in turn, and the first has closed Tune.
  landed_with_it = not press.is_first_finger and @closing_touch?.stamp == press.stamp
  is_closing = (is_tune_open or landed_with_it) and not press.is_mouse
  @closing_touch = if is_closing { ClosingTouch { stamp: press.stamp } } else { none }
}

pub fn Clicks.note_lift(edit self, now: Int) {
  if edit @closing_touch is some(touch) { touch.lifted_at = now }
}

pub fn Clicks.note_let_go(edit self, place: Place, now: Int) { @let_go_at[place] = now }

pub fn Clicks.is_closing_tune(self) -> Bool { @closing_touch is not none }

// A browser may give the click of the touch that closed Tune to any bird that's near it.
pub fn Clicks.should_play(self, place: Place, now: Int) -> Bool {
  not is_recent(@let_go_at[place], now) and not is_recent(@closing_touch?.lifted_at, now)
}

fn is_recent(time: Int?, now: Int) -> Bool { time is some(then) and now - then < click_lag_ms }
