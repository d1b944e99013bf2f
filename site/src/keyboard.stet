// The birds are on the top row of letters, wherever a keyboard's layout puts the letters
// themselves.
import browser
import ./rules/scale { Place }
import ./session

const codes: List<Text> = [
  "KeyQ", "KeyW", "KeyE", "KeyR", "KeyT", "KeyY", "KeyU", "KeyI", "KeyO", "KeyP", "BracketLeft",
  "BracketRight",
]

// A page can't ask for the layout, so each label is corrected when its key is first pressed.
pub var labels: List<Text> = ["Q", "W", "E", "R", "T", "Y", "U", "I", "O", "P", "[", "]"]

pub fn press(event: KeyEvent) {
  claim never uses session.release

  // A Mac doesn't report a key that's let go while Command is down.
  if event.meta { session.slip_all() }
  if is_shortcut(event) { return }

  place = codes.find(event.code) else return
  if event.key.char_count() == 1 and not event.shift {
    @labels[place] = String.to_upper_case(event.key)
  }

  hold(place, event)
}

// Space and Enter play the bird that has the focus.
pub fn press_on(place: Place, event: KeyEvent) {
  claim never uses session.release

  if event.key is not " " | "Enter" { return }

  // Left to itself, the browser would click the bird's button even for a shortcut.
  if is_shortcut(event) { event.prevent_default() } else { hold(place, event) }
}

fn is_shortcut(event: KeyEvent) -> Bool { event.meta or event.ctrl or event.alt }

fn hold(place: Place, event: KeyEvent) {
  event.prevent_default()
  if not event.repeat { session.grab(place, :key(event.code)) }
}

pub fn let_go(event: KeyEvent) {
  if session.lake.held_by(:key(event.code)) is none { return }
  event.prevent_default()
  session.release(:key(event.code))
}
