// Plays the birds by the mouse, a finger, a pen or a screen reader's click.
import browser
import ./controls
import ./mouse
import ./picture/stage { Point }
import ./rules/clicks { Clicks, Press }
import ./rules/scale { Place, flock_size }
import ./screen
import ./session

var clicks = Clicks()

// Where each bird was last taken hold of.
var grabbed_at = List.filled(flock_size, Point {})

// Tune closes before a bird hears of the press, so this listens ahead of both.
task watch_presses {
  window.on_pointerdown(
    event => note_press(event.time_stamp, event.pointer_type, event.is_primary),
    capture: true,
  )
  window.on_pointerup(_ => @clicks.note_lift(session.lake.now))
}

fn note_press(stamp: F64, kind: Str, is_first_finger: Bool) {
  press = Press { stamp, is_mouse: kind == "mouse", is_first_finger }
  @clicks.note_press(press, controls.is_tune_open())
}

pub fn grab(place: Place, event: PointerEvent) {
  claim never uses session.release

  is_held = session.lake.holds[place] is not none
  if event.button != 0 or is_held or @clicks.is_closing_tune() { return }
  @grabbed_at[place] = position_of(event)
  session.grab(place, :pointer(event.id))
}

// A browser sends pointerdown for just the first button, and pointerup for just the last. While
// another is down, the main button's press and release come as moves.
pub fn move(place: Place, event: PointerEvent) {
  drag(place, event)
  if not mouse.is_other_down(event) { return }
  if event.button == 0 {
    if mouse.is_main_down(event) { grab(place, event) } else { let_go(place, event) }
  }

  mouse.set_capture(event, is_holding(place, event))
}

fn drag(place: Place, event: PointerEvent) {
  claim never uses session.release

  if not is_holding(place, event) { return }
  columns = (position_of(event) - @grabbed_at[place]) / screen.stage.reach(place).width
  session.pull(:pointer(event.id), pull_of(columns))
}

pub fn let_go(place: Place, event: PointerEvent) {
  // Another button plays nothing, even if the main one's release was never reported.
  if event.button != 0 { return cancel(event) }
  session.release(:pointer(event.id))
  @clicks.note_let_go(place, session.lake.now)
}

pub fn cancel(event: PointerEvent) { session.slip(:pointer(event.id)) }

pub fn click(place: Place) {
  if not @clicks.should_play(place, session.lake.now) { return }
  session.grab(place, :screen_reader)
  session.release(:screen_reader)
}

fn is_holding(place: Place, event: PointerEvent) -> Bool {
  session.lake.held_by(:pointer(event.id)) == place
}

fn position_of(event: PointerEvent) -> Point { Point(event.client_x, event.client_y) }

// `drag` is in columns. Pulling down bends the bird too, backward unless it's clearly going
// forward.
fn pull_of(drag: Point) -> F64 {
  side = (6.0 * drag.x - 1.5).clamp(-1.0, 1.0)
  drag.x + 0.7 * side * max(drag.y, 0.0)
}
