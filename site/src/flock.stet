// The buttons that lie over the painted birds, for pointers, the focus and screen readers.
import ./keyboard
import ./mouse
import ./picture/stage { Point, mark_width }
import ./preferences
import ./rules/night { Night }
import ./rules/scale { Place, flock_size }
import ./rules/thickness { ice_with }
import ./screen
import ./session
import ./touch

pub view Flock() {
  <div role="group" aria-label="Flamingos">
    for place in 0..flock_size { <Bird place={place}/> }
  </div>
}

view Bird(place: Place) {
  // A pointer plays only by letting go of its main button, or by a click.
  claim never uses session.release except [let_go, click]

  var grabbed_at = Point {}
  var let_go_at: Int? = none
  live plucks_left = session.night.plucks_left(place)
  live note = preferences.chosen.scale.note_name(place)
  live reach = screen.stage.reach(place)
  live marks = screen.stage.mark_grid(session.night.thickness().plucks)
  live is_held = session.lake.holds[place] is not none

  fn grab(event: PointerEvent) {
    claim never uses session.release

    if event.button != 0 or @is_held or touch.is_closing_tune { return }
    @grabbed_at = position_of(event)
    session.grab(place, :pointer(event.id))
  }

  fn drag(event: PointerEvent) {
    claim never uses session.release

    if session.lake.held_by(:pointer(event.id)) != place { return }
    session.pull(:pointer(event.id), pull_of((position_of(event) - @grabbed_at) / @reach.width))
  }

  // A browser sends pointerdown for just the first button, and pointerup for just the last. While
  // another is down, the main button's press and release come as moves.
  fn move(event: PointerEvent) {
    drag(event)
    if not mouse.is_other_down(event) { return }
    if event.button == 0 {
      if mouse.is_main_down(event) { grab(event) } else { let_go(event) }
    }

    mouse.set_capture(event, session.lake.held_by(:pointer(event.id)) == place)
  }

  fn let_go(event: PointerEvent) {
    // Another button plays nothing, even if the main one's release was never reported.
    if event.button != 0 { return session.slip(:pointer(event.id)) }
    session.release(:pointer(event.id))
    @let_go_at = session.lake.now
  }

  // A screen reader may send a click with no press. A pointer's own click has already been played.
  fn click() {
    if @let_go_at is some(time) and session.lake.now - time < 500 { return }
    if touch.is_closing_click() { return }
    session.grab(place, :key("click"))
    session.release(:key("click"))
  }

  <button
    id="bird-{place}"
    class="plain bird"
    class.held={@is_held}
    class.loose={@plucks_left == 1}
    class.free={@plucks_left == 0}
    aria-label="Flamingo {place + 1}, {@note}, {describe(session.night, place)}"
    aria-keyshortcuts={keyboard.labels[place]}
    style.left="{@reach.left}px"
    style.top="{@reach.top}px"
    style.width="{@reach.width}px"
    style.height="{@reach.height}px"
    on.pointerdown={grab(event)}
    on.pointermove={move(event)}
    on.pointerup={let_go(event)}
    on.pointercancel={session.slip(:pointer(event.id))}
    on.contextmenu={event.prevent_default()}
    on.keydown={keyboard.press_on(place, event)}
    on.click={click()}
  >
    <span class="name"><kbd>{keyboard.labels[place]}</kbd><span class="note">{@note}</span></span>
    <span
      class="ice"
      style.grid-template-columns="repeat({@marks.columns}, {mark_width}px)"
      style.grid-auto-rows="{@marks.height}px"
      style.gap="{@marks.gap}px"
    >
      for pip in 0..session.night.thickness().plucks { <i class.frozen={pip < @plucks_left}></i> }
    </span>
  </button>
}

fn position_of(event: PointerEvent) -> Point { Point(event.client_x, event.client_y) }

// `drag` is in columns. Pulling down bends the bird too, backward unless it's clearly going
// forward.
fn pull_of(drag: Point) -> F64 {
  side = (6.0 * drag.x - 1.5).clamp(-1.0, 1.0)
  drag.x + 0.7 * side * max(drag.y, 0.0)
}

fn describe(night: Night, place: Place) -> Text {
  match ice_with(night.firmness(place)) {
    :gone => "on the bank"
    :last_pluck => "one pluck left"
    ice => "{ice.name}, {night.plucks_left(place)} plucks left"
  }
}
