// The buttons that lie over the painted birds, for pointers, the focus and screen readers.
import ./keyboard
import ./picture/stage { mark_width }
import ./pointer
import ./preferences
import ./rules/night { Night }
import ./rules/scale { Place, flock_size }
import ./rules/thickness { thaw_stage_at }
import ./screen
import ./session

pub view Flock() {
  <div role="group" aria-label="Flamingos">
    for place in 0..flock_size { <Bird place={place}/> }
  </div>
}

view Bird(place: Place) {
  live plucks_left = session.night.plucks_left(place)
  live note = preferences.chosen.scale.note_name(place)
  live reach = screen.stage.reach(place)
  live is_held = session.lake.holds[place] is not none

  <button
    id="bird-{place}"
    class="plain bird"
    class.held={@is_held}
    class.loose={@plucks_left == 1}
    class.free={@plucks_left == 0}
    aria-label="Flamingo {place + 1}, {@note}, {describe(session.night, place)}"
    aria-keyshortcuts={keyboard.labels[place]}
    style.left="{@reach.left}px"
    style.top="{@reach.top}px"
    style.width="{@reach.width}px"
    style.height="{@reach.height}px"
    on.pointerdown={pointer.grab(place, event)}
    on.pointermove={pointer.move(place, event)}
    on.pointerup={pointer.let_go(place, event)}
    on.pointercancel={pointer.cancel(event)}
    on.contextmenu={event.prevent_default()}
    on.keydown={keyboard.press_on(place, event)}
    on.click={pointer.click(place)}
  >
    <span class="name"><kbd>{keyboard.labels[place]}</kbd><span class="note">{@note}</span></span>
    <Marks count={session.night.thickness().plucks} lit={@plucks_left}/>
  </button>
}

view Marks(count: Int, lit: Int) {
  live grid = screen.stage.mark_grid(count)

  <span
    class="marks"
    style.grid-template-columns="repeat({@grid.columns}, {mark_width}px)"
    style.grid-auto-rows="{@grid.height}px"
    style.gap="{@grid.gap}px"
  >
    for mark in 0..count { <i class.lit={mark < lit}></i> }
  </span>
}

fn describe(night: Night, place: Place) -> Text {
  match thaw_stage_at(night.firmness(place)) {
    :gone => "on the bank"
    :last_pluck => "one pluck left"
    stage => "{stage.name}, {night.plucks_left(place)} plucks left"
  }
}
