// The words on the page: how to begin, what's going on, and what to do in the morning.
import icons { Icon }
import widgets/toasts
import ./recorder
import ./rules/lake { Lake }
import ./rules/scale { flock_size }
import ./session
import ./speaker

live is_morning = session.lake.is_piece_over() and session.lake.dusk is none

pub view Story() {
  live caption = caption_of(session.lake)

  if session.night.free_count() == 0 { <Invitation/> }
  if speaker.status == :unavailable {
    <p class="no-sound" role="alert">
      "This browser won't make the sound here. It needs Web Audio, and an https address."
    </p>
  }
  if @is_morning { <Morning/> }
  <p class="caption" role="status">{@caption}</p>
  <toasts.ToastList/>
}

view Invitation() {
  <div class="invitation">
    <h2>"Bend a flamingo back, then let go."</h2>
    if speaker.status != :unavailable {
      <p class="for-keys">"Hold its key, or pull it with the pointer. Sound on."</p>
      <p class="for-touch">"Pull it with a finger. Sound on."</p>
    }
  </div>
}

view Morning() {
  <section class="morning" aria-label="Morning">
    <h2>"That was your piece."</h2>
    <p>"The flamingos have no comment."</p>
    <div class="row">
      <NightButton/>
      <button aria-busy={recorder.save.running} on.click={recorder.save()}>
        <Icon name={icons.download}/>
        if recorder.save.running { "Recording…" } else { "Save it as a WAV" }
      </button>
    </div>
  </section>
}

view NightButton() {
  <button class="primary" on.click={session.call_night()}>
    <Icon name={icons.moon}/>"Bring back the night"
  </button>
}

fn caption_of(lake: Lake) -> Text {
  if lake.dusk is not none { return "Night is coming back. So are they." }
  if lake.is_piece_over() { return "Good morning." }

  birds = lake.night.birds
  free = lake.night.free_count()
  to_go = "{(flock_size - free).with_noun("ankle", "ankles")} until sunrise."
  if free == flock_size { return "The last ankle is free. Stay for the ending." }
  if free > 1 { return "{free} on the bank. {to_go}" }
  if free == 1 { return "It mutters what you last played on it. {to_go}" }
  if birds.any(bird => bird.plucks_left(lake.night.thickness()) == 1) {
    return "Hear that drip? That bird has one pluck left."
  }

  if not lake.night.is_untouched() { return "Every pluck loosens the ice." }
  to_go
}
