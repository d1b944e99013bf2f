// The lake that's being played. This connects its rules to the clock, the choices and the speaker.
import tab
import ./preferences
import ./rules/cue { Cue, Sound }
import ./rules/hold { Hand }
import ./rules/lake { Lake }
import ./rules/scale { Place }
import ./rules/voicing { Voicing }
import ./speaker { Speaker }

pub var lake = Lake(tempo: preferences.chosen.tempo, thickness: preferences.chosen.thickness)

// The lake changes with every frame, and its night only with a pluck or a choice.
pub live night = @lake.night

var caught_up_at = clock_ms()
var synced_at = clock_ms()

pub fn clock_ms() -> Int { Clock.monotonic_micros() / 1000 }

// A longer gap between frames than this is the computer sleeping, or the page being held up.
const longest_gap_ms = 1000

// While there are no cues, the synth is told the time this often, so that the next one is on the
// beat. Telling it in every frame would hold up the notes.
const sync_interval_ms = 60

fn catch_up() {
  now = clock_ms()
  accompaniment = move_lake_to(now)
  send_to_synth(accompaniment + take_ticks(), now)
}

// Returns the accompaniment that's now nearly due.
fn move_lake_to(now: Int) -> List<Cue> {
  elapsed = (now - @caught_up_at).clamp(0, longest_gap_ms)
  @caught_up_at = now
  @lake.advance(elapsed, preferences.chosen.nightfall)
}

// A tick that's nearly due waits for the sound to start, rather than being lost.
fn take_ticks() -> List<Cue> {
  if preferences.chosen.is_ticking and Speaker.is_awake() { @lake.take_ticks() } else { [] }
}

// Either request tells the synth the lake's time.
fn send_to_synth(take cues: List<Cue>, now: Int) {
  if cues.is_empty() and now - @synced_at < sync_interval_ms { return }
  @synced_at = now
  Speaker.send(if cues.is_empty() { :sync_clock(@lake.now) } else { :schedule(cues, @lake.now) })
}

task keep_time {
  loop {
    _ = await Window.next_frame()
    catch_up()
  }
}

// A hidden tab gets no frames. The lake stands still meanwhile, so that nobody misses the sunrise.
task skip_hidden_time {
  restart on tab.visible

  @caught_up_at = clock_ms()
}

fn play(sound: Sound?) {
  if sound is some(heard) { Speaker.send(:play(heard)) }
}

pub fn grab(place: Place, hand: Hand) {
  catch_up()
  play(@lake.grab(place, hand))
}

pub fn pull(hand: Hand, distance: F64) { @lake.pull(hand, distance) }

pub fn release(hand: Hand) {
  // The lake catches up with the clock first, or the pluck would be timed by the last frame.
  claim before Lake.release(_, _) { catch_up() returned _ }

  // The twang goes to the speaker within this call, which can't wait.
  claim after Lake.release(_, _) returned some(twang) {
    any Speaker.send(request) returned _ { request is :play(sound) and sound == twang }
  }

  catch_up()
  play(@lake.release(hand))
}

// A choice can come from another tab, while this one's night is waiting.
fn catch_up_for_choice() {
  if tab.visible { catch_up() }
}

live voicing = Voicing {
  scale: preferences.chosen.scale,
  twang: preferences.chosen.twang,
  honk: preferences.chosen.honk,
}

// The lake and the synth are told together, so that a saved piece has what was heard.
task follow_voicing {
  restart on @voicing

  catch_up_for_choice()
  chosen = @voicing
  @lake.set_voicing(chosen)
  Speaker.send(:set_voicing(chosen))
}

live tempo = preferences.chosen.tempo

task follow_tempo {
  restart on @tempo

  catch_up_for_choice()
  @lake.set_tempo(@tempo)
}

live thickness = preferences.chosen.thickness

task follow_thickness {
  restart on @thickness

  catch_up_for_choice()
  @lake.set_thickness(@thickness)
}

pub fn call_night() { @lake.call_night() }

pub fn slip(hand: Hand) { @lake.slip(hand) }

pub fn slip_all() { @lake.slip_all() }

// A key that's let go in another window is never reported.
task slip_when_away {
  loop {
    await Window.wait_for(["blur"])
    slip_all()
  }
}
