// Keeps the synth's clock on the lake's, which times the plucks. A *lead* is how many samples the
// synth's is ahead as a request reaches it. That varies even while both clocks are right, since
// sound is made a buffer at a time and a request can be held up.
import ./signal { samples_per_ms }

// Cues can't be set by a clock that's this far out, so it's put right at once.
const drift_limit = 90 * samples_per_ms

// Otherwise the leads are gathered for a *watch* of this long, and then judged together.
const watch_ms = 800

// A clock that's further out than this jumps back to the beat. It also has to be out by over a
// buffer, since the leads can wander that far by themselves.
const jump_limit = 14 * samples_per_ms

// One that's only this far out creeps back, too slowly to hear. So a sound card that runs a little
// fast or slow never needs a jump.
const creep_limit = 4 * samples_per_ms
const creep = samples_per_ms / 4

// It has the leads since the lake's time was `since`, which is none before the first request.
pub type Drift { buffer_size: Int, leads: List<Int> = [], since: Int? = none }

pub fn Drift.new(buffer_size: Int) -> Drift { Drift { buffer_size } }

// Takes a reading of `clock` from a request that was sent at `now`. The very first sets the clock,
// and after that it's moved once a watch, by what that watch's readings say.
pub fn Drift.steer(edit self, edit clock: Int, now: Int) {
  since = @since else return @reset(edit clock, now)
  @leads.push(lead_of(clock, now))
  if now - since < watch_ms { return }
  clock -= correction_for(@leads, @buffer_size)
  @begin_watch(now)
}

// Only a request with cues does this, since one without may just have been held up.
pub fn Drift.reset_if_far_out(edit self, edit clock: Int, now: Int) {
  claim (clock - 48 * now).abs() <= 90 * 48

  if lead_of(clock, now).abs() > drift_limit { @reset(edit clock, now) }
}

fn Drift.reset(edit self, edit clock: Int, now: Int) {
  clock = now * samples_per_ms
  @begin_watch(now)
}

fn Drift.begin_watch(edit self, now: Int) {
  @leads.clear()
  @since = now
}

fn lead_of(clock: Int, now: Int) -> Int { clock - now * samples_per_ms }

// How many samples to put the clock back by.
fn correction_for(leads: [Int], buffer_size: Int) -> Int {
  require leads.size > 0

  // The clock ends up within 14 ms of what the leads say, or within a buffer if that's more.
  spec slack = max(14 * 48, buffer_size)
  claim any lead in leads { lead - result <= slack }
  claim any lead in leads { lead - result >= -slack }

  // If it was that near already, it moves by a quarter of a millisecond at most.
  claim if (every lead in leads { lead.abs() <= slack }) { result.abs() <= 12 }

  // A request is never early, so it takes more of them to show that the clock is ahead than behind.
  sorted = leads.sorted()
  (low, middle) = (sorted[sorted.size / 4], sorted[sorted.size / 2])
  out_by = max(low, -middle)
  if out_by > max(jump_limit, buffer_size) { return middle }
  if out_by > creep_limit { middle.clamp(-creep, creep) } else { 0 }
}
