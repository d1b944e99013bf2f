// Keeps the synth's clock on the lake's, which times the plucks. A *lead* is how many samples the
// synth's is ahead as a request reaches it. That varies even while both clocks are right, since
// sound is made a buffer at a time and a request can be held up.
import ./signal { samples_per_ms }

// Cues can't be set by a clock that's this far out, so it's put right at once.
const drift_limit = 90 * samples_per_ms

// Otherwise the leads are judged together, this often.
const watch_ms = 800

// A clock that's further out than this jumps back to the beat. It also has to be out by over a
// buffer, since the leads can wander that far by themselves.
const jump_limit = 14 * samples_per_ms

// One that's only this far out creeps back, too slowly to hear. So a sound card that runs a little
// fast or slow never needs a jump.
const creep_limit = 4 * samples_per_ms
const creep = samples_per_ms / 4

// It has the leads since the lake's time was `since`, which is none before the first request.
pub type Drift { buffer_size: Int, leads: List<Int> = [], since: Int? = none }

pub fn Drift.new(buffer_size: Int) -> Drift { Drift { buffer_size } }

// How many samples to put the synth's clock back by, for a request that was sent at `now`.
pub fn Drift.correction(edit self, lead: Int, now: Int, has_cues: Bool) -> Int {
  claim if has_cues { (lead - result).abs() <= 90 * 48 }

  @leads.push(lead)
  is_due = @since is some(since) and now - since >= watch_ms
  agreed = if is_due { correction_for(@leads, @buffer_size) } else { 0 }
  is_lost = @since is none or (has_cues and (lead - agreed).abs() > drift_limit)
  if is_due or is_lost { self = Drift { buffer_size: @buffer_size, since: now } }
  if is_lost { lead } else { agreed }
}

fn correction_for(leads: [Int], buffer_size: Int) -> Int {
  require leads.size > 0

  // The clock ends up within 14 ms of what the leads say, or within a buffer if that's more.
  spec slack = max(14 * 48, buffer_size)
  claim any lead in leads { lead - result <= slack }
  claim any lead in leads { lead - result >= -slack }

  // If it was that near already, it moves by a quarter of a millisecond at most.
  claim if (every lead in leads { lead.abs() <= slack }) { result.abs() <= 12 }

  // A request is never early, so it takes more of them to show that the clock is ahead than behind.
  sorted = leads.sorted()
  (low, middle) = (sorted[sorted.size / 4], sorted[sorted.size / 2])
  out_by = max(low, -middle)
  if out_by > max(jump_limit, buffer_size) { return middle }
  if out_by > creep_limit { middle.clamp(-creep, creep) } else { 0 }
}
