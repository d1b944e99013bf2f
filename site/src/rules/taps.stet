// Finds a tempo from the times at which a button is tapped.
import ./pulse { Tempo, fastest_tempo, slowest_tempo }

const taps_needed = 4
const longest_gap_ms = 2000

// The latest taps of this count.
pub type Taps { times: List<Int> = [] }
  claim @times.size <= taps_needed

pub fn Taps.new() -> Taps { Taps {} }

// Returns the tempo that this tap chooses, from the fourth on.
pub fn Taps.tap(edit self, time: Int) -> Tempo? {
  spec earlier = old @times
  spec is_new_count = earlier.is_empty() or time - earlier[earlier.size - 1] > 2000
  claim @times == if is_new_count { [time] } else { earlier[max(0, earlier.size - 3)..] + [time] }
  claim result == if @times.size == 4 { some(tempo_of(time - @times[0])) } else { none }

  if @times.last() is some(last) and time - last > longest_gap_ms { @times.clear() }
  if @times.size == taps_needed { _ = @times.remove(0) }
  @times.push(time)
  if @times.size == taps_needed { tempo_of(time - @times[0]) } else { none }
}

// The tempo at which three beats take this long.
fn tempo_of(span_ms: Int) -> Tempo {
  // It's within a half of the exact tempo, unless the range stops it.
  claim result == 160 or 2 * 180_000 < (2 * result + 1) * span_ms
  claim result == 60 or 2 * 180_000 >= (2 * result - 1) * span_ms

  if span_ms <= 0 { return fastest_tempo }
  (((taps_needed - 1) * 60_000 + span_ms / 2) / span_ms).clamp(slowest_tempo, fastest_tempo)
}
