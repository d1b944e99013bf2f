import ./helpers { timed_pluck }
import ./pulse { length_of_usual_ms }
import ./thickness { ThawStage, thaw_stage_at }

fn plucked_at(times: [Int]) -> Flamingo {
  var bird = Flamingo()
  for time in times { bird.pluck(timed_pluck(time)) }
  bird
}

test "the ice goes from glassy to rubbery to sloshy, and the eighth pluck frees the bird" {
  var bird = Flamingo()
  var seen = List<ThawStage>()
  while not bird.is_free() {
    expect bird.mutter() is none
    seen.push(thaw_stage_at(bird.firmness(:usual)))
    bird.pluck(timed_pluck(100 * seen.size, strength: 0))
  }

  expect seen == [:glassy, :glassy, :rubbery, :rubbery, :rubbery, :sloshy, :sloshy, :last_pluck]
  expect bird.freed_at() == length_of_usual_ms(800)
}

test "a free bird mutters its last phrase, from the same place in the bar" {
  // The second phrase begins at step 68, and the bird reaches the bank at step 94.
  bird = plucked_at([0, 150, 300, 450, 600, 10_200, 10_650, 11_100])
  mutter = bird.mutter() else panic("the bird is free")
  steps = List.filled_by(150, step => step)
  expect steps.filter(step => mutter.has_honk(step)) == [100, 103, 106, 132, 135, 138]
}

test "a phrase at another tempo keeps its place in the bar only to the nearest eighth note" {
  // The bar's second sixteenth is at 150 ms, and a phrase that's begun there moves to its third.
  (begun, sixteenth) = each((0, 1), (149, 1), (150, 3), (449, 3), (450, 5), (2249, 15), (2250, 1))
  bird = plucked_at(List.filled_by(8, i => 4800 + begun + 500 * i))
  mutter = bird.mutter() else panic("the bird is free")
  expect mutter.first_step % 16 + 1 == sixteenth
}

// The sixteenths after a bar line that a bird honks on, and how many there are until it repeats.
fn honks_after(times: [Int]) -> (List<Int>, Int) {
  mutter = plucked_at(times.map(time => 4800 + time)).mutter() else panic("the bird is free")
  (mutter.rhythm.offsets.map(offset => mutter.first_step % 16 + offset), mutter.rhythm.period())
}

test "playing along with the bank comes back on its beat" {
  plucks = [0, 560, each(1240, 1274), 1800, 2400, 3000, 3600, 4200]
  expect honks_after(plucks) == ([0, 4, 8, 12, 16, 20, 24, 28], 32)
}

test "a phrase that's in time can begin on an odd sixteenth" {
  plucks = [450, 600, 1200, 1800, 2400, 3000, 3600, 4200]
  expect honks_after(plucks) == ([3, 4, 8, 12, 16, 20, 24, 28], 32)
}

test "a phrase that isn't in time has each gap rounded" {
  plucks = [0, 560, 1275, 1800, 2400, 3000, 3600, 4200]
  expect honks_after(plucks) == ([0, 4, 9, 13, 17, 21, 25, 29], 64)
  expect honks_after(List.filled_by(8, i => 500 * i)) == ([0, 3, 6, 9, 12, 15, 18, 21], 32)
}

test "sixteenths are in time up to 37 ms early or late, if no two plucks share one" {
  (first, second, honks) = each(
    (450, 637, [3, 4]),
    (450, 638, [4, 5]),
    (450, 563, [3, 4]),
    (450, 562, [4, 5]),
    (450, 470, [4, 5]),
  )

  expect honks_after([first, second, 1200, 1800, 2400, 3000, 3600, 4200]).0[..2] == honks
}

test "only the last phrase has to be in time" {
  expect honks_after([80, 90, 333, 777, 4760, 5440, 5960, 6640]).0 == [0, 4, 8, 12]
}

test "the rules on rests and length apply to the notes that a phrase was played on" {
  // The last rest is 33 sixteenths as it was played, and two whole bars between its notes.
  expect honks_after([0, 300, 600, 900, 1200, 1500, 1760, 6640]).0 == [0, 2, 4, 6, 8, 10, 12, 28]

  // These gaps round to 60 sixteenths, but the notes span 62, so the first doesn't fit.
  expect honks_after([40, 1460, 2740, 3860, 5100, 6300, 7500, 9300]).0
    == [10, 18, 26, 34, 42, 50, 62]
}

test "even playing stays even at any tempo" (begun: u16, gap: u16) {
  (honks, _) = honks_after(List.filled_by(8, i => Int(begun) + Int(gap) % 2400 * i))
  for i in 1..honks.size { expect honks[i] - honks[i - 1] == honks[1] - honks[0] }
}

data Slip { notes_on: u8, error: u8 }

test "any phrase that's in time comes back on its own notes" (slips: [Slip; 8], is_quick: Bool) {
  (note_steps, limit_ms) = if is_quick { (1, 37) } else { (2, 74) }
  var steps = List<Int>(), plucks = List<Int>()
  for slip in slips {
    // It begins anywhere in the bar, and its gaps of up to half a bar keep it in one phrase.
    step = match steps.last() {
      none => note_steps * Int(slip.notes_on) % 16
      some(last) => last + note_steps + note_steps * Int(slip.notes_on) % 8
    }

    steps.push(step)
    plucks.push(150 * step + Int(slip.error) % (2 * limit_ms + 1) - limit_ms)
  }

  expect honks_after(plucks).0 == steps
}
