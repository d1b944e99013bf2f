import ./pulse { length_of_usual_ms }

// The rhythm of plucks at these times, at the usual tempo.
fn rhythm_of(times: [Int]) -> Rhythm { Rhythm.last_played(times.map(length_of_usual_ms)) }

fn offsets_of(times: [Int]) -> List<Int> { rhythm_of(times).offsets }

test "a rhythm that's played a little sloppily comes back exact" {
  // This is "shave and a haircut, two bits".
  expect offsets_of([1000, 1630, 1910, 2190, 2820, 3980, 4610]) == [0, 4, 6, 8, 12, 20, 24]
}

test "even playing at another tempo stays even" {
  expect offsets_of([0, 260, 520, 780, 1040]) == [0, 2, 4, 6, 8]
}

test "plucks that are quicker than the pulse, or at one instant, each get a honk" {
  expect offsets_of([500, 500, 520, 560]) == [0, 1, 2, 3]
}

test "a rest of over a bar begins a new phrase" {
  expect offsets_of([0, 300, 2700, 3150]) == [0, 2, 18, 21]
  expect offsets_of([0, 300, 2850, 3300]) == [0, 3]
}

test "a last pluck that comes by itself, even a day later, joins the phrase before it" {
  expect offsets_of([0, 300, 600, 6000]) == [0, 2, 4, 8]
  expect offsets_of([0, 300, 86_400_000]) == [0, 2, 16]
}

test "a phrase that's too long keeps its end" {
  expect offsets_of([0, 2400, 4800, 7200, 9000, 9300]) == [0, 16, 32, 44, 46]
}

test "a short phrase comes round in two bars, and a long one in four" {
  short = rhythm_of([0, 2100, 4200])
  long = rhythm_of([0, 2100, 4350])
  expect (short.period(), long.period()) == (32, 64)
  expect short.has_honk(32 + 14) and not long.has_honk(32 + 14) and long.has_honk(64 + 14)
}

test "any plucks, even out of order, give honks that are in order" (first: u16, rest: List<u16>) {
  offsets = offsets_of([Int(first)] + rest.map(time => Int(time)))
  for i in 1..offsets.size { expect offsets[i - 1] < offsets[i] }
}
