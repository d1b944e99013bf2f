fn Pulse.beats(self, from: Int, to: Int) -> List<Int> {
  List.filled_by(to - from, i => @time_of(4 * (from + i)))
}

test "a tempo begins on the first beat that's later than its time" {
  (after, beats) = each(
    (2250, [2400, 2800, 3200]),
    (2399, [2400, 2800, 3200]),
    (2400, [2400, 3000, 3400]),
    (2450, [2400, 3000, 3400]),
  )

  var pulse = Pulse()
  pulse.change_tempo(150, after)
  expect pulse.beats(0, 4) == [0, 600, 1200, 1800] and pulse.beats(4, 7) == beats
}

test "a tempo replaces one that's waiting for the same beat, and no other" {
  var pulse = Pulse()
  pulse.change_tempo(60, 100)
  pulse.change_tempo(120, 599)
  pulse.change_tempo(150, 600)
  expect pulse.beats(0, 4) == [0, 600, 1100, 1500]

  pulse.change_tempo(120, 1099)
  expect pulse.beats(0, 4) == [0, 600, 1100, 1600]
}

test "at every tempo, a day's beats take a day, and each is within a millisecond" {
  tempo = each(60..=160)
  pulse = Pulse(tempo: tempo)
  expect pulse.time_of(4 * 1440 * tempo) == 86_400_000
  for step in 0..200 {
    expect (pulse.time_of(step) * tempo - 15_000 * step).abs() < tempo
    expect pulse.step_at(pulse.time_of(step)) == step
    expect pulse.step_at(pulse.time_of(step) - 1) == step - 1
  }
}

test "errors don't add up, even with a change on every beat" (first: Tempo, others: List<Tempo>) {
  tempos = [first] + others
  var pulse = Pulse(tempo: 140)
  var exact = 60_000.0 / 140.0
  for count in 1..2000 {
    time = pulse.time_of(4 * count)
    expect -0.001 < F64(time) - exact < 1.002
    tempo = tempos[count % tempos.size]
    pulse.change_tempo(tempo, time - 1)
    exact += 60_000.0 / F64(tempo)
  }
}

test "through any changes, the pulse moves steadily on, and keeps its past" (
  changes: List<(Tempo, u8)>,
) {
  var pulse = Pulse()
  var past = List<Int>()
  for (tempo, wait) in changes {
    for _ in 0..Int(wait) { past.push(pulse.position_at(past.size)) }
    pulse.change_tempo(tempo, past.size)
  }

  for time, position in past {
    expect pulse.position_at(time) == position and pulse.time_at(position) == time
    expect 59_999_000 < pulse.position_at(time + 1) - position <= 160_000_000
  }
}
