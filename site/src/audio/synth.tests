import ../rules/bank
import ../rules/helpers { free_bird, pluck, timed_pluck, whole_night }
import ../rules/lake { Lake }
import ../rules/night { Night }
import ../rules/pulse { Pulse }
import ../rules/scale { Scale }
import ./ear { amplitude_at, between, loudness }
import ./honk { HonkVoice }

// The next samples of one channel, made in blocks of 2 ms.
fn Synth.listen(edit self, ms: Int, channel: Int = 0) -> List<F64> {
  var samples = List<F64>()
  var block = List.filled(192, F32(0.0))
  for _ in 0..ms / 2 {
    @fill(edit block)
    for at in channel..block.size by 2 { samples.push(F64(block[at])) }
  }

  samples
}

fn first_sound(samples: [F64]) -> Int? { samples.find_where(sample => sample != 0.0) }

fn honk_at(time: Int) -> List<Cue> { [Cue { time, sound: :honk(3, 100) }] }

test "a released note sounds from the very next sample" {
  var synth = Synth()
  expect first_sound(synth.listen(74)) is none
  synth.obey(:play(:twang(0, 7, 50)))
  expect first_sound(synth.listen(2)) == 0
}

test "a honk lands on its exact sample, though its request is a little early or late" {
  var synth = Synth()
  synth.obey(:sync_clock(0))
  _ = synth.listen(100)
  synth.obey(:schedule(honk_at(300), each(40, 100, 170)))
  expect first_sound(synth.listen(300)) == 200 * 48
}

test "the synth catches up with a page that's far ahead, and drops a cue that's past" {
  var synth = Synth()
  synth.obey(:schedule(honk_at(59_850) + honk_at(60_150), 60_000))
  expect first_sound(synth.listen(300)) == 150 * 48
}

test "the lake's first drip is heard on its exact sample, though frames are slow and it began late" {
  frame_ms = each(16, 70, 160)
  var lake = Lake()
  pluck(edit lake, 0, times: 7)

  // The synth has run for this long before the lake begins.
  head_start = each(0, 90)
  var synth = Synth()
  var samples = synth.listen(head_start)
  while lake.now < 1400 {
    samples.append(synth.listen(frame_ms))
    cues = lake.advance(frame_ms, :when_called)
    synth.obey(if cues.is_empty() { :sync_clock(lake.now) } else { :schedule(cues, lake.now) })
  }

  expect first_sound(samples) == (head_start + 1200) * 48
}

test "the pop waits for the foot to clear the ice" {
  var synth = Synth()
  synth.obey(:play(:twang(3, 0, 60)))
  samples = synth.listen(400)
  expect loudness(between(samples, 320, 356)) > 1.8 * loudness(between(samples, 260, 296))
}

test "a twang rings on under another bird's" {
  var alone = Synth()
  alone.obey(:play(:twang(3, 7, 50)))
  _ = alone.listen(100)
  var joined = copy alone
  joined.obey(:play(:twang(4, 7, 50)))
  expect amplitude_at(joined.listen(500), 220.0) > 0.8 * amplitude_at(alone.listen(500), 220.0)
}

test "a new scale retunes the next note" {
  var synth = Synth()
  synth.obey(:set_voicing(Voicing { scale: :midnight }))
  synth.obey(:play(:twang(1, 7, 50)))
  samples = synth.listen(500)
  expect amplitude_at(samples, 174.61) > 20.0 * amplitude_at(samples, 164.81)
}

test "the lowest bird is heard on the left" {
  var synth = Synth()
  synth.obey(:play(:honk(0, 100)))
  var twin = copy synth
  expect loudness(synth.listen(50)) > 1.5 * loudness(twin.listen(50, channel: 1))
}

test "every bird at once, over and over, never clips or piles up, and dies away" {
  var synth = Synth()
  for firmness in reverse 0..8 {
    for place in 0..12 { synth.obey(:play(:twang(place, firmness, 100))) }
    expect synth.listen(100).all(sample => sample.abs() < 1.0)
    expect synth.playing.count(playing => playing.part.source is :twang(_)) == 12
  }

  expect loudness(between(synth.listen(8000), 7900, 8000)) < 0.0001
  expect synth.playing.is_empty()
}

test "the drizzle is faint, and no volume is silence" {
  var synth = Synth()
  synth.obey(:set_levels(1.0, 1.0))
  expect 0.001 < loudness(synth.listen(1000)) < 0.005

  synth.obey(:set_levels(0.0, 1.0))
  synth.obey(:play(:twang(0, 7, 100)))
  expect loudness(between(synth.listen(600), 500, 600)) < 0.00001
}

test "a bird that's freed straight after its warning doesn't go on dripping" {
  var synth = Synth()
  synth.obey(:play(:twang(3, 1, 50)))
  _ = synth.listen(100)
  synth.obey(:schedule([Cue { time: 300, sound: :drip(3) }], 100))
  synth.obey(:play(:twang(3, 0, 50)))
  to_come = synth.playing.filter(playing => playing.wait > 0).map(playing => playing.sound)
  expect not to_come.has(:drip(3)) and not to_come.has(:twang(3, 1, 50))
}

fn first_100_ms(cues: [Cue], voicing: Voicing, channel: Int) -> List<F64> {
  var synth = Synth()
  synth.obey(:set_voicing(voicing))
  synth.obey(:schedule(cues.map(cue => Cue { ..cue, time: 0 }), 0))
  synth.listen(100, channel: channel)
}

// How many times as strong as the honks a drip is, in its best octave. The honkers are new to the
// bank, so they're at their loudest, and they all begin on the drip's step.
fn drip_over(honkers: [Place], place: Place, voicing: Voicing, tempo: Tempo, channel: Int) -> F64 {
  step = (-3 * place).floor_mod(8)
  var night = Night(pulse: Pulse(tempo: tempo))
  for _ in 0..7 { night.pluck(place, timed_pluck(0)) }
  for honker in honkers { free_bird(edit night, honker, 150 * step) }
  cues = bank.cues_between(night, 48 + step, 49 + step)
  honk_cues = cues.filter(cue => cue.sound is :honk(_, _))
  expect honk_cues.size == honkers.size

  honks = first_100_ms(honk_cues, voicing, channel)
  drip = first_100_ms(cues.filter(cue => cue.sound is :drip(_)), voicing, channel)
  octaves = List.filled_by(8, i => voicing.scale.hertz(place) * F64(i).exp2())
  own = octaves.filter(
    hertz => hertz < 10_000.0 and amplitude_at(drip, hertz) > 0.3 * loudness(drip)
  )
  own.map(hertz => amplitude_at(drip, hertz) / amplitude_at(honks, hertz)).max() else 0.0
}

fn all_but(place: Place) -> List<Place> {
  List.filled_by(11, i => Place(if i < place { i } else { i + 1 }))
}

test "the first bird's drip is heard over the other eleven" {
  expect drip_over(all_but(0), 0, Voicing {}, 100, each(0, 1)) >= 2.0
}

test "every drip is heard over a full bank, in every scale and voice, slow or fast, in each ear" {
  set_time_limit(120s)
  place = each(0..12)
  voicing = Voicing { scale: Scale.all[each(0..4)], honk: HonkVoice.all[each(0..3)] }
  expect drip_over(all_but(place), place, voicing, each(60, 100, 160), each(0, 1)) >= 2.0
}

// Fewer birds each honk louder, and cancel less of each other's overtones.
test "a drip is heard over any smaller bank" (
  place: Place,
  voicing: Voicing,
  tempo: Tempo,
  is_free: [Bool; 12],
) {
  set_time_limit(120s)
  honkers = all_but(place).filter(other => is_free[other])
  for channel in 0..2 {
    expect drip_over(honkers, place, voicing, tempo, channel) >= 2.0
  }
}

test "at 160, eight plucks on successive sixteenths come back as eight separate honks" {
  var night = Night(pulse: Pulse(tempo: 160))
  free_bird(edit night, 3, 0, gap: 150)
  var synth = Synth()
  synth.obey(:set_voicing(Voicing { honk: HonkVoice.all[each(0..3)] }))
  honks = bank.cues_between(night, 32, 48).filter(cue => cue.sound is :honk(_, _))
  synth.obey(:schedule(honks, 3000))
  samples = synth.listen(800)

  // All that's left between them is the echo.
  expect honks.size == 8
  for start in honks.map(honk => honk.time - 3000) {
    expect loudness(between(samples, start + 83, start + 93))
      < 0.25 * loudness(between(samples, start + 10, start + 50))
  }
}

test "through any changes, the chord is held for its beats, and is over before the last word" (
  tempos: [Tempo; 4],
) {
  set_time_limit(120s)

  // The chord is on step 352, and its tempo changes on each beat.
  var night = whole_night()
  for i, tempo in tempos { night.change_tempo(tempo, night.pulse.time_of(351 + 4 * i)) }
  start = night.pulse.time_of(352)
  cues = bank.cues_between(night, 352, 376)
  var synth = Synth()
  synth.obey(:schedule(cues.filter(cue => cue.sound is :long_honk(11) | :sustain(_)), start))

  // It's three and two thirds beats long.
  end = night.pulse.time_of(364) + 40_000 / tempos[3] - start
  samples = synth.listen(end + 160)
  expect loudness(between(samples, end - 40, end)) > 0.7 * loudness(between(samples, 30, 70))
  expect synth.playing.is_empty() and start + end + 160 < night.pulse.time_of(376)
}
