import ../rules/scale { Scale }
import ./ear { amplitude_at, between, brightness, cents_off, loudness, strongest_overtone }
import ./signal { samples_in }

fn heard(sound: Sound, ms: Int, voicing: Voicing = Voicing {}, tempo: Tempo = 100) -> List<F64> {
  var samples = List.filled(48 * ms, 0.0)
  var parts = parts_of(sound, voicing, tempo)
  for edit part in parts {
    for i in samples_in(part.delay)..samples.size { samples[i] += part.next() }
  }

  samples
}

test "each bird's twang is in tune with all its cracks and splashes" {
  place = each(0..12)
  scale = Scale.all[place % 4]
  samples = heard(:twang(place, each(7, 4, 2, 1, 0), 80), 600, voicing: Voicing { scale })
  expect cents_off(samples, scale.hertz(place)).abs() <= 2
}

test "a bird honks at its own pitch, in every voice and at any tempo" {
  set_time_limit(120s)
  place = each(0..12)
  voicing = Voicing {
    scale: :frost,
    honk: each(HonkVoice.deadpan, HonkVoice.taxi, HonkVoice.bassoon),
  }

  sound = each(Sound.honk(place, 100), Sound.long_honk(place))
  tempo = each(60, 100, 160)
  samples = heard(sound, 12_000 / tempo, voicing: voicing, tempo: tempo)
  expect cents_off(samples, Scale.frost.hertz(place)).abs() <= 2
  expect amplitude_at(samples, Scale.frost.hertz(place)) > 0.3 * loudness(samples)
}

test "the bass, the drips, the sun's chord and the chimes are in tune with their birds" {
  place = each(0..12)
  scale = Scale.all[(place + 1) % 4]
  (sound, ratio) = each(
    (Sound.stamp(place, 100), 0.5),
    (Sound.stamp(place, 100), 1.0),
    (Sound.drip(place), 4.0),
    (Sound.glow(place), 1.0),
    (Sound.freeze(place, scale), 2.0),
    (Sound.freeze(place, scale), 8.0),
  )

  // This is after a stamp or a drip has slid to its note, and before a chime's overtone has died.
  settled = between(heard(sound, 310, voicing: Voicing { scale }), 60, 310)
  hertz = ratio * scale.hertz(place)
  expect cents_off(settled, hertz).abs() <= 2
  expect amplitude_at(settled, hertz) > 0.1 * loudness(settled)
}

test "each twang that can be chosen has a sound of its own" {
  (twang, strongest) = each((TwangVoice.ruler, 2), (TwangVoice.neon, 3), (TwangVoice.jaw_harp, 4))
  samples = heard(:twang(3, 4, 60), 500, voicing: Voicing { twang })
  expect strongest_overtone(samples, 220.0) == strongest
}

test "each honk that can be chosen has a sound of its own" {
  (honk, strongest) = each((HonkVoice.deadpan, 4), (HonkVoice.taxi, 5), (HonkVoice.bassoon, 2))
  sound = each(Sound.honk(3, 100), Sound.long_honk(3))
  expect strongest_overtone(heard(sound, 120, voicing: Voicing { honk }), 220.0) == strongest
}

test "a honk is over before the next step, but the chord is held for two seconds" {
  short = heard(:honk(3, 100), 300)
  expect loudness(between(short, 150, 300)) < 0.001 * loudness(between(short, 0, 75))

  long = heard(:long_honk(3), 2200)
  expect loudness(between(long, 2000, 2200)) > 0.95 * loudness(between(long, 100, 300))
}

test "at every tempo and in every voice, a honk is over before the next step" {
  tempo = each(60..=160)
  voicing = Voicing { honk: HonkVoice.all[each(0..3)] }
  step_ms = 15_000 / tempo
  samples = heard(:honk(3, 100), 2 * step_ms, voicing: voicing, tempo: tempo)
  expect loudness(between(samples, step_ms, 2 * step_ms))
    < 0.001 * loudness(between(samples, 0, step_ms / 2))
}

test "the sun's chord swells for as many beats at any tempo" {
  (tempo, peak_ms) = each((60, 2667), (100, 1600), (160, 1000))
  samples = heard(:glow(3), peak_ms + 100, tempo: tempo)
  half = loudness(between(samples, peak_ms / 2 - 50, peak_ms / 2 + 50))
  expect (half / loudness(between(samples, peak_ms, peak_ms + 100))).is_near(0.5, 0.01)
}

test "a twang and its ice noises are the same at any tempo" {
  twang = Sound.twang(3, each(0..8), 60)
  is_same = heard(twang, 700, tempo: each(60, 160)) == heard(twang, 700)
  expect is_same
}

test "an accented honk and a hard twang are louder than soft ones" {
  (loud, soft) =
    each((Sound.honk(3, 100), Sound.honk(3, 50)), (Sound.twang(3, 5, 100), Sound.twang(3, 5, 0)))
  expect loudness(heard(loud, 100)) > 1.5 * loudness(heard(soft, 100))
}

test "a drip, the softest honk and the softest stamp are all well above the drizzle" {
  expect loudness(heard(each(Sound.drip(3), Sound.honk(3, 25), Sound.stamp(3, 27)), 100)) > 0.02
}

test "a drip's glint is whole octaves above its bird" {
  place = each(0..12)
  scale = Scale.all[each(0..4)]
  var hertz = scale.hertz(place)
  while hertz < 5000.0 { hertz *= 2.0 }

  samples = heard(:drip(place), 100, voicing: Voicing { scale })
  expect cents_off(samples, hertz) == 0 and amplitude_at(samples, hertz) > 0.3 * loudness(samples)
}

test "a drip is softer than the lightest twang" {
  set_time_limit(120s)
  place = each(0..12)
  voicing = Voicing { scale: Scale.all[each(0..4)], twang: TwangVoice.all[each(0..3)] }
  drip = loudness(heard(:drip(place), 100, voicing: voicing))
  for firmness in 0..8 {
    expect 2.0 * drip < loudness(heard(:twang(place, firmness, 0), 100, voicing: voicing))
  }
}

test "the lightest twang starts within three milliseconds, and still rings after two seconds" {
  samples = heard(:twang(5, each(0..8), 0), 2100)
  expect loudness(between(samples, 0, 3)) > 0.04
  expect loudness(between(samples, 2000, 2100)) > 0.003
}

// The level of the high frequencies, where the rattle is.
fn sizzle(samples: [F64]) -> F64 { ear.brightness(samples) * loudness(samples) }

test "only the pluck that leaves one to go rattles" {
  place = each(0, 5, 11)
  strength = each(0, 100)
  rattle = sizzle(between(heard(:twang(place, 1, strength), 250), 40, 250))
  plain = sizzle(between(heard(:twang(place, each(0, 2), strength), 250), 40, 250))
  expect rattle > 1.5 * plain
}

test "only the last pluck pops" {
  firmness = each(0..8)
  samples = heard(:twang(3, firmness, 60), 400)
  is_pop = loudness(between(samples, 320, 356)) > 1.8 * loudness(between(samples, 260, 296))
  expect is_pop == (firmness == 0)
}

test "a tick is short and soft, well above the drizzle, and higher on a bar line" {
  (beat, bar_line) = (heard(:tick(false), 100), heard(:tick(true), 100))
  expect brightness(bar_line) > 1.4 * brightness(beat)
  for samples in [beat, bar_line] {
    expect loudness(between(samples, 0, 20)) > 0.04
    expect loudness(samples) < loudness(heard(:drip(3), 100))
    expect loudness(between(samples, 50, 100)) < 0.01 * loudness(samples)
  }
}

// How much of a sound's first 30 ms is in its strongest frequency.
fn purity(sound: Sound) -> F64 {
  samples = heard(sound, 30)
  strongest = List.filled_by(500, i => amplitude_at(samples, 20.0 * F64(i))).max() else 0.0
  strongest / loudness(samples)
}

test "a tick has no note, where a drip does" {
  expect purity(:tick(each(false, true))) < 0.3 and purity(:drip(each(0, 5, 11))) > 0.8
}
