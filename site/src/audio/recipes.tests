import ./ear { amplitude_at, between, cents_off, loudness }
import ./signal { samples_in }

fn heard(sound: Sound, ms: Int, voicing: Voicing = Voicing {}) -> List<F64> {
  var samples = List.filled(48 * ms, 0.0)
  var parts = parts_of(sound, voicing)
  for edit part in parts {
    for i in samples_in(part.delay)..samples.size { samples[i] += part.next() }
  }

  samples
}

test "each bird's twang is in tune with all its cracks and splashes" {
  place = each(0..12)
  scale = Scale.all[place % 4]
  samples = heard(:twang(place, each(7, 4, 2, 1, 0), 80), 600, voicing: Voicing { scale })
  expect cents_off(samples, scale.hertz(place)).abs() <= 2
}

test "a bird honks at its own pitch, in every voice" {
  place = each(0..12)
  voicing = Voicing {
    scale: :frost,
    honk: each(HonkVoice.deadpan, HonkVoice.taxi, HonkVoice.bassoon),
  }

  samples = heard(each(Sound.honk(place, 100), Sound.long_honk(place)), 120, voicing: voicing)
  expect cents_off(samples, Scale.frost.hertz(place)).abs() <= 2
  expect amplitude_at(samples, Scale.frost.hertz(place)) > 0.3 * loudness(samples)
}

test "the lightest twang starts within three milliseconds, and still rings after two seconds" {
  samples = heard(:twang(5, each(0..8), 0), 2100)
  expect loudness(between(samples, 0, 3)) > 0.04
  expect loudness(between(samples, 2000, 2100)) > 0.003
}

// The level of the high frequencies, where the rattle is.
fn sizzle(samples: [F64]) -> F64 { ear.brightness(samples) * loudness(samples) }

test "only the pluck that leaves one to go rattles" {
  place = each(0, 5, 11)
  strength = each(0, 100)
  rattle = sizzle(between(heard(:twang(place, 1, strength), 250), 40, 250))
  plain = sizzle(between(heard(:twang(place, each(0, 2), strength), 250), 40, 250))
  expect rattle > 1.5 * plain
}

test "only the last pluck pops" {
  plucks_left = each(0..8)
  samples = heard(:twang(3, plucks_left, 60), 400)
  is_pop = loudness(between(samples, 320, 356)) > 1.8 * loudness(between(samples, 260, 296))
  expect is_pop == (plucks_left == 0)
}
