import ./ear { amplitude_at, between, brightness, cents_off, loudness }

fn first_second(voice: TwangVoice, hertz: F64, firmness: Firmness, force: F64 = 1.0) -> List<F64> {
  var twang = Twang(voice, hertz, firmness, force)
  List.filled_by(48_000, _ => twang.next())
}

test "a twang is within two cents of its note throughout, however wet it is" {
  voice = each(TwangVoice.ruler, TwangVoice.neon, TwangVoice.jaw_harp)
  hertz = each(146.83, 329.63, 698.46)
  samples = first_second(voice, hertz, each(0..8))
  for from in 0..1000 by 250 {
    part = between(samples, from, from + 250)
    expect cents_off(part, hertz).abs() <= 2
    expect amplitude_at(part, hertz) > 0.5 * loudness(part)
  }
}

test "a glassy twang is brighter than a rubbery one, and that than a sloshy one" {
  voice = each(TwangVoice.ruler, TwangVoice.neon, TwangVoice.jaw_harp)
  glassy = brightness(first_second(voice, 220.0, 7))
  rubbery = brightness(first_second(voice, 220.0, 4))
  sloshy = brightness(first_second(voice, 220.0, 1))
  expect glassy > rubbery > sloshy
}

test "a harder pluck is brighter" {
  expect brightness(first_second(:ruler, 220.0, 4))
    > 1.15 * brightness(first_second(:ruler, 220.0, 4, force: 0.0))
}

test "a twang buzzes, three octaves below this note" {
  voice = each(TwangVoice.ruler, TwangVoice.neon, TwangVoice.jaw_harp)
  samples = first_second(voice, 220.0, 7)

  // A buzz shows as a tone that's its own frequency away from the note.
  expect amplitude_at(samples, 220.0 + 27.5) > 0.04 * amplitude_at(samples, 220.0)
}
