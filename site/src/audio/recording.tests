import ./ear { amplitude_at, between, cents_off, left_of, loudness }

test "a recording is a stereo WAV file with the note in it, in the chosen scale" {
  wav = wav_of([(Cue { time: 7005, sound: :twang(2, 4, 80) }, Voicing { scale: :midnight })])
  expect wav.size == 44 + 3300 * 48 * 4
  expect wav.starts_with("RIFF")
    and wav[8..].starts_with("WAVEfmt ")
    and wav[36..].starts_with("data")
  expect wav.le32(4) == u32(wav.size - 8) and wav.le32(40) == u32(wav.size - 44)
  expect wav.le16(22) == 2 and wav.le32(24) == 48_000 and wav.le32(28) == 192_000

  left = left_of(wav)
  expect loudness(between(left, 0, 300)) == 0.0 and loudness(between(left, 300, 305)) > 0.05
  expect cents_off(between(left, 300, 800), 196.0).abs() <= 2
}

test "a recording has every cue on time, even those that come together" {
  cues =
    [(900, 3), (1500, 5), (1500, 7)].map(((time, place)) => Cue { time, sound: :honk(place, 100) })
  left = left_of(wav_of(cues.map(cue => (cue, Voicing {}))))
  for (at_ms, hertz) in [(300, 220.0), (900, 293.66), (900, 369.99)] {
    expect amplitude_at(between(left, at_ms - 90, at_ms), hertz) < 0.001
    expect amplitude_at(between(left, at_ms, at_ms + 90), hertz) > 0.04
  }
}

test "cues that come together each keep their own scale" {
  cue = Cue { time: 0, sound: :long_honk(2) }
  left = left_of(wav_of([(cue, Voicing {}), (cue, Voicing { scale: :frost })]))
  for hertz in [185.0, 174.61] { expect amplitude_at(between(left, 300, 1300), hertz) > 0.005 }
}
