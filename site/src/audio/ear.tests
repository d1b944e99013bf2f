// Ways for a test to listen, which share no code with the synthesizer.
import math { tau }

pub fn between(samples: [F64], from_ms: Int, to_ms: Int) -> [F64] {
  samples[48 * from_ms..48 * to_ms]
}

// The left channel of a 16-bit stereo WAV file.
pub fn left_of(wav: [u8]) -> List<F64> {
  List.filled_by((wav.size - 44) / 4, frame => {
    word = wav.le16(44 + 4 * frame) else panic("the frame is within the file")
    F64(i16.wrap(word)) / 32_768.0
  })
}

pub fn loudness(samples: [F64]) -> F64 { (math.dot(samples, samples) / F64(samples.size)).sqrt() }

// This grows with the share of the sound that's in its high frequencies.
pub fn brightness(samples: [F64]) -> F64 {
  loudness(List.filled_by(samples.size - 1, i => samples[i + 1] - samples[i])) / loudness(samples)
}

fn faded(samples: [F64]) -> List<F64> {
  List.filled_by(samples.size, i => samples[i] * (1.0 - (tau * F64(i) / F64(samples.size)).cos()))
}

// This is Goertzel's algorithm.
fn amplitude(samples: [F64], hertz: F64) -> F64 {
  factor = 2.0 * (tau * hertz / 48_000.0).cos()
  var last = 0.0, earlier = 0.0
  for sample in samples {
    next = sample + factor * last - earlier
    earlier = last
    last = next
  }

  2.0 * (last * last + earlier * earlier - factor * last * earlier).abs().sqrt() / F64(samples.size)
}

pub fn amplitude_at(samples: [F64], hertz: F64) -> F64 { amplitude(faded(samples), hertz) }

// How many cents from `hertz` the strongest frequency is, of those within a semitone of it.
pub fn cents_off(samples: [F64], hertz: F64) -> Int {
  window = faded(samples)
  List
      .filled_by(101, i => 2 * i - 100)
      .max_by(cents => amplitude(window, hertz * (F64(cents) / 1200.0).exp2()))
    else panic("the list isn't empty")
}

// The multiple of `hertz` that's loudest, after the note itself. It tells the voices apart.
pub fn strongest_overtone(samples: [F64], hertz: F64) -> Int? {
  List.filled_by(10, i => i + 2).max_by(multiple => amplitude_at(samples, hertz * F64(multiple)))
}
