// Renders cues to a WAV file, with the same synth that plays them live.
import ../rules/cue { Cue }
import ../rules/voicing { Voicing }
import ./signal { sample_rate, samples_per_ms }
import ./synth { Synth }

const lead_in_ms = 300
const tail_ms = 3000
const block_ms = 10
const channels = 2
const bytes_per_frame = 2 * channels

// The cues have to be in order.
pub fn wav_of(cues: [(Cue, Voicing)]) -> List<u8> {
  require cues.size > 0

  start = cues[0].0.time - lead_in_ms
  blocks = (cues[cues.size - 1].0.time + tail_ms - start) / block_ms
  var wav = header(blocks * block_ms * samples_per_ms * bytes_per_frame)
  var synth = Synth()

  var block = List.filled(channels * block_ms * samples_per_ms, F32(0.0))
  var sent = 0
  for now in 0..blocks * block_ms by block_ms {
    due = cues.partition_point(((cue, _)) => cue.time - start < now + block_ms)
    for (cue, voicing) in cues[sent..due] {
      synth.obey(:set_voicing(voicing))
      synth.obey(:schedule([Cue { ..cue, time: cue.time - start }], now))
    }

    sent = due
    synth.fill(edit block)
    for sample in block {
      wav.put_le16(u16.wrap((32_767.0 * F64(sample)).to_int_clamped(-32_767, 32_767)))
    }
  }

  wav
}

// This is the header for 16-bit PCM.
fn header(data_size: Int) -> List<u8> {
  var bytes = List<u8>()
  bytes.extend("RIFF")
  bytes.put_le32(u32(36 + data_size))
  bytes.extend("WAVEfmt ")
  bytes.put_le32(16)
  bytes.put_le16(1)
  bytes.put_le16(channels)
  bytes.put_le32(sample_rate)
  bytes.put_le32(sample_rate * bytes_per_frame)
  bytes.put_le16(bytes_per_frame)
  bytes.put_le16(16)
  bytes.extend("data")
  bytes.put_le32(u32(data_size))
  bytes
}
