// Keeps the last piece that reached sunrise, so that it can be saved even after night has returned.
import worker
import widgets/toasts
import ./audio/recording
import ./mixer
import ./rules/night { Night }
import ./rules/performance
import ./session

var piece: Night? = none

pub live has_piece = @piece is not none

task keep_piece {
  run while session.night.sunrise() is not none

  @piece = session.night
}

pub action save() {
  skip if running

  night = @piece else return
  cues = performance.cues_of(night) else panic("a piece is only kept after sunrise")
  voicing = mixer.voicing
  if await worker.run(() => recording.wav_of(cues, voicing)) is some(wav) {
    Files.download(Files.from_bytes("flamingos-until-sunrise.wav", "audio/wav", wav))
  } else {
    toasts.show("The recorder didn't load. Check your connection, and try again.", kind: :error)
  }
}
