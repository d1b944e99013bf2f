// Keeps the last piece that reached sunrise, so that it can be saved even after night has returned.
import worker
import widgets/toasts
import ./audio/recording
import ./rules/night { Night }
import ./rules/performance
import ./session

var piece: Night? = none

pub live has_piece = @piece is not none

// A choice that's made during the ending is still part of the piece.
task keep_piece {
  run while session.night.sunrise() is not none
  restart on session.night

  @piece = session.night
}

pub action save() {
  skip if running

  night = @piece else return
  cues = performance.as_heard(night) else panic("a piece is only kept after sunrise")
  if await worker.run(() => recording.wav_of(cues)) is some(wav) {
    Files.download(Files.from_bytes("flamingos-until-sunrise.wav", "audio/wav", wav))
  } else {
    toasts.show("The recorder didn't load. Check your connection, and try again.", kind: :error)
  }
}
