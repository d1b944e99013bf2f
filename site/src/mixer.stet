// Keeps the synth's levels in step with the page, and tries out a choice of sound.
import tab
import ./picture/daylight { drizzle_of }
import ./rules/cue { Sound }
import ./session
import ./speaker { Speaker }

pub var is_muted = false

live volume = if @is_muted or not tab.visible { 0.0 } else { 1.0 }
live drizzle = drizzle_of(session.lake).round_to(1)

pub fn toggle_mute() { @is_muted = not @is_muted }

task send_levels {
  restart on @volume, @drizzle

  Speaker.send(:set_levels(@volume, @drizzle))
}

// Plays a few notes to try a choice by, at no cost to the birds.
pub action audition(sounds: List<Sound>) {
  restart if running

  for sound in sounds {
    await sleep(150ms)
    Speaker.send(:play(sound))
  }
}
