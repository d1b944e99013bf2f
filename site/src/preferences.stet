// What the player has chosen. It's kept in the browser.
import json { Json }
import storage
import ./audio/honk { HonkVoice }
import ./audio/twang { TwangVoice }
import ./rules/lake { Nightfall }
import ./rules/pulse { Tempo }
import ./rules/scale { Scale }
import ./rules/thickness { Thickness }

pub data Preferences {
  scale: Scale = :lagoon,
  twang: TwangVoice = :ruler,
  honk: HonkVoice = :deadpan,
  nightfall: Nightfall = :when_called,
  tempo: Tempo = 100,
  is_ticking: Bool = false,
  thickness: Thickness = :usual,
}

pub Preferences is Json

live saved = storage.slot("preferences", Preferences {})

pub live chosen = @saved.value

pub fn choose(preferences: Preferences) { @saved.set(preferences) }
