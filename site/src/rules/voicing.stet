// The choices that decide how a sound is heard.
import ../audio/honk { HonkVoice }
import ../audio/twang { TwangVoice }
import ./scale { Scale }

pub data Voicing { scale: Scale = :lagoon, twang: TwangVoice = :ruler, honk: HonkVoice = :deadpan }
