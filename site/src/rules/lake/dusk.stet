// How night returns: the birds walk back, and freeze afresh.
part of lake

// How long the birds take to walk back and freeze, which is seven and a half beats.
pub const dusk_length = 30 * step_size

pub table Nightfall | label: Str       | description: Str {
  when_called       | "When I call it" | "The birds stand in the sun until you're ready."
  by_itself         | "By itself"      | "They walk back a few bars after the piece ends."
}

// Sends the birds back to the ice.
pub fn Lake.call_night(edit self) {
  claim identical(self, Lake { ..old self, holds: @holds, dusk: @dusk })
  claim @dusk == ((old @dusk) else @position())

  if @dusk is not none { return }
  @slip_all()
  @dusk = @position()
}

// The birds freeze one to a step, from the lowest up, as dusk ends.
pub fn freezing_step(dusk: Int, place: Place) -> Int {
  step_of(dusk + dusk_length) - (flock_size - 1 - place)
}

// The sound of the ice closing round each bird that freezes from step `from` up to step `to`.
fn chimes_between(night: Night, pulse: Pulse, dusk: Int, from: Int, to: Int) -> List<Cue> {
  claim every cue in result { cue.is_on(pulse) and from <= pulse.exact_step(cue.time) < to }
  claim bank.has_no_repeats(result)

  var cues = List<Cue>()
  for place in 0..flock_size {
    invariant every cue in cues { cue.sound is :freeze(bird, _) and bird < place }

    step = freezing_step(dusk, place)
    if not (from <= step < to) { continue }
    scale = night.voicings.heard_at(pulse.time_of(step)).scale
    cues.push(Cue.on(pulse, step, :freeze(place, scale)))
  }

  cues
}

fn Lake.has_basked(self) -> Bool {
  Ending.of(@night) is some(ending) and @step() >= ending.last_word() + 2 * bar
}

fn Lake.freeze(edit self) {
  @night = Night(voicing: @voicing, pulse: @pulse, thickness: @thickness)
  @dusk = none
}
