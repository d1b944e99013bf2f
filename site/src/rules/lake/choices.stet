// How a choice of voicing, tempo or ice reaches this night, or waits for the next.
part of lake

pub fn Lake.set_voicing(edit self, voicing: Voicing) {
  claim identical(self, Lake { ..old self, night: @night, voicing })

  // A choice alters no pluck, and none of the accompaniment that has been handed out.
  claim identical(@night.birds, old @night.birds)
  claim every time: Int {
    time > @now + lookahead_ms
      or @night.voicings.heard_at(time) == (old @night).voicings.heard_at(time)
  }

  // Once night is called, a choice is only for the next one.
  claim if @dusk is not none { identical(@night, old @night) }

  @voicing = voicing
  if @dusk is none { @night.change_voicing(voicing, @now) }
}

pub fn Lake.set_tempo(edit self, tempo: Tempo) {
  claim identical(self, Lake { ..old self, night: @night, pulse: @pulse })
  claim @pulse.is_changed_from(old @pulse, tempo, @now + 250)

  // It alters no pluck, and so no rhythm. Once night is called, it's only for dusk and the next.
  claim identical(@night.birds, old @night.birds)
  claim if @dusk is not none { identical(@night, old @night) }

  @pulse.change_tempo(tempo, @now + lookahead_ms)
  if @dusk is none { @night.change_tempo(tempo, @now + lookahead_ms) }
}

pub fn Lake.set_thickness(edit self, thickness: Thickness) {
  claim identical(self, Lake { ..old self, night: @night, thickness })

  // It alters no pluck, so it frees no bird, refreezes none and changes no rhythm.
  claim identical(@night.birds, old @night.birds) and identical(@night.pulse, old @night.pulse)
  claim every time: Int {
    @night.voicings.heard_at(time) == (old @night).voicings.heard_at(time)
  }

  // The night remembers the ice that it had until now.
  claim every time: Int {
    time >= @now or @night.thicknesses.chosen_by(time) == (old @night).thicknesses.chosen_by(time)
  }

  // In the morning or at dusk, a choice is only for the next night.
  claim if @dusk is none and (old @night).sunrise() is none {
    @night.thickness() == thickness and @night.thicknesses.chosen_by(@now) == thickness
  } else {
    identical(@night, old @night)
  }

  @thickness = thickness
  if @dusk is none and @night.sunrise() is none { @night.change_thickness(thickness, @now) }
}
