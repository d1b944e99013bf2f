// The whole instrument, and the passing of time. Its hands, choices, dusk and ticks are in lake/.
import ./bank { Ending }
import ./cue { Cue, Sound, lookahead_ms }
import ./flamingo { Pluck }
import ./hold { Hand, Hold }
import ./night { Night }
import ./pulse {
  the_pulse_never_goes_back, Pulse, Tempo, bar, beat, position_of, step_of, step_size, usual_tempo,
}
import ./scale { Place, flock_size }
import ./thickness { Thickness }
import ./voicing { Voicing }

part lake/hands, lake/choices, lake/dusk, lake/ticks

pub type Lake {
  pub readonly night: Night,
  pub readonly holds: List<Hold?>,
  pub readonly now: Int = 0,
  // It runs on from night to night. The night has its own, which stays as it was once dusk comes.
  pub readonly pulse: Pulse,
  // The position at which the birds began walking back, for as long as they're doing so.
  pub readonly dusk: Int? = none,
  pub readonly voicing: Voicing = Voicing {},
  pub readonly thickness: Thickness,
  // The first step that hasn't had its chance of a tick.
  next_tick: Int = 0,
}
  claim @holds.size == flock_size and @now >= 0
  claim @dusk is not none or identical(@night.pulse, @pulse)
  // Only a bird that's in the ice can be held.
  claim every place in 0..flock_size { @holds[place] is none or not @night.birds[place].is_free() }
  // A hand holds one bird.
  claim every place in 0..flock_size {
    every other in 0..place {
      @holds[place] is none or @holds[place]?.hand != @holds[other]?.hand
    }
  }
  // Nothing is held while the birds walk back.
  claim @dusk is none or every hold in @holds { hold is none }
  // No pluck is in the future, so each new one is the latest.
  claim every bird in @night.birds {
    every pluck in bird.plucks { pluck.position <= @pulse.exact_position(@now) }
  }
  // The night has the chosen voicing for all of the accompaniment that's still to be handed out.
  claim @dusk is not none or every time: Int {
    time <= @now + lookahead_ms or @night.voicings.heard_at(time) == @voicing
  }
  // While there's a bird to play, the night has the chosen ice.
  claim @dusk is not none or @night.sunrise() is not none or @night.thickness() == @thickness

pub fn Lake.new(tempo: Tempo = usual_tempo, thickness: Thickness = :usual) -> Lake {
  pulse = Pulse(tempo: tempo)
  Lake { night: Night(pulse: pulse, thickness: thickness), holds: no_holds(), pulse, thickness }
}

// Where the pulse has got to.
pub fn Lake.position(self) -> Int { @pulse.position_at(@now) }

pub fn Lake.step(self) -> Int { step_of(@position()) }

pub fn Lake.is_piece_over(self) -> Bool {
  Ending.of(@night) is some(ending) and @step() >= ending.chord()
}

// Lets time pass, and returns the accompaniment that's now nearly due. Its claims come in three
// groups: what waiting leaves alone, when dusk comes and goes, and which cues are handed out.
pub fn Lake.advance(edit self, elapsed_ms: Size, nightfall: Nightfall) -> List<Cue> {
  // 1. Waiting moves the time on, and changes no choice.
  claim @now == old @now + elapsed_ms and @voicing == old @voicing and @thickness == old @thickness
  claim identical(@pulse, old @pulse) and @next_tick == old @next_tick

  // It never thaws a bird, and never undoes any playing unless night has been called.
  claim identical(@night, old @night) or (old @dusk is not none and @night.is_untouched())

  // However long a bird is held, it stays in the hand.
  claim if @dusk is none { identical(@holds, old @holds) }

  // 2. Dusk comes uncalled just if that was chosen, and it's two bars since the last word.
  claim if old @dusk is none {
    is_over = Ending.of(@night) is some(ending) and @step() >= ending.last_word() + 32
    @dusk == if nightfall == :by_itself and is_over { some(@position()) } else { none }
  }

  // It always ends, and then every bird is frozen afresh, in the ice that was last chosen.
  claim if old @dusk is some(began) {
    if @position() < began + 30 * step_size {
      @dusk == began
    } else {
      @dusk is none and @night.is_untouched() and @night.thickness() == @thickness
    }
  }

  // 3. The cues are on the pulse, and none comes twice.
  claim every cue in result { cue.is_on(@pulse) }
  claim bank.has_no_repeats(result)

  // Each call takes up where the last one stopped, and has just what's due.
  claim if old @dusk is none and @dusk is none {
    every cue: Cue {
      result.has(cue)
        == (old @now < cue.time - lookahead_ms <= @now
          and cue.is_on(@pulse)
          and bank.is_due(@night, @pulse.exact_step(cue.time), cue.sound))
    }
  }

  // The night remembers the voicing that each is handed out with.
  claim if @dusk is none {
    every cue in result { @night.voicings.heard_at(cue.time) == @voicing }
  }

  // At seven frames a second, each is still early by more than the 90 ms that the synth may drift.
  claim if elapsed_ms <= 160 {
    every cue in result { cue.time > @now + 90 }
  }

  from = @next_step()
  proof the_pulse_never_goes_back(@pulse, @now, @now + elapsed_ms)
  @now += elapsed_ms
  if @dusk is some(began) {
    chimes = chimes_between(@night, @pulse, began, from, @next_step())
    if @position() >= began + dusk_length { @freeze() }
    return chimes
  }

  if nightfall == :by_itself and @has_basked() {
    @call_night()
    return []
  }

  bank.cues_between(@night, from, @next_step())
}

// The first step whose accompaniment hasn't been handed out.
fn Lake.next_step(self) -> Int { @pulse.step_at(@now + lookahead_ms) + 1 }
