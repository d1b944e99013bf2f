// The ticks that keep the beat until the feet take over.
part of lake

// The ticks that are nearly due, for a player who wants them. They're handed out apart from the
// accompaniment, so that they can begin with the very next beat.
pub fn Lake.take_ticks(edit self) -> List<Cue> {
  claim identical(self, Lake { ..old self, next_tick: @next_tick })
  claim @next_tick == @pulse.exact_step(@now + 250) + 1
  claim bank.has_no_repeats(result)
  claim every cue: Cue {
    step = @pulse.exact_step(cue.time)
    result.has(cue) == (@now < cue.time <= @now + 250 and step >= old @next_tick and @is_tick(cue))
  }

  from = max(@next_tick, @step() + 1)
  @next_tick = @next_step()
  var cues = List<Cue>()
  for step in from..@next_tick {
    invariant bank.has_no_repeats(cues)
    invariant every cue in cues { from <= @pulse.exact_step(cue.time) < step and @is_tick(cue) }
    invariant every cue: Cue {
      if from <= @pulse.exact_step(cue.time) < step and @is_tick(cue) { cues.has(cue) }
    }

    if @has_tick(step) { cues.push(Cue.on(@pulse, step, :tick(step % bar == 0))) }
  }

  cues
}

// A tick is on a beat, from the start of a night until the feet begin, and is higher on a bar line.
spec fn Lake.is_tick(self, cue: Cue) -> Bool {
  step = @pulse.exact_step(cue.time)
  cue.is_on(@pulse) and step % 4 == 0 and cue.sound == :tick(step % 16 == 0) and match @dusk {
    none => not any bird in @night.birds {
      bird.freed_at() is some(freed) and freed + 20 * step_size <= step * step_size
    }
    some(began) => step * step_size >= began + 30 * step_size
  }
}

fn Lake.has_tick(self, step: Int) -> Bool {
  step % beat == 0 and match @dusk {
    none => not bank.have_feet_begun(@night, step)
    // The next night's first ticks are nearly due before dusk is over.
    some(began) => position_of(step) >= began + dusk_length
  }
}
