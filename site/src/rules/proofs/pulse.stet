part of pulse

spec fn ns_in(stretch: Stretch, position: Int) -> Int {
  stretch.start_ns + (position - stretch.step * step_size).ceil_div(stretch.tempo)
}

spec fn position_in(stretch: Stretch, ns: Int) -> Int {
  stretch.step * step_size + (ns - stretch.start_ns) * stretch.tempo
}

// Each has a new tempo, and takes over on a beat, at the moment when the one before gets there.
spec fn are_joined(stretches: [Stretch]) -> Bool {
  (every i in 1..stretches.size {
    stretches[i].step % beat == 0
      and stretches[i].start_ns == ns_in(stretches[i - 1], stretches[i].step * step_size)
      and stretches[i].tempo != stretches[i - 1].tempo
  })
    and every later in 0..stretches.size {
      every earlier in 0..later {
        stretches[earlier].step < stretches[later].step
          and stretches[earlier].start_ns < stretches[later].start_ns
      }
    }
}

// The stretch that has a position.
spec fn index_at(stretches: [Stretch], position: Int) -> Int {
  opaque

  require stretches.size > 0
  claim 0 <= result < stretches.size
  claim result == 0 or stretches[result].step * step_size <= position
  claim every i in result + 1..stretches.size { position < stretches[i].step * step_size }

  stretches.find_last_where(stretch => stretch.step * step_size <= position) else 0
}

// The stretch that has a moment.
spec fn index_by(stretches: [Stretch], ns: Int) -> Int {
  opaque

  require stretches.size > 0
  claim 0 <= result < stretches.size
  claim result == 0 or stretches[result].start_ns <= ns
  claim every i in result + 1..stretches.size { ns < stretches[i].start_ns }

  stretches.find_last_where(stretch => stretch.start_ns <= ns) else 0
}

proof fn match_in(stretch: Stretch, position: Int, ns: Int) {
  claim (ns_in(stretch, position) <= ns) == (position <= position_in(stretch, ns))
}

pub proof fn times_match_positions(pulse: Pulse, position: Int, time: Int) {
  about pulse.exact_ns(position), pulse.exact_position(time)
  claim (pulse.exact_ns(position) <= time * ns_per_ms) == (position <= pulse.exact_position(time))

  spec all = pulse.stretches
  spec ns = time * ns_per_ms
  spec i = index_at(all, position)
  spec j = index_by(all, ns)
  prove pulse.exact_ns(position) == ns_in(all[i], position)
  prove pulse.exact_position(time) == position_in(all[j], ns)
  match_in(all[i], position, ns)
  if j < i {
    match_in(all[j], all[j + 1].step * step_size, ns)
    prove position_in(all[j], ns) < all[j + 1].step * step_size <= all[i].step * step_size
    prove ns < all[i].start_ns <= ns_in(all[i], position)
  }

  if i < j {
    match_in(all[i], all[i + 1].step * step_size, all[i + 1].start_ns)
    match_in(all[i], position, all[i + 1].start_ns)
    prove ns_in(all[i], position) <= all[i + 1].start_ns <= all[j].start_ns
    prove position < all[j].step * step_size <= position_in(all[j], ns)
  }
}

// A pluck's position says just when it was played.
pub proof fn a_position_gives_back_its_time(pulse: Pulse, time: Int) {
  about pulse.exact_position(time)
  claim pulse.exact_ns(pulse.exact_position(time)) == time * ns_per_ms
}

// However long a tempo lasts, its steps are within a millisecond of where they should be.
pub proof fn errors_never_add_up(pulse: Pulse, from: Int, to: Int) {
  require from < to

  spec tempo = pulse.exact_tempo(from)

  require every step in from..to { pulse.exact_tempo(step) == tempo }

  claim -tempo
    < (pulse.exact_time(to) - pulse.exact_time(from)) * tempo - 15_000 * (to - from)
    < tempo

  spec all = pulse.stretches
  spec i = index_at(all, from * step_size)
  if i + 1 < all.size { prove pulse.exact_tempo(all[i + 1].step) == all[i + 1].tempo }

  prove pulse.exact_ns(from * step_size) == ns_in(all[i], from * step_size)
  rounds_up(all[i], from)
  rounds_up(all[i], to)
}

proof fn rounds_up(stretch: Stretch, step: Int) {
  spec time = ns_in(stretch, step * step_size).ceil_div(ns_per_ms)
  claim position_in(stretch, (time - 1) * ns_per_ms)
    < step * step_size
    <= position_in(stretch, time * ns_per_ms)
}

pub proof fn a_time_gives_back_its_step(pulse: Pulse, step: Int) {
  about pulse.exact_time(step)
  claim pulse.exact_step(pulse.exact_time(step)) == step

  errors_never_add_up(pulse, step, step + 1)
}

pub proof fn the_pulse_never_goes_back(pulse: Pulse, earlier: Int, later: Int) {
  require earlier <= later
  claim pulse.exact_position(earlier) <= pulse.exact_position(later)
}

// Two pulses agree up to a step if they have the same stretches before it, and `new` has at most
// one more, which begins on it.
spec fn agree_until(before: [Stretch], new: [Stretch], step: Int) -> Bool {
  (every i, stretch in before { stretch.step >= step or (i < new.size and new[i] == stretch) })
    and every i, stretch in new {
      stretch.step == step or (stretch.step < step and i < before.size and before[i] == stretch)
    }
}

proof fn keeps_a_moment(before: Pulse, new: Pulse, step: Int, position: Int) {
  require step > 0 and agree_until(before.stretches, new.stretches, step)
  require position <= step * step_size
  claim new.exact_ns(position) == before.exact_ns(position)
}

proof fn keeps_a_position(before: Pulse, new: Pulse, step: Int, time: Int) {
  require step > 0 and agree_until(before.stretches, new.stretches, step)
  require before.exact_position(time) < step * step_size
  claim new.exact_position(time) == before.exact_position(time)

  spec position = before.exact_position(time)
  keeps_a_moment(before, new, step, position + 1)
}

proof fn keeps_the_past(before: Pulse, new: Pulse, first: Int, after: Int) {
  require first > 0 and agree_until(before.stretches, new.stretches, first)
  require before.exact_step(after) < first
  claim every step: Int {
    step > first or new.exact_time(step) == before.exact_time(step)
  } by {
    keeps_a_moment(before, new, first, step * step_size)
  }

  claim every time: Int {
    time > after or new.exact_position(time) == before.exact_position(time)
  } by {
    keeps_a_position(before, new, first, time)
  }
}
