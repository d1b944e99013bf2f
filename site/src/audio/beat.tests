// Joins a lake to a synth as the page does, on a simulated computer, and listens to the ticks.
import ../rules/cue { Cue }
import ../rules/lake { Lake }
import ../rules/pulse { Pulse, Tempo }
import ./synth { Request, Synth }

type FrameMs = Int where 8 <= it <= 160
type BufferMs = Int where 2 <= it <= 10
type DelayMs = Int where 0 <= it <= 80
type HiccupMs = Int where 1 <= it <= 1300
type StartMs = Int where 0 <= it <= 300
type PartsPerMillion = Int where -200 <= it <= 200

// The sound is made a buffer at a time, by a clock that gains or loses a little. Every fifth
// request is held up on its way to the synth.
data Computer {
  frame_ms: Int = 17,
  buffer_ms: Int = 10,
  delay_ms: Int = 0,
  gain: PartsPerMillion = 0,
}

// The sound stops, or the page does, or its tab is hidden.
type Trouble = paused | held_up | hidden

data Hiccup { trouble: Trouble, from: Int, to: Int }

// When a tick came out: in the output's samples, in real time, and by the clock that times plucks.
data Heard { sample: Int, ms: Int, lake_ms: Int }

fn listen(tempo: Tempo, computer: Computer, hiccups: [Hiccup], until_ms: Int) -> List<Heard> {
  var lake = Lake(tempo: tempo), heard = List<Heard>()
  var synth = Synth(buffer_size: 48 * computer.buffer_ms)
  var block = List.filled(2 * 48 * computer.buffer_ms, F32(0.0))
  var on_the_way = List<(Int, Request)>()
  var caught_up_at = 0, sent_at = 0, sent = 0, played_ms = 0, made = 0
  for ms in 0..until_ms {
    trouble = hiccups.first_where(hiccup => hiccup.from <= ms < hiccup.to)?.trouble
    if trouble == :hidden { caught_up_at = ms }
    if ms % computer.frame_ms == 0 and trouble is none | some(:paused) {
      _ = lake.advance(min(ms - caught_up_at, 1000), :when_called)
      caught_up_at = ms
      ticks = if trouble is none { lake.take_ticks() } else { List<Cue>() }
      if not ticks.is_empty() or ms - sent_at >= 60 {
        sent_at = ms
        sent += 1
        due = ms + if sent % 5 == 0 { computer.delay_ms } else { 0 }
        request: Request = if ticks.is_empty() {
          :sync_clock(lake.now)
        } else {
          :schedule(ticks, lake.now)
        }

        if trouble is none { on_the_way.push((due, request)) }
      }
    }

    while on_the_way.first() is some((due, _)) and due <= ms { synth.obey(on_the_way.remove(0).1) }
    if trouble == :paused { continue }

    played_ms += 1
    if made >= 48 * played_ms * (1_000_000 + computer.gain) / 1_000_000 { continue }
    synth.fill(edit block)
    if block.find_where(sample => sample.abs() > 0.02) is some(at) {
      sample = made + at / 2
      if heard.last() is none or heard.last() is some(last) and sample > last.sample + 48 * 80 {
        // The middle of a buffer counts as coming out when it's made.
        out_at = ms + at / 96 - computer.buffer_ms / 2
        heard.push(Heard { sample, ms: out_at, lake_ms: lake.now + out_at - caught_up_at })
      }
    }

    made += block.size / 2
  }

  heard
}

// From three seconds after the last hiccup, each beat has one tick, within 20 ms of it.
fn expect_recovery(tempo: Tempo, computer: Computer, hiccups: [Hiccup]) {
  settled = (hiccups.last()?.to else 0) + 3000
  pulse = Pulse(tempo: tempo)
  heard = listen(tempo, computer, hiccups, settled + 3100)
  var steps = List<Int>()
  for tick in heard.filter(tick => tick.ms >= settled) {
    step = pulse.step_at(tick.lake_ms + 20)
    expect step % 4 == 0 and (tick.lake_ms - pulse.time_of(step)).abs() <= 20
    steps.push(step)
  }

  expect steps.size >= 3 and steps == List.filled_by(steps.size, i => steps[0] + 4 * i)

  // Before that a tick may be lost, but none is added.
  expect heard.size <= steps[steps.size - 1] / 4
}

test "the tick is back on the beat after a short pause, a long one or a page that's held up" {
  (tempo, trouble, ms) = each(
    (100, Trouble.paused, 30),
    (100, Trouble.paused, 50),
    (100, Trouble.paused, 60),
    (100, Trouble.paused, 80),
    (100, Trouble.paused, 500),
    (100, Trouble.held_up, 1065),
    (160, Trouble.paused, 60),
  )

  expect_recovery(tempo, Computer {}, [Hiccup { trouble, from: 2000, to: 2000 + ms }])
}

test "three seconds after any hiccups, the tick is on the beat that times the plucks" (
  tempo: Tempo,
  frame_ms: FrameMs,
  buffer_ms: BufferMs,
  delay_ms: DelayMs,
  gain: PartsPerMillion,
  troubles: [(Trouble, HiccupMs, HiccupMs); 2],
) {
  set_time_limit(240s)
  var hiccups = List<Hiccup>()
  for (trouble, gap, length) in troubles {
    from = (hiccups.last()?.to else 0) + gap
    hiccups.push(Hiccup { trouble, from, to: from + length })
  }

  expect_recovery(tempo, Computer { frame_ms, buffer_ms, delay_ms, gain }, hiccups)
}

fn expect_steady(tempo: Tempo, heard: [Heard]) {
  for i in 1..heard.size {
    expect (heard[i].sample - heard[i - 1].sample - 48 * 60_000 / tempo).abs() <= 48
  }
}

test "with no hiccup, each tick comes a beat after the last, however unevenly requests arrive" (
  frame_ms: FrameMs,
  buffer_ms: BufferMs,
  delay_ms: DelayMs,
  gain: PartsPerMillion,
  start_ms: StartMs,
) {
  set_time_limit(240s)
  computer = Computer { frame_ms, buffer_ms, delay_ms, gain }
  start = [Hiccup { trouble: :paused, from: 0, to: start_ms }]
  heard = listen(100, computer, start, 6300)
  expect heard.size == 10

  // The very first request sets the synth's clock, so it's a hiccup if that one is held up.
  spacing = 60.ceil_div(frame_ms) * frame_ms
  is_first_late = delay_ms > 0 and start_ms.ceil_div(spacing) == 5
  if is_first_late { expect_recovery(100, computer, start) } else { expect_steady(100, heard) }
}

test "a request with no cues doesn't move the beat, however late it is" {
  var synth = Synth()
  synth.obey(:sync_clock(0))
  var block = List.filled(2 * 48 * 300, F32(0.0))
  synth.fill(edit block)
  synth.obey(:sync_clock(10))
  synth.obey(:schedule([Cue { time: 500, sound: :honk(3, 100) }], 293))
  synth.fill(edit block)
  expect block.find_where(sample => sample != 0.0) == 2 * 48 * 200
}

test "one lost buffer makes the tick creep back to the beat, and not jump" {
  heard = listen(100, Computer {}, [Hiccup { trouble: :paused, from: 2000, to: 2010 }], 30_300)
  expect_steady(100, heard)
  expect (heard[49].lake_ms - 30_000).abs() <= 6
}

test "if the very first request is held up, the tick finds the beat" {
  computer = Computer { frame_ms: 9, buffer_ms: 4, delay_ms: each(10, 18, 80) }
  expect_recovery(100, computer, [Hiccup { trouble: :paused, from: 0, to: 299 }])
}

test "with a large buffer, as for wireless headphones, the tick settles and then stays steady" {
  set_time_limit(240s)
  (frame_ms, buffer_ms) = (each(16, 17, 33), each(20, 23, 32, 43, 64, 80, 120))
  computer = Computer { frame_ms, buffer_ms, delay_ms: 20, gain: 100 }
  heard = listen(100, computer, [Hiccup { trouble: :paused, from: 0, to: each(0, 50) }], 30_300)
  expect heard.size == 50
  expect_steady(100, heard.filter(tick => tick.ms >= 3000))
}

test "a sound card whose clock gains or loses stays on the beat for minutes, and never jumps" {
  set_time_limit(240s)
  heard = listen(60, Computer { gain: each(-200, 200) }, [], 180_500)
  expect heard.size == 180
  expect_steady(60, heard)
  for i, tick in heard { expect (tick.lake_ms - 1000 * (i + 1)).abs() <= 20 }
}
