// What the page tells the synth of the time. audio/beat.tests has what the synth makes of it.
import test_tabs { wait }
import ./player { SilentSpeaker, leads_ms, open_lake, pluck, scheduled, small_window }
import ./speaker { Speaker }

with test_tabs, Speaker = SilentSpeaker {}

test "a bird with one pluck left drips, and each drip is sent early with the lake's time" {
  tab = open_lake(size: small_window)
  pluck(tab, "t", 7)
  tab.set_frame_rate(10)
  wait(3600ms)

  expect scheduled().all(cue => cue.sound == :drip(4))
  expect leads_ms().size == 3 and leads_ms().all(ms => 90 < ms <= 250)
}

test "the synth is told the time every 60 ms, with the tick on or off" {
  tab = open_lake(
    size: small_window,
    frame_rate: 50,
    choices: each(`{"is_ticking": true}`, `{"is_ticking": false}`),
  )
  sent = Speaker.send.calls.size
  wait(500ms)
  var times = List<Int>()
  for call in Speaker.send.calls[sent..] {
    if call.args.request is :schedule(_, now) | :sync_clock(now) { times.push(now) }
  }

  expect times == List.filled_by(8, i => 60 + 60 * i)
}
