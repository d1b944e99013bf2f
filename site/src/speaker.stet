// Carries requests to the synth on the browser's audio thread. It's a port so that tests can
// listen.
import browser
import sound
import ./audio/signal { sample_rate, samples_in }
import ./audio/synth { Request, Synth }

pub port Speaker {
  send(request: Request)

  // Asks the browser for sound, which it allows only from a gesture.
  wake()
  is_awake() -> Bool
}

pub data BrowserSpeaker {}

pub BrowserSpeaker is Speaker {
  fn send(self, request: Request) { post(request) }
  fn wake(self) { resume() }
  fn is_awake(self) -> Bool { is_running() }
}

pub type Status = starting | ready | unavailable

pub var status = Status.starting

var audio: AudioContext? = none
var outbox: List<Request> = []

// A request can't go until the last one's answer is read, and painting would hold that answer up.
// So the picture waits while this is true.
pub live is_catching_up = @has_backlog and not @is_stuck

live has_backlog = @status == :ready and not @outbox.is_empty()
var is_stuck = false

// An audio thread that never answers mustn't stop the picture.
task notice_when_stuck {
  restart on @has_backlog

  @is_stuck = false
  if @has_backlog {
    await sleep(500ms)
    @is_stuck = true
  }
}

fn post(request: Request) {
  // Sounds that can't be played would pile up, and then all come at once. A note is sent even while
  // the browser has sound paused, since it wakes it.
  can_send = match request {
    :play(_) => @status == :ready
    :schedule(_, _) | :sync_clock(_) => is_running()
    :set_voicing(_) | :set_levels(_, _) => @status != :unavailable
  }

  if can_send { @outbox.push(request) }
  if request is :play(_) { resume() }
}

fn is_running() -> Bool { @status == :ready and @audio?.state == :running }

// A browser allows sound only from a gesture, and may take it away again, as for a phone call.
action resume() {
  overlap if running

  context = @audio else return

  // This fails only if the context has been closed, and then there's nothing to wake.
  if context.state != :running {
    await context.resume() catch _ {}
  }
}

// The synth is loaded with the page, so that even the first note has nothing to wait for.
task run_synth {
  if window.supports("AudioContext") and window.is_secure_context { await deliver_requests() }
  @status = :unavailable
}

// This returns only if the browser won't run the synth.
fn deliver_requests() {
  context = AudioContext(latency_hint: :interactive, sample_rate: sample_rate) catch _ { return }
  @audio = context
  buffer_size = samples_in(context.base_latency)
  var (node, kept) = await sound.keep(
    context,
    () => Synth(buffer_size: buffer_size),
    Synth.fill,
    channels: 2,
  ) else return
  node.connect(context.destination)
  @status = :ready

  loop {
    await until not @outbox.is_empty()
    requests = replace(edit @outbox, [])
    await kept.run((edit it) => {
      // The synth obeys each request, and just once.
      claim every request in requests { Synth.obey(request: request) called }
      claim Synth.obey.calls.size == requests.size

      for request in requests { it.obey(request) }
    })
  }
}
