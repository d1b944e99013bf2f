// Flamingos Until Sunrise, an instrument that melts as it's played.
import ./controls { Controls }
import ./flock { Flock }
import ./keyboard
import ./pointer
import ./rules/lake { Lake }
import ./rules/night { Night }
import ./rules/performance
import ./scene { Scene }
import ./session
import ./speaker { BrowserSpeaker, Speaker }
import ./stars { Stars }
import ./story { Story }

with Speaker = BrowserSpeaker {}

// Only playing thaws a bird, so no timer, frame or choice may let one go.
claim never uses Night.pluck except [Lake.release, performance.replay]
claim never uses Lake.release except [session.release]
claim never uses session.release except [keyboard.let_go, pointer.let_go, pointer.click]

// A pointer plays only by letting go of its main button, or by a click, and only on a bird.
claim never uses pointer.let_go except [flock.Bird]
claim never uses pointer.click except [flock.Bird]

// Nor may any of those undo the playing. Night is called by two buttons, or by the lake's own rule.
claim never uses Lake.call_night except [session.call_night, Lake.advance]
claim never uses session.call_night except [controls.StartOverButton, story.NightButton]

// The synth is given no voicing that the lake, and so the saved piece, doesn't know of.
claim before Speaker.send(request) {
  if request is :set_voicing(chosen) { Lake.set_voicing(voicing: chosen) returned _ }
}

view Page() {
  <main
    class="dark"
    on.keydown={keyboard.press(event)}
    on.keyup={keyboard.let_go(event)}
    // A long press's menu would take every finger off the birds.
    on.contextmenu={if event.touch { event.prevent_default() }}
  >
    <Scene/>
    <Stars/>
    <header>
      <h1>"Flamingos " <span>"until sunrise"</span></h1>
      <Controls/>
    </header>
    <Flock/>
    <Story/>
  </main>
}
