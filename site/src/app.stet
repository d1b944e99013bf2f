// Flamingos Until Sunrise, an instrument that melts as it's played.
import ./controls { Controls }
import ./flock { Flock }
import ./keyboard
import ./scene { Scene }
import ./speaker { BrowserSpeaker, Speaker }
import ./stars { Stars }
import ./story { Story }

with Speaker = BrowserSpeaker {}

view Page() {
  <main class="dark" on.keydown={keyboard.press(event)} on.keyup={keyboard.let_go(event)}>
    <Scene/>
    <Stars/>
    <header>
      <h1>"Flamingos " <span>"until sunrise"</span></h1>
      <Controls/>
    </header>
    <Flock/>
    <Story/>
  </main>
}
