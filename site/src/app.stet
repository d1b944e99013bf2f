// Flamingos Until Sunrise, an instrument that melts as it's played.
import ./scene { Scene }

view Page() {
  <main class="dark">
    <Scene/>
    <header>
      <h1>"Flamingos " <span>"until sunrise"</span></h1>
    </header>
  </main>
}
