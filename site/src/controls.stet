// The buttons in the corner, and the choices behind them.
import browser
import icons { Icon }
import widgets/floating
import widgets/menus
import ./audio/honk { HonkVoice }
import ./audio/twang { TwangVoice }
import ./mixer
import ./preferences { Preferences }
import ./recorder
import ./rules/cue { Sound }
import ./rules/lake { Nightfall }
import ./rules/pulse { Tempo, fastest_tempo, slowest_tempo }
import ./rules/scale { Scale }
import ./rules/taps { Taps }
import ./rules/thickness { Thickness }
import ./session
import ./speaker { Speaker }

var taps = Taps()
var tune_button: HTMLElement? = none

// The popover keeps its own state, and shows it on its button.
pub fn is_tune_open() -> Bool { @tune_button?.get_attribute("aria-expanded") == "true" }

pub view Controls() {
  <button
    class="ghost icon"
    aria-label={if mixer.is_muted { "Unmute" } else { "Mute" }}
    on.click={mixer.toggle_mute()}
  >
    <Icon name={if mixer.is_muted { icons.volume_x } else { icons.volume_2 }}/>
  </button>
  <menus.Popover
    class="ghost"
    popup_label="Choices"
    popup_class="choices"
    placement={floating.Placement { align: :end }}
    on.mount={@tune_button = element}
  >
    view label() { <Icon name={icons.sliders_horizontal}/>"Tune" }
    <Choices/>
  </menus.Popover>
}

view Choices() {
  live chosen = preferences.chosen

  <TempoChoices/>
  <fieldset>
    <legend>"Ice " <span>"{@chosen.thickness.plucks} plucks a bird"</span></legend>
    for thickness in Thickness.all {
      <Choice
        label={thickness.label}
        is_chosen={@chosen.thickness == thickness}
        on.click={preferences.choose(Preferences { ..@chosen, thickness })}
      />
    }
  </fieldset>
  <fieldset>
    <legend>"Scale"</legend>
    for scale in Scale.all {
      <Choice
        label={scale.label}
        is_chosen={@chosen.scale == scale}
        on.click={choose_scale(scale)}
      />
    }
    <small>{@chosen.scale.description}</small>
  </fieldset>
  <fieldset>
    <legend>"Twang"</legend>
    for twang in TwangVoice.all {
      <Choice
        label={twang.label}
        is_chosen={@chosen.twang == twang}
        on.click={choose_twang(twang)}
      />
    }
  </fieldset>
  <fieldset>
    <legend>"Honk"</legend>
    for honk in HonkVoice.all {
      <Choice label={honk.label} is_chosen={@chosen.honk == honk} on.click={choose_honk(honk)}/>
    }
  </fieldset>
  <fieldset>
    <legend>"Night returns"</legend>
    for nightfall in Nightfall.all {
      <Choice
        label={nightfall.label}
        is_chosen={@chosen.nightfall == nightfall}
        on.click={preferences.choose(Preferences { ..@chosen, nightfall })}
      />
    }
    <small>{@chosen.nightfall.description}</small>
  </fieldset>
  if recorder.has_piece {
    <button class="command" aria-busy={recorder.save.running} on.click={recorder.save()}>
      <Icon name={icons.download}/>"Save the last piece"
    </button>
  }
  <StartOverButton/>
}

view TempoChoices() {
  live chosen = preferences.chosen

  <fieldset class="tempo">
    <legend>"Tempo " <span>"{@chosen.tempo} beats a minute"</span></legend>
    <input
      type="range"
      aria-label="Beats a minute"
      min={slowest_tempo}
      max={fastest_tempo}
      value={@chosen.tempo}
      on.input={choose_tempo(value)}
    />
    // A held Enter would click over and over.
    <button
      class="command"
      on.click={tap()}
      on.keydown.enter={if event.repeat { event.prevent_default() }}
    >
      "Tap"
    </button>
    <Choice label="Tick" is_chosen={@chosen.is_ticking} on.click={toggle_tick()}/>
  </fieldset>
}

view StartOverButton() {
  live can_start_over = session.lake.dusk is none and not session.night.is_untouched()

  <button class="command" disabled={not @can_start_over} on.click={start_over()}>
    <Icon name={icons.snowflake}/>"Refreeze and start over"
  </button>
}

view Choice(label: Str, is_chosen: Bool, on.click) {
  <button class="choice" aria-pressed={is_chosen} on.click={on.click()}>{label}</button>
}

fn choose_tempo(tempo: Tempo) {
  preferences.choose(Preferences { ..preferences.chosen, tempo })
}

fn tap() {
  if @taps.tap(session.clock_ms()) is some(tempo) { choose_tempo(tempo) }
}

fn toggle_tick() {
  chosen = preferences.chosen
  preferences.choose(Preferences { ..chosen, is_ticking: not chosen.is_ticking })
  if preferences.chosen.is_ticking { Speaker.wake() }
}

fn choose_scale(scale: Scale) {
  preferences.choose(Preferences { ..preferences.chosen, scale })
  mixer.audition(List.filled_by(6, step => Sound.twang(5 + step, 7, 10)))
}

// It's heard glassy, rubbery and then sloshy.
fn choose_twang(twang: TwangVoice) {
  preferences.choose(Preferences { ..preferences.chosen, twang })
  mixer.audition([:twang(5, 7, 60), :twang(3, 4, 60), :twang(0, 2, 60)])
}

fn choose_honk(honk: HonkVoice) {
  preferences.choose(Preferences { ..preferences.chosen, honk })
  mixer.audition([:honk(3, 100), :honk(3, 70), :honk(5, 100)])
}

fn start_over() {
  menus.close_popover()
  session.call_night()
}
