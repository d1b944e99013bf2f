// The bank's rhythms, written across the sky. Each bird has a row, at the height of its note, with
// the note's name and a star for each of its honks in four bars.
import ./preferences
import ./rules/bank { Ending }
import ./rules/flamingo { Mutter }
import ./rules/pulse { bar, cycle }
import ./rules/scale { Place, flock_size }
import ./screen
import ./session

// The step that's sounding, for as long as the bank is muttering.
live current_step: Int? = {
  step = session.lake.step()
  is_ending = Ending.of(session.night) is some(ending) and step >= ending.roll_call
  if is_ending or @is_dusk { none } else { step }
}

live is_dusk = session.lake.dusk is not none

live area = screen.stage.star_chart()

// The room that a note's name needs, in pixels.
const name_width = 20
const name_height = 12.0

// Where the rows are closer than that, the names are staggered in two or three columns.
live name_columns = (name_height * F64(flock_size) / @area.height).ceil().to_int_clamped()

pub view Stars() {
  if session.night.free_count() == 0 { return }

  <div
    class="star-chart"
    class.narrow-sky={screen.stage.has_two_rows()}
    class.setting={@is_dusk}
    style.height="{@area.height}px"
    style.padding-top="{@area.top}px"
    style.padding-right="{@area.left}px"
    style.padding-left="{@area.left + F64(name_width * @name_columns)}px"
  >
    <svg class="stars" role="img" aria-label="The rhythms on the bank, as rows of stars">
      <radialGradient id="starlight">
        <stop offset="0.25" stop-color="#fff8e8"/>
        // The deep pink rim keeps a star clear, even on a short screen where it's over the sun.
        <stop offset="0.42" stop-color="#d63384" stop-opacity="0.7"/>
        <stop offset="1" stop-color="#ff5fb0" stop-opacity="0"/>
      </radialGradient>
      for step in 0..=cycle by bar {
        x = "{100 * step / cycle}%"
        <line class="bar-line" x1={x} x2={x} y1="0%" y2="100%"/>
      }
      if @current_step is some(step) {
        <line class="playhead" x1={across(step)} x2={across(step)} y1="0%" y2="100%"/>
      }
      for place, bird in session.night.birds key place {
        if bird.mutter() is some(mutter) { <Row place={place} mutter={mutter}/> }
      }
    </svg>
  </div>
}

view Row(place: Place, mutter: Mutter) {
  live height = percent(flock_size - 1 - place, flock_size)
  live start = -name_width * (place % @name_columns)
  live sounding: Int? = if @current_step is some(step) and mutter.has_honk(step) {
    step % cycle
  } else {
    none
  }

  <g id="stars-{place}">
    <text x={@start - 4} y={@height}>{preferences.chosen.scale.note_name(place)}</text>
    <line class="staff" x1={@start} x2="100%" y1={@height} y2={@height}/>
    for step in mutter.steps_in_cycle() {
      <circle
        class.sounding={@sounding == step}
        cx={across(step)}
        cy={@height}
        r="0.85%"
        fill="url(#starlight)"
      />
    }
  </g>
}

fn across(step: Int) -> Text { percent(step % cycle, cycle) }

// The middle of one of `count` equal slots.
fn percent(slot: Int, count: Int) -> Text {
  "{(100.0 * (F64(slot) + 0.5) / F64(count)).to_fixed(2)}%"
}
