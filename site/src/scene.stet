// The two canvases that fill the window, one for the land and one for all that moves.
import browser
import tab
import ./picture/ankle
import ./picture/daylight { daylight_of, drizzle_of }
import ./picture/figure
import ./picture/motion
import ./picture/scenery
import ./picture/stage { Stage }
import ./rules/lake { Lake }
import ./rules/scale { flock_size }
import ./screen
import ./session
import ./speaker

// The land is repainted only when one of these changes. A browser may wipe a hidden tab's canvas.
live land = (screen.stage, daylight_of(session.lake), tab.visible)

pub view Scene() {
  <canvas
    id="land"
    role="img"
    aria-label="A frozen lake"
    on.mount={await paint_land(element)}
  ></canvas>
  <canvas id="birds" aria-hidden="true" on.mount={await paint_birds(element)}></canvas>
}

fn paint_land(canvas: HTMLCanvasElement) {
  pen = canvas.get_context("2d") else return
  loop {
    await until not speaker.is_catching_up
    painted = @land
    fit(pen, screen.stage)
    scenery.draw_land(pen, screen.stage, daylight_of(session.lake))
    await until @land != painted
  }
}

fn paint_birds(canvas: HTMLCanvasElement) {
  pen = canvas.get_context("2d") else return
  loop {
    await until not speaker.is_catching_up
    fit(pen, screen.stage)
    pen.clear_rect(0, 0, screen.stage.width, screen.stage.height)
    draw_flock(pen, screen.stage, session.lake)
    draw_weather(pen, screen.stage, session.lake)
    _ = await Window.next_frame()
  }
}

// Past this many pixels, a frame costs more than the sharpness is worth.
const most_pixels = 4_000_000.0

// Sizes the canvas for the screen, and has the pen work in CSS pixels.
fn fit(pen: CanvasRenderingContext2D, stage: Stage) {
  ratio = min(window.device_pixel_ratio, (most_pixels / (stage.width * stage.height)).sqrt())
  width = (ratio * stage.width).to_int_clamped()
  height = (ratio * stage.height).to_int_clamped()
  canvas = pen.canvas
  if canvas.width != width or canvas.height != height {
    canvas.width = width
    canvas.height = height
  }

  pen.set_transform(ratio, 0, 0, ratio, 0, 0)
  pen.line_cap = :round
  pen.line_join = :round
}

fn draw_weather(pen: CanvasRenderingContext2D, stage: Stage, lake: Lake) {
  is_still = Window.matches_media("(prefers-reduced-motion: reduce)")
  seconds = if is_still { 0.0 } else { F64(lake.now) / 1000.0 }
  scenery.draw_drizzle(pen, stage, drizzle_of(lake), seconds)
}

fn draw_flock(pen: CanvasRenderingContext2D, stage: Stage, lake: Lake) {
  far_to_near = List
    .filled_by(flock_size, place => (place, motion.pose_of(lake, place, stage)))
    .sorted_by(((_, pose)) => pose.spot.y.to_int_clamped())
  for (place, pose) in far_to_near {
    figure.draw_reflection(pen, pose, figure.plumage(place))
    ankle.draw_ice(pen, lake, place, stage.ice_spot(place))
  }

  for (place, pose) in far_to_near {
    figure.draw_bird(pen, pose, figure.plumage(place), daylight_of(lake))
    ankle.draw_grip(pen, lake, place, stage.ice_spot(place))
  }
}
