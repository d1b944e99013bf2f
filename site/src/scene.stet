// The canvas that fills the window, and is painted afresh for each frame.
import browser
import ./picture/ankle
import ./picture/daylight { daylight_of, drizzle_of }
import ./picture/figure
import ./picture/motion
import ./picture/scenery
import ./picture/stage { Stage }
import ./rules/lake { Lake }
import ./rules/scale { flock_size }
import ./screen
import ./session

pub view Scene() {
  <canvas role="img" aria-label="A frozen lake" on.mount={await animate(element)}></canvas>
}

fn animate(canvas: HTMLCanvasElement) {
  pen = canvas.get_context("2d") else return
  loop {
    fit(pen, screen.stage)
    draw(pen, screen.stage, session.lake)
    _ = await Window.next_frame()
  }
}

// Past this many pixels, a frame costs more than the sharpness is worth.
const most_pixels = 4_000_000.0

// Sizes the canvas for the screen, and has the pen work in CSS pixels.
fn fit(pen: CanvasRenderingContext2D, stage: Stage) {
  ratio = min(window.device_pixel_ratio, (most_pixels / (stage.width * stage.height)).sqrt())
  width = (ratio * stage.width).to_int_clamped()
  height = (ratio * stage.height).to_int_clamped()
  canvas = pen.canvas
  if canvas.width != width or canvas.height != height {
    canvas.width = width
    canvas.height = height
  }

  pen.set_transform(ratio, 0, 0, ratio, 0, 0)
  pen.line_cap = :round
  pen.line_join = :round
}

fn draw(pen: CanvasRenderingContext2D, stage: Stage, lake: Lake) {
  scenery.draw_land(pen, stage, daylight_of(lake))
  draw_flock(pen, stage, lake)

  is_still = Window.matches_media("(prefers-reduced-motion: reduce)")
  scenery.draw_drizzle(
    pen,
    stage,
    drizzle_of(lake),
    if is_still { 0.0 } else { F64(lake.now) / 1000.0 },
  )
}

fn draw_flock(pen: CanvasRenderingContext2D, stage: Stage, lake: Lake) {
  far_to_near = List
    .filled_by(flock_size, place => (place, motion.pose_of(lake, place, stage)))
    .sorted_by(((_, pose)) => pose.spot.y.to_int_clamped())
  for (place, pose) in far_to_near {
    figure.draw_reflection(pen, pose, figure.plumage(place))
    ankle.draw_ice(pen, lake, place, stage.ice_spot(place))
  }

  for (place, pose) in far_to_near {
    figure.draw_bird(pen, pose, figure.plumage(place), daylight_of(lake))
    ankle.draw_grip(pen, lake, place, stage.ice_spot(place))
  }
}
