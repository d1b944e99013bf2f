// The canvas that fills the window, and is painted afresh for each frame.
import browser
import ./picture/figure
import ./picture/pose { Pose }
import ./picture/scenery
import ./picture/stage { Stage }
import ./rules/scale { flock_size }
import ./screen

pub view Scene() {
  <canvas role="img" aria-label="A frozen lake" on.mount={await animate(element)}></canvas>
}

fn animate(canvas: HTMLCanvasElement) {
  pen = canvas.get_context("2d") else return
  loop {
    fit(pen, screen.stage)
    draw(pen, screen.stage)
    _ = await Window.next_frame()
  }
}

// Past this many pixels, a frame costs more than the sharpness is worth.
const most_pixels = 4_000_000.0

// Sizes the canvas for the screen, and has the pen work in CSS pixels.
fn fit(pen: CanvasRenderingContext2D, stage: Stage) {
  ratio = min(window.device_pixel_ratio, (most_pixels / (stage.width * stage.height)).sqrt())
  width = (ratio * stage.width).to_int_clamped()
  height = (ratio * stage.height).to_int_clamped()
  canvas = pen.canvas
  if canvas.width != width or canvas.height != height {
    canvas.width = width
    canvas.height = height
  }

  pen.set_transform(ratio, 0, 0, ratio, 0, 0)
  pen.line_cap = :round
  pen.line_join = :round
}

fn draw(pen: CanvasRenderingContext2D, stage: Stage) {
  scenery.draw_land(pen, stage, 0.0)
  for place in reverse 0..flock_size {
    pose = Pose { spot: stage.ice_spot(place) }
    figure.draw_reflection(pen, pose, figure.plumage(place))
    figure.draw_bird(pen, pose, figure.plumage(place), 0.0)
  }

  scenery.draw_drizzle(pen, stage, 1.0, 0.0)
}
