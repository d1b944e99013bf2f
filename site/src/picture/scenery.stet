// The sky, the hills, the bank, the frozen lake and the drizzle.
import browser
import math { pi }
import ./daylight { first_light }
import ./paint { Color, disc, glow, scatter, stroke, white }
import ./palette { Palette }
import ./stage { Point, Stage }

pub fn draw_land(pen: CanvasRenderingContext2D, stage: Stage, daylight: F64) {
  colors = Palette.at(daylight)
  risen = max(0.0, daylight - first_light) / (1.0 - first_light)
  draw_sky(pen, stage, colors)
  if risen > 0.0 { draw_sunlight(pen, stage, risen) }
  draw_clouds(pen, stage, colors)
  draw_veil(pen, stage, daylight)
  if risen > 0.0 { draw_sun(pen, stage, risen) }
  draw_ridge(
    pen,
    stage,
    0.15,
    1,
    colors.hills.toward(colors.sky.toward(colors.horizon, 0.25), 0.45),
  )
  draw_ridge(pen, stage, 0.095, 2, colors.hills)
  draw_ice(pen, stage, colors)
  if risen > 0.0 { draw_glitter(pen, stage, risen) }
  draw_ridge(pen, stage, 0.024, 3, colors.bank)
  draw_reeds(pen, stage, colors)
}

fn draw_sky(pen: CanvasRenderingContext2D, stage: Stage, colors: Palette) {
  sky = pen.create_linear_gradient(0, 0, 0, stage.shore())
  sky.add_color_stop(0, colors.zenith.css())
  sky.add_color_stop(0.5, colors.sky.css())
  sky.add_color_stop(0.85, colors.horizon.css())
  pen.fill_style = sky
  pen.fill_rect(0, 0, stage.width, stage.shore() + 1.0)
}

fn sun_color(risen: F64) -> Color { Color(0xff7a52).toward(Color(0xfff3cf), risen) }

fn sun_center(stage: Stage, risen: F64) -> Point {
  Point(stage.width / 2.0, stage.shore() - 0.13 * stage.height * risen)
}

fn draw_sunlight(pen: CanvasRenderingContext2D, stage: Stage, risen: F64) {
  center = sun_center(stage, risen)
  glow(pen, center, 0.55 * stage.height, Color(0xffb066), 0.85 * risen, flatness: 0.5)
  glow(pen, center, 0.17 * stage.height, sun_color(risen), risen)
}

fn draw_sun(pen: CanvasRenderingContext2D, stage: Stage, risen: F64) {
  color = sun_color(risen).css(alpha: min(1.0, 10.0 * risen))
  disc(pen, sun_center(stage, risen), 0.07 * stage.height, color)
}

// A veil of night stays behind the stars, so that they can be read by day. It thins out along a
// curve that ends behind the hills, since the eye would see any corner in it as a band.
fn draw_veil(pen: CanvasRenderingContext2D, stage: Stage, daylight: F64) {
  shore = stage.shore()
  veil = pen.create_linear_gradient(0, shore - 0.34 * stage.height, 0, shore - 0.04 * stage.height)
  for i in 0..=16 {
    down = F64(i) / 16.0
    veil.add_color_stop(
      down,
      Color(0x1a1060).css(alpha: 0.3 * daylight * (1.0 + (pi * down).cos())),
    )
  }

  pen.fill_style = veil
  pen.fill_rect(0, 0, stage.width, shore)
}

// The sun's path across the ice.
fn draw_glitter(pen: CanvasRenderingContext2D, stage: Stage, risen: F64) {
  for i in 0..26 {
    nearness = (F64(i + 2) / 28.0).powi(2)
    at = Point(
      stage.width / 2.0 + 70.0 * nearness * (scatter(i, 14) - 0.5),
      stage.shore() + 0.8 * nearness * (stage.height - stage.shore()),
    )
    radius = stage.height * (0.08 + 0.14 * nearness + 0.07 * scatter(i, 15))
    glow(pen, at, radius, sun_color(0.8 * risen), risen * (0.9 - 0.7 * nearness), flatness: 0.035)
  }
}

fn draw_clouds(pen: CanvasRenderingContext2D, stage: Stage, colors: Palette) {
  for i in 0..7 {
    at = Point(
      (F64(i) + scatter(i, 1)) / 7.0 * stage.width,
      (0.15 + 0.45 * scatter(i, 2)) * stage.shore(),
    )
    glow(pen, at, (0.2 + 0.25 * scatter(i, 3)) * stage.height, colors.horizon, 0.35, flatness: 0.1)
  }
}

// A skyline that's at most `height` of the window tall. It dips in the middle, where the sun rises.
fn draw_ridge(pen: CanvasRenderingContext2D, stage: Stage, height: F64, seed: Int, color: Color) {
  pen.begin_path()
  pen.move_to(0, stage.shore() + 1.0)
  for i in 0..=80 {
    across = F64(i) / 80.0
    along = (across - 0.5) * stage.width / stage.height + 2.1 * F64(seed)
    roll =
      0.82 + 0.12 * (7.0 * along).sin() + 0.05 * (17.0 * along).sin() + 0.015 * (41.0 * along).sin()
    valley = 0.72 + 1.3 * (across - 0.5).powi(2)
    pen.line_to(across * stage.width, stage.shore() - height * stage.height * roll * valley)
  }

  pen.line_to(stage.width, stage.shore() + 1.0)
  pen.fill_style = color.css()
  pen.fill()
}

fn draw_reeds(pen: CanvasRenderingContext2D, stage: Stage, colors: Palette) {
  reeds = Path2D()
  for i in 0..(stage.width / 9.0).to_int_clamped(0, 300) {
    x = scatter(i / 6, 4) * stage.width + 16.0 * scatter(i, 5)
    tip = Point(
      x + 18.0 * (scatter(i, 5) - 0.5),
      stage.shore() - (0.022 + 0.03 * scatter(i, 6)) * stage.height,
    )
    reeds.move_to(x, stage.shore())
    reeds.quadratic_curve_to(x, tip.y + 10.0, tip.x, tip.y)
  }

  stroke(pen, reeds, 1.3, colors.bank.css())
}

fn draw_ice(pen: CanvasRenderingContext2D, stage: Stage, colors: Palette) {
  depth = stage.height - stage.shore()
  ice = pen.create_linear_gradient(0, stage.shore(), 0, stage.height)
  ice.add_color_stop(0, colors.far_ice.toward(colors.hills, 0.6).css())
  ice.add_color_stop(0.09, colors.far_ice.css())
  ice.add_color_stop(0.45, (colors.far_ice * 0.3 + colors.sky * 0.4 + colors.near_ice * 0.3).css())
  ice.add_color_stop(1, colors.near_ice.css())
  pen.fill_style = ice
  pen.fill_rect(0, stage.shore(), stage.width, depth)

  // Streaks of frost crowd together toward the shore, which makes the lake lie flat.
  for i in 0..70 {
    nearness = scatter(i, 7).powi(2)
    length = (20.0 + 190.0 * nearness) * (0.4 + scatter(i, 8))
    pen.fill_style = white.css(alpha: 0.02 + 0.04 * scatter(i, 9))
    pen.fill_rect(
      scatter(i, 10) * stage.width - length / 2.0,
      stage.shore() + 0.75 * nearness * depth,
      length,
      1,
    )
  }
}

// `amount` is from 0 to 1.
pub fn draw_drizzle(pen: CanvasRenderingContext2D, stage: Stage, amount: F64, seconds: F64) {
  pen.line_width = 1
  pen.stroke_style = Color(0xc4c2ff).css(alpha: 0.17)
  for i in 0..(amount * min(stage.width / 7.0, 300.0)).to_int_clamped() {
    nearness = 0.4 + 0.6 * scatter(i, 11)
    fallen = (scatter(i, 12) + 0.55 * nearness * seconds).floor_mod(1.0) * stage.height
    x = (scatter(i, 13) * stage.width - 0.14 * fallen).floor_mod(stage.width)
    pen.begin_path()
    pen.move_to(x, fallen)
    pen.line_to(x - 2.2 * nearness, fallen + 16.0 * nearness)
    pen.stroke()
  }
}
