// Colors, and the few brush strokes that the drawings share.
import browser
import math { tau }
import ./stage { Point }

pub data Color { red: F64 = 0.0, green: F64 = 0.0, blue: F64 = 0.0 }
pub Color is vector

pub fn Color.new(hex: Int) -> Color {
  Color { red: F64(hex >> 16), green: F64((hex >> 8) & 255), blue: F64(hex & 255) }
}

pub fn Color.toward(self, other: Color, share: F64) -> Color { self + (other - self) * share }

pub fn Color.css(self, alpha: F64 = 1.0) -> Text {
  "rgb({@red.to_fixed(0)} {@green.to_fixed(0)} {@blue.to_fixed(0)} / {alpha.to_fixed(3)})"
}

pub const white = Color(0xffffff)

// A number from 0 to 1 that looks random, but is the same in every frame.
pub fn scatter(index: Int, salt: Int) -> F64 {
  ((F64(index) * 12.9898 + F64(salt) * 78.233).sin() * 43758.5453).floor_mod(1.0)
}

// A soft pool of light, which is `flatness` times as tall as it's wide.
pub fn glow(
  pen: CanvasRenderingContext2D,
  at: Point,
  radius: F64,
  color: Color,
  alpha: F64,
  flatness: F64 = 1.0,
) {
  light = pen.create_radial_gradient(0, 0, 0, 0, 0, radius)
  light.add_color_stop(0, color.css(alpha: alpha))
  light.add_color_stop(0.45, color.css(alpha: 0.33 * alpha))
  light.add_color_stop(1, color.css(alpha: 0.0))
  pen.save()
  pen.transform(1, 0, 0, flatness, at.x, at.y)
  pen.fill_style = light
  pen.fill_rect(-radius, -radius, 2.0 * radius, 2.0 * radius)
  pen.restore()
}

pub fn disc(pen: CanvasRenderingContext2D, at: Point, radius: F64, style: Str) {
  pen.fill_style = style
  pen.begin_path()
  pen.arc(at.x, at.y, radius, 0, tau)
  pen.fill()
}

pub fn stroke(pen: CanvasRenderingContext2D, path: Path2D, width: F64, style: Str) {
  pen.line_width = width
  pen.stroke_style = style
  pen.stroke(path)
}
