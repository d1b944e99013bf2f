// Draws a flamingo as a neon sign.
import browser
import math
import ../rules/scale { Place, flock_size }
import ./daylight { first_light }
import ./paint { Color, disc, glow, stroke, white }
import ./pose { Pose }
import ./stage { Point }

// A shape is a starting point, and then two control points and an end for each curve.
const body: List<(F64, F64)> = [
  (-0.205, 0.465),
  (-0.15, 0.54), (-0.11, 0.635), (0.0, 0.625),
  (0.06, 0.62), (0.115, 0.58), (0.11, 0.525),
  (0.1, 0.46), (0.02, 0.44), (-0.04, 0.455),
  (-0.1, 0.47), (-0.15, 0.485), (-0.205, 0.465),
]

const wing: List<(F64, F64)> = [(0.045, 0.565), (0.04, 0.5), (-0.05, 0.5), (-0.115, 0.53)]

const neck: List<(F64, F64)> = [
  (0.11, 0.53),
  (0.2, 0.59), (0.135, 0.68), (0.075, 0.76),
  (0.01, 0.845), (-0.005, 0.955), (0.062, 0.975),
]

const head: List<(F64, F64)> = [
  (0.055, 0.972),
  (0.08, 1.0), (0.12, 0.995), (0.135, 0.968),
  (0.13, 0.955), (0.125, 0.945), (0.117, 0.933),
  (0.09, 0.925), (0.06, 0.935), (0.055, 0.972),
]

const upper_bill: List<(F64, F64)> = [(0.138, 0.966), (0.185, 0.945), (0.19, 0.915), (0.168, 0.868)]

const bill_color = Color(0xffd9b0)
const shadow = Color(0x1a0620)

// The low birds lean toward magenta, and the high ones toward coral.
pub fn plumage(place: Place) -> Color {
  Color(0xff35b8).toward(Color(0xff5c88), F64(place) / F64(flock_size - 1))
}

pub fn draw_bird(pen: CanvasRenderingContext2D, pose: Pose, color: Color, daylight: F64) {
  lit = 1.0 - 0.7 * daylight + pose.flare
  glow(pen, pose.locate(0.0, 0.6), 0.6 * pose.spot.size, color, 0.15 * lit)
  if pose.blur > 0.003 { draw_blur(pen, pose, color) }

  // By night a bird is only an outline, and the sun fills it in.
  pen.fill_style = shadow.toward(color, 0.25 + 0.3 * pose.flare + 0.6 * daylight).css(alpha: 0.85)
  pen.fill(curve(pose, body))
  glass = color.toward(shadow, 0.2 * daylight)
  draw_tube(pen, outline(pose), tube_width(pose), glass, lit)
  draw_face(pen, pose, color.toward(white, 0.45 - 0.3 * daylight))

  // A pale bill would be lost against the sunrise.
  darkness = (6.0 * (daylight - first_light)).clamp(0.0, 1.0)
  draw_bill(pen, pose, bill_color.toward(shadow, darkness), 0.5 * lit)
}

pub fn draw_reflection(pen: CanvasRenderingContext2D, pose: Pose, color: Color) {
  glow(
    pen,
    pose.locate(0.0, 0.0),
    0.5 * pose.spot.size,
    color,
    0.2 + 0.3 * pose.flare,
    flatness: 0.3,
  )
  path = outline(pose)
  fading = pen.create_linear_gradient(0, pose.spot.y, 0, pose.spot.y - 1.1 * pose.spot.size)
  fading.add_color_stop(0, color.css(alpha: 0.14 + 0.14 * pose.flare))
  fading.add_color_stop(1, color.css(alpha: 0.0))
  pen.save()
  pen.transform(1, 0, 0, -0.5, 0, 1.5 * pose.spot.y)
  pen.stroke_style = fading
  for width in [1.0, 3.5] {
    pen.line_width = width * tube_width(pose)
    pen.stroke(path)
  }

  pen.restore()
}

fn tube_width(pose: Pose) -> F64 { 0.9 + 0.011 * pose.spot.size }

// A neon tube is a white-hot core inside colored glass, inside a haze.
fn draw_tube(pen: CanvasRenderingContext2D, path: Path2D, width: F64, color: Color, lit: F64) {
  stroke(pen, path, 5.0 * width, color.css(alpha: 0.07 * lit))
  stroke(pen, path, 2.6 * width, color.css(alpha: 0.18 * lit))
  stroke(pen, path, 1.25 * width, color.css())
  stroke(pen, path, 0.5 * width, color.toward(white, min(1.0, 0.75 * lit)).css())
}

fn draw_blur(pen: CanvasRenderingContext2D, pose: Pose, color: Color) {
  for side in [-1.0, -0.5, 0.5, 1.0] {
    ghost = Pose { ..pose, bend: pose.bend + side * pose.blur }
    stroke(pen, outline(ghost), tube_width(pose), color.css(alpha: 0.3))
  }
}

// The eye is always half shut, whatever is being done to its owner.
fn draw_face(pen: CanvasRenderingContext2D, pose: Pose, color: Color) {
  pen.fill_style = color.css()
  pen.fill(curve(pose, head))
  disc(pen, pose.locate(0.099, 0.959), 0.009 * pose.spot.size, shadow.css())
  stroke(pen, line(pose, [(0.084, 0.966), (0.114, 0.966)]), 0.006 * pose.spot.size, shadow.css())
}

fn draw_bill(pen: CanvasRenderingContext2D, pose: Pose, color: Color, lit: F64) {
  gape = 0.06 * pose.beak
  bill = curve(pose, upper_bill)
  bill.add_path(curve(pose, [
    (0.122, 0.932),
    (0.15 - gape / 3.0, 0.92),
    (0.16 - gape / 2.0, 0.9),
    (0.168 - gape, 0.868),
  ]))
  draw_tube(pen, bill, 0.6 * tube_width(pose), color, lit)
}

fn outline(pose: Pose) -> Path2D {
  path = curve(pose, body)
  path.add_path(curve(pose, wing))
  path.add_path(curve(pose, neck))
  path.add_path(curve(pose, head))
  if pose.strides is some(strides) {
    path.add_path(walking_leg(pose, strides))
    path.add_path(walking_leg(pose, strides + 0.5))
  } else {
    path.add_path(line(pose, [(0.0, 0.45), (-0.014, 0.24), (0.0, 0.0)]))
    path.add_path(raised_leg(pose))
  }

  path
}

fn raised_leg(pose: Pose) -> Path2D {
  lift = pose.raised_foot
  knee = (-0.03 - 0.11 * lift, 0.23 + 0.075 * lift)
  line(pose, [(-0.02, 0.45), knee, (0.06, 0.02 + 0.26 * lift), (0.1 - 0.035 * lift, 0.23 * lift)])
}

fn walking_leg(pose: Pose, strides: F64) -> Path2D {
  forward = 0.14 * (math.tau * strides).sin()
  lift = 0.13 * max(0.0, (math.tau * strides).cos())
  knee = (0.5 * forward - 0.02 - 0.8 * lift, 0.23 + 0.4 * lift)
  line(pose, [(0.0, 0.45), knee, (forward, lift), (forward + 0.045, 0.7 * lift)])
}

fn line(pose: Pose, shape: [(F64, F64)]) -> Path2D {
  path = Path2D()
  for point in located(pose, shape) { path.line_to(point.x, point.y) }
  path
}

fn curve(pose: Pose, shape: [(F64, F64)]) -> Path2D {
  points = located(pose, shape)
  path = Path2D()
  path.move_to(points[0].x, points[0].y)
  for at in 1..points.size by 3 {
    (first, second, end) = (points[at], points[at + 1], points[at + 2])
    path.bezier_curve_to(first.x, first.y, second.x, second.y, end.x, end.y)
  }

  path
}

fn located(pose: Pose, shape: [(F64, F64)]) -> List<Point> {
  shape.map(((x, y)) => pose.locate(x, y))
}
