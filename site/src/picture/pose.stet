// How a bird is standing at one moment.
import ./stage { Point, Spot }

pub data Pose {
  spot: Spot,
  // It's 1 when the bird faces right, and -1 when it faces left.
  facing: F64 = 1.0,
  // How far it's bent from the ankle, from -1 to 1, and how far its neck trails behind that.
  bend: F64 = 0.0,
  whip: F64 = 0.0,
  // How wide a blur its buzzing makes, in the same units.
  blur: F64 = 0.0,
  // How far its head may move to either side, in pixels, if it has neighbours to keep clear of.
  leeway: F64? = none,
  // How many strides it has taken, while it's walking.
  strides: F64? = none,
  // These three go from 0 to 1.
  raised_foot: F64 = 1.0,
  beak: F64 = 0.0,
  flare: F64 = 0.0,
}

// The middle of the head, and the heights between which the neck is supple.
const head_x = 0.12
const head_y = 0.94
const shoulder_y = 0.5
const throat_y = 0.86

// Finds a point of the upright bird in the window. The point is measured up from the foot, in
// units of the bird's height.
pub fn Pose.locate(self, x: F64, y: F64) -> Point {
  point = @curved(x, y)
  along = ((y - shoulder_y) / (throat_y - shoulder_y)).clamp(0.0, 1.0)
  Point(@spot.x + point.x - @overreach() * along, @spot.y - point.y)
}

// The bird curves as a ruler does when one end is clamped.
fn Pose.curved(self, x: F64, y: F64) -> Point {
  angle = 0.8 * @bend * y + @whip * y * y * y
  across = y * (angle / 2.0).sin() + @facing * x * angle.cos()
  up = y * (angle / 2.0).cos() - @facing * x * angle.sin()
  Point(across, up) * @spot.size
}

// How much too far that would take its head. The neck arches to make up for it.
fn Pose.overreach(self) -> F64 {
  leeway = @leeway else return 0.0
  moved = @curved(head_x, head_y).x - @facing * head_x * @spot.size
  if leeway <= 0.0 { moved } else { moved - leeway * (moved / leeway).tanh() }
}
