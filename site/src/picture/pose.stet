// How a bird is standing at one moment.
import ./stage { Point, Spot }

pub data Pose {
  spot: Spot,
  // It's 1 when the bird faces right, and -1 when it faces left.
  facing: F64 = 1.0,
  // How far it's bent from the ankle, from -1 to 1, and how far its neck trails behind that.
  bend: F64 = 0.0,
  whip: F64 = 0.0,
  // How wide a blur its buzzing makes, in the same units.
  blur: F64 = 0.0,
  // How many strides it has taken, while it's walking.
  strides: F64? = none,
  // These three go from 0 to 1.
  raised_foot: F64 = 1.0,
  beak: F64 = 0.0,
  flare: F64 = 0.0,
}

// Finds a point of the upright bird in the window. The point is measured up from the foot, in
// units of the bird's height, and the bird curves as a ruler does when one end is clamped.
pub fn Pose.locate(self, x: F64, y: F64) -> Point {
  angle = 0.8 * @bend * y + @whip * y * y * y
  across = y * (angle / 2.0).sin() + @facing * x * angle.cos()
  up = y * (angle / 2.0).cos() - @facing * x * angle.sin()
  Point(@spot.x + @spot.size * across, @spot.y - @spot.size * up)
}
