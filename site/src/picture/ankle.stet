// The ice round a bird's ankle, which cracks, shrinks and leaves a hole.
import browser
import math { tau }
import ../rules/flamingo { pop_ms }
import ../rules/bank
import ../rules/lake { Lake, freezing_step }
import ../rules/pulse { length_of_usual_ms, position_of }
import ../rules/scale { Place }
import ./motion { progress }
import ./paint { Color, disc, glow, scatter, stroke }
import ./stage { Point, Spot }

const frost = Color(0xa9e4ff)
const water = Color(0x040a24)
const amber = Color(0xffd37a)

// The lake is seen at a low angle, so a circle on it is this much flatter than it's wide.
const flatness = 0.27

pub fn draw_ice(pen: CanvasRenderingContext2D, lake: Lake, place: Place, spot: Spot) {
  bird = lake.night.birds[place]
  thaw = thaw_of(lake, place)
  glow(pen, around(spot, 0.0, 0.0), 0.2 * spot.size, frost, 0.5 * (1.0 - thaw), flatness: flatness)
  draw_cracks(pen, spot, place, thaw)
  draw_hole(pen, spot, place, thaw)
  if bird.plucks.last() is some(pluck) {
    time = lake.pulse.time_at(pluck.position)
    draw_ring(pen, spot, progress(lake.now, time, time + 1400), 0.55, frost)
  }

  if last_drip(lake, place) is some(drip) {
    age = progress(lake.position(), drip, drip + length_of_usual_ms(1000))
    draw_ring(pen, spot, age, 0.24, amber)
  }

  if bird.freed_at() is some(freed) {
    popped = lake.pulse.time_at(freed) + pop_ms
    draw_spray(pen, spot, progress(lake.now, popped, popped + 650))
  }
}

// It's 0 for solid ice, and 1 for open water.
fn thaw_of(lake: Lake, place: Place) -> F64 {
  played = 1.0 - F64(lake.night.plucks_left(place)) / F64(lake.night.thickness().plucks)
  frozen = position_of(freezing_step(lake.dusk else return played, place))
  played * (1.0 - progress(lake.position(), frozen - length_of_usual_ms(200), frozen))
}

fn last_drip(lake: Lake, place: Place) -> Int? {
  if lake.night.plucks_left(place) != 1 or lake.dusk is not none { return none }
  for ago in 0..8 {
    step = lake.step() - ago
    if bank.call_of(lake.night, place, step) == :drip(place) { return position_of(step) }
  }

  none
}

// A point on the ice, at a distance that's measured in bird heights.
fn around(spot: Spot, turns: F64, distance: F64) -> Point {
  offset = Point((tau * turns).cos(), flatness * (tau * turns).sin())
  Point(spot.x, spot.y) + offset * (distance * spot.size)
}

fn draw_cracks(pen: CanvasRenderingContext2D, spot: Spot, place: Place, thaw: F64) {
  cracks = Path2D()
  for crack in 0..(9.0 * thaw.sqrt()).to_int_clamped() {
    length = (0.17 + 0.14 * scatter(crack, place)) * (0.6 + 0.5 * thaw)
    cracks.move_to(spot.x, spot.y)
    for joint in 1..=4 {
      turns = 0.382 * F64(crack + place) + 0.07 * scatter(4 * crack + joint, place)
      point = around(spot, turns, length * F64(joint) / 4.0)
      cracks.line_to(point.x, point.y)
    }
  }

  stroke(pen, cracks, 1.0, frost.css(alpha: 0.4))
}

fn draw_hole(pen: CanvasRenderingContext2D, spot: Spot, place: Place, thaw: F64) {
  hole = Path2D()
  for corner in 0..14 {
    point = around(spot, F64(corner) / 14.0, thaw * (0.115 + 0.035 * scatter(corner, place)))
    hole.line_to(point.x, point.y)
  }

  hole.close_path()
  pen.fill_style = water.css(alpha: 0.55)
  pen.fill(hole)
  stroke(pen, hole, 1.4, frost.css(alpha: 0.65))
}

// The shards that grip the ankle. They're drawn after the bird, and each pluck takes one away.
pub fn draw_grip(pen: CanvasRenderingContext2D, lake: Lake, place: Place, spot: Spot) {
  solid = 1.0 - thaw_of(lake, place)
  for shard in 0..(solid * F64(lake.night.thickness().plucks)).round().to_int_clamped() {
    turns = 0.1 + 0.382 * F64(shard)
    base = around(spot, turns, 0.032)
    tip = around(spot, turns, 0.05 + 0.025 * scatter(shard, place))
    height = spot.size * (0.025 + 0.05 * solid * scatter(place, shard))
    path = Path2D()
    path.move_to(base.x - 0.016 * spot.size, base.y + 2.0)
    path.line_to(tip.x, tip.y - height)
    path.line_to(base.x + 0.016 * spot.size, base.y + 2.0)
    pen.fill_style = frost.css(alpha: 0.45)
    pen.fill(path)
    stroke(pen, path, 0.8, frost.css(alpha: 0.85))
  }
}

// `age` goes from 0 to 1 as the ring spreads and fades.
fn draw_ring(pen: CanvasRenderingContext2D, spot: Spot, age: F64, reach: F64, color: Color) {
  if age >= 1.0 { return }
  radius = reach * spot.size * age.sqrt()
  ring = Path2D()
  ring.ellipse(spot.x, spot.y, radius, flatness * radius, 0, 0, tau)
  stroke(pen, ring, 2.0, color.css(alpha: (1.0 - age).powi(2)))
}

fn draw_spray(pen: CanvasRenderingContext2D, spot: Spot, age: F64) {
  if age <= 0.0 or age >= 1.0 { return }
  for drop in 0..16 {
    below = around(spot, F64(drop) / 16.0, age * (0.1 + 0.2 * scatter(drop, 1)))
    height = spot.size * (0.4 + 0.9 * scatter(drop, 2)) * age * (1.0 - age)
    disc(
      pen,
      Point(below.x, below.y - height),
      0.009 * spot.size,
      frost.css(alpha: 1.0 - age * age),
    )
  }
}
