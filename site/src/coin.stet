// The coin's shape, and what it means for it to be at rest. It spins about a level diameter, so it
// stays in one upright plane, where its outline is a rectangle. Units are meters and seconds.
import json { Json }
import vectors { Vec2, vec2 }

pub const radius = 0.025
pub const half_thickness = 0.004

// The distance from the center to a corner of the outline.
pub const reach = (radius * radius + half_thickness * half_thickness).sqrt()

// A corner that's closer than this to the table is touching it.
const touching_gap = 0.00001

// At these speeds the coin has under a thousandth of the energy that it needs to fall off its edge.
const resting_speed = 0.001
const resting_spin = 0.04

pub table Face | title: Str {
  heads        | "Heads"
  tails        | "Tails"
  edge         | "Edge"
}

pub Face is Json

// The coin at one moment. The table is at y = 0. At an angle of 0 the coin is flat with heads up,
// and angles are in radians, counterclockwise.
pub data Coin {
  time: F64 = 0.0,
  center: Vec2<F64>,
  velocity: Vec2<F64> = vec2(0.0, 0.0),
  angle: F64 = 0.0,
  spin: F64 = 0.0,
}

// Two corners of the outline, measured from the center. The other two are opposite them, and
// higher.
pub fn Coin.low_corners(self) -> [Vec2<F64>; 2] {
  turn = vec2(@angle.cos(), @angle.sin())
  [
    pointing_down(vec2(radius, half_thickness).rotate(turn)),
    pointing_down(vec2(radius, -half_thickness).rotate(turn)),
  ]
}

fn pointing_down(corner: Vec2<F64>) -> Vec2<F64> {
  if corner.y > 0.0 { -corner } else { corner }
}

pub fn Coin.touches_at(self, corner: Vec2<F64>) -> Bool { @center.y + corner.y < touching_gap }

pub fn Coin.velocity_at(self, corner: Vec2<F64>) -> Vec2<F64> {
  @velocity + corner.perpendicular() * @spin
}

// How the coin has landed, or none if it hasn't come to rest. A coin that's balanced on one corner
// isn't at rest, however still it is.
pub fn Coin.resting_face(self) -> Face? {
  // Nothing counts while the coin is moving, in the air or tilted.
  claim if result is not none {
    @velocity.x.abs() < 0.001 and @velocity.y.abs() < 0.001 and @spin.abs() < 0.04
  }

  claim if result is not none {
    every corner in @low_corners() { @center.y + corner.y < 0.00001 }
  }

  is_still = @velocity.x.abs() < resting_speed
    and @velocity.y.abs() < resting_speed
    and @spin.abs() < resting_spin
  if not is_still or not @low_corners().all(corner => @touches_at(corner)) { return none }

  heads_upward = @angle.cos()
  if heads_upward > 0.5 { :heads } else if heads_upward < -0.5 { :tails } else { :edge }
}
