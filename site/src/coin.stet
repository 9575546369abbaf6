// The coin's shape, and what it means for it to be at rest. It spins about a level diameter, so it
// stays in one upright plane, where its outline is a rectangle. Units are meters and seconds.
import json { Json }
import vectors { Vec2, vec2 }

pub const radius = 0.025
pub const half_thickness = 0.004

// The distance from the center to a corner of the outline.
pub const reach = (radius * radius + half_thickness * half_thickness).sqrt()

// A corner that's closer than this to the table is touching it.
const touching_gap = 0.00001

// A step can leave a corner a little below the table. A coin that's in deeper than this isn't at
// rest, since it could have both corners down at any tilt.
const deepest_sink = 0.0001

// At these speeds the coin has under a thousandth of the energy that it needs to fall off its edge.
const resting_speed = 0.001
const resting_spin = 0.04

pub table Face | title: Str {
  heads        | "Heads"
  tails        | "Tails"
  edge         | "Edge"
}

pub Face is Json

// The coin at one moment. The table is at y = 0. At an angle of 0 the coin is flat with heads up,
// and angles are in radians, counterclockwise.
pub data Coin {
  time: F64 = 0.0,
  center: Vec2<F64>,
  velocity: Vec2<F64> = vec2(0.0, 0.0),
  angle: F64 = 0.0,
  spin: F64 = 0.0,
}

// The prover can't see into sin and cos, so the claims about the coin's shape start from this, and
// a test checks it.
spec fn Coin.is_on_unit_circle(self) -> Bool {
  (sine, cosine) = (@angle.sin(), @angle.cos())
  sine.abs() <= 1.0 and cosine.abs() <= 1.0 and (sine * sine + cosine * cosine - 1.0).abs() <= 1e-12
}

// Two corners of the outline, measured from the center. The other two are opposite them, and
// higher.
pub fn Coin.low_corners(self) -> [Vec2<F64>; 2] {
  claim if @is_on_unit_circle() {
    are_low_corners(result[0].y, result[1].y, @angle.sin(), @angle.cos())
  }

  turn = vec2(@angle.cos(), @angle.sin())
  [low_corner(half_thickness, turn), low_corner(-half_thickness, turn)]
}

// Whether these are the heights, from its center, of the low corners of a coin of 50 mm by 8 mm.
spec fn are_low_corners(first: F64, second: F64, sine: F64, cosine: F64) -> Bool {
  (first + (0.025 * sine + 0.004 * cosine).abs()).abs() <= 1e-12
    and (second + (0.025 * sine - 0.004 * cosine).abs()).abs() <= 1e-12
}

// The lower end of the diagonal that starts this far toward heads.
fn low_corner(offset: F64, turn: Vec2<F64>) -> Vec2<F64> {
  claim if offset.abs() <= 1.0 and turn.x.abs() <= 1.0 and turn.y.abs() <= 1.0 {
    (result.y + (0.025 * turn.y + offset * turn.x).abs()).abs() <= 1e-13
  }

  corner = vec2(radius, offset).rotate(turn)
  if corner.y > 0.0 { -corner } else { corner }
}

pub fn Coin.touches_at(self, corner: Vec2<F64>) -> Bool { @center.y + corner.y < touching_gap }

fn Coin.rests_on(self, corner: Vec2<F64>) -> Bool {
  @touches_at(corner) and @center.y + corner.y > -deepest_sink
}

pub fn Coin.velocity_at(self, corner: Vec2<F64>) -> Vec2<F64> {
  @velocity + corner.perpendicular() * @spin
}

// How the coin has landed, or none if it hasn't come to rest. A coin that's balanced on one corner
// isn't at rest, however still it is.
pub fn Coin.resting_face(self) -> Face? {
  // Nothing counts while the coin is moving, in the air or tilted, and anything else does.
  spec is_slow = @velocity.x.abs() < 0.001 and @velocity.y.abs() < 0.001 and @spin.abs() < 0.04
  spec is_down = every corner in @low_corners() { -0.0001 < @center.y + corner.y < 0.00001 }
  claim (result is not none) == (is_slow and is_down)

  // The result is the one that an onlooker would call. No coin has two of these poses, so one that
  // leans or lies down never wins a medal, and one that stands is never denied it.
  claim if @is_on_unit_circle() and result is some(face) { @has_pose_of(face) }

  is_still = @velocity.x.abs() < resting_speed
    and @velocity.y.abs() < resting_speed
    and @spin.abs() < resting_spin
  if not is_still or not @low_corners().all(corner => @rests_on(corner)) { return none }

  heads_upward = @angle.cos()
  proof if @is_on_unit_circle() {
    corners = @low_corners()
    is_flat_or_upright(@center.y, corners[0].y, corners[1].y, @angle.sin(), heads_upward)
  }

  if heads_upward > 0.5 { :heads } else if heads_upward < -0.5 { :tails } else { :edge }
}

// Whether the coin lies with that face up, or stands on its rim for an edge, to 1° and 0.2 mm.
spec fn Coin.has_pose_of(self, face: Face) -> Bool {
  heads_upward = @angle.cos()
  match face {
    :heads => heads_upward > 0.9999 and (@center.y - 0.004).abs() < 0.0002
    :tails => heads_upward < -0.9999 and (@center.y - 0.004).abs() < 0.0002
    :edge => heads_upward.abs() < 0.015 and (@center.y - 0.025).abs() < 0.0002
  }
}

// A coin with two corners on the table can't be at any angle in between.
proof fn is_flat_or_upright(height: F64, first: F64, second: F64, sine: F64, cosine: F64) {
  require sine.abs() <= 1.0, cosine.abs() <= 1.0
  require (sine * sine + cosine * cosine - 1.0).abs() <= 1e-12
  require are_low_corners(first, second, sine, cosine)
  require -0.0001 < height + first < 0.00001, -0.0001 < height + second < 0.00001
  claim if cosine.abs() > 0.5 { cosine.abs() > 0.9999 and (height - 0.004).abs() < 0.0002 }
  claim if cosine.abs() <= 0.5 { cosine.abs() < 0.015 and (height - 0.025).abs() < 0.0002 }

  prove first.abs() <= 0.03 and second.abs() <= 0.03
  prove height.abs() <= 0.04
  prove sine.abs() < 0.0023 or cosine.abs() < 0.014
  prove if sine.abs() < 0.0023 { cosine.abs() > 0.9999 }
  prove if cosine.abs() < 0.014 { sine.abs() > 0.9997 }
}
