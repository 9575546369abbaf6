// Moves the coin as a rigid body, one step at a time. Its mass cancels out everywhere, so an
// impulse here is simply a change in the center's velocity.
import vectors { Vec2, vec2 }
import ./coin { Coin, half_thickness, radius, reach }
import ./launch { Surface }

const gravity = 9.81

// A solid cylinder's moment of inertia about a diameter, divided by its mass.
const inertia = radius * radius / 4.0 + half_thickness * half_thickness / 3.0

// A corner that lands more slowly than this doesn't bounce, or the bounces would never end.
const slowest_bounce = 0.03

const longest_flight_step = 0.05
const contact_step = 0.001
const contact_rounds = 6

const up = vec2(0.0, 1.0)
const along = vec2(1.0, 0.0)

// The coin a moment later. A bounce takes no time, and the other steps take what time they safely
// can.
pub fn step(coin: Coin, surface: Surface) -> Coin {
  corners = coin.low_corners()
  for corner in corners {
    if coin.touches_at(corner) and coin.velocity_at(corner).y < -slowest_bounce {
      return bounce(coin, corner, surface)
    }
  }

  if corners.any(corner => stays_down(coin, corner)) { return lean(coin, corners, surface) }
  fly(coin, time_in_the_clear(coin, corners))
}

fn stays_down(coin: Coin, corner: Vec2<F64>) -> Bool {
  coin.touches_at(corner) and coin.velocity_at(corner).y < slowest_bounce
}

fn fly(coin: Coin, seconds: F64) -> Coin {
  Coin {
    time: coin.time + seconds,
    center: coin.center + (coin.velocity - up * (gravity * seconds / 2.0)) * seconds,
    velocity: coin.velocity - up * (gravity * seconds),
    angle: coin.angle + coin.spin * seconds,
    spin: coin.spin,
  }
}

// A time within which no corner can reach the table, even if both gravity and the spin pulled it
// straight down. Steps of this length close in on the exact moment of a bounce. Fixed steps would
// overshoot it, and leave false ripples in the map.
fn time_in_the_clear(coin: Coin, low_corners: [Vec2<F64>]) -> F64 {
  pull = gravity + coin.spin * coin.spin * reach
  var seconds = longest_flight_step
  for low_corner in low_corners {
    for corner in [low_corner, -low_corner] {
      height = gap_under(coin, corner)
      rise = coin.velocity_at(corner).y
      seconds = min(seconds, (rise + (rise * rise + 2.0 * pull * height).sqrt()) / pull)
    }
  }

  seconds
}

// The table throws the corner back, and then friction takes what it can of the corner's sliding.
fn bounce(take coin: Coin, corner: Vec2<F64>, surface: Surface) -> Coin {
  push = (1.0 + surface.bounce) * stopping_impulse(coin, corner, up)
  strike(edit coin, corner, up * push)
  grip = surface.friction * push
  strike(edit coin, corner, along * stopping_impulse(coin, corner, along).clamp(-grip, grip))
  coin
}

// A step of sliding, rocking or toppling. What the table does at one corner moves the other, so the
// two impulses are corrected in turn for a few rounds.
fn lean(take coin: Coin, corners: [Vec2<F64>; 2], surface: Surface) -> Coin {
  seconds = time_leaning(coin, corners)
  coin.velocity.y -= gravity * seconds
  var impulses = [vec2(0.0, 0.0); 2]
  for _ in 0..contact_rounds {
    for i, corner in corners {
      impulses[i] = support(edit coin, corner, impulses[i], surface, seconds)
    }
  }

  coin.time += seconds
  coin.center += coin.velocity * seconds
  coin.angle += coin.spin * seconds
  coin
}

// The step ends early if the other corner is about to land, so that its bounce isn't lost.
fn time_leaning(coin: Coin, corners: [Vec2<F64>]) -> F64 {
  var seconds = contact_step
  for corner in corners {
    fall = -coin.velocity_at(corner).y
    if fall > slowest_bounce { seconds = min(seconds, gap_under(coin, corner) / fall) }
  }

  seconds
}

// Corrects the impulse that the table has given a corner in this step, and returns the new total.
// The table never pulls, and it lets a corner that's above it fall that far.
fn support(
  edit coin: Coin,
  corner: Vec2<F64>,
  given: Vec2<F64>,
  surface: Surface,
  seconds: F64,
) -> Vec2<F64> {
  allowed_fall = gap_under(coin, corner) / seconds
  excess_fall = -coin.velocity_at(corner).y - allowed_fall
  push = max(given.y + excess_fall / give(corner, up), 0.0)
  strike(edit coin, corner, up * (push - given.y))

  grip = surface.friction * push
  drag = (given.x + stopping_impulse(coin, corner, along)).clamp(-grip, grip)
  strike(edit coin, corner, along * (drag - given.x))
  vec2(drag, push)
}

fn gap_under(coin: Coin, corner: Vec2<F64>) -> F64 { max(coin.center.y + corner.y, 0.0) }

fn stopping_impulse(coin: Coin, corner: Vec2<F64>, direction: Vec2<F64>) -> F64 {
  -coin.velocity_at(corner).dot(direction) / give(corner, direction)
}

// How much speed a corner gains in a direction, for each unit of impulse that it's given that way.
fn give(corner: Vec2<F64>, direction: Vec2<F64>) -> F64 {
  lever = corner.cross(direction)
  1.0 + lever * lever / inertia
}

fn strike(edit coin: Coin, corner: Vec2<F64>, impulse: Vec2<F64>) {
  coin.velocity += impulse
  coin.spin += corner.cross(impulse) / inertia
}
