import ./launch { Launch }
import ./toss { Toss }

fn energy(coin: Coin) -> F64 {
  gravity * coin.center.y + (coin.velocity.length_squared() + inertia * coin.spin * coin.spin) / 2.0
}

test "the coin flies in a parabola, and turns steadily" {
  path = Toss(:wood, Launch { speed: 3000, spin: 1800 }).path
  for coin in path.filter(it => it.time < 0.6) {
    t = coin.time
    expect coin.center.y.is_near(0.08 + 3.0 * t - 4.905 * t * t, 1e-9)
    expect coin.angle.to_degrees().is_near(-1800.0 * t, 1e-6)
  }
}

test "a corner that's right under the center bounces by the surface's share" {
  (surface, rebound) = each((Surface.felt, 0.36), (Surface.wood, 0.76), (Surface.stone, 1.1))
  falling = Coin {
    center: vec2(0.0, reach),
    velocity: vec2(0.0, -2.0),
    angle: radius.atan2(half_thickness),
  }

  after = step(falling, surface)
  expect after.velocity.y.is_near(rebound, 1e-9) and after.spin.is_near(0.0, 1e-9)
}

test "a flat coin slides as far as its friction allows" (surface: Surface) {
  var coin = Coin { center: vec2(0.0, half_thickness), velocity: vec2(1.0, 0.0) }
  while coin.resting_face() is none { coin = step(coin, surface) }
  expect coin.center.x.is_near(1.0 / (2.0 * surface.friction * 9.81), 0.002)
}

// This isn't so of every toss. Ten of the 30 million gain a trace, as the next test shows.
test "no step of a sampled toss adds energy, or sinks the coin into the table" (
  surface: Surface,
  launch: Launch,
) {
  path = Toss(surface, launch).path
  for i in 1..path.size {
    expect energy(path[i]) <= energy(path[i - 1]) + 1e-9
    expect path[i].low_corners().all(corner => path[i].center.y + corner.y > -0.0002)
  }
}

test "one of the tosses that gain energy gains too little to lift the coin by 0.001 mm" {
  path = Toss(:wood, Launch { speed: 1326, spin: 1996 }).path
  var gained = 0.0
  for i in 1..path.size { gained += max(energy(path[i]) - energy(path[i - 1]), 0.0) }
  expect 1e-9 < gained < gravity * 1e-6
}

test "a coin that lands almost flat bounces as high as one that lands flat" {
  expect rebound_height(0.0) > 0.02
  expect rebound_height(0.002).is_near(rebound_height(0.0), 0.001)
}

fn rebound_height(tilt: F64) -> F64 {
  var coin = Coin { center: vec2(0.0, 0.005), velocity: vec2(0.0, -3.0), angle: tilt }
  var highest = 0.0
  while coin.resting_face() is none {
    coin = step(coin, :stone)
    highest = max(highest, coin.center.y + max(coin.velocity.y, 0.0).powi(2) / (2.0 * gravity))
  }

  highest
}
