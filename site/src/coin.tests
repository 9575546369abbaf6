import math { pi }

const standing = Coin { center: vec2(0.0, radius), angle: pi / 2.0 }

test "a still coin on the table shows the side that's up" {
  lying = Coin { center: vec2(0.0, half_thickness) }
  expect lying.resting_face() == some(:heads)
  expect Coin { ..lying, angle: -3.0 * pi }.resting_face() == some(:tails)
  expect standing.resting_face() == some(:edge)
  expect Coin { ..standing, angle: -pi / 2.0 }.resting_face() == some(:edge)
}

test "an upright coin isn't an edge while it slides, rises or turns" {
  expect Coin { ..standing, velocity: vec2(-0.01, 0.0) }.resting_face() is none
  expect Coin { ..standing, velocity: vec2(0.0, 0.01) }.resting_face() is none
  expect Coin { ..standing, spin: -0.5 }.resting_face() is none
}

test "an upright coin isn't an edge at the top of a hop" {
  expect Coin { ..standing, center: vec2(0.0, radius + 0.0001) }.resting_face() is none
}

test "a coin that's balanced on a corner isn't an edge" {
  teetering = Coin { center: vec2(0.0, reach), angle: radius.atan2(half_thickness) }
  expect teetering.low_corners().count(corner => teetering.touches_at(corner)) == 1
  expect teetering.resting_face() is none
}

test "a coin that's sunk into the table at a slant has no result" {
  expect Coin { center: vec2(0.0, 0.005), angle: each(0.6, 1.1, 2.5) }.resting_face() is none
}

test "a still coin that's set down at any angle counts only when it's flat or upright" {
  for degrees in -7200..=360 {
    angle = F64(degrees).to_radians()
    height = 0.025 * angle.sin().abs() + 0.004 * angle.cos().abs()
    expected: Face? = match degrees.floor_mod(360) {
      0 => :heads
      180 => :tails
      90 | 270 => :edge
      else => none
    }

    expect Coin { center: vec2(0.0, height), angle }.resting_face() == expected
  }
}

// The claims about the coin's shape take this for granted. No toss turns through 100 radians.
test "an angle's sine and cosine are on the unit circle" {
  for thousandths in -100_000..=100_000 {
    angle = F64(thousandths) / 1000.0
    (sine, cosine) = (angle.sin(), angle.cos())
    expect sine.abs() <= 1.0 and cosine.abs() <= 1.0
    expect (sine * sine + cosine * cosine - 1.0).abs() <= 1e-12
  }
}
