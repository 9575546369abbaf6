import math { pi }

const standing = Coin { center: vec2(0.0, radius), angle: pi / 2.0 }

test "a still coin on the table shows the side that's up" {
  lying = Coin { center: vec2(0.0, half_thickness) }
  expect lying.resting_face() == some(:heads)
  expect Coin { ..lying, angle: -3.0 * pi }.resting_face() == some(:tails)
  expect standing.resting_face() == some(:edge)
  expect Coin { ..standing, angle: -pi / 2.0 }.resting_face() == some(:edge)
}

test "an upright coin isn't an edge while it slides, rises or turns" {
  expect Coin { ..standing, velocity: vec2(-0.01, 0.0) }.resting_face() is none
  expect Coin { ..standing, velocity: vec2(0.0, 0.01) }.resting_face() is none
  expect Coin { ..standing, spin: -0.5 }.resting_face() is none
}

test "an upright coin isn't an edge at the top of a hop" {
  expect Coin { ..standing, center: vec2(0.0, radius + 0.0001) }.resting_face() is none
}

test "a coin that's balanced on a corner isn't an edge" {
  teetering = Coin { center: vec2(0.0, reach), angle: radius.atan2(half_thickness) }
  expect teetering.low_corners().count(corner => teetering.touches_at(corner)) == 1
  expect teetering.resting_face() is none
}
