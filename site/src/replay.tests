import ./launch { Launch, Surface }

test "between steps, the coin is on its parabola" {
  coin = coin_at(Toss(:felt, Launch { speed: 3000, spin: 900 }), 0.3)
  expect coin.center.y.is_near(0.08 + 0.9 - 0.44145, 1e-9) and coin.center.x.is_near(0.06, 1e-9)
  expect coin.angle.to_degrees().is_near(-270.0, 1e-6)
}

test "a replay ends with the coin at rest as it was counted" (surface: Surface, launch: Launch) {
  toss = Toss(surface, launch)
  expect coin_at(toss, -1.0) == toss.path[0]
  expect coin_at(toss, toss.duration()).resting_face() == some(toss.face)
}

// At 3 m/s the center is 25 mm above the table after 0.629 s, and would be 4 mm above it after
// 0.636 s.
test "the first bounce is heard when the coin reaches the table" {
  toss = Toss(:stone, Launch { speed: 3000, spin: 900 })
  expect hardest_bounce(toss, 0.0, 0.628) is none
  expect hardest_bounce(toss, 0.628, 0.637) is some(change) and change > 1.0
  expect hardest_bounce(toss, toss.duration(), end_time(toss)) is none
}
