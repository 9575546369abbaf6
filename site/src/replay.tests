import ./launch { Launch, Surface }

test "between steps, the coin is on its parabola" {
  coin = coin_at(Toss(:felt, Launch { speed: 3000, spin: 900 }), 0.3)
  expect coin.center.y.is_near(0.08 + 0.9 - 0.44145, 1e-9) and coin.center.x.is_near(0.06, 1e-9)
  expect coin.angle.to_degrees().is_near(-270.0, 1e-6)
}

test "a replay ends with the coin at rest as it was counted" (surface: Surface, launch: Launch) {
  toss = Toss(surface, launch)
  expect coin_at(toss, -1.0) == toss.path[0]
  expect coin_at(toss, toss.duration()).resting_face() == some(toss.face)
}
