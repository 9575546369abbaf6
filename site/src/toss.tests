import ./coin { half_thickness, radius }

// At 0.8 m/s the coin is in the air for about 0.23 s.
test "a gentle toss on felt lands by the number of half turns that it makes" {
  expect outcome(:felt, Launch { speed: 800, spin: 800 }) == :tails
  expect outcome(:felt, Launch { speed: 800, spin: 1550 }) == :heads
  expect outcome(:felt, Launch { speed: 800, spin: 2350 }) == :tails
}

test "a toss repeats exactly, whatever came between" (surface: Surface, a: Launch, b: Launch) {
  first = Toss(surface, a)
  _ = Toss(surface, b)
  expect Toss(surface, a) == first
}

test "a coin that has been counted lies or stands as its result says, and stays so" {
  surface = each(Surface.felt, Surface.wood, Surface.stone)
  var seen = Set<Face>()
  for speed in 800..=4000 by 8 {
    toss = Toss(surface, Launch { speed, spin: 900 })
    seen.add(toss.face)
    height = if toss.face == :edge { radius } else { half_thickness }
    var coin = toss.at_rest()
    expect coin.center.y.is_near(height, 0.0002)

    // An edge is the result that could still topple, so it's watched for a whole second.
    for _ in 0..(if toss.face == :edge { 1000 } else { 10 }) { coin = physics.step(coin, surface) }
    expect coin.resting_face() == some(toss.face)
  }

  expect seen.size == 3
}
