import ../coin { reach }
import ../launch { Launch, Surface }

test "the whole coin is always in the picture" (surface: Surface, launch: Launch) {
  toss = Toss(surface, launch)
  for moment in 0..=60 {
    time = toss.duration() * F64(moment) / 60.0
    camera = Camera.following(toss, time, vec2(300.0, 300.0))
    drawn = camera.project(Vec3.of(coin_at(toss, time).center, 0.0))
    expect (drawn - 150.0).max_abs_component() + reach * camera.scale < 150.0
  }
}
