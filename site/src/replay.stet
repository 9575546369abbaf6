// Plays back a toss that has been simulated, so the frame rate can't affect how it lands.
import ./coin { Coin }
import ./toss { Toss }

// A replay lingers this long on the coin at rest, while the camera closes in.
const lingering_seconds = 0.1

const flying_rate = 0.4
const landing_rate = 0.17

pub fn end_time(toss: Toss) -> F64 { toss.duration() + lingering_seconds }

// Slow motion is slowest near the table, where the result is decided.
pub fn slow_motion_rate(toss: Toss, time: F64) -> F64 {
  if time > toss.duration() { return flying_rate }
  (coin_at(toss, time).center.y * 5.0).clamp(landing_rate, flying_rate)
}

// Where the coin is at any time. Between two steps it follows a parabola, which is exact in flight.
pub fn coin_at(toss: Toss, time: F64) -> Coin {
  next = toss.path.partition_point(coin => coin.time <= time)
  if next == 0 { return toss.path[0] }
  before = toss.path[next - 1]
  after = toss.path.get(next) else return before

  seconds = after.time - before.time
  share = (time - before.time) / seconds
  coasting = before.velocity * seconds
  bend = after.center - before.center - coasting
  Coin {
    ..before,
    time,
    center: before.center + coasting * share + bend * (share * share),
    angle: before.angle + (after.angle - before.angle) * share,
  }
}

// The largest change of speed in a bounce between two times, or none if there's no bounce then.
pub fn hardest_bounce(toss: Toss, after: F64, up_to: F64) -> F64? {
  var hardest: F64? = none
  for i in 1..toss.path.size {
    (before, coin) = (toss.path[i - 1], toss.path[i])
    if coin.time == before.time and after < coin.time <= up_to {
      hardest = max(hardest else 0.0, (coin.velocity - before.velocity).length())
    }
  }

  hardest
}
