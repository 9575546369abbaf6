import crc { crc32 }
import ./coin { half_thickness, radius }
import ./launch { Setting }

// Many other tests choose their speeds from these.
test "on felt at the opening spin, every speed in each of these stripes lands alike" {
  for (slowest, fastest, face) in [
    (800, 1300, Face.tails), (1400, 1800, Face.heads), (2317, 2321, Face.edge),
    (2400, 2700, Face.heads), (3800, 4000, Face.tails),
  ] {
    for speed in slowest..=fastest {
      expect (speed, outcome(:felt, Launch { speed, spin: 2000 })) == (speed, face)
    }
  }
}

// At 0.8 m/s the coin is in the air for about 0.23 s.
test "a gentle toss on felt lands by the number of half turns that it makes" {
  expect outcome(:felt, Launch { speed: 800, spin: 800 }) == :tails
  expect outcome(:felt, Launch { speed: 800, spin: 1550 }) == :heads
  expect outcome(:felt, Launch { speed: 800, spin: 2350 }) == :tails
}

test "a toss repeats exactly, whatever came between" (surface: Surface, a: Launch, b: Launch) {
  first = Toss(surface, a)
  _ = Toss(surface, b)
  expect Toss(surface, a) == first
}

test "a coin that has been counted lies or stands as its result says, and stays so" {
  surface = each(Surface.felt, Surface.wood, Surface.stone)
  var seen = Set<Face>()
  for speed in 800..=4000 by 8 {
    toss = Toss(surface, Launch { speed, spin: 900 })
    seen.add(toss.face)
    height = if toss.face == :edge { radius } else { half_thickness }
    var coin = toss.at_rest()
    expect coin.center.y.is_near(height, 0.0002)

    // An edge is the result that could still topple, so it's watched for a whole second.
    for _ in 0..(if toss.face == :edge { 1000 } else { 10 }) { coin = physics.step(coin, surface) }
    expect coin.resting_face() == some(toss.face)
  }

  expect seen.size == 3
}

// Only a toss's settings are saved, so a change in how it lands rewrites players' dots, patches and
// medals. The figures below are those of the published physics. If a test of them fails, mend the
// physics and not the figures.
fn spread_of_tosses(surface: Surface, visit: fn(Toss)) {
  for speed in 800..=4000 by 64 {
    for spin in 800..=4000 by 64 { visit(Toss(surface, Launch { speed, spin })) }
  }
}

test "tosses all over each map land as they did when players saved them" {
  set_time_limit(2m)
  expect Surface.all.map(surface => results_on(surface)) == [
    "1295 heads, 1296 tails, 10 edge, checksum 2725880942",
    "1335 heads, 1260 tails, 6 edge, checksum 3776594922",
    "1343 heads, 1237 tails, 21 edge, checksum 144961358",
  ]
}

fn results_on(surface: Surface) -> Text {
  var faces = List<Face>()
  spread_of_tosses(surface, toss => faces.push(toss.face))
  counts = Face.all.map(face => "{faces.count(it => it == face)} {face.name}")
  "{counts.join(", ")}, checksum {crc32(0, faces.map(face => u8(Int(face))))}"
}

// A change that's too small to turn any of these tosses over, even one of rounding, can still turn
// others. Take new figures here only if slow/every_toss.stet shows that it turns none.
test "those tosses come to rest exactly where and when they did" {
  set_time_limit(2m)
  expect Surface.all.map(surface => resting_checksum(surface))
    == [2516140666, 1322841105, 4072219267]
}

fn resting_checksum(surface: Surface) -> u32 {
  var bytes = List<u8>()
  spread_of_tosses(surface, toss => put_resting_place(edit bytes, toss))
  crc32(0, bytes)
}

fn put_resting_place(edit bytes: List<u8>, toss: Toss) {
  coin = toss.at_rest()
  for number in [coin.time, coin.center.x, coin.center.y, coin.angle] {
    bytes.put_be64(number.bits())
  }
}

// No toss in that spread lasts 2.7 s, so it misses a change to what happens later. Of all the
// tosses on each surface, these are the five longest, and then the longest heads and the longest
// tails.
const longest_tosses: List<(Surface, Setting, Setting, Text)> = [
  (:felt, 3973, 2954, "edge after 2.88 s"),
  (:felt, 3648, 3193, "edge after 2.84 s"),
  (:felt, 3863, 1707, "edge after 2.83 s"),
  (:felt, 3696, 3877, "edge after 2.80 s"),
  (:felt, 3955, 3851, "edge after 2.78 s"),
  (:felt, 3923, 1452, "heads after 1.75 s"),
  (:felt, 3719, 812, "tails after 1.75 s"),
  (:wood, 3797, 3771, "edge after 3.00 s"),
  (:wood, 3394, 2896, "edge after 2.96 s"),
  (:wood, 3970, 3598, "edge after 2.91 s"),
  (:wood, 3884, 3899, "edge after 2.86 s"),
  (:wood, 3745, 2901, "edge after 2.85 s"),
  (:wood, 3454, 3865, "heads after 1.98 s"),
  (:wood, 3953, 2531, "tails after 1.89 s"),
  (:stone, 3911, 2084, "edge after 3.61 s"),
  (:stone, 3914, 1874, "edge after 3.37 s"),
  (:stone, 3990, 3383, "edge after 3.24 s"),
  (:stone, 3836, 1030, "edge after 3.15 s"),
  (:stone, 2655, 2731, "edge after 3.14 s"),
  (:stone, 3864, 2799, "heads after 2.25 s"),
  (:stone, 3958, 3627, "tails after 2.24 s"),
]

test "the longest tosses on each surface come to rest exactly as they did" {
  var bytes = List<u8>()
  for (surface, speed, spin, ending) in longest_tosses {
    toss = Toss(surface, Launch { speed, spin })
    found = "{toss.face.name} after {toss.duration().to_fixed(2)} s"
    expect (surface, speed, spin, found) == (surface, speed, spin, ending)
    put_resting_place(edit bytes, toss)
  }

  expect crc32(0, bytes) == 844398477
}
