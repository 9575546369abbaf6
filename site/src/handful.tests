import ./toss { Toss }

fn counts_of(surface: Surface, hand: Hand, speed: Setting, spin: Setting) -> (Int, Int, Int, Int) {
  counts = Tray(Handful { surface, aim: Launch { speed, spin }, hand, call: none }).counts
  (counts.thrown, counts.heads, counts.tails, counts.edges)
}

test counts_of {
  :felt, :steady, 2400, 2000 => (121, 121, 0, 0)
  :felt, :shaky, 2400, 2000  => (121, 119, 0, 2)
  :felt, :wild, 2400, 2000   => (121, 58, 61, 2)
  :felt, :wild, 800, 800     => (36, 8, 28, 0)
  :felt, :shaky, 3980, 2000  => (88, 1, 87, 0)
  :stone, :shaky, 800, 800   => (36, 0, 36, 0)
  :felt, :steady, 2319, 2000 => (121, 84, 0, 37)
  :stone, :shaky, 1419, 1597 => (121, 0, 121, 0)
  :felt, :shaky, 1600, 2000  => (121, 121, 0, 0)
  :felt, :wild, 3000, 3000   => (121, 60, 59, 2)
  :felt, :steady, 1350, 872  => (121, 59, 0, 62)
}

test "a tray has the single tosses of its grid that are in range, in the map's order" (
  handful: Handful,
) {
  gap = [1, 10, 60][Int(handful.hand)]
  var expected = List<Landing?>()
  for up in reverse -5..=5 {
    for across in -5..=5 {
      (speed, spin) = (handful.aim.speed + across * gap, handful.aim.spin + up * gap)
      if 800 <= speed <= 4000 and 800 <= spin <= 4000 {
        launch = Launch { speed, spin }
        expected.push(Landing { launch, face: Toss(handful.surface, launch).face })
      } else {
        expected.push(none)
      }
    }
  }

  expect Tray(handful).slots == expected
}
