import ./coin { Face }
import ./handful { Hand }
import ./launch { Launch, Surface }

fn met_by(
  hand: Hand,
  surface: Surface,
  call: Face?,
  heads: Size,
  tails: Size,
  edges: Size,
) -> Text {
  handful = Handful { surface, aim: Launch { speed: 2400, spin: 2000 }, hand, call }
  counts = Counts { thrown: heads + tails + edges, heads, tails, edges }
  HandfulChallenge.all
    .filter(challenge => challenge.is_met_by(handful, counts))
    .map(challenge => challenge.name)
    .join(" ")
}

test met_by {
  :shaky, :stone, :heads, 121, 0, 0  => "shake"
  :shaky, :stone, :heads, 120, 0, 1  => ""
  :shaky, :wood, :heads, 121, 0, 0   => ""
  :steady, :stone, :heads, 121, 0, 0 => ""
  :wild, :wood, none, 60, 61, 0      => "fair"
  :wild, :felt, :edge, 60, 60, 1     => "fair"
  :wild, :felt, none, 59, 61, 1      => ""
  :wild, :felt, none, 55, 55, 0      => ""
  :shaky, :felt, none, 60, 61, 0     => ""
  :steady, :wood, :edge, 60, 0, 61   => "safe_edge"
  :steady, :wood, :edge, 61, 0, 60   => ""
  :steady, :wood, :edge, 0, 0, 110   => ""
  :steady, :wood, none, 0, 0, 121    => ""
  :shaky, :wood, :edge, 0, 0, 121    => ""
}

test "only a whole Steady handful that's called edge counts toward a safe edge" {
  whole = Handful {
    surface: :felt,
    aim: Launch { speed: 2319, spin: 2000 },
    hand: :steady,
    call: :edge,
  }

  var others: List<Handful> = [Handful { ..whole, call: :heads }, Handful { ..whole, hand: :shaky }]
  for speed in 800..=1500 by 11 {
    others.push(Handful { ..whole, aim: Launch { speed, spin: 804 } })
  }

  var counted = CountedTrays()
  for handful in others + [whole] { counted.add(Tray(handful)) }
  expect others[2..].any(handful => Tray(handful).counts.edges > 0)
  expect counted.most_edges(others) == 0 and counted.most_edges(others + [whole]) == 37
}
