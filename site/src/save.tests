import ./helpers { save_of }

test "a toss counts exactly when both of its settings are in range" (
  tosses: List<(Attempt, i16, i16)>,
) {
  var texts = List<Text>(), readable = List<Throw>()
  for (attempt, more_speed, more_spin) in tosses {
    (speed, spin) = (attempt.launch.speed + more_speed, attempt.launch.spin + more_spin)
    texts.push(
      json.fill(
        `{"call": ?, "launch": {"spin": ?, "speed": ?}, "surface": ?}`,
        attempt.call,
        spin,
        speed,
        attempt.surface,
      )
    )
    if 800 <= speed <= 4000 and 800 <= spin <= 4000 {
      readable.push(:single(Attempt { ..attempt, launch: Launch { speed, spin } }))
    }
  }

  saved = read(`{ "attempts": [` + texts.join(", ") + "] }")
  lost = tosses.size - readable.size
  expect saved.throws == readable
  expect saved.damage == if lost == 0 { none } else { some(Damage.throws(lost)) }
}

test "no slip of one character makes a different toss or handful, unless it's in a number" {
  launch = Launch { speed: 3200, spin: 3000 }
  throw = each(
    Throw.single(Attempt { surface: :stone, launch, call: :edge }),
    Throw.handful(Handful { surface: :stone, aim: launch, hand: :shaky, call: :edge }),
  )

  text = write(Reading { throws: [throw] })
  for at in 0..text.size {
    if text[at].is_digit() { continue }
    for slip in ["", "x", "7"] {
      saved = read(text[..at] + slip + text[at + 1..])
      expect saved.throws.is_empty() and saved.damage is not none
    }
  }
}

test "a whole toss isn't damaged by a field that the page doesn't know" {
  call = each(`"heads"`, "null")
  toss = `{"surface":"felt","launch":{"speed":2400,"spin":2000},"note":"lucky","call":` + call + "}"
  saved = read(`{"version":2,"attempts":[` + toss + "]}")
  expect saved.throws.size == 1 and saved.damage is none
}

const saved_toss = `{"surface":"felt","launch":{"speed":2400,"spin":2000},"call":"heads"}`

const saved_handful =
  `{"surface":"felt","aim":{"speed":2400,"spin":2000},"hand":"wild","call":"edge"}`

test "tosses are saved as they always were, and handfuls among them with no results" {
  launch = Launch { speed: 2400, spin: 2000 }
  toss = Throw.single(Attempt { surface: :felt, launch, call: :heads })
  handful = Throw.handful(Handful { surface: :felt, aim: launch, hand: :wild, call: :edge })
  expect write(Reading { throws: [toss, handful, toss] })
    == save_of([saved_toss, saved_handful, saved_toss])
}

test "beside a damaged throw, tosses and handfuls are all kept in order" (throws: List<Throw>) {
  texts = throws.map(throw => json.encode(pack(throw))) + ["7"]
  expect read(save_of(texts)) == Reading { throws: throws, damage: Damage.throws(1) }
}

test "a damaged handful is one damaged toss, and is never read as a single one" {
  (sound, damaged) = each(
    ("wild", "drunk"),
    ("wild", "exact"),
    (`"wild"`, "null"),
    (`,"hand":"wild"`, ""),
    ("hand", "hend"),
    ("aim", "launch"),
    ("2400", "4001"),
    ("call", "cell"),
  )

  saved = read(save_of([saved_handful.replace(sound, damaged)]))
  expect saved == Reading { damage: Damage.throws(1) }
}
