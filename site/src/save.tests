import ./launch { Launch }

test "a toss counts exactly when both of its settings are in range" (
  tosses: List<(Attempt, i16, i16)>,
) {
  var entries = List<Text>(), readable = List<Attempt>()
  for (attempt, more_speed, more_spin) in tosses {
    (speed, spin) = (attempt.launch.speed + more_speed, attempt.launch.spin + more_spin)
    entries.push(
      json.fill(
        `{"call": ?, "launch": {"spin": ?, "speed": ?}, "surface": ?}`,
        attempt.call,
        spin,
        speed,
        attempt.surface,
      )
    )
    if 800 <= speed <= 4000 and 800 <= spin <= 4000 {
      readable.push(Attempt { ..attempt, launch: Launch { speed, spin } })
    }
  }

  saved = read(`{ "attempts": [` + entries.join(", ") + "] }")
  lost = tosses.size - readable.size
  expect saved.attempts == readable
  expect saved.damage == if lost == 0 { none } else { some(Damage.tosses(lost)) }
}

test "no slip of one character makes a different toss, unless it's in a number" {
  attempt = Attempt { surface: :stone, launch: Launch { speed: 3200, spin: 3000 }, call: :edge }
  text = json.encode(Saved { attempts: [attempt] })
  for at in 0..text.size {
    if text[at].is_digit() { continue }
    for slip in ["", "x", "7"] {
      saved = read(text[..at] + slip + text[at + 1..])
      expect saved.attempts.is_empty() and saved.damage is not none
    }
  }
}

test "a whole toss isn't damaged by a field that the page doesn't know" {
  call = each(`"heads"`, "null")
  entry =
    `{"surface":"felt","launch":{"speed":2400,"spin":2000},"note":"lucky","call":` + call + "}"
  saved = read(`{"version":2,"attempts":[` + entry + "]}")
  expect saved.attempts.size == 1 and saved.damage is none
}
