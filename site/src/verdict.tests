import random
import ./journal { Attempt }
import ./launch { Launch, Surface }
import ./toss { outcome }

fn call_right(edit journal: Journal, surface: Surface, launch: Launch) -> Text {
  journal.record(Attempt { surface, launch, call: outcome(surface, launch) })
  of_latest(journal).remark
}

// The first patch has a radius of 400, so it stops 24 steps short of the corner.
test "a right call in a small dark corner isn't told that it was already charted" {
  var journal = Journal()
  _ = call_right(edit journal, :felt, Launch { speed: 1100, spin: 1100 })
  expect call_right(edit journal, :felt, Launch { speed: 800, spin: 800 })
    == "Called it, 2 in a row! You charted under 0.1% of the map."
}

// The player keeps to the dark until it's hard to find, with some calls in the light and some
// misses.
test "as a map is filled, a right call is told whether it was charted, and of its streak" (
  surface: Surface,
  seed: Int,
) {
  set_time_limit(2m)
  var dice = random.new(seed), journal = Journal(), streak = 0
  for _ in 0..3000 {
    launch = Launch { speed: 800 + dice.below(3201), spin: 800 + dice.below(3201) }
    was_dark = not journal.patches(surface).any(patch => patch.covers(launch))
    if not was_dark and dice.below(1000) > 0 { continue }

    is_missed_first = dice.below(4) == 0
    if is_missed_first {
      call = Face.all.first_where(face => face != outcome(surface, launch))
      journal.record(Attempt { surface, launch, call })
      streak = 0
    } else if was_dark {
      streak += 1
    }

    remark = call_right(edit journal, surface, launch)
    if was_dark { expect remark.contains("You charted") }
    expect not remark.contains(" 0.0%")
    expect remark.contains(", {streak} in a row") == (was_dark and streak > 1)
  }
}
