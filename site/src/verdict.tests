import ./journal { Attempt }
import ./launch { Launch, Surface }
import ./toss { outcome }

fn call_right(edit journal: Journal, surface: Surface, launch: Launch) -> Text {
  journal.record(Attempt { surface, launch, call: outcome(surface, launch) })
  of_latest(journal).remark
}

// The first patch has a radius of 400, so it stops 24 steps short of the corner.
test "a right call in a small dark corner isn't told that it was already charted" {
  var journal = Journal()
  _ = call_right(edit journal, :felt, Launch { speed: 1100, spin: 1100 })
  expect call_right(edit journal, :felt, Launch { speed: 800, spin: 800 })
    == "Called it, 2 in a row! You charted under 0.1% of the map."
}
