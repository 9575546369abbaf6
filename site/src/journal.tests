// At this spin on felt, speeds of 1400 to 1800 and 2300 to 2700 land heads, 800 to 1300 and 3700 to
// 4000 land tails, and 2319 lands on the edge.
fn on_felt(speed: Int, call: Face?) -> Attempt {
  Attempt { surface: :felt, launch: Launch { speed, spin: 2000 }, call }
}

fn journal_of(attempts: [Attempt]) -> Journal {
  var journal = Journal()
  for attempt in attempts { journal.record(attempt) }
  journal
}

fn radii(journal: Journal) -> List<Int> { journal.entries.map(entry => entry.patch?.radius else 0) }

fn streaks(journal: Journal) -> List<Int> { journal.entries.map(entry => Int(entry.streak)) }

test "a right call earns a patch on its own surface, and a wrong call or none doesn't" {
  journal = journal_of([on_felt(900, :heads), on_felt(1500, none), on_felt(2500, :heads)])
  expect journal.patches(:felt)
    == [Patch { center: Launch { speed: 2500, spin: 2000 }, radius: 400 }]
  expect journal.patches(:wood).is_empty() and journal.entries_on(:wood).is_empty()
}

test "patches grow with a streak of blind calls, up to a limit" {
  var journal = Journal()
  for i in 0..5 {
    launch = Launch { speed: 800 + 700 * i, spin: 800 + 700 * i }
    journal.record(Attempt { surface: :wood, launch, call: outcome(:wood, launch) })
  }

  expect radii(journal) == [400, 480, 560, 640, 640]
}

test "a wrong call ends a streak, and a toss with no call leaves it" {
  journal = journal_of([
    on_felt(900, :tails), on_felt(1500, none), on_felt(2500, :heads), on_felt(3900, :heads),
  ])
  expect streaks(journal) == [1, 1, 2, 0]
}

test "a repeat, or a call that's read off a patch, earns the smallest patch and no streak" {
  journal = journal_of([on_felt(2500, :tails), on_felt(2500, :heads), on_felt(2700, :heads)])
  expect radii(journal) == [0, 320, 320] and streaks(journal) == [0, 0, 0]
  expect journal.entries.map(entry => entry.is_repeat) == [false, true, false]
}

test "the same settings on another surface are a new toss" {
  journal = journal_of([on_felt(2500, :heads), Attempt { ..on_felt(2500, :heads), surface: :wood }])
  expect streaks(journal) == [1, 2]
}

test "a called edge earns the largest patch" {
  expect radii(journal_of([on_felt(2319, :heads), on_felt(2319, :edge)])) == [0, 1100]
}

test "catching up gives the same journal as starting afresh" (
  shared: List<Attempt>,
  stale: List<Attempt>,
  fresh: List<Attempt>,
) {
  var journal = journal_of(shared + stale)
  journal.catch_up(shared + fresh)
  expect journal == journal_of(shared + fresh)
}
