import ./launch { Setting }

// The first test in toss.tests says how these land.
fn on_felt(speed: Int, call: Face?) -> Attempt {
  Attempt { surface: :felt, launch: Launch { speed, spin: 2000 }, call }
}

fn journal_of(attempts: [Attempt]) -> Journal {
  var journal = Journal()
  for attempt in attempts { journal.record(attempt) }
  journal
}

fn radii(journal: Journal) -> List<Int> { journal.entries.map(entry => entry.patch?.radius else 0) }

fn streaks(journal: Journal) -> List<Int> { journal.entries.map(entry => Int(entry.streak)) }

test "a right call earns a patch on its own surface, and a wrong call or none doesn't" {
  journal = journal_of([on_felt(900, :heads), on_felt(1500, none), on_felt(2500, :heads)])
  expect journal.patches(:felt)
    == [Patch { center: Launch { speed: 2500, spin: 2000 }, radius: 400 }]
  expect journal.patches(:wood).is_empty() and journal.entries_on(:wood).is_empty()
}

test "patches grow with a streak of blind calls, up to a limit" {
  var journal = Journal()
  for i in 0..5 {
    launch = Launch { speed: 800 + 700 * i, spin: 800 + 700 * i }
    journal.record(Attempt { surface: :wood, launch, call: outcome(:wood, launch) })
  }

  expect radii(journal) == [400, 480, 560, 640, 640]
}

test "a wrong call ends a streak, and a toss with no call leaves it" {
  journal = journal_of([
    on_felt(900, :tails), on_felt(1500, none), on_felt(2500, :heads), on_felt(3900, :heads),
  ])
  expect streaks(journal) == [1, 1, 2, 0]
}

test "a repeat, or a call that's read off a patch, earns the smallest patch and no streak" {
  journal = journal_of([on_felt(2500, :tails), on_felt(2500, :heads), on_felt(2700, :heads)])
  expect radii(journal) == [0, 320, 320] and streaks(journal) == [0, 0, 0]
  expect journal.entries.map(entry => entry.is_repeat) == [false, true, false]
}

test "the same settings on another surface are a new toss" {
  journal = journal_of([on_felt(2500, :heads), Attempt { ..on_felt(2500, :heads), surface: :wood }])
  expect streaks(journal) == [1, 2]
}

test "a called edge earns the largest patch" {
  expect radii(journal_of([on_felt(2319, :heads), on_felt(2319, :edge)])) == [0, 1100]
}

test "catching up gives the same journal as starting afresh" (
  shared: List<Throw>,
  stale: List<Throw>,
  fresh: List<Throw>,
) {
  var journal = journal_of_throws(shared + stale)
  journal.catch_up(shared + fresh)
  expect journal == journal_of_throws(shared + fresh)
}

fn journal_of_throws(throws: [Throw]) -> Journal {
  var journal = Journal()
  for throw in throws {
    match throw {
      :single(attempt) => journal.record(attempt)
      :handful(handful) => journal.record_handful(handful)
    }
  }

  journal
}

fn shaky_at(speed: Setting) -> Throw {
  :handful(Handful { surface: :felt, aim: Launch { speed, spin: 2000 }, hand: :shaky, call: :edge })
}

fn streak_after(handful: Throw, surface: Surface, speed: Setting, spin: Setting) -> Int {
  launch = Launch { speed, spin }
  toss = Throw.single(Attempt { surface, launch, call: outcome(surface, launch) })
  journal_of_throws([handful, toss]).streak()
}

test "a handful's whole rectangle on its surface is no longer new ground, and nothing else" {
  for (speed, spin) in [(2400, 2000), (2405, 2003), (2450, 2050), (2350, 1950), (2350, 2047)] {
    expect streak_after(shaky_at(2400), :felt, speed, spin) == 0
    expect streak_after(shaky_at(2400), :wood, speed, spin) == 1
  }

  for (speed, spin) in [(2451, 2000), (2349, 2000), (2400, 2051), (2400, 1949)] {
    expect streak_after(shaky_at(2400), :felt, speed, spin) == 1
  }

  // The last coins of this one are at 3995.
  expect streak_after(shaky_at(3985), :felt, 4000, 2000) == 0
}

test "a handful leaves earlier scores and the streak, and makes no toss a repeat" {
  journal = journal_of_throws([
    :single(on_felt(2500, :heads)), shaky_at(2500), shaky_at(1500), :single(on_felt(1500, :heads)),
    :single(on_felt(900, :tails)),
  ])
  expect radii(journal) == [400, 320, 480] and streaks(journal) == [1, 1, 2]
  expect not journal.entries.any(entry => entry.is_repeat)
}
