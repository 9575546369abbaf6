// What may be said of one point of the map.
import ../coin { Face }
import ../handful { Tray }
import ../journal { Attempt, Journal }
import ../launch { Launch, Surface }
import ../toss { outcome }

// The face is none where the player hasn't uncovered it.
pub data Point { launch: Launch, face: Face? }

pub fn Point.on(surface: Surface, launch: Launch, journal: Journal, tray: Tray?) -> Point {
  claim result.launch == launch

  // It never misleads a player who goes on to make that toss.
  claim if result.face is some(face) { face == outcome(surface, launch) }
  claim (result.face is not none) == is_on_show(surface, launch, journal, tray)

  is_uncovered = journal.has_uncovered(surface, launch)
    or (tray is some(shown) and shown.has_coin_at(surface, launch))

  // The chart won't do here, since its color between samples may be wrong.
  Point { launch, face: if is_uncovered { outcome(surface, launch) } else { none } }
}

spec fn is_on_show(surface: Surface, launch: Launch, journal: Journal, tray: Tray?) -> Bool {
  has_dot = any entry in journal.entries {
    entry.attempt.surface == surface and entry.attempt.launch == launch
  }

  is_in_patch = any entry in journal.entries {
    entry.attempt.surface == surface and entry.patch is some(patch) and patch.covers(launch)
  }

  is_in_tray = tray is some(shown)
    and shown.handful.surface == surface
    and any slot in shown.slots { slot is some(coin) and coin.launch == launch }

  has_dot or is_in_patch or is_in_tray
}

// Nobody builds a streak by calling a face that they've been told.
pub proof fn never_helps_a_streak(journal: Journal, tray: Tray?, attempt: Attempt) {
  require if tray is some(shown) { journal.throws.has(:handful(shown.handful)) }
  claim if Point.on(attempt.surface, attempt.launch, journal, tray) returns told {
    if streak_after(journal, attempt) returns streak {
      told.face is none or streak <= journal.streak()
    }
  }
}

fn streak_after(take journal: Journal, attempt: Attempt) -> Size {
  journal.record(attempt)
  journal.streak()
}

pub fn Point.describe(self) -> Text {
  face = @face else return @launch.describe()
  "{@launch.describe()}: {face.title}"
}
