// What may be said of one point of the map.
import ../coin { Face }
import ../handful { Tray }
import ../journal { Journal }
import ../launch { Launch, Surface }
import ../toss { outcome }

// The face is none where the player hasn't uncovered it.
pub data Point { launch: Launch, face: Face? }

pub fn Point.on(surface: Surface, launch: Launch, journal: Journal, tray: Tray?) -> Point {
  is_uncovered = journal.has_uncovered(surface, launch)
    or (tray is some(shown) and shown.has_coin_at(surface, launch))

  // The chart won't do here, since its color between samples may be wrong.
  Point { launch, face: if is_uncovered { outcome(surface, launch) } else { none } }
}

pub fn Point.describe(self) -> Text {
  face = @face else return @launch.describe()
  "{@launch.describe()}: {face.title}"
}
