// What the player is told when the coin has come to rest.
import ./coin { Face }
import ./goals { winning_launch }
import ./journal { Entry, Journal }
import ./patch { Patch, percent_charted }

pub data Verdict { face: Face, remark: Text }

pub fn of_latest(journal: Journal) -> Verdict {
  require journal.entries.size > 0
  claim result.face == journal.entries[journal.entries.size - 1].face

  entry = journal.entries[journal.entries.size - 1]
  Verdict {
    face: entry.face,
    remark: remark_on_toss(entry, journal) + remark_on_call(entry, journal),
  }
}

fn remark_on_toss(entry: Entry, journal: Journal) -> Text {
  if entry.is_repeat { return "Same toss, same result. " }
  surface = entry.attempt.surface
  if winning_launch(journal, surface) != some(entry.attempt.launch) { return "" }
  "It stands, and the {surface.name} medal is yours. "
}

fn remark_on_call(entry: Entry, journal: Journal) -> Text {
  call = entry.attempt.call else return "With no call, it earns just a dot."
  if entry.patch is none {
    return "You called {call.name}. Call {entry.face.name} and toss it again."
  }

  gain = gain_from_last(journal.patches(entry.attempt.surface))
  if gain < 0.05 { return "Called it, but this area is already charted." }
  streak = if entry.is_blind and entry.streak > 1 { ", {entry.streak} in a row" } else { "" }
  "Called it{streak}! You charted {gain.to_fixed(1)}% of the map."
}

fn gain_from_last(patches: [Patch]) -> F64 {
  percent_charted(patches) - percent_charted(patches[..patches.size - 1])
}
